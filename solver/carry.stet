// Carries a previous selection over to a problem that may have been edited since.
import ./graph { Graph }
import ./open { are_nodes, flags_of }
import ./selection { Weight, first_fit, is_ascending, is_live_selection, is_problem, nodes_where }
import ./trial { Trial }

// Keeps each live node of `previous` that conflicts with nothing kept so far, heaviest first.
pub fn carry_over(graph: Graph, weights: [Weight], previous: [Int]) -> List<Size> {
  proved require weights.size == graph.size() and are_nodes(previous, graph.size())
  claim is_ascending(result) and is_live_selection(graph, weights, result)

  is_previous = flags_of(graph.size(), previous)
  var order = nodes_where(graph.size(), node => is_previous[node] and weights[node] > 0)

  // The sort is stable, so the lower number goes first on a tie.
  order.sort_by_int(node => -weights[node])
  first_fit(graph, order)
}

// Swaps in each node that outweighs its chosen neighbors when its turn comes. Those that gain most
// go first, so that a lesser swap can't get in the way of the best one.
pub fn with_swaps(graph: Graph, weights: [Weight], carried: [Size]) -> List<Size> {
  proved require is_problem(graph, weights) and is_live_selection(graph, weights, carried)
  claim is_live_selection(graph, weights, result)

  var uncounted_steps: Size = 0
  var trial = Trial.new(graph, weights, carried, edit uncounted_steps)
  var order = nodes_where(graph.size(), node => weights[node] > 0 and not trial.is_chosen[node])
  order.sort_by_int(node => trial.costs[node] - weights[node])
  for node in order {
    if trial.costs[node] < weights[node] {
      trial.swap_in(graph, weights, node, edit uncounted_steps)
    }
  }

  trial.chosen()
}
