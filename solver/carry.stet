// Carries a previous selection over to a problem that may have been edited since.
import ./best { is_conflict_free }
import ./graph { Graph }
import ./open { are_nodes, flags_of }
import ./record { is_true_record }
import ./reduce { Reduction }
import ./search { Breakdown, pieces_of }
import ./selection { Weight, first_fit, is_ascending, is_live_selection, is_problem, nodes_where }
import ./trial { Trial }

// Keeps each live node of `previous` that conflicts with nothing kept so far, heaviest first.
pub fn carry_over(graph: Graph, weights: [Weight], previous: [Int]) -> List<Size> {
  proved require weights.size == graph.size() and are_nodes(previous, graph.size())
  claim is_ascending(result) and is_live_selection(graph, weights, result)

  is_previous = flags_of(graph.size(), previous)
  var order = nodes_where(graph.size(), node => is_previous[node] and weights[node] > 0)

  // The sort is stable, so the lower number goes first on a tie.
  order.sort_by_int(node => -weights[node])
  first_fit(graph, order)
}

// Swaps in each node that outweighs its chosen neighbors when its turn comes. Those that gain most
// go first, so that a lesser swap can't get in the way of the best one.
pub fn with_swaps(graph: Graph, weights: [Weight], carried: [Size]) -> List<Size> {
  proved require is_problem(graph, weights) and is_live_selection(graph, weights, carried)
  claim is_live_selection(graph, weights, result)

  var uncounted_steps: Size = 0
  var trial = Trial.new(graph, weights, carried, edit uncounted_steps)
  var order = nodes_where(graph.size(), node => weights[node] > 0 and not trial.is_chosen[node])
  order.sort_by_int(node => trial.costs[node] - weights[node])
  for node in order {
    if trial.costs[node] < weights[node] {
      trial.swap_in(graph, weights, node, edit uncounted_steps)
    }
  }

  trial.chosen()
}

// Gives each piece its part of `start`, for the search to improve on.
pub fn start_from(edit breakdown: Breakdown, graph: Graph, weights: [Weight], start: [Size]) {
  proved require breakdown.weights == weights and breakdown.is_of(graph)
  proved require is_live_selection(graph, weights, start)

  is_chosen = without_dominated(graph, weights, breakdown.reductions, start)
  for edit part in breakdown.parts {
    part.offer(nodes_where(part.piece.nodes.size, node => is_chosen[part.piece.nodes[node]]))
  }
}

// Replaces each dominated node with the one that dominates it, since its weight would otherwise be
// lost. Undoing the other reductions makes up for the nodes that they remove.
fn without_dominated(
  graph: Graph,
  weights: [Weight],
  reductions: [Reduction],
  start: [Size],
) -> List<Bool> {
  proved require is_problem(graph, weights) and is_live_selection(graph, weights, start)
  proved require is_true_record(graph, weights, reductions)
  claim is_conflict_free(graph, result)

  var uncounted_steps: Size = 0
  var trial = Trial.new(graph, weights, start, edit uncounted_steps)
  for reduction in reductions {
    if reduction.rule is :dominated(winner) and trial.is_chosen[reduction.node] {
      trial.swap_in(graph, weights, winner, edit uncounted_steps)
    }
  }

  trial.is_chosen
}
