// Carries a previous selection over to a problem that may have been edited since.
import ./graph { Graph }
import ./open { are_nodes, flags_of }
import ./selection { Weight, first_fit, is_ascending, is_live_selection, nodes_where }

// Keeps each live node of `previous` that conflicts with nothing kept so far, heaviest first.
pub fn carry_over(graph: Graph, weights: [Weight], previous: [Int]) -> List<Size> {
  proved require weights.size == graph.size() and are_nodes(previous, graph.size())
  claim is_ascending(result) and is_live_selection(graph, weights, result)

  is_previous = flags_of(graph.size(), previous)
  var order = nodes_where(graph.size(), node => is_previous[node] and weights[node] > 0)

  // The sort is stable, so the lower number goes first on a tie.
  order.sort_by_int(node => -weights[node])
  first_fit(graph, order)
}
