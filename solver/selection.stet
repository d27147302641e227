// Builds conflict-free selections.
import ./graph { Graph }

// A node of weight 0 adds nothing, so the solver removes a node by setting its weight to 0. The
// others are called live.
pub type Weight = Int where it >= 0

// Goes through the candidates in order, and chooses each one that has no chosen neighbor yet.
// Returns the chosen nodes in ascending order.
pub fn first_fit(graph: Graph, candidates: [Size]) -> List<Size> {
  var is_chosen = List.filled(graph.size(), false)
  for node in candidates {
    if not graph.neighbors(node).any(other => is_chosen[other]) { is_chosen[node] = true }
  }

  nodes_where(graph.size(), node => is_chosen[node])
}

// Favors the nodes that weigh the most for the number of nodes that they rule out.
pub fn greedy(graph: Graph, weights: [Weight]) -> List<Size> {
  var order = live_nodes(weights)
  order.sort_by(node => -F64(weights[node]) / F64(graph.degree(node) + 1))
  first_fit(graph, order)
}

pub fn live_nodes(weights: [Weight]) -> List<Size> {
  nodes_where(weights.size, node => weights[node] > 0)
}

pub fn weight_of(weights: [Weight], nodes: [Size]) -> Int { nodes.sum(node => weights[node]) }

pub fn nodes_where(size: Size, is_wanted: fn(Size) -> Bool) -> List<Size> {
  var nodes = List<Size>()
  for node in 0..size {
    if is_wanted(node) { nodes.push(node) }
  }

  nodes
}
