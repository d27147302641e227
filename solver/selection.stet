// Builds conflict-free selections.
import ./graph { Graph }
import ./sums { more_positions, part_of_a_sum, sum_at }

// A node of weight 0 adds nothing, so the solver removes a node by setting its weight to 0. The
// others are called live.
pub type Weight = Int where it >= 0

// Whether each node has a weight, and they add up to an Int. Every total and bound is at most that
// sum, so none can overflow.
pub spec fn is_problem(graph: Graph, weights: [Weight]) -> Bool {
  weights.size == graph.size() and weights.sum() <= Int.max_value()
}

// Goes through the candidates in order, and chooses each one that has no chosen neighbor yet.
// Returns the chosen nodes in ascending order.
pub fn first_fit(graph: Graph, candidates: [Size]) -> List<Size> {
  proved require every node in candidates { node < graph.size() }
  claim is_ascending(result)
  claim every node in result { node < graph.size() and candidates.has(node) }
  claim every a in result {
    every b in result { not graph.has_edge(a, b) }
  }

  claim every node in candidates {
    result.has(node) or any other in result { graph.has_edge(node, other) }
  }

  claim every node: Size { result.has(node) == fitted(graph, candidates).has(node) }

  var is_chosen = List.filled(graph.size(), false)
  for done, node in candidates {
    invariant every a in 0..graph.size() {
      every b in 0..graph.size() {
        if is_chosen[a] and is_chosen[b] { not graph.has_edge(a, b) }
      }
    }

    invariant every a in candidates[..done] {
      a < graph.size()
        and (is_chosen[a] or any b in 0..graph.size() { is_chosen[b] and graph.has_edge(a, b) })
    }

    invariant every a in 0..graph.size() {
      is_chosen[a] == fitted(graph, candidates[..done]).has(a)
    }

    if not graph.neighbors(node).any(other => is_chosen[other]) { is_chosen[node] = true }
  }

  nodes_where(graph.size(), node => is_chosen[node])
}

// Adds the live nodes that nothing keeps out, which a search that was cut short may have left.
pub fn completed(graph: Graph, weights: [Weight], chosen: [Size]) -> List<Size> {
  proved require weights.size == graph.size() and is_live_selection(graph, weights, chosen)
  claim is_ascending(result) and is_live_selection(graph, weights, result)
  claim is_complete(graph, weights, result)
  claim every node in chosen { result.has(node) }
  claim sum_at(weights, chosen) <= sum_at(weights, result)

  completed_from(graph, weights, chosen, live_nodes(weights))
}

// The same, but it tries the live nodes in the order of `others`.
pub fn completed_from(
  graph: Graph,
  weights: [Weight],
  chosen: [Size],
  others: [Size],
) -> List<Size> {
  proved require weights.size == graph.size() and is_live_selection(graph, weights, chosen)
  proved require every node: Size {
    others.has(node) == (node < weights.size and weights[node] > 0)
  }

  claim is_ascending(result) and is_live_selection(graph, weights, result)
  claim is_complete(graph, weights, result)
  claim every node in chosen { result.has(node) }
  claim sum_at(weights, chosen) <= sum_at(weights, result)

  proof a_selection_is_kept(graph, weights, chosen, others)
  all = first_fit(graph, chosen + others)
  proof more_positions(weights, chosen, all)
  all
}

// Favors the nodes that weigh the most for the number of nodes that they rule out.
pub fn greedy(graph: Graph, weights: [Weight]) -> List<Size> {
  proved require weights.size == graph.size()
  claim is_live_selection(graph, weights, result)

  var order = live_nodes(weights)
  order.sort_by(node => -F64(weights[node]) / F64(graph.degree(node) + 1))
  first_fit(graph, order)
}

// Takes `amount` off each node's weight, and removes those that have no more than that.
pub fn lighten(edit weights: List<Weight>, nodes: [Size], amount: Weight) {
  proved require is_distinct(nodes) and every node in nodes { node < weights.size }
  claim weights.size == old weights.size
  claim every i, weight in old weights {
    weights[i] == if nodes.has(i) { max(weight - amount, 0) } else { weight }
  }

  claim weights.sum() <= (old weights).sum()
  claim every node in nodes {
    weights.sum() <= (old weights).sum() - min((old weights)[node], amount)
  }

  for node in nodes { weights[node] = max(weights[node] - amount, 0) }
}

pub fn live_nodes(weights: [Weight]) -> List<Size> {
  nodes_where(weights.size, node => weights[node] > 0)
}

pub fn weight_of(weights: [Weight], nodes: [Size]) -> Int {
  proved require is_distinct(nodes) and every node in nodes { node < weights.size }
  proved require weights.sum() <= Int.max_value()
  claim result == sum_at(weights, nodes)

  proof part_of_a_sum(weights, nodes)
  nodes.sum(node => weights[node])
}

pub inline fn nodes_where(size: Size, is_wanted: pure fn(Size) -> Bool) -> List<Size> {
  claim result.size <= size
  claim is_ascending(result)
  claim every node in result { node < size and is_wanted(node) }
  claim every node in 0..size {
    if is_wanted(node) { result.has(node) }
  }

  var nodes = List<Size>()
  for node in 0..size {
    if is_wanted(node) { nodes.push(node) }
  }

  nodes
}

pub spec fn are_nodes(nodes: [Int], node_count: Int) -> Bool {
  every node in nodes { 0 <= node < node_count }
}

// Says for each node whether it's in the list.
pub fn flags_of(size: Size, nodes: [Int]) -> List<Bool> {
  proved require are_nodes(nodes, size) and size <= Size.max_items()
  claim result.size == size and every node in 0..size { result[node] == nodes.has(node) }

  var flags = List.filled(size, false)
  for node in nodes { flags[node] = true }
  flags
}

pub fn set_flags(edit flags: List<Bool>, nodes: [Size], flag: Bool) {
  proved require every node in nodes { node < flags.size }
  claim flags.size == old flags.size
  claim every node, was in old flags {
    flags[node] == if nodes.has(node) { flag } else { was }
  }

  for node in nodes { flags[node] = flag }
}

// Whether these are live nodes, each listed once, of which no two conflict.
pub spec fn is_live_selection(graph: Graph, weights: [Weight], nodes: [Size]) -> Bool {
  is_distinct(nodes)
    and (every node in nodes { node < weights.size and weights[node] > 0 })
    and every a in nodes {
      every b in nodes { not graph.has_edge(a, b) }
    }
}

// The nodes that `first_fit` chooses, in the order that it does.
pub spec fn fitted(graph: Graph, candidates: [Size]) -> [Size] {
  claim every node in result { candidates.has(node) }

  last = candidates.last() else return []
  with_fitted(graph, fitted(graph, candidates[..candidates.size - 1]), last)
}

pub spec fn with_fitted(graph: Graph, chosen: [Size], node: Size) -> [Size] {
  if any other in chosen { other == node or graph.has_edge(node, other) } {
    chosen
  } else {
    chosen + [node]
  }
}

pub proof fn a_selection_fits(graph: Graph, weights: [Weight], nodes: [Size]) {
  require is_live_selection(graph, weights, nodes)
  decreases nodes.size
  claim fitted(graph, nodes) == nodes

  if nodes.size > 0 { a_selection_fits(graph, weights, nodes[..nodes.size - 1]) }
}

proof fn a_selection_is_kept(graph: Graph, weights: [Weight], nodes: [Size], others: [Size]) {
  require is_live_selection(graph, weights, nodes)
  decreases others.size
  claim every node in nodes { fitted(graph, nodes + others).has(node) }

  if others.size > 0 {
    a_selection_is_kept(graph, weights, nodes, others[..others.size - 1])
  } else {
    a_selection_fits(graph, weights, nodes)
  }
}

// A candidate is only left out for a neighbor that came before it.
pub proof fn earlier_ones_fit_first(graph: Graph, candidates: [Size], at: Int) {
  require 0 <= at < candidates.size
  decreases candidates.size
  claim any i in 0..=at {
    fitted(graph, candidates).has(candidates[i])
      and (candidates[i] == candidates[at] or graph.has_edge(candidates[at], candidates[i]))
  }

  earlier = candidates[..candidates.size - 1]
  if at < earlier.size { earlier_ones_fit_first(graph, earlier, at) }
}

// Whether every live node is chosen, or has a chosen neighbor.
pub spec fn is_complete(graph: Graph, weights: [Weight], chosen: [Size]) -> Bool {
  every node, weight in weights {
    weight == 0 or chosen.has(node) or any other in chosen { graph.has_edge(node, other) }
  }
}

pub spec fn is_ascending(nodes: [Size]) -> Bool {
  every j in 0..nodes.size {
    every i in 0..j { nodes[i] < nodes[j] }
  }
}

pub spec fn is_distinct(nodes: [Size]) -> Bool {
  every j in 0..nodes.size {
    every i in 0..j { nodes[i] != nodes[j] }
  }
}
