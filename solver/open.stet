// Narrows a problem to its open nodes, which are those that the caller's lists leave undecided.
// They keep their numbers, and every other node is left with no weight and no conflicts.
import ./graph { Graph }
import ./reduce { Reduction }
import ./selection { Weight, are_nodes, flags_of, is_ascending, nodes_where, set_flags }

// `flags` says for each node whether it's open.
pub data OpenProblem { flags: List<Bool>, graph: Graph, weights: List<Weight> }

// Whether a node is in neither list, and has no required neighbor.
pub spec fn is_open(
  conflicts: [(Int, Int)],
  required: [Int],
  forbidden: [Int],
  node: Size,
) -> Bool {
  not required.has(node) and not forbidden.has(node) and every (a, b) in conflicts {
    not (a == node and required.has(b)) and not (b == node and required.has(a))
  }
}

// Says for each node whether it's open.
pub fn open_flags(
  size: Size,
  conflicts: [(Int, Int)],
  required: [Int],
  forbidden: [Int],
) -> List<Bool> {
  proved require every (a, b) in conflicts { 0 <= a < size and 0 <= b < size }
  proved require are_nodes(required, size) and are_nodes(forbidden, size)
  proved require size <= Size.max_items()
  claim result.size == size
  claim every node in 0..size {
    result[node] == is_open(conflicts, required, forbidden, node)
  }

  var flags = List.filled(size, true)
  for node in required + forbidden { flags[node] = false }
  if required.is_empty() { return flags }

  is_required = flags_of(size, required)
  for (a, b) in conflicts {
    if is_required[a] { flags[b] = false }
    if is_required[b] { flags[a] = false }
  }

  flags
}

// The solver treats a node of no positive weight as gone.
pub fn open_weights(weights: [Int], open: [Bool]) -> List<Weight> {
  proved require open.size == weights.size
  claim result.size == weights.size
  claim every node, weight in weights {
    result[node] == if open[node] { max(weight, 0) } else { 0 }
  }

  claim result.sum() <= weights.sum(weight => max(weight, 0))

  List.filled_by(weights.size, node => Weight(if open[node] { max(weights[node], 0) } else { 0 }))
}

// The other conflicts have to go, since the numbers of neighbors decide the order of reductions.
pub fn open_graph(conflicts: [(Int, Int)], open: [Bool]) -> Graph {
  proved require every (a, b) in conflicts { 0 <= a < open.size and 0 <= b < open.size and a != b }
  claim result.size() == open.size and result.entry_count <= open.size + 2 * conflicts.size
  claim every a in 0..open.size {
    every b in 0..open.size {
      result.has_edge(a, b)
        == (open[a] and open[b] and (conflicts.has((a, b)) or conflicts.has((b, a))))
    }
  }

  // A call with no lists needs no copy of its conflicts.
  if not open.has(false) { return Graph.new(open.size, conflicts) }
  Graph.new(open.size, conflicts.filter(((a, b)) => open[a] and open[b]))
}

// Each required node's weight, and 0 for each of the others.
pub spec fn required_weights(weights: [Int], required: [Int]) -> [Int] {
  opaque

  claim result.size == weights.size
  claim every node, weight in weights {
    result[node] == if required.has(node) { weight } else { 0 }
  }

  range_list(0, weights.size)
    .map(node => if required.has(node) { weights.get(node) else 0 } else { 0 })
}

pub spec fn negative_total(weights: [Int]) -> Int { weights.sum(weight => min(weight, 0)) }

pub fn required_total(weights: [Int], required: [Int]) -> Int {
  proved require are_nodes(required, weights.size)
    and weights.sum(weight => max(weight, 0)) <= Int.max_value()
  proved require negative_total(required_weights(weights, required)) >= Int.min_value()
  claim result == required_weights(weights, required).sum()

  spec pinned = required_weights(weights, required)
  is_required = flags_of(weights.size, required)
  var total = 0
  for node, weight in weights {
    invariant total == pinned[..node].sum()

    proof a_running_total_fits(weights, pinned, node + 1)
    if is_required[node] { total += weight }
  }

  total
}

proof fn a_running_total_fits(weights: [Int], pinned: [Int], count: Int) {
  require pinned.size == weights.size, 0 <= count <= weights.size
  require every i in 0..weights.size { pinned[i] <= max(weights[i], 0) }
  claim negative_total(pinned) <= pinned[..count].sum() <= weights.sum(weight => max(weight, 0))
}

// Whether `all` has just these nodes and the required ones, in ascending order.
pub spec fn is_with_required(nodes: [Size], required: [Int], all: [Size]) -> Bool {
  is_ascending(all)
    and every node: Size { all.has(node) == (nodes.has(node) or required.has(node)) }
}

// Adds the required nodes to a selection of open ones.
pub fn with_required(size: Size, take nodes: List<Size>, required: [Int]) -> List<Size> {
  proved require is_ascending(nodes) and every node in nodes { node < size }
  proved require are_nodes(required, size) and size <= Size.max_items()
  claim is_with_required(old nodes, required, result)

  if required.is_empty() { return nodes }
  var is_chosen = flags_of(size, required)
  set_flags(edit is_chosen, nodes, true)
  nodes_where(is_chosen.size, node => is_chosen[node])
}

// Lists the open nodes that `open_weights` leaves with no weight, as reductions.
pub fn worthless_nodes(weights: [Int], open: [Bool]) -> List<Reduction> {
  proved require open.size == weights.size
  claim every each in result {
    each.rule == :worthless
      and each.gain == 0
      and each.node < weights.size
      and weights[each.node] <= 0
      and open[each.node]
  }

  claim every node, weight in weights {
    if weight <= 0 and open[node] { result.has(Reduction { rule: :worthless, node, gain: 0 }) }
  }

  var reductions = List<Reduction>()
  for node, weight in weights {
    if weight <= 0 and open[node] {
      reductions.push(Reduction { rule: :worthless, node, gain: 0 })
    }
  }

  reductions
}
