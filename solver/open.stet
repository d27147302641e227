// Narrows a problem to its open nodes, which are those that the caller's lists leave undecided.
// They keep their numbers, and every other node is left with no weight and no conflicts.
import ./graph { Graph }
import ./selection { Weight, nodes_where }

// Whether a node is in neither list, and has no required neighbor.
pub spec fn is_open(
  conflicts: [(Int, Int)],
  required: [Int],
  forbidden: [Int],
  node: Size,
) -> Bool {
  not required.has(node) and not forbidden.has(node) and every (a, b) in conflicts {
    not (a == node and required.has(b)) and not (b == node and required.has(a))
  }
}

pub spec fn are_nodes(nodes: [Int], node_count: Int) -> Bool {
  every node in nodes { 0 <= node < node_count }
}

// Says for each node whether it's in the list.
pub fn flags_of(size: Size, nodes: [Int]) -> List<Bool> {
  proved require are_nodes(nodes, size) and size <= Size.max_items()
  claim result.size == size and every node in 0..size { result[node] == nodes.has(node) }

  var flags = List.filled(size, false)
  for node in nodes { flags[node] = true }
  flags
}

// Says for each node whether it's open.
pub fn open_flags(
  size: Size,
  conflicts: [(Int, Int)],
  required: [Int],
  forbidden: [Int],
) -> List<Bool> {
  proved require every (a, b) in conflicts { 0 <= a < size and 0 <= b < size }
  proved require are_nodes(required, size) and are_nodes(forbidden, size)
  proved require size <= Size.max_items()
  claim result.size == size
  claim every node in 0..size {
    result[node] == is_open(conflicts, required, forbidden, node)
  }

  var flags = List.filled(size, true)
  for node in required + forbidden { flags[node] = false }
  if required.is_empty() { return flags }

  is_required = flags_of(size, required)
  for (a, b) in conflicts {
    if is_required[a] { flags[b] = false }
    if is_required[b] { flags[a] = false }
  }

  flags
}

// The solver treats a node of no positive weight as gone.
pub fn open_worths(weights: [Int], open: [Bool]) -> List<Weight> {
  proved require open.size == weights.size
  claim result.size == weights.size
  claim every node, weight in weights {
    result[node] == if open[node] { max(weight, 0) } else { 0 }
  }

  claim result.sum() <= weights.sum(weight => max(weight, 0))

  List.filled_by(weights.size, node => Weight(if open[node] { max(weights[node], 0) } else { 0 }))
}

// The other conflicts have to go, since the numbers of neighbors decide the order of reductions.
pub fn open_graph(conflicts: [(Int, Int)], open: [Bool]) -> Graph {
  proved require every (a, b) in conflicts { 0 <= a < open.size and 0 <= b < open.size and a != b }
  claim result.size() == open.size and result.entry_count <= open.size + 2 * conflicts.size
  claim every a in 0..open.size {
    every b in 0..open.size {
      result.has_edge(a, b)
        == (open[a] and open[b] and (conflicts.has((a, b)) or conflicts.has((b, a))))
    }
  }

  // A call with no lists needs no copy of its conflicts.
  if not open.has(false) { return Graph.new(open.size, conflicts) }
  Graph.new(open.size, conflicts.filter(((a, b)) => open[a] and open[b]))
}

// Each required node's weight, and 0 for each of the others.
pub spec fn required_weights(weights: [Int], required: [Int]) -> [Int] {
  opaque

  claim result.size == weights.size
  claim every node, weight in weights {
    result[node] == if required.has(node) { weight } else { 0 }
  }

  range_list(0, weights.size)
    .map(node => if required.has(node) { weights.get(node) else 0 } else { 0 })
}

pub fn required_total(weights: [Int], is_required: [Bool]) -> Int {
  proved require is_required.size == weights.size

  var total = 0
  for node, weight in weights {
    if is_required[node] { total += weight }
  }

  total
}

// Adds the required nodes to a selection of open ones. Returns them all in ascending order.
pub fn with_required(nodes: [Size], is_required: [Bool]) -> List<Size> {
  proved require every node in nodes { node < is_required.size }

  var is_chosen = copy is_required
  for node in nodes { is_chosen[node] = true }
  nodes_where(is_chosen.size, node => is_chosen[node])
}
