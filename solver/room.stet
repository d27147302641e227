// Says how much memory and stack nested branches take, and when a search can't run short of them.
import ./graph { Graph }
import ./pieces { Piece }
import ./selection { Weight }
import ./sums { part_of_a_sum }

// Branches nest by recursion, and this many fit on the stack.
pub const max_nesting = 1000

// The number of branches that a call is inside.
pub type Depth = Int where 0 <= it <= max_nesting

// Roughly what a branch holds while it runs: a copy of most of the graph, and a few lists of nodes.
pub fn branch_bytes(graph: Graph) -> Int { 8 * graph.entry_count + 80 * graph.size() }

// Each branch removes a node, so it's enough to have room for one branch for each live node.
pub spec fn is_roomy(graph: Graph, live: Int, depth: Int, room: Int) -> Bool {
  depth + live <= max_nesting and nested_bytes(live, branch_bytes(graph)) <= room
}

pub spec fn nested_bytes(levels: Int, each: Int) -> Int {
  opaque

  levels * each
}

pub spec fn live_count(weights: [Weight]) -> Int { live_flags(weights).sum() }

pub spec fn live_flags(weights: [Weight]) -> [Int] {
  weights.map(weight => if weight > 0 { 1 } else { 0 })
}

pub proof fn fewer_bytes(levels: Int, each: Int, more_levels: Int, more_each: Int) {
  require 0 <= levels <= more_levels, 0 <= each <= more_each
  claim 0 <= nested_bytes(levels, each) <= nested_bytes(more_levels, more_each)
}

pub proof fn one_level_down(graph: Graph, live: Int, depth: Int, room: Int) {
  require live > 0
  claim if is_roomy(graph, live, depth, room) {
    depth < max_nesting
      and branch_bytes(graph) <= room
      and is_roomy(graph, live - 1, depth + 1, room - branch_bytes(graph))
  }
}

pub proof fn without_a_node(graph: Graph, weights: [Weight], node: Size, depth: Int, room: Int) {
  require node < weights.size, weights[node] == 0
  claim if is_roomy(graph, weights.size - 1, depth, room) {
    is_roomy(graph, live_count(weights), depth, room)
  }
}

pub proof fn in_a_piece(graph: Graph, weights: [Weight], piece: Piece, depth: Int, room: Int) {
  require weights.size == graph.size(), piece.is_smaller(graph, weights)
  claim if is_roomy(graph, live_count(weights), depth, room) {
    is_roomy(piece.graph, piece.graph.size(), depth, room)
  }

  part_of_a_sum(live_flags(weights), piece.nodes)
}
