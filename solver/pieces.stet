// Splits a problem into connected pieces, which can be solved one at a time.
import ./best { best, best_picks, none_beats_best, nothing_is_left, shares }
import ./graph { Graph }
import ./selection { Weight, is_ascending, is_live_selection }
import ./sums { clearing_positions, compare, compare_apart_from, sum_at }
import ./work { spend }

// A problem of its own, whose node i is `nodes[i]` in the graph that it came from.
pub data Piece { nodes: List<Size>, graph: Graph, weights: List<Weight> }
  where weights.size == graph.size()

pub spec fn Piece.best_total(self) -> Int { best(@graph, @weights) }

// Whether it's a faithful copy of some of a problem's live nodes.
pub spec fn Piece.is_part_of(self, graph: Graph, weights: [Weight]) -> Bool {
  @nodes.size == @weights.size
    and @nodes.size > 0
    and is_ascending(@nodes)
    and (every i, node in @nodes {
      node < weights.size and weights[node] > 0 and @weights[i] == weights[node]
    })
    and every i, a in @nodes {
      every j, b in @nodes { @graph.has_edge(i, j) == graph.has_edge(a, b) }
    }
}

// Whether it has only some of a problem's live nodes, and no more entries.
pub spec fn Piece.is_smaller(self, graph: Graph, weights: [Weight]) -> Bool {
  @nodes.size == @graph.size()
    and is_ascending(@nodes)
    and @graph.entry_count <= graph.entry_count
    and every node in @nodes { node < weights.size and weights[node] > 0 }
}

// Whether two lists have no node in common, and no conflict between them.
pub spec fn are_apart(graph: Graph, these: [Size], those: [Size]) -> Bool {
  every a in these {
    every b in those {
      a != b and not graph.has_edge(a, b) and not graph.has_edge(b, a)
    }
  }
}

// Whether these pieces can be solved one at a time, and have all of the problem's weight.
pub spec fn are_pieces_of(graph: Graph, weights: [Weight], pieces: [Piece]) -> Bool {
  (every piece in pieces { piece.is_part_of(graph, weights) })
    and (every i, a in pieces {
      every j, b in pieces { i == j or are_apart(graph, a.nodes, b.nodes) }
    })
    and pieces.sum(piece => piece.weights.sum()) == weights.sum()
}

// Returns the connected pieces of the live nodes, smallest first.
pub fn split(graph: Graph, weights: [Weight], edit steps: Size) -> List<Piece> {
  proved require weights.size == graph.size()
  claim are_pieces_of(graph, weights, result)
  claim steps >= old steps
  claim result.sum(piece => piece.graph.entry_count) <= graph.entry_count
  claim best(graph, weights) <= result.sum(piece => piece.best_total())

  var pieces = List<Piece>(), unplaced = copy weights
  var places = List.filled(graph.size(), Size(0))
  proof compare(live_entries(graph, unplaced), graph.entries())
  for first in 0..graph.size() {
    invariant every i in 0..weights.size {
      unplaced[i] == 0 or (i >= first and unplaced[i] == weights[i])
    }

    invariant best(graph, weights)
      <= pieces.sum(piece => piece.best_total()) + best(graph, unplaced)

    invariant every piece in pieces {
      piece.is_part_of(graph, weights) and is_cut_off(graph, unplaced, piece.nodes)
    }

    invariant every i, a in pieces {
      every j, b in pieces { i == j or are_apart(graph, a.nodes, b.nodes) }
    }

    invariant pieces.sum(piece => piece.weights.sum()) + unplaced.sum() == weights.sum()
    invariant pieces.sum(piece => piece.graph.entry_count) + live_entries(graph, unplaced).sum()
      <= graph.entry_count

    if unplaced[first] == 0 { continue }
    spec before = unplaced
    nodes = remove_connected(graph, edit unplaced, first, edit steps)
    for place, node in nodes { places[node] = place }

    piece = Piece {
      graph: graph.among(nodes, places),
      weights: nodes.map(node => weights[node]),
      nodes,
    }

    proof setting_a_piece_apart(graph, before, unplaced, piece)
    proof clearing_positions(before, unplaced, piece.nodes)
    proof clearing_positions(
      live_entries(graph, before),
      live_entries(graph, unplaced),
      piece.nodes,
    )
    prove sum_at(live_entries(graph, before), piece.nodes) == sum_at(graph.entries(), piece.nodes)
    prove piece.weights.sum() == sum_at(before, piece.nodes)
    prove piece.is_part_of(graph, weights)
    prove every other in pieces {
      are_apart(graph, other.nodes, piece.nodes) and are_apart(graph, piece.nodes, other.nodes)
    }

    prove every other in pieces { is_cut_off(graph, unplaced, other.nodes) }
    pieces.push(piece)
  }

  proof nothing_is_left(graph, unplaced)
  pieces.sort_by_int(piece => piece.graph.entry_count)
  pieces
}

// Removes `first` and the live nodes that it's connected to, and returns them in order.
pub fn remove_connected(
  graph: Graph,
  edit weights: List<Weight>,
  first: Size,
  edit steps: Size,
) -> List<Size> {
  proved require weights.size == graph.size() and first < weights.size and weights[first] > 0
  claim is_ascending(result) and result.has(first)
  claim weights.size == old weights.size
  claim is_cut_off(graph, weights, result) and is_connected(graph, result)
  claim steps >= old steps
  claim every node in result { node < weights.size and (old weights)[node] > 0 }
  claim every node, weight in weights {
    weight == if result.has(node) { 0 } else { (old weights)[node] }
  }

  var nodes: List<Size> = [first], visited = 0
  weights[first] = 0
  while visited < nodes.size {
    invariant are_removed(nodes, old weights, weights) and is_connected(graph, nodes)

    invariant visited <= nodes.size and is_cut_off(graph, weights, nodes[..visited])
    decreases Size.largest() - visited

    node = nodes[visited]
    for seen, neighbor in graph.neighbors(node) {
      invariant are_removed(nodes, old weights, weights) and is_connected(graph, nodes)
      invariant visited < nodes.size
        and nodes[visited] == node
        and is_cut_off(graph, weights, nodes[..visited])
      invariant every other in graph.neighbors(node)[..seen] { weights[other] == 0 }

      if weights[neighbor] == 0 { continue }
      weights[neighbor] = 0
      proof still_connected(graph, nodes, nodes + [neighbor])
      nodes.push(neighbor)
    }

    spend(edit steps, 1 + graph.degree(node))
    visited += 1
  }

  spec unsorted = nodes
  nodes.sort()
  proof still_connected(graph, unsorted, nodes)
  prove every j in 0..nodes.size {
    every i in 0..j { nodes[i] != nodes[j] }
  } by {
    repeats_count_twice(nodes, j)
  }

  nodes
}

// Whether these nodes can't be put on two sides without a conflict between the sides.
pub spec fn is_connected(graph: Graph, nodes: [Size]) -> Bool {
  opaque

  every sides: List<Bool> {
    if is_uncut(graph, nodes, sides) {
      every a in nodes {
        every b in nodes { sides.get(a) == sides.get(b) }
      }
    }
  }
}

pub spec fn is_uncut(graph: Graph, nodes: [Size], sides: [Bool]) -> Bool {
  every a in nodes {
    every b in nodes {
      if graph.has_edge(a, b) { sides.get(a) == sides.get(b) }
    }
  }
}

// Nodes stay connected when they're reordered, or joined by their neighbors.
pub proof fn still_connected(graph: Graph, few: [Size], many: [Size]) {
  require is_connected(graph, few), every a in few { many.has(a) }
  require every b in many {
    any a in few { a == b or graph.has_edge(a, b) }
  }

  claim is_connected(graph, many)
}

spec fn live_entries(graph: Graph, weights: [Weight]) -> [Int] {
  opaque

  claim result.size == graph.size()
  claim every i in 0..result.size {
    result[i] == if (weights.get(i) else 0) > 0 { graph.entries()[i] } else { 0 }
  }

  range_list(0, graph.size())
    .map(i => if (weights.get(i) else 0) > 0 { graph.entries()[i] } else { 0 })
}

// Whether these nodes are gone, and so are all their neighbors.
pub spec fn is_cut_off(graph: Graph, weights: [Weight], nodes: [Size]) -> Bool {
  every node in nodes {
    every other in 0..weights.size {
      if other == node or graph.has_edge(node, other) { weights[other] == 0 }
    }
  }
}

// Whether `after` is `before` without these nodes, which were live and are each listed once.
spec fn are_removed(nodes: [Size], before: [Weight], after: [Weight]) -> Bool {
  after.size == before.size
    and (every node in nodes {
      node < before.size and before[node] > 0 and nodes.count_of(node) == 1
    })
    and every node, weight in after {
      weight == if nodes.has(node) { 0 } else { before[node] }
    }
}

// Sorting keeps the counts, so this shows that it leaves no node in the list twice.
proof fn repeats_count_twice(nodes: [Size], at: Int) {
  require 0 <= at < nodes.size
  claim if nodes[..at].has(nodes[at]) { nodes.count_of(nodes[at]) >= 2 }
}

// Any selection is one from the piece together with one from the rest.
proof fn setting_a_piece_apart(graph: Graph, before: [Weight], after: [Weight], piece: Piece) {
  require before.size == graph.size(),
    after.size == graph.size(),
    piece.nodes.size == piece.graph.size()
  require every i, node in piece.nodes { node < before.size and piece.weights[i] == before[node] }
  require every i, a in piece.nodes {
    every j, b in piece.nodes { piece.graph.has_edge(i, j) == graph.has_edge(a, b) }
  }

  require every i in 0..before.size { after[i] == before[i] or piece.nodes.has(i) }
  claim best(graph, before) <= piece.best_total() + best(graph, after)

  picks = best_picks(graph, before)
  inside = piece.nodes.map(node => picks.get(node) else false)
  none_beats_best(piece.graph, piece.weights, inside)
  none_beats_best(graph, after, picks)
  compare_apart_from(shares(before, picks), shares(after, picks), piece.nodes)
  prove shares(piece.weights, inside)
    == piece.nodes.map(node => shares(before, picks).get(node) else 0)
}

// Some of the piece's nodes, as they're numbered in the graph that it came from.
pub spec fn Piece.in_whole(self, chosen: [Size]) -> [Size] {
  chosen.map(node => @nodes.get(node) else 0)
}

// A selection from a piece can be joined to one that lies apart from it.
pub proof fn adding_a_piece(
  graph: Graph,
  weights: [Weight],
  earlier: [Size],
  piece: Piece,
  chosen: [Size],
) {
  require piece.is_part_of(graph, weights), are_apart(graph, earlier, piece.nodes)
  require is_live_selection(graph, weights, earlier),
    is_live_selection(piece.graph, piece.weights, chosen)
  claim every node in piece.in_whole(chosen) { piece.nodes.has(node) }
  claim is_live_selection(graph, weights, earlier + piece.in_whole(chosen))
  claim sum_at(weights, earlier + piece.in_whole(chosen))
    == sum_at(weights, earlier) + sum_at(piece.weights, chosen)
}
