// Shows that each reduction keeps the best total, mostly by turning a best selection into one
// that's no lighter and that the reduction allows. Nothing here is compiled.
import ./best {
  best, best_picks, is_clique, is_conflict_free, lightening_a_clique, lighter_is_no_better,
  none_beats_best, shares, value, with_node, without_node,
}
import ./graph { Graph }
import ./selection { Weight, is_ascending }
import ./sums { compare_apart_from, compare_except, sum_at }

pub spec fn are_live_neighbors(
  graph: Graph,
  weights: [Weight],
  node: Size,
  around: [Size],
) -> Bool {
  weights.size == graph.size()
    and node < graph.size()
    and is_ascending(around)
    and (every other in around {
      other < weights.size and weights[other] > 0 and graph.has_edge(node, other)
    })
    and every other in 0..weights.size {
      if weights[other] > 0 and graph.has_edge(node, other) { around.has(other) }
    }
}

pub spec fn can_fold(graph: Graph, weights: [Weight], node: Size, around: [Size]) -> Bool {
  sum_at(weights, around) <= weights[node] or is_clique(graph, around)
}

// Whether `after` is `before` with a node's weight taken off itself and its neighbors.
pub spec fn is_folded(graph: Graph, before: [Weight], after: [Weight], node: Size) -> Bool {
  before.size == graph.size()
    and after.size == graph.size()
    and node < graph.size()
    and every i in 0..before.size {
      after[i]
        == if i == node or graph.has_edge(node, i) {
          max(before[i] - before[node], 0)
        } else {
          before[i]
        }
    }
}

// The weight of those in `around` that a selection could have if it has `rival`.
pub spec fn weight_beside(graph: Graph, weights: [Weight], around: [Size], rival: Size) -> Int {
  around.sum(other => if graph.has_edge(rival, other) { 0 } else { weights.get(other) else 0 })
}

pub proof fn folding_keeps_best(
  graph: Graph,
  before: [Weight],
  after: [Weight],
  node: Size,
  around: [Size],
) {
  require are_live_neighbors(graph, before, node, around), can_fold(graph, before, node, around)
  require is_folded(graph, before, after, node)
  claim best(graph, before) == before[node] + best(graph, after)

  folding_can_be_undone(graph, before, after, node)
  picks = best_picks(graph, before)
  if is_clique(graph, around) {
    lightening_a_clique(graph, before, after, around + [node], before[node])
  } else if picks[node] {
    with_node(graph, before, after, picks, node)
  } else {
    swapping_in(graph, before, picks, node, around)
    prove sum_at(shares(before, picks), around) <= sum_at(before, around)
    with_node(graph, before, after, swapped_in(graph, picks, node), node)
  }
}

pub proof fn dropping_keeps_best(
  graph: Graph,
  before: [Weight],
  after: [Weight],
  node: Size,
  around: [Size],
  rival: Size,
) {
  require are_live_neighbors(graph, before, node, around), around.has(rival)
  require weight_beside(graph, before, around, rival) <= before[node]
  require after.size == before.size,
    every i in 0..before.size {
      after[i] == if i == rival { 0 } else { before[i] }
    }

  claim best(graph, before) == best(graph, after)

  lighter_is_no_better(graph, before, after)
  picks = best_picks(graph, before)
  if picks[rival] {
    swapping_in(graph, before, picks, node, around)
    prove sum_at(shares(before, picks), around) <= weight_beside(graph, before, around, rival)
    without_node(graph, before, after, swapped_in(graph, picks, node), rival)
  } else {
    without_node(graph, before, after, picks, rival)
  }
}

// A selection of what's left either has a neighbor, which gets the folded weight back, or has room
// for the node itself.
proof fn folding_can_be_undone(graph: Graph, before: [Weight], after: [Weight], node: Size) {
  require is_folded(graph, before, after, node)
  claim best(graph, before) >= before[node] + best(graph, after)

  picks = best_picks(graph, after)
  if graph.neighbors(node)
        .first_where(other => other < picks.size and picks[other] and after[other] > 0)
      is some(other) {
    compare_except(shares(after, picks), shares(before, picks), other)
    none_beats_best(graph, before, picks)
  } else {
    swapped = swapped_in(graph, picks, node)
    compare_except(shares(after, picks), shares(before, swapped), node)
    none_beats_best(graph, before, swapped)
  }
}

// Adds a node to a selection, in place of its neighbors.
spec fn swapped_in(graph: Graph, picks: [Bool], node: Size) -> [Bool] {
  opaque

  require is_conflict_free(graph, picks)
  claim result.size == picks.size
  claim every i in 0..picks.size {
    result[i] == (i == node or (picks[i] and not graph.has_edge(node, i)))
  }

  claim is_conflict_free(graph, result)

  range_list(0, picks.size).map(i => i == node or (picks[i] and not graph.has_edge(node, i)))
}

// A swap gains the node's weight, and loses at most that of its picked neighbors.
proof fn swapping_in(graph: Graph, weights: [Weight], picks: [Bool], node: Size, around: [Size]) {
  require are_live_neighbors(graph, weights, node, around),
    is_conflict_free(graph, picks),
    not picks[node]
  claim value(weights, picks) + weights[node]
    <= value(weights, swapped_in(graph, picks, node)) + sum_at(shares(weights, picks), around)

  after = shares(weights, swapped_in(graph, picks, node))
  compare_apart_from(shares(weights, picks), after.with_item_at(node, 0), around)
}
