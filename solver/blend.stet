// Shows what comes of making just the changes that gain enough. Nothing here is compiled.
import ./changes { Change, are_changes, is_change, nodes_of }
import ./graph { Graph }
import ./pieces { is_uncut }
import ./selection { Weight, is_distinct, is_live_selection }
import ./sums { all_of_a_sum, clearing_positions, compare, sum_at }
import ./trial { weight_against }

// Whether each node that's dropped weighs less than its chosen neighbors together.
pub spec fn drops_only_lighter(
  graph: Graph,
  weights: [Int],
  before: [Size],
  after: [Size],
) -> Bool {
  every node in before {
    after.has(node) or (weights.get(node) else 0) < weight_against(graph, weights, after, node)
  }
}

// Whether any changes that are picked out gain weight together, and `least_gain` if they drop a
// node. So each does alone.
pub spec fn only_gains(
  graph: Graph,
  weights: [Weight],
  before: [Size],
  after: [Size],
  least_gain: Int,
) -> Bool {
  opaque

  every picks: List<Bool> {
    if are_whole_changes(graph, before, after, picks) {
      do_gain(graph, weights, before, after, least_gain, picks)
    }
  }
}

// Whether the picks split no change.
spec fn are_whole_changes(graph: Graph, before: [Size], after: [Size], picks: [Bool]) -> Bool {
  picks.size == graph.size() and every a in 0..picks.size {
    every b in 0..picks.size {
      if graph.has_edge(a, b) and before.has(a) != after.has(a) and before.has(b) != after.has(b) {
        picks[a] == picks[b]
      }
    }
  }
}

spec fn do_gain(
  graph: Graph,
  weights: [Weight],
  before: [Size],
  after: [Size],
  least_gain: Int,
  picks: [Bool],
) -> Bool {
  gain = picked(differences(graph, weights, before, after), picks).sum()
  gain >= 0 and every node in 0..picks.size {
    if picks[node] and before.has(node) != after.has(node) {
      gain > 0 and (after.has(node) or gain >= least_gain)
    }
  }
}

// What each node adds to `after`, less what it adds to `before`.
spec fn differences(graph: Graph, weights: [Weight], before: [Size], after: [Size]) -> [Int] {
  opaque

  claim result.size == graph.size()
  claim every i in 0..result.size {
    result[i] == share(weights, after, i) - share(weights, before, i)
  }

  range_list(0, graph.size()).map(i => share(weights, after, i) - share(weights, before, i))
}

spec fn share(weights: [Weight], nodes: [Size], node: Size) -> Int {
  if nodes.has(node) { weights.get(node) else 0 } else { 0 }
}

spec fn picked(xs: [Int], picks: [Bool]) -> [Int] {
  opaque

  claim result.size == xs.size
  claim every i in 0..xs.size {
    result[i] == if picks.get(i) == true { xs[i] } else { 0 }
  }

  range_list(0, xs.size).map(i => if picks.get(i) == true { xs.get(i) else 0 } else { 0 })
}

pub spec fn is_made(change: Change, least_gain: Int) -> Bool {
  change.dropped.is_empty() or change.gain >= least_gain
}

// Whether `kept` has made each of the changes that's large enough or drops nothing, and has made no
// part of any other.
pub spec fn makes_just_the_large(changes: [Change], least_gain: Int, kept: [Size]) -> Bool {
  every change in changes {
    (every node in change.added { kept.has(node) == is_made(change, least_gain) })
      and every node in change.dropped { kept.has(node) != is_made(change, least_gain) }
  }
}

// Whether `kept` is `before` with just those changes made.
pub spec fn is_blend(
  graph: Graph,
  weights: [Weight],
  before: [Size],
  after: [Size],
  changes: [Change],
  least_gain: Int,
  kept: [Size],
) -> Bool {
  weights.size == graph.size()
    and is_live_selection(graph, weights, before)
    and is_live_selection(graph, weights, after)
    and are_changes(graph, weights, before, after, changes)
    and is_distinct(kept)
    and (every node in kept { node < graph.size() })
    and (every node in 0..graph.size() {
      if before.has(node) == after.has(node) { kept.has(node) == before.has(node) }
    })
    and every change in changes {
      every node in nodes_of(change) {
        kept.has(node)
          == if is_made(change, least_gain) { after.has(node) } else { before.has(node) }
      }
    }
}

pub proof fn a_blend_is_a_selection(
  graph: Graph,
  weights: [Weight],
  before: [Size],
  after: [Size],
  changes: [Change],
  least_gain: Int,
  kept: [Size],
) {
  require is_blend(graph, weights, before, after, changes, least_gain, kept)
  claim is_live_selection(graph, weights, kept)
  claim if drops_only_lighter(graph, weights, before, after) {
    drops_only_lighter(graph, weights, before, kept)
  }

  // Two neighbors that differ are in the same change, so both move or neither does.
  prove every a in before {
    every b in after {
      if graph.has_edge(a, b) { kept.has(a) != kept.has(b) }
    }
  }

  prove every node in kept { before.has(node) or after.has(node) }
}

pub proof fn a_blend_is_no_lighter(
  graph: Graph,
  weights: [Weight],
  before: [Size],
  after: [Size],
  changes: [Change],
  least_gain: Int,
  kept: [Size],
) {
  require is_blend(graph, weights, before, after, changes, least_gain, kept)
  require least_gain <= 1
  claim sum_at(weights, kept) >= sum_at(weights, after)

  xs = differences(graph, weights, after, kept)
  prove every change in changes { sum_at(xs, nodes_of(change)) >= 0 } by {
    summing_a_change(
      graph,
      weights,
      before,
      after,
      change,
      xs,
      if is_made(change, least_gain) { 0 } else { -1 },
    )
  }

  changes_add_up(graph, weights, before, after, changes, xs)
  differences_add_up(graph, weights, after, kept)
}

pub proof fn a_blend_only_gains(
  graph: Graph,
  weights: [Weight],
  before: [Size],
  after: [Size],
  changes: [Change],
  least_gain: Int,
  kept: [Size],
) {
  require is_blend(graph, weights, before, after, changes, least_gain, kept)
  require least_gain >= 1
  claim only_gains(graph, weights, before, kept, least_gain)
  claim sum_at(weights, kept) >= sum_at(weights, before)

  prove every change in changes {
    if is_made(change, least_gain) { change.gain > 0 }
  } by {
    adding_gains(graph, weights, before, after, change)
  }

  prove every picks: List<Bool> {
    if are_whole_changes(graph, before, kept, picks) {
      do_gain(graph, weights, before, kept, least_gain, picks)
    }
  } by {
    xs = picked(differences(graph, weights, before, kept), picks)
    prove every change in changes {
      sum_at(xs, nodes_of(change))
        == if is_made(change, least_gain) and picks[nodes_of(change)[0]] { change.gain } else { 0 }
    } by {
      prove if is_made(change, least_gain) { is_uncut(graph, nodes_of(change), picks) }
      prove if is_made(change, least_gain) {
        every node in nodes_of(change) { picks[node] == picks[nodes_of(change)[0]] }
      }

      summing_a_change(
        graph,
        weights,
        before,
        after,
        change,
        xs,
        if is_made(change, least_gain) and picks[nodes_of(change)[0]] { 1 } else { 0 },
      )
    }

    changes_add_up(graph, weights, before, after, changes, xs)
    prove every change in changes {
      every node in nodes_of(change) {
        if picks[node] and is_made(change, least_gain) { xs.sum() >= change.gain }
      }
    } by {
      prove if is_made(change, least_gain) { is_uncut(graph, nodes_of(change), picks) }
    }
  }

  all = differences(graph, weights, before, kept)
  prove every change in changes { sum_at(all, nodes_of(change)) >= 0 } by {
    summing_a_change(
      graph,
      weights,
      before,
      after,
      change,
      all,
      if is_made(change, least_gain) { 1 } else { 0 },
    )
  }

  changes_add_up(graph, weights, before, after, changes, all)
  differences_add_up(graph, weights, before, kept)
}

proof fn adding_gains(
  graph: Graph,
  weights: [Weight],
  before: [Size],
  after: [Size],
  change: Change,
) {
  require is_change(graph, weights, before, after, change), is_live_selection(graph, weights, after)
  claim if change.dropped.is_empty() { change.gain > 0 }
}

// Each node of a change that both adds and drops has a neighbor on the other side. So whichever
// side is kept, it keeps the other out of the gaps.
pub proof fn filling_undoes_nothing(
  graph: Graph,
  weights: [Weight],
  before: [Size],
  after: [Size],
  changes: [Change],
  least_gain: Int,
  kept: [Size],
  filled: [Size],
) {
  require is_blend(graph, weights, before, after, changes, least_gain, kept), least_gain >= 1
  require is_live_selection(graph, weights, filled), every node in kept { filled.has(node) }
  require drops_only_lighter(graph, weights, before, kept)
  claim makes_just_the_large(changes, least_gain, filled)

  prove every node in before { filled.has(node) == kept.has(node) }
  prove every change in changes {
    every node in change.added { filled.has(node) == is_made(change, least_gain) }
  } by {
    beside_a_dropped_node(graph, weights, before, after, change, node)
  }
}

proof fn beside_a_dropped_node(
  graph: Graph,
  weights: [Weight],
  before: [Size],
  after: [Size],
  change: Change,
  node: Size,
) {
  require is_change(graph, weights, before, after, change), is_live_selection(graph, weights, after)
  require change.added.has(node)
  claim change.dropped.is_empty() or any other in change.dropped { graph.has_edge(node, other) }

  // The change is connected, so some conflict joins this node to the rest of it.
  sides = range_list(0, graph.size()).map(i => i == node)
  if change.dropped.first() is some(first) {
    prove nodes_of(change).has(first) and not is_uncut(graph, nodes_of(change), sides)
  }
}

// A dropped node has a chosen neighbor, so filling the gaps only adds nodes that are new.
pub proof fn filling_gaps(
  graph: Graph,
  weights: [Weight],
  before: [Size],
  least_gain: Int,
  kept: [Size],
  filled: [Size],
) {
  require weights.size == graph.size(), is_live_selection(graph, weights, filled)
  require every node in kept { filled.has(node) }
  require only_gains(graph, weights, before, kept, least_gain),
    drops_only_lighter(graph, weights, before, kept)
  claim only_gains(graph, weights, before, filled, least_gain)
    and drops_only_lighter(graph, weights, before, filled)

  prove every node in before { filled.has(node) == kept.has(node) }

  prove every picks: List<Bool> {
    if are_whole_changes(graph, before, filled, picks) {
      do_gain(graph, weights, before, filled, least_gain, picks)
    }
  } by {
    low = picked(differences(graph, weights, before, kept), picks)
    high = picked(differences(graph, weights, before, filled), picks)
    prove are_whole_changes(graph, before, kept, picks)
    compare(low, high)
    prove every node in 0..picks.size { low.sum() - low[node] <= high.sum() - high[node] }
  }
}

pub proof fn each_change_gains(
  graph: Graph,
  weights: [Weight],
  before: [Size],
  after: [Size],
  least_gain: Int,
  change: Change,
) {
  require weights.size == graph.size(), only_gains(graph, weights, before, after, least_gain)
  require is_change(graph, weights, before, after, change)
  claim change.gain > 0 and is_made(change, least_gain)

  picks = range_list(0, graph.size()).map(node => nodes_of(change).has(node))
  xs = picked(differences(graph, weights, before, after), picks)
  prove are_whole_changes(graph, before, after, picks)
  prove picks[nodes_of(change)[0]]
  prove change.dropped.is_empty() or picks[change.dropped[0]]
  summing_a_change(graph, weights, before, after, change, xs, 1)
  all_of_a_sum(xs, nodes_of(change))
}

// Over a change's nodes, the differences add up to its gain.
proof fn summing_a_change(
  graph: Graph,
  weights: [Weight],
  before: [Size],
  after: [Size],
  change: Change,
  xs: [Int],
  sign: Int,
) {
  require weights.size == graph.size(), xs.size == graph.size(), -1 <= sign <= 1
  require is_change(graph, weights, before, after, change)
  require every node in nodes_of(change) {
    xs[node] == sign * (share(weights, after, node) - share(weights, before, node))
  }

  claim sum_at(xs, nodes_of(change)) == sign * change.gain

  prove sum_at(xs, change.added) == sign * sum_at(weights, change.added)
  prove sum_at(xs, change.dropped) == -sign * sum_at(weights, change.dropped)
}

// A list that's 0 outside the changes adds up to what it has in each of them.
proof fn changes_add_up(
  graph: Graph,
  weights: [Weight],
  before: [Size],
  after: [Size],
  changes: [Change],
  xs: [Int],
) {
  require xs.size == graph.size()
  require every change in changes {
    is_change(graph, weights, before, after, change) and sum_at(xs, nodes_of(change)) >= 0
  }

  require every j in 0..changes.size {
    every i in 0..j {
      every node in nodes_of(changes[i]) { not nodes_of(changes[j]).has(node) }
    }
  }

  require every i in 0..xs.size {
    xs[i] == 0 or any change in changes { nodes_of(change).has(i) }
  }

  decreases changes.size
  claim xs.sum() >= 0 and every change in changes { xs.sum() >= sum_at(xs, nodes_of(change)) }

  if changes.last() is some(last) {
    earlier = changes[..changes.size - 1]
    cleared =
      range_list(0, xs.size).map(i => if nodes_of(last).has(i) { 0 } else { xs.get(i) else 0 })
    clearing_positions(xs, cleared, nodes_of(last))
    prove every change in earlier {
      sum_at(cleared, nodes_of(change)) == sum_at(xs, nodes_of(change))
    }

    changes_add_up(graph, weights, before, after, earlier, cleared)
  }
}

proof fn differences_add_up(graph: Graph, weights: [Weight], before: [Size], after: [Size]) {
  require is_distinct(before), every node in before { node < graph.size() }
  require is_distinct(after), every node in after { node < graph.size() }
  claim differences(graph, weights, before, after).sum()
    == sum_at(weights, after) - sum_at(weights, before)

  lost = range_list(0, graph.size()).map(i => share(weights, before, i))
  won = range_list(0, graph.size()).map(i => share(weights, after, i))
  all_of_a_sum(lost, before)
  all_of_a_sum(won, after)
  prove sum_at(lost, before) == sum_at(weights, before)
  prove sum_at(won, after) == sum_at(weights, after)
}
