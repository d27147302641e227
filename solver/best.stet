// Defines the best attainable total, for the solver's claims. Nothing here is compiled.
//
// A selection is written as `picks`, with a flag for each node.
import ./graph { Graph }
import ./selection { Weight, is_distinct }
import ./sums { all_of_a_sum, compare, compare_except, part_of_a_sum, sum_at }

pub spec fn is_conflict_free(graph: Graph, picks: [Bool]) -> Bool {
  picks.size == graph.size() and every a in 0..picks.size {
    every b in 0..picks.size { not (picks[a] and picks[b] and graph.has_edge(a, b)) }
  }
}

// What each node adds to a selection's total.
pub spec fn shares(weights: [Weight], picks: [Bool]) -> [Int] {
  opaque

  claim result.size == weights.size
  claim every i in 0..result.size {
    result[i] == if i < picks.size and picks[i] { weights[i] } else { 0 }
  }

  range_list(0, weights.size)
    .map(i => if i < picks.size and picks[i] { Int(weights[i]) } else { 0 })
}

pub spec fn value(weights: [Weight], picks: [Bool]) -> Int { shares(weights, picks).sum() }

// Some conflict-free selection has this total, and `none_beats_best` shows that none has more.
pub spec fn best(graph: Graph, weights: [Weight]) -> Int {
  value(weights, best_picks(graph, weights))
}

pub spec fn best_picks(graph: Graph, weights: [Weight]) -> [Bool] {
  opaque

  claim is_conflict_free(graph, result)

  best_completion(graph, weights, [])
}

// Tries both ways for each node after those that are decided.
spec fn best_completion(graph: Graph, weights: [Weight], decided: [Bool]) -> [Bool] {
  decreases graph.size() - decided.size
  claim is_conflict_free(graph, result)

  if decided.size >= graph.size() {
    return if is_conflict_free(graph, decided) {
      decided
    } else {
      range_list(0, graph.size()).map(_ => false)
    }
  }

  dropped = best_completion(graph, weights, decided + [false])
  kept = best_completion(graph, weights, decided + [true])
  if value(weights, kept) > value(weights, dropped) { kept } else { dropped }
}

pub proof fn none_beats_best(graph: Graph, weights: [Weight], picks: [Bool]) {
  require is_conflict_free(graph, picks)
  claim value(weights, picks) <= best(graph, weights)

  none_beats_completion(graph, weights, picks, 0)
}

proof fn none_beats_completion(graph: Graph, weights: [Weight], picks: [Bool], count: Int) {
  require is_conflict_free(graph, picks), 0 <= count <= picks.size
  decreases picks.size - count
  claim value(weights, picks) <= value(weights, best_completion(graph, weights, picks[..count]))

  if count < picks.size { none_beats_completion(graph, weights, picks, count + 1) }
}

pub proof fn nothing_is_left(graph: Graph, weights: [Weight]) {
  require every weight in weights { weight == 0 }
  claim best(graph, weights) == 0
}

pub spec fn is_clique(graph: Graph, nodes: [Size]) -> Bool {
  every a in nodes {
    every b in nodes { a == b or graph.has_edge(a, b) }
  }
}

// A selection has at most one node of a clique, so it only loses `amount` once.
pub proof fn lightening_a_clique(
  graph: Graph,
  before: [Weight],
  after: [Weight],
  clique: [Size],
  amount: Int,
) {
  require before.size == graph.size(),
    after.size == graph.size(),
    is_clique(graph, clique),
    amount >= 0
  require every i in 0..before.size {
    after[i] >= before[i] - if clique.has(i) { amount } else { 0 }
  }

  claim best(graph, before) <= amount + best(graph, after)

  picks = best_picks(graph, before)
  none_beats_best(graph, after, picks)
  if clique.first_where(node => node < picks.size and picks[node]) is some(member) {
    compare_except(shares(before, picks), shares(after, picks), member)
  } else {
    compare(shares(before, picks), shares(after, picks))
  }
}

pub proof fn lighter_is_no_better(graph: Graph, before: [Weight], after: [Weight]) {
  require after.size == before.size, every i in 0..before.size { after[i] <= before[i] }
  claim best(graph, after) <= best(graph, before)

  picks = best_picks(graph, after)
  compare(shares(after, picks), shares(before, picks))
  none_beats_best(graph, before, picks)
}

// Bounds the selections that lack a node.
pub proof fn without_node(
  graph: Graph,
  before: [Weight],
  after: [Weight],
  picks: [Bool],
  node: Size,
) {
  require before.size == graph.size(), after.size == graph.size(), node < graph.size()
  require is_conflict_free(graph, picks), not picks[node]
  require every i in 0..before.size { i == node or after[i] >= before[i] }
  claim value(before, picks) <= best(graph, after)

  compare(shares(before, picks), shares(after, picks))
  none_beats_best(graph, after, picks)
}

// Bounds the selections that have a node.
pub proof fn with_node(graph: Graph, before: [Weight], after: [Weight], picks: [Bool], node: Size) {
  require before.size == graph.size(), after.size == graph.size(), node < graph.size()
  require is_conflict_free(graph, picks), picks[node]
  require every i in 0..before.size {
    i == node or graph.has_edge(node, i) or after[i] >= before[i]
  }

  claim value(before, picks) <= before[node] + best(graph, after)

  compare_except(shares(before, picks), shares(after, picks), node)
  none_beats_best(graph, after, picks)
}

// A best selection either has the node or it doesn't.
pub proof fn branching(
  graph: Graph,
  weights: [Weight],
  kept: [Weight],
  dropped: [Weight],
  node: Size,
) {
  require weights.size == graph.size(),
    kept.size == graph.size(),
    dropped.size == graph.size(),
    node < graph.size()
  require every i in 0..weights.size {
    i == node or graph.has_edge(node, i) or kept[i] == weights[i]
  }

  require every i in 0..weights.size { i == node or dropped[i] == weights[i] }
  claim best(graph, weights) <= max(weights[node] + best(graph, kept), best(graph, dropped))

  picks = best_picks(graph, weights)
  if picks[node] {
    with_node(graph, weights, kept, picks, node)
  } else {
    without_node(graph, weights, dropped, picks, node)
  }
}

// The same as `none_beats_best`, for a selection that's written as a list of nodes.
pub proof fn no_list_beats_best(graph: Graph, weights: [Weight], nodes: [Size]) {
  require weights.size == graph.size(),
    is_distinct(nodes),
    every node in nodes { node < graph.size() }
  require every a in nodes {
    every b in nodes { not graph.has_edge(a, b) }
  }

  claim sum_at(weights, nodes) <= best(graph, weights)

  picks = range_list(0, graph.size()).map(i => nodes.has(i))
  none_beats_best(graph, weights, picks)
  part_of_a_sum(shares(weights, picks), nodes)
  prove sum_at(weights, nodes) == sum_at(shares(weights, picks), nodes)
}

// A selection weighs the same, whether it's written as flags or as a list.
pub proof fn flags_or_list(weights: [Weight], picks: [Bool], nodes: [Size]) {
  require picks.size == weights.size, is_distinct(nodes), every node in nodes { node < picks.size }
  require every i in 0..picks.size { picks[i] == nodes.has(i) }
  claim value(weights, picks) == sum_at(weights, nodes)

  all_of_a_sum(shares(weights, picks), nodes)
}
