// Solves the problem of the open nodes: afresh, or again from a previous selection, after which the
// small changes may be held back.
import ./best { best, no_list_beats_best }
import ./blend { drops_only_lighter, each_change_gains, is_made, makes_just_the_large }
import ./carry { carry_over, is_carried_over, matches_any_swap, start_from, with_swaps }
import ./changes { Change, are_changes, changes_between }
import ./graph { Graph }
import ./meter { Meter }
import ./record { gains, has_no_easy_node, is_true_record, replayed }
import ./reduce { Reduction, reduce }
import ./room { is_roomy, live_count }
import ./schedule { improve }
import ./search { Breakdown, break_down, parts_add_up, pieces_need_less }
import ./selection {
  Weight, are_nodes, completed, is_ascending, is_complete, is_live_selection, is_problem, weight_of,
}
import ./steady { steadied, with_worthwhile_changes }
import ./sums { sum_at }

// The required nodes are in none of its parts.
pub data Solution {
  chosen: List<Size>,
  weight: Int,
  bound: Int,
  reductions: List<Reduction>,
  steps: Int,
}

// A solution, and how it differs from what was carried over of a previous selection.
pub data Revision { solution: Solution, carried_over: List<Size>, changes: List<Change> }

// Reduces the graph and searches what's left. It builds on `start` if there is one.
pub fn search_open(
  graph: Graph,
  weights: [Weight],
  max_steps: Size,
  max_bytes: Size,
  start: [Size]?,
) -> Solution {
  proved require is_problem(graph, weights)
  proved require if start is some(nodes) { is_live_selection(graph, weights, nodes) }
  claim result.is_of(graph, weights) and result.is_searched(graph, weights, max_steps, max_bytes)
  claim result.reductions == first_breakdown(graph, weights).reductions

  var breakdown = first_breakdown(graph, weights)
  if start is some(nodes) { start_from(edit breakdown, graph, weights, nodes) }
  proof pieces_need_less(graph, breakdown, 0, max_bytes)
  steps = improve(edit breakdown.parts, max_steps, max_bytes)

  chosen = completed(graph, weights, breakdown.selection(graph))
  proof parts_add_up(breakdown.parts)
  proof no_list_beats_best(graph, weights, chosen)

  Solution {
    weight: weight_of(weights, chosen),
    chosen,
    bound: breakdown.bound(),
    reductions: breakdown.reductions,
    steps,
  }
}

// Searches from `previous`, and only moves away from it where that gains weight.
pub fn search_again(
  graph: Graph,
  weights: [Weight],
  max_steps: Size,
  max_bytes: Size,
  previous: [Int],
) -> Revision {
  proved require is_problem(graph, weights) and are_nodes(previous, graph.size())
  claim result.is_of(graph, weights)
  claim result.solution.is_searched(graph, weights, max_steps, max_bytes)
  claim matches_any_swap(graph, weights, result.carried_over, result.solution.weight)
  claim result.solution.reductions == first_breakdown(graph, weights).reductions
  claim is_carried_over(graph, weights, previous, result.carried_over)

  carried_over = carry_over(graph, weights, previous)
  start = with_swaps(graph, weights, carried_over)
  found = search_open(graph, weights, max_steps, max_bytes, start)

  // On a tie, the one that has moved less goes on.
  heavier = if found.weight > weight_of(weights, start) { found.chosen } else { start }
  chosen = steadied(graph, weights, carried_over, heavier)
  changes = changes_between(graph, weights, carried_over, chosen)
  proof no_list_beats_best(graph, weights, chosen)
  prove every change in changes { change.gain > 0 } by {
    each_change_gains(graph, weights, carried_over, chosen, 1, change)
  }

  solution = Solution { ..found, weight: weight_of(weights, chosen), chosen }
  Revision { solution, carried_over, changes }
}

// Holds back those of a revision's changes that gain too little.
pub fn hold_back(
  graph: Graph,
  weights: [Weight],
  take full: Revision,
  least_gain: Int,
) -> Revision {
  proved require is_problem(graph, weights) and full.is_of(graph, weights) and least_gain >= 1
  claim result.is_of(graph, weights) and result.is_held_back_from(old full, least_gain)
  claim every change in result.changes { is_made(change, least_gain) }

  Revision { solution: found, carried_over, changes: all_changes } = take full
  chosen =
    with_worthwhile_changes(graph, weights, carried_over, found.chosen, all_changes, least_gain)

  // A node that fills a gap may join other changes together, so they're worked out again.
  changes = changes_between(graph, weights, carried_over, chosen)
  proof no_list_beats_best(graph, weights, chosen)
  prove every change in changes { change.gain > 0 and is_made(change, least_gain) } by {
    each_change_gains(graph, weights, carried_over, chosen, least_gain, change)
  }

  solution = Solution { ..found, weight: weight_of(weights, chosen), chosen }
  Revision { solution, carried_over, changes }
}

// The budget doesn't count this work.
pub fn first_breakdown(graph: Graph, weights: [Weight]) -> Breakdown {
  proved require is_problem(graph, weights)
  claim result.weights == weights and result.is_of(graph)
  claim has_no_easy_node(graph, replayed(graph, weights, result.reductions))

  var meter = Meter.unlimited()
  var reduced = reduce(graph, weights, edit meter)
  reduced.settle_easy_nodes(graph, proof_only(weights), edit meter.steps)
  break_down(graph, proof_only(weights), reduced, edit meter)
}

pub spec fn Solution.is_of(self, graph: Graph, weights: [Weight]) -> Bool {
  is_ascending(@chosen)
    and is_live_selection(graph, weights, @chosen)
    and is_complete(graph, weights, @chosen)
    and @weight == sum_at(weights, @chosen)
    and 0 <= @weight <= best(graph, weights) <= @bound <= weights.sum()
    and is_true_record(graph, weights, @reductions)
    and has_no_easy_node(graph, replayed(graph, weights, @reductions))
}

// What the search promises of the weight, which holding a change back may give up.
pub spec fn Solution.is_searched(
  self,
  graph: Graph,
  weights: [Weight],
  max_steps: Size,
  max_bytes: Size,
) -> Bool {
  0 <= gains(@reductions) <= @weight
    and if is_roomy(graph, live_count(weights), 0, max_bytes) {
      @weight == @bound or @steps >= max_steps
    }
}

// Whether its changes are the true ones, and nothing moves for nothing.
pub spec fn Revision.is_of(self, graph: Graph, weights: [Weight]) -> Bool {
  @solution.is_of(graph, weights)
    and is_ascending(@carried_over)
    and is_live_selection(graph, weights, @carried_over)
    and are_changes(graph, weights, @carried_over, @solution.chosen, @changes)
    and (every change in @changes { change.gain > 0 })
    and drops_only_lighter(graph, weights, @carried_over, @solution.chosen)
    and @solution.weight >= sum_at(weights, @carried_over)
}

pub spec fn Revision.is_held_back_from(self, full: Revision, least_gain: Int) -> Bool {
  @solution.bound == full.solution.bound
    and @solution.reductions == full.solution.reductions
    and @solution.steps == full.solution.steps
    and @carried_over == full.carried_over
    and makes_just_the_large(full.changes, least_gain, @solution.chosen)
    and every node in full.carried_over {
      if full.solution.chosen.has(node) { @solution.chosen.has(node) }
    }
}
