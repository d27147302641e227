// Picks the heaviest set of nodes in which no two conflict, which is known as a maximum-weight
// independent set.
//
//     answer = heaviest.solve([4, 6, 4], [(0, 1), (1, 2)])  // It chooses nodes 0 and 2.

pub module

part input, terms, proofs/heaviest

must only panic explicitly

import ./solver/best { best, no_list_beats_best }
import ./solver/blend { drops_only_lighter, each_change_gains, is_made, makes_just_the_large }
import ./solver/carry {
  carry_over, goes_before, is_carried_over, matches_any_swap, start_from, with_swaps,
}
import ./solver/changes { are_changes, changes_between, is_change }
import ./solver/graph { Graph }
import ./solver/meter { Meter }
import ./solver/open {
  OpenProblem, is_open, is_with_required, negative_total, open_flags, open_graph, open_weights,
  required_total, required_weights, with_required,
}
import ./solver/record {
  a_true_record_keeps_best, after_worthless, gains, has_no_easy_node, is_true_record, keeps_best,
  replayed,
}
import ./solver/reduce
import ./solver/room { branch_bytes, fewer_bytes, is_roomy, live_count, nested_bytes }
import ./solver/schedule { improve }
import ./solver/search { Breakdown, break_down, parts_add_up, pieces_need_less }
import ./solver/selection {
  Weight, are_nodes, completed, flags_of, is_ascending, is_complete, is_live_selection, is_problem,
  weight_of,
}
import ./solver/steady { with_worthwhile_changes, steadied }
import ./solver/sums { all_of_a_sum, compare, sum_at }
import ./solver/trial { weight_against }
import ./solver/work { too_many_steps }

pub type Change = changes.Change
pub type Reduction = reduce.Reduction
pub type Rule = reduce.Rule

// Limits the search. Reducing the graph, and finding a first selection and bound, aren't counted.
pub data Budget {
  // A step is about one look at a node or an edge. A piece's branch is cut short at the end of its
  // share if other pieces are waiting. The last piece's branch is finished, which may take far more
  // steps than were left.
  steps: Size = 100_000_000,
  // Roughly the most memory that nested branches may hold at once.
  bytes: Size = 256 << 20,
}

pub data Answer {
  // In ascending order.
  chosen: List<Size>,
  // The sum of the chosen nodes' weights.
  weight: Int,
  // No conflict-free selection that obeys the required and forbidden lists weighs more than this.
  upper_bound: Int,
  // Those made on the open nodes before any branching, in order.
  reductions: List<Reduction>,
  // The steps that the search took.
  steps: Int,
  // The required nodes, and what could be kept of the previous selection, in ascending order. This
  // and `changes` are empty if there was no previous selection.
  carried_over: List<Size> = [],
  // How `chosen` differs from `carried_over`, in order of each change's lowest node.
  changes: List<Change> = [],
}

// If this is false, the answer may still be the best, but the search hasn't shown that it is.
pub fn Answer.is_optimal(self) -> Bool { @weight == @upper_bound }

// Node i weighs `weights[i]`, and each conflict is a pair of nodes that can't both be chosen.
// The `required` nodes are always chosen, and the `forbidden` ones never are. `previous` is an
// earlier selection, which may be stale. The answer only moves away from it where that gains
// weight, and it holds back each change that would drop a node to gain less than `least_gain`.
pub fn solve(
  weights: [Int],
  conflicts: [(Int, Int)],
  budget: Budget = Budget {},
  required: [Int] = [],
  forbidden: [Int] = [],
  previous: [Int] = [],
  least_gain: Int = 0,
) -> Answer fails InputError {
  claim terminates
  claim never panics except [too_many_steps, "deep recursion"]
  claim succeeds == is_valid_input(weights, conflicts, required, forbidden, previous)
  claim if fails error {
    is_fault_of(error, weights, conflicts, required, forbidden, previous)
  }

  claim if succeeds { obeys(result.chosen, required, forbidden) }
  claim if succeeds { is_selection(result.chosen, weights.size, conflicts) }
  claim if succeeds { result.weight == total(weights, result.chosen) }

  // Every rejected node of positive weight that isn't forbidden has a chosen neighbor.
  claim if succeeds {
    explains_each_rejection(weights, conflicts, forbidden, result.chosen)
  }

  // A node of no positive weight is never chosen, unless it's required.
  claim if succeeds {
    every node in result.chosen { weights[node] > 0 or required.has(node) }
  }

  // No selection that obeys the lists beats the bound, or an answer that's called optimal.
  claim if succeeds {
    every rival: List<Size> {
      if is_selection(rival, weights.size, conflicts) and obeys(rival, required, forbidden) {
        total(weights, rival) <= result.upper_bound
          and (not result.is_optimal() or total(weights, rival) <= total(weights, result.chosen))
      }
    }
  }

  // Three of the claims below speak of the answer before anything is held back.
  spec holds_nothing_back = previous.is_empty() or least_gain <= 1

  // If the branches can't run short of memory or stack, it only stops short of the optimum when its
  // steps are spent.
  claim if succeeds and holds_nothing_back and has_room_for(weights.size, conflicts.size, budget) {
    result.is_optimal() or result.steps >= budget.steps
  }

  spec open_nodes = open_flags(weights.size, conflicts, required, forbidden)
  spec graph_of_input = open_graph(conflicts, open_nodes)
  spec weights_of_input = open_weights(weights, open_nodes)

  // Each listed reduction fits its rule, and replaying the list keeps the best total at each step.
  claim if succeeds {
    is_true_record(graph_of_input, weights_of_input, result.reductions)
      and keeps_best(graph_of_input, weights_of_input, result.reductions)
  }

  // No node that outweighs its neighbors, or that dangles from one, is left to the search.
  claim if succeeds {
    has_no_easy_node(graph_of_input, replayed(graph_of_input, weights_of_input, result.reductions))
  }

  // The answer has all the weight that the reductions secured, beside that of the required nodes.
  claim if succeeds and holds_nothing_back {
    result.weight >= required_weights(weights, required).sum() + gains(result.reductions)
  }

  // The list is whole: it has every reduction that the search started from.
  claim if succeeds {
    result.reductions
      == worthless_nodes(weights, open_nodes)
        + first_breakdown(graph_of_input, weights_of_input).reductions
  }

  // The previous selection is carried over by its rule, and the changes from it are all listed.
  claim if succeeds {
    if previous.is_empty() {
      result.carried_over.is_empty() and result.changes.is_empty()
    } else {
      is_selection(result.carried_over, weights.size, conflicts)
        and is_what_carries_over(
          weights, conflicts, required, forbidden, previous, result.carried_over,
        )
        and are_changes(graph_of_input, weights, result.carried_over, result.chosen, result.changes)
    }
  }

  // Nothing moves for nothing.
  claim if succeeds and not previous.is_empty() {
    (every change in result.changes { change.gain > 0 })
      and drops_only_lighter(graph_of_input, weights, result.carried_over, result.chosen)
      and result.weight >= total(weights, result.carried_over)
  }

  // No carried-over node is dropped for less than the least gain.
  claim if succeeds {
    every change in result.changes { change.dropped.is_empty() or change.gain >= least_gain }
  }

  // The answer weighs as much as swapping any one open node into the carried-over selection would.
  claim if succeeds and holds_nothing_back and not previous.is_empty() {
    every node, weight in weights {
      if is_open(conflicts, required, forbidden, node) and not result.carried_over.has(node) {
        result.weight
          >= total(weights, result.carried_over)
            + weight
            - weight_against(graph_of_input, weights, result.carried_over, node)
      }
    }
  }

  check_input(weights, conflicts, required, forbidden, previous)
  flags = open_flags(weights.size, conflicts, required, forbidden)
  open = OpenProblem {
    graph: open_graph(conflicts, flags),
    weights: open_weights(weights, flags),
    flags,
  }

  proof room_for_the_whole(open, conflicts.size, budget)
  proof totals_fit(weights, conflicts, required, forbidden, open)

  var answer = if previous.is_empty() {
    search_open(open.graph, open.weights, budget, none)
  } else {
    search_again(open.graph, open.weights, budget, previous)
  }

  if not previous.is_empty() and least_gain > 1 {
    answer = hold_back(open.graph, open.weights, answer, least_gain)
  }

  spec open_answer = answer

  required_weight = required_total(weights, required)
  answer.weight += required_weight
  answer.upper_bound += required_weight
  answer.chosen = with_required(weights.size, answer.chosen, required)
  proof adding_the_required(
    weights, conflicts, required, forbidden, open, open_answer.chosen, answer.chosen,
  )
  prove every rival: List<Size> {
    if is_selection(rival, weights.size, conflicts) and obeys(rival, required, forbidden) {
      total(weights, rival) <= answer.upper_bound
    }
  } by {
    no_rival_beats_best(weights, conflicts, required, forbidden, open, rival)
  }

  answer.reductions = worthless_nodes(weights, open.flags) + answer.reductions
  proof after_worthless(
    open.graph,
    open.weights,
    worthless_nodes(weights, open.flags),
    open_answer.reductions,
  )
  proof a_true_record_keeps_best(open.graph, open.weights, answer.reductions)

  if not previous.is_empty() {
    answer.carried_over = with_required(weights.size, answer.carried_over, required)
    proof adding_the_required(
      weights, conflicts, required, forbidden, open, open_answer.carried_over, answer.carried_over,
    )
    proof carrying_the_required(
      weights, conflicts, required, forbidden, previous, open, open_answer.carried_over,
      answer.carried_over,
    )
    proof changing_beside_the_required(
      weights, conflicts, required, forbidden, open, open_answer, answer.carried_over,
      answer.chosen,
    )
  }

  answer
}

// Compares a call with the same one without a least gain.
pub proof fn what_a_least_gain_does(
  weights: [Int],
  conflicts: [(Int, Int)],
  budget: Budget,
  required: [Int],
  forbidden: [Int],
  previous: [Int],
  least_gain: Int,
) {
  claim if solve(weights, conflicts, budget, required, forbidden, previous) returns full {
    if solve(weights, conflicts, budget, required, forbidden, previous, least_gain) returns held {
      if previous.is_empty() or least_gain <= 1 {
        held == full
      } else {
        is_held_back(full, least_gain, held)
      }
    }
  }
}

// Answers for the open nodes alone, and builds on `start` if there is one.
fn search_open(graph: Graph, weights: [Weight], budget: Budget, start: [Size]?) -> Answer {
  proved require is_problem(graph, weights)
  proved require if start is some(nodes) { is_live_selection(graph, weights, nodes) }
  claim is_open_answer(graph, weights, result) and is_searched(graph, weights, budget, result)
  claim result.reductions == first_breakdown(graph, weights).reductions
  claim result.carried_over.is_empty() and result.changes.is_empty()

  var breakdown = first_breakdown(graph, weights)
  if start is some(nodes) { start_from(edit breakdown, graph, weights, nodes) }
  proof pieces_need_less(graph, breakdown, 0, budget.bytes)
  steps = improve(edit breakdown.parts, budget.steps, budget.bytes)

  chosen = completed(graph, weights, breakdown.selection(graph))
  proof parts_add_up(breakdown.parts)
  proof no_list_beats_best(graph, weights, chosen)

  Answer {
    weight: weight_of(weights, chosen),
    chosen,
    upper_bound: breakdown.bound(),
    reductions: breakdown.reductions,
    steps,
  }
}

// Answers for the open nodes alone, and only moves away from `previous` where that gains weight.
fn search_again(graph: Graph, weights: [Weight], budget: Budget, previous: [Int]) -> Answer {
  proved require is_problem(graph, weights) and are_nodes(previous, graph.size())
  claim is_open_answer(graph, weights, result) and is_searched(graph, weights, budget, result)
  claim is_steady(graph, weights, result)
  claim matches_any_swap(graph, weights, result.carried_over, result.weight)
  claim result.reductions == first_breakdown(graph, weights).reductions
  claim is_carried_over(graph, weights, previous, result.carried_over)

  carried_over = carry_over(graph, weights, previous)
  start = with_swaps(graph, weights, carried_over)
  found = search_open(graph, weights, budget, start)

  // On a tie, the one that has moved less goes on.
  heavier = if found.weight > weight_of(weights, start) { found.chosen } else { start }
  chosen = steadied(graph, weights, carried_over, heavier)
  changes = changes_between(graph, weights, carried_over, chosen)
  proof no_list_beats_best(graph, weights, chosen)
  prove every change in changes { change.gain > 0 } by {
    each_change_gains(graph, weights, carried_over, chosen, 1, change)
  }

  Answer { ..found, weight: weight_of(weights, chosen), chosen, carried_over, changes }
}

// Holds back those of an answer's changes that gain too little.
fn hold_back(graph: Graph, weights: [Weight], take found: Answer, least_gain: Int) -> Answer {
  proved require is_problem(graph, weights) and least_gain >= 1
  proved require is_open_answer(graph, weights, found) and is_steady(graph, weights, found)
  claim is_open_answer(graph, weights, result) and is_steady(graph, weights, result)
  claim every change in result.changes { is_made(change, least_gain) }
  claim is_held_back(old found, least_gain, result)

  chosen = with_worthwhile_changes(
    graph, weights, found.carried_over, found.chosen, found.changes, least_gain,
  )

  // A node that fills a gap may join other changes together, so they're worked out again.
  changes = changes_between(graph, weights, found.carried_over, chosen)
  proof no_list_beats_best(graph, weights, chosen)
  prove every change in changes { change.gain > 0 and is_made(change, least_gain) } by {
    each_change_gains(graph, weights, found.carried_over, chosen, least_gain, change)
  }

  Answer { ..found, weight: weight_of(weights, chosen), chosen, changes }
}

spec fn is_open_answer(graph: Graph, weights: [Weight], answer: Answer) -> Bool {
  is_ascending(answer.chosen)
    and is_live_selection(graph, weights, answer.chosen)
    and is_complete(graph, weights, answer.chosen)
    and answer.weight == sum_at(weights, answer.chosen)
    and 0 <= answer.weight <= best(graph, weights) <= answer.upper_bound <= weights.sum()
    and is_true_record(graph, weights, answer.reductions)
    and has_no_easy_node(graph, replayed(graph, weights, answer.reductions))
}

// What the search promises of the weight, which holding a change back may give up.
spec fn is_searched(graph: Graph, weights: [Weight], budget: Budget, answer: Answer) -> Bool {
  0 <= gains(answer.reductions) <= answer.weight
    and if is_roomy(graph, live_count(weights), 0, budget.bytes) {
      answer.weight == answer.upper_bound or answer.steps >= budget.steps
    }
}

spec fn is_steady(graph: Graph, weights: [Weight], answer: Answer) -> Bool {
  is_ascending(answer.carried_over)
    and is_live_selection(graph, weights, answer.carried_over)
    and are_changes(graph, weights, answer.carried_over, answer.chosen, answer.changes)
    and (every change in answer.changes { change.gain > 0 })
    and drops_only_lighter(graph, weights, answer.carried_over, answer.chosen)
    and answer.weight >= sum_at(weights, answer.carried_over)
}

// The budget doesn't count this work.
fn first_breakdown(graph: Graph, weights: [Weight]) -> Breakdown {
  proved require is_problem(graph, weights)
  claim result.weights == weights and result.is_of(graph)
  claim has_no_easy_node(graph, replayed(graph, weights, result.reductions))

  var meter = Meter.unlimited()
  var reduced = reduce.reduce(graph, weights, edit meter)
  reduced.settle_easy_nodes(graph, proof_only(weights), edit meter.steps)
  break_down(graph, proof_only(weights), reduced, edit meter)
}

fn worthless_nodes(weights: [Int], open: [Bool]) -> List<Reduction> {
  proved require open.size == weights.size
  claim every each in result {
    each.rule == :worthless
      and each.gain == 0
      and each.node < weights.size
      and weights[each.node] <= 0
      and open[each.node]
  }

  claim every node, weight in weights {
    if weight <= 0 and open[node] { result.has(Reduction { rule: :worthless, node, gain: 0 }) }
  }

  var reductions = List<Reduction>()
  for node, weight in weights {
    if weight <= 0 and open[node] {
      reductions.push(Reduction { rule: :worthless, node, gain: 0 })
    }
  }

  reductions
}
