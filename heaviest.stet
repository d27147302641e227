// Picks the heaviest set of nodes in which no two conflict, which is known as a maximum-weight
// independent set.
//
//     answer = heaviest.solve([4, 6, 4], [(0, 1), (1, 2)])  // It chooses nodes 0 and 2.

pub module

part input, terms, proofs/heaviest

must only panic explicitly

import ./solver/best { best, no_list_beats_best }
import ./solver/blend { drops_only_lighter, makes_just_the_large }
import ./solver/carry { goes_before, is_carried_over }
import ./solver/changes { are_changes, is_change }
import ./solver/open {
  OpenProblem, is_open, is_with_required, negative_total, open_flags, open_graph, open_weights,
  required_total, required_weights, with_required, worthless_nodes,
}
import ./solver/record {
  a_true_record_keeps_best, after_worthless, gains, has_no_easy_node, is_true_record, keeps_best,
  replayed,
}
import ./solver/reduce
import ./solver/room { is_roomy, live_count }
import ./solver/selection { are_nodes, flags_of, is_ascending, is_complete, is_live_selection }
import ./solver/stages { Revision, Solution, first_breakdown, hold_back, search_again, search_open }
import ./solver/sums { all_of_a_sum, compare, sum_at }
import ./solver/trial { weight_against }
import ./solver/work { too_many_steps }

pub type Change = changes.Change
pub type Reduction = reduce.Reduction
pub type Rule = reduce.Rule

// Limits the search. Reducing the graph, and finding a first selection and bound, aren't counted.
pub data Budget {
  // A step is about one look at a node or an edge. A piece's branch is cut short at the end of its
  // share if other pieces are waiting. The last piece's branch is finished, which may take far more
  // steps than were left.
  steps: Size = 100_000_000,
  // Roughly the most memory that nested branches may hold at once.
  bytes: Size = 256 << 20,
}

pub data Answer {
  // In ascending order.
  chosen: List<Size>,
  // The sum of the chosen nodes' weights.
  weight: Int,
  // No conflict-free selection that obeys the required and forbidden lists weighs more than this.
  upper_bound: Int,
  // Those made on the open nodes before any branching, in order.
  reductions: List<Reduction>,
  // The steps that the search took.
  steps: Int,
  // The required nodes, and what could be kept of the previous selection, in ascending order. This
  // and `changes` are empty if there was no previous selection.
  carried_over: List<Size> = [],
  // How `chosen` differs from `carried_over`, in order of each change's lowest node.
  changes: List<Change> = [],
}

// If this is false, the answer may still be the best, but the search hasn't shown that it is.
pub fn Answer.is_optimal(self) -> Bool { @weight == @upper_bound }

// Node i weighs `weights[i]`, and each conflict is a pair of nodes that can't both be chosen.
// The `required` nodes are always chosen, and the `forbidden` ones never are. `previous` is an
// earlier selection, which may be stale. The answer only moves away from it where that gains
// weight, and it holds back each change that would drop a node to gain less than `least_gain`.
pub fn solve(
  weights: [Int],
  conflicts: [(Int, Int)],
  budget: Budget = Budget {},
  required: [Int] = [],
  forbidden: [Int] = [],
  previous: [Int] = [],
  least_gain: Int = 0,
) -> Answer fails InputError {
  claim terminates
  claim never panics except [too_many_steps, "deep recursion"]
  claim succeeds == is_valid_input(weights, conflicts, required, forbidden, previous)
  claim if fails error {
    is_fault_of(error, weights, conflicts, required, forbidden, previous)
  }

  claim if succeeds { obeys(result.chosen, required, forbidden) }
  claim if succeeds { is_selection(result.chosen, weights.size, conflicts) }
  claim if succeeds { result.weight == total(weights, result.chosen) }

  // Every rejected node of positive weight that isn't forbidden has a chosen neighbor.
  claim if succeeds {
    explains_each_rejection(weights, conflicts, forbidden, result.chosen)
  }

  // A node of no positive weight is never chosen, unless it's required.
  claim if succeeds {
    every node in result.chosen { weights[node] > 0 or required.has(node) }
  }

  // No selection that obeys the lists beats the bound, or an answer that's called optimal.
  claim if succeeds {
    every rival: List<Size> {
      if is_selection(rival, weights.size, conflicts) and obeys(rival, required, forbidden) {
        total(weights, rival) <= result.upper_bound
          and (not result.is_optimal() or total(weights, rival) <= total(weights, result.chosen))
      }
    }
  }

  // Three of the claims below speak of the answer before anything is held back.
  spec holds_nothing_back = previous.is_empty() or least_gain <= 1

  // If the branches can't run short of memory or stack, it only stops short of the optimum when its
  // steps are spent.
  claim if succeeds and holds_nothing_back and has_room_for(weights.size, conflicts.size, budget) {
    result.is_optimal() or result.steps >= budget.steps
  }

  spec open_nodes = open_flags(weights.size, conflicts, required, forbidden)
  spec graph_of_input = open_graph(conflicts, open_nodes)
  spec weights_of_input = open_weights(weights, open_nodes)

  // Each listed reduction fits its rule, and replaying the list keeps the best total at each step.
  claim if succeeds {
    is_true_record(graph_of_input, weights_of_input, result.reductions)
      and keeps_best(graph_of_input, weights_of_input, result.reductions)
  }

  // No node that outweighs its neighbors, or that dangles from one, is left to the search.
  claim if succeeds {
    has_no_easy_node(graph_of_input, replayed(graph_of_input, weights_of_input, result.reductions))
  }

  // The answer has all the weight that the reductions secured, beside that of the required nodes.
  claim if succeeds and holds_nothing_back {
    result.weight >= required_weights(weights, required).sum() + gains(result.reductions)
  }

  // The list is whole: it has every reduction that the search started from.
  claim if succeeds {
    result.reductions
      == worthless_nodes(weights, open_nodes)
        + first_breakdown(graph_of_input, weights_of_input).reductions
  }

  // The previous selection is carried over by its rule, and the changes from it are all listed.
  claim if succeeds {
    if previous.is_empty() {
      result.carried_over.is_empty() and result.changes.is_empty()
    } else {
      is_selection(result.carried_over, weights.size, conflicts)
        and is_what_carries_over(
          weights, conflicts, required, forbidden, previous, result.carried_over,
        )
        and are_changes(graph_of_input, weights, result.carried_over, result.chosen, result.changes)
    }
  }

  // Nothing moves for nothing.
  claim if succeeds and not previous.is_empty() {
    (every change in result.changes { change.gain > 0 })
      and drops_only_lighter(graph_of_input, weights, result.carried_over, result.chosen)
      and result.weight >= total(weights, result.carried_over)
  }

  // No carried-over node is dropped for less than the least gain.
  claim if succeeds {
    every change in result.changes { change.dropped.is_empty() or change.gain >= least_gain }
  }

  // The answer weighs as much as swapping any one open node into the carried-over selection would.
  claim if succeeds and holds_nothing_back and not previous.is_empty() {
    every node, weight in weights {
      if is_open(conflicts, required, forbidden, node) and not result.carried_over.has(node) {
        result.weight
          >= total(weights, result.carried_over)
            + weight
            - weight_against(graph_of_input, weights, result.carried_over, node)
      }
    }
  }

  check_input(weights, conflicts, required, forbidden, previous)
  flags = open_flags(weights.size, conflicts, required, forbidden)
  open = OpenProblem {
    graph: open_graph(conflicts, flags),
    weights: open_weights(weights, flags),
    flags,
  }

  proof room_for_the_whole(open, conflicts.size, budget)
  proof totals_fit(weights, conflicts, required, forbidden, open)

  if previous.is_empty() {
    solution = search_open(open.graph, open.weights, budget.steps, budget.bytes, none)
    spec solved = solution
    answer = answer_from(weights, required, open, solution)
    proof answering_the_caller(weights, conflicts, required, forbidden, open, solved, answer)
    return answer
  }

  var revision = search_again(open.graph, open.weights, budget.steps, budget.bytes, previous)
  if least_gain > 1 {
    revision = hold_back(open.graph, open.weights, revision, least_gain)
  }

  spec revised = revision
  answer = Answer {
    ..answer_from(weights, required, open, revision.solution),
    carried_over: with_required(weights.size, revision.carried_over, required),
    changes: revision.changes,
  }

  proof answering_the_caller(
    weights, conflicts, required, forbidden, open, revised.solution, answer,
  )
  proof adding_the_required(
    weights, conflicts, required, forbidden, open, revised.carried_over, answer.carried_over,
  )
  proof carrying_the_required(
    weights, conflicts, required, forbidden, previous, open, revised.carried_over,
    answer.carried_over,
  )
  proof changing_beside_the_required(
    weights, conflicts, required, forbidden, open, revised, answer.carried_over, answer.chosen,
  )

  answer
}

// Adds what a solution for the open nodes leaves out: the required nodes, and the worthless ones.
fn answer_from(
  weights: [Int],
  required: [Int],
  open: OpenProblem,
  take solution: Solution,
) -> Answer {
  proved require can_add_required(weights, required, open)
    and solution.is_of(open.graph, open.weights)
  claim is_answer_from(weights, required, old solution, result)
  claim result.reductions == worthless_nodes(weights, open.flags) + old solution.reductions
  claim is_true_record(open.graph, open.weights, result.reductions)
    and has_no_easy_node(open.graph, replayed(open.graph, open.weights, result.reductions))
  claim result.carried_over.is_empty() and result.changes.is_empty()

  required_weight = required_total(weights, required)
  worthless = worthless_nodes(weights, open.flags)
  proof after_worthless(open.graph, open.weights, worthless, solution.reductions)

  Answer {
    chosen: with_required(weights.size, solution.chosen, required),
    weight: required_weight + solution.weight,
    upper_bound: required_weight + solution.bound,
    reductions: worthless + solution.reductions,
    steps: solution.steps,
  }
}

// Compares a call with the same one without a least gain.
pub proof fn what_a_least_gain_does(
  weights: [Int],
  conflicts: [(Int, Int)],
  budget: Budget,
  required: [Int],
  forbidden: [Int],
  previous: [Int],
  least_gain: Int,
) {
  claim if solve(weights, conflicts, budget, required, forbidden, previous) returns full {
    if solve(weights, conflicts, budget, required, forbidden, previous, least_gain) returns held {
      if previous.is_empty() or least_gain <= 1 {
        held == full
      } else {
        is_held_back(full, least_gain, held)
      }
    }
  }

  if previous.is_empty() or least_gain <= 1 { return }
  if solve(weights, conflicts, budget, required, forbidden, previous) returns full {
    if solve(weights, conflicts, budget, required, forbidden, previous, least_gain) returns held {
      // Both calls find the same revision.
      flags = open_flags(weights.size, conflicts, required, forbidden)
      graph = open_graph(conflicts, flags)
      left = open_weights(weights, flags)
      revision = search_again(graph, left, budget.steps, budget.bytes, previous)
      kept = hold_back(graph, left, revision, least_gain)
      holding_back_beside_the_required(required, revision, kept, least_gain, full, held)
    }
  }
}
