// Tests holding back the changes that gain less than a least gain.
import heaviest { Answer, Budget, Change, solve }
import random
import ./support/checks { checked }
import ./support/model { Lists, Problem }
import ./support/problems {
  mixed_problem, random_lists, random_problem, ring, with_random_previous,
}

const two_pairs = Problem { weights: [10, 12, 10, 15], conflicts: [(0, 1), (2, 3)] }

fn solved_again(problem: Problem, previous: [Int], least_gain: Int) -> Answer {
  checked(problem, lists: Lists { previous }, least_gain: least_gain)
}

// A change is made only if it gains enough.

test "a change that gains less than the least gain is held back, and isn't listed" {
  answer = solved_again(two_pairs, [0, 2], least_gain: 3)
  expect answer.chosen == [0, 3] and answer.weight == 25
  expect answer.upper_bound == 27 and not answer.is_optimal()
  expect answer.changes == [Change { added: [3], dropped: [2], gain: 5 }]
}

test "a change that gains the least gain or more is made" {
  answer = solved_again(two_pairs, [0, 2], least_gain: each(2, 1, 0, Int.min_value()))
  expect answer.chosen == [1, 3] and answer.weight == 27 and answer.is_optimal()
  expect answer.changes.map(change => change.gain) == [2, 5]
}

test "a change stays held back until it gains enough" {
  first = solved_again(two_pairs, [0, 2], least_gain: 3)
  second = solved_again(two_pairs, first.chosen, least_gain: 3)
  expect second.chosen == first.chosen and second.changes.is_empty()

  raised = Problem { ..two_pairs, weights: [10, 13, 10, 15] }
  third = solved_again(raised, second.chosen, least_gain: 3)
  expect third.chosen == [1, 3] and third.weight == 28 and third.is_optimal()
  expect third.changes == [Change { added: [1], dropped: [0], gain: 3 }]
}

test "a change that reductions find is held back too, on any budget" {
  budget = each(Budget { steps: 0 }, Budget {})
  made = solve([4, 6, 4], [(0, 1), (1, 2)], budget, previous: [1], least_gain: 2)
  expect made.chosen == [0, 2] and made.weight == 8 and made.is_optimal()

  least_gain = each(3, Int.max_value())
  held = solve([4, 6, 4], [(0, 1), (1, 2)], budget, previous: [1], least_gain: least_gain)
  expect held.chosen == [1] and held.weight == 6 and held.upper_bound == 8
}

test "a least gain can be as large as the weights" {
  problem = Problem { weights: [1, Int.max_value() - 1], conflicts: [(0, 1)] }
  expect solved_again(problem, [0], least_gain: Int.max_value() - 2).chosen == [1]
  expect solved_again(problem, [0], least_gain: Int.max_value() - 1).chosen == [0]
}

// Each change is judged alone, and as a whole.

test "small changes don't add up to a large one" {
  answer = solved_again(two_pairs, [0, 2], least_gain: 6)
  expect answer.chosen == [0, 2] and answer.weight == 20 and answer.upper_bound == 27
  expect answer.changes.is_empty()
}

test "holding back small changes can leave a large swap unmade" {
  // Swapping node 6 in would gain 11, but the three small changes gain 12 together.
  problem = Problem {
    weights: [10, 10, 10, 14, 14, 14, 41],
    conflicts: [(0, 3), (1, 4), (2, 5)] + List.filled_by(6, node => (6, Int(node))),
  }

  held = solved_again(problem, [0, 1, 2], least_gain: 5)
  expect held.chosen == [0, 1, 2] and held.weight == 30 and held.upper_bound == 42
  expect held.changes.is_empty()

  made = solved_again(problem, [0, 1, 2], least_gain: 4)
  expect made.chosen == [3, 4, 5] and made.weight == 42 and made.is_optimal()
  expect made.changes.map(change => change.gain) == [4, 4, 4]
}

test "a small move is made as part of a large change" {
  problem = Problem { weights: [10, 110, 10, 11], conflicts: [(0, 1), (0, 3), (2, 3)] }
  answer = solved_again(problem, [0, 2], least_gain: 50)
  expect answer.chosen == [1, 3] and answer.weight == 121 and answer.is_optimal()
  expect answer.changes == [Change { added: [1, 3], dropped: [0, 2], gain: 101 }]
}

test "a change on a ring is judged by the nodes that had to move" {
  problem = Problem { weights: [3, 3, 3, 3, 7], conflicts: ring(5) }
  made = solved_again(problem, [0, 2], least_gain: 4)
  expect made.chosen == [2, 4] and made.weight == 10 and made.is_optimal()

  held = solved_again(problem, [0, 2], least_gain: 5)
  expect held.chosen == [0, 2] and held.weight == 6 and held.upper_bound == 10
  expect held.changes.is_empty()
}

// Only a change that drops a carried-over node is held back.

test "a least gain has no effect without a previous selection" {
  answer = solve(two_pairs.weights, two_pairs.conflicts, least_gain: 100)
  expect answer.chosen == [1, 3] and answer.weight == 27 and answer.is_optimal()
}

test "a least gain doesn't hold a required node back" {
  Problem { weights, conflicts } = two_pairs
  answer = solve(weights, conflicts, required: [1], previous: [0, 2], least_gain: 100)
  expect answer.chosen == [1, 2] and answer.weight == 22 and answer.upper_bound == 27
  expect answer.changes.is_empty()
}

test "a change that drops nothing is made, however little it gains" {
  answer = solve([10, 1], [], previous: [0], least_gain: 5)
  expect answer.chosen == [0, 1] and answer.is_optimal()
  expect answer.changes == [Change { added: [1], dropped: [], gain: 1 }]
}

// The gaps that holding back leaves are filled.

test "a node that only a held-back one kept out is added" {
  answer = solve([10, 12, 1], [(0, 1), (1, 2)], previous: [0], least_gain: 5)
  expect answer.chosen == [0, 2] and answer.weight == 11 and answer.upper_bound == 12
  expect answer.changes == [Change { added: [2], dropped: [], gain: 1 }]
}

test "of the nodes that could fill a gap, the heaviest does, and the lowest on a tie" {
  conflicts = [(0, 1), (1, 2), (1, 3), (1, 4), (2, 3), (2, 4), (3, 4)]
  expect solve([10, 14, 1, 3, 3], conflicts, previous: [0], least_gain: 5).chosen == [0, 3]
}

test "a node that fills a gap can join two changes into one" {
  // Node 6 is free once nodes 2 and 4 are dropped, and node 1 is held back.
  conflicts = [(0, 1), (2, 3), (4, 5), (6, 1), (6, 2), (6, 4)]
  answer = solve([10, 12, 10, 15, 10, 15, 1], conflicts, previous: [0, 2, 4], least_gain: 5)
  expect answer.chosen == [0, 3, 5, 6]
  expect answer.changes == [Change { added: [3, 5, 6], dropped: [2, 4], gain: 11 }]
}

test "a node that fills a gap can join two held-back changes, which the next call makes as one" {
  problem = Problem { weights: [10, 13, 10, 13, 1], conflicts: [(0, 1), (2, 3), (1, 4), (3, 4)] }
  first = solved_again(problem, [0, 2], least_gain: 5)
  expect first.chosen == [0, 2, 4]
  expect solved_again(problem, first.chosen, least_gain: 5).changes
    == [Change { added: [1, 3], dropped: [0, 2, 4], gain: 5 }]
}

// All of these rules agree with the model.

// Compares an answer with that of the same call without a least gain.
fn check_holding_back(problem: Problem, budget: Budget, lists: Lists, least_gain: Int) {
  full = checked(problem, budget, lists)
  held = checked(problem, budget, lists, least_gain)
  expect held == Answer { ..full, chosen: held.chosen, weight: held.weight, changes: held.changes }
  if least_gain <= 1 or lists.previous.is_empty() {
    expect held == full
  } else {
    kept = problem.without_small_changes(full.carried_over, full.chosen, least_gain)
    expect held.chosen == problem.with_gaps_filled(kept, lists, favored: full.chosen)
  }
}

test "any least gain holds back just the small changes from a stale selection" (
  seed: Int,
  steps: u8,
  least_gain: Int,
) {
  problem = mixed_problem(seed)
  lists = with_random_previous(problem, random_lists(problem, seed), seed)
  check_holding_back(problem, Budget { steps }, lists, each(least_gain, 2, 4))
}

test "after the weights drift, each change is made up to its own gain and no further" (seed: Int) {
  var problem = random_problem(seed, 30, 0.1, 1, 20), rng = random.new(seed)
  previous = solve(problem.weights, problem.conflicts).chosen.map(node => Int(node))
  for edit weight in problem.weights { weight += rng.between(-8, 8) }

  budget = Budget { steps: [0, 5_000][rng.below(2)] }
  lists = Lists { ..random_lists(problem, seed), previous }
  for change in checked(problem, budget, lists).changes {
    check_holding_back(problem, budget, lists, change.gain)
    check_holding_back(problem, budget, lists, change.gain + 1)
  }
}
