// Tests solving again from a previous selection.
import heaviest { Budget, Change, Reduction, solve }
import random
import ./support/checks { checked }
import ./support/model { Lists, Problem }
import ./support/problems { path, random_lists, random_problem, ring }

// The selection is carried over, and the changes from it are listed.

test "a stale selection is carried over heaviest first, and the changes are listed" {
  answer = solve([5, 7, 5, 0, 3, 2], [(0, 1), (1, 2)], forbidden: [4], previous: [4, 3, 2, 1, 0, 0])
  expect answer.carried_over == [1]
  expect answer.chosen == [0, 2, 5] and answer.weight == 12 and answer.is_optimal()
  expect answer.changes == [
    Change { added: [0, 2], dropped: [1], gain: 3 },
    Change { added: [5], dropped: [], gain: 2 },
  ]
}

test "of two previous nodes that tie and conflict, the lower is carried over" {
  expect solve([3, 3], [(0, 1)], previous: [1, 0]).carried_over == [0]
}

test "a previous selection counts as given, even if only the required nodes are carried over" {
  answer = solve(path.weights, path.conflicts, required: [0], previous: [1])
  expect answer.carried_over == [0]
  expect answer.changes == [Change { added: [2], dropped: [], gain: 4 }]
}

test "the second solve in README.md gives what it says" {
  conflicts = [(0, 1), (1, 2), (3, 4)]
  first = solve([2, 4, 2, 6, 5], conflicts, required: [1])
  second = solve([2, 4, 2, 1, 5], conflicts, previous: first.chosen)
  expect first.chosen == [1, 3] and second.chosen == [1, 4]
  expect second.changes == [Change { added: [4], dropped: [3], gain: 4 }]
}

// Nothing moves for nothing.

test "an answer can be passed back as it is" {
  first = solve(path.weights, path.conflicts)
  second = solve(path.weights, path.conflicts, previous: first.chosen)
  expect second.carried_over == first.chosen and second.changes.is_empty()
}

test "of two equally good answers, the previous one stays" {
  problem = Problem { weights: [2, 4, 2, 1, 5], conflicts: [(0, 1), (1, 2), (3, 4)] }
  kept: List<Size> = each([0, 2], [1])
  answer = checked(problem, lists: Lists { previous: (kept + [3]).map(node => Int(node)) })
  expect answer.chosen == kept + [4] and answer.weight == 9 and answer.is_optimal()
  expect answer.changes == [Change { added: [4], dropped: [3], gain: 4 }]
}

test "each best selection of a ring comes back unchanged" {
  first = each(0..5)
  previous = [first, (first + 2) % 5]
  answer = solve([3, 3, 3, 3, 3], ring(5), each(Budget { steps: 0 }, Budget {}), previous: previous)
  expect answer.chosen == previous.sorted() and answer.changes.is_empty()
}

test "a change that gains drops no node for nothing" {
  answer = solve([3, 3, 3, 3, 7], ring(5), each(Budget { steps: 0 }, Budget {}), previous: [0, 2])
  expect answer.chosen == [2, 4] and answer.weight == 10
  expect answer.changes == [Change { added: [4], dropped: [0], gain: 4 }]
}

test "with no steps, a new node is swapped in if it outweighs the chosen ones beside it" {
  var problem = random_problem(each(0..3), 60, 0.1, 50, 100)
  first = solve(problem.weights, problem.conflicts)
  problem.weights.push(problem.total(first.chosen.filter(node => node < 40)) + 1)
  for node in 0..40 { problem.conflicts.push((60, node)) }

  lists = Lists { previous: first.chosen.map(node => Int(node)) }
  expect checked(problem, Budget { steps: 0 }, lists).weight > first.weight
}

test "an answer that's passed back after an edit keeps the rules, on any budget" (seed: Int) {
  var problem = random_problem(seed, 30, 0.2, 1, 6), rng = random.new(seed)
  previous = solve(problem.weights, problem.conflicts).chosen.map(node => Int(node))
  for _ in 0..2 { problem.weights[rng.below(30)] = rng.between(-1, 20) }

  steps = [0, 500, 5_000][rng.below(3)]
  _ = checked(problem, Budget { steps }, Lists { ..random_lists(problem, seed), previous })
}

// The search builds on the selection.

test "a search that starts from the optimum needs fewer steps to prove it" {
  // It saves nothing where annealing finds the optimum anyway, so this adds up over many graphs.
  var afresh = 0, again = 0
  for seed in 0..30 {
    problem = random_problem(seed, 50, 0.15, 50, 100)
    first = solve(problem.weights, problem.conflicts)
    second = solve(problem.weights, problem.conflicts, previous: first.chosen)
    expect second.is_optimal() and second.chosen == first.chosen
    afresh += first.steps
    again += second.steps
  }

  expect again < afresh * 99 / 100
}

test "a short search improves on the answer of a longer one, where it can in places" {
  // A ring in which each node conflicts with a few of those that are near it.
  var rng = random.new(each(0..3)), conflicts = List<(Int, Int)>()
  weights = List.filled_by(6_000, _ => rng.between(50, 100))
  for node in 0..6_000 {
    for _ in 0..4 { conflicts.push((node, (node + rng.between(1, 12)) % 6_000)) }
  }

  var answer = solve(weights, conflicts, Budget { steps: 2_000_000, bytes: 0 })
  for _ in 0..2 {
    next = solve(weights, conflicts, Budget { steps: 500_000, bytes: 0 }, previous: answer.chosen)
    expect next.weight > answer.weight
    answer = next
  }
}

test "a node that a reduction keeps may lose to one that wasn't previous" {
  problem = Problem { weights: [1, 1, 1, 1, 1], conflicts: [(0, 2), (0, 4), (1, 2)] }
  afresh = checked(problem)
  expect afresh.reductions == [3, 1, 4].map(node => Reduction { rule: :outweighs, node, gain: 1 })
  expect afresh.chosen == [1, 3, 4]

  again = checked(problem, lists: Lists { previous: [1, 3] })
  expect again.reductions == afresh.reductions
  expect again.chosen == [0, 1, 3] and again.weight == 3 and again.is_optimal()
  expect again.changes == [Change { added: [0], dropped: [], gain: 1 }]
}
