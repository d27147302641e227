// Tests how the steps are spent, and how they're shared among the pieces.
import heaviest { Budget, solve }
import random
import ./support/checks { checked }
import ./support/model { Numbering, Problem }
import ./support/problems { beside, joined_rings, random_problem, ring }

// The search keeps to its budget, and doesn't waste a generous one.

test "the search stops soon after its budget is spent" {
  problem = random_problem(1, 100, 0.1, 50, 100)
  steps = each(0, 1, 20_000)
  answer = checked(problem, Budget { steps })
  expect not answer.is_optimal()
  expect steps <= answer.steps <= steps + 10 * (problem.weights.size + 2 * problem.conflicts.size)
}

test "a generous budget isn't spent on a large piece that one branch solves" {
  answer = solve(List.filled(1001, 1), ring(1001), Budget { steps: 1 << 56, bytes: 1 << 56 })
  expect answer.weight == 500 and answer.is_optimal() and answer.steps < 30_000
}

test "a generous budget isn't spent on annealing a piece that there's no room to search" {
  problem = random_problem(1, 60, 0.1, 50, 100)
  answer = checked(problem, Budget { steps: 1 << 56, bytes: 0 })
  expect not answer.is_optimal() and answer.steps < 300_000
}

test "a long piece that's full of ties is soon finished, however it's numbered" (
  seed: Int,
  numbering: Numbering,
) {
  (rings, best) = joined_rings(seed)
  problem = rings.numbered(numbering, seed)
  answer = solve(problem.weights, problem.conflicts, Budget { steps: 1_000_000 })
  expect answer.weight == best and answer.is_optimal() and problem.is_conflict_free(answer.chosen)
}

// A hard piece leaves an easy one its share.

// A budget within which a problem is finished alone, and that's not much more than it needs.
fn enough_steps(problem: Problem) -> Size {
  var steps: Size = 1_000
  loop {
    answer = solve(problem.weights, problem.conflicts, Budget { steps })
    if answer.is_optimal() and answer.steps <= steps { return steps }
    steps += steps / 4
  }
}

test "a hard piece doesn't starve a larger, easy one" {
  hard = random_problem(1, 80, 0.1, 50, 100)
  easy = Problem { weights: List.filled(301, 1000), conflicts: ring(301) }
  budget = Budget { steps: 20_000 }
  answer = solve(beside(hard, easy).weights, beside(hard, easy).conflicts, budget)

  // The ring's first bound is 1000 too high.
  expect not answer.is_optimal()
  expect answer.upper_bound
    <= 150_000 + solve(hard.weights, hard.conflicts, Budget { steps: 0 }).upper_bound
}

test "hard pieces, however dense, leave an easy one its share and keep to the budget" (seed: Int) {
  set_time_limit(120s)
  var rng = random.new(seed)
  size = 2 * rng.between(200, 2_500) + 1
  var problem = if rng.chance(0.5) {
    Problem { weights: List.filled(size, 1), conflicts: ring(size) }
  } else {
    joined_rings(seed).0
  }

  // The easy piece weighs whole millions, and the others much less, so a total shows its part.
  for edit weight in problem.weights { weight *= 1_000_000 }
  best = solve(problem.weights, problem.conflicts).weight
  share = enough_steps(problem) * 3 / 2

  hard_count = rng.between(1, 3)
  hard = random_problem(seed, rng.between(80, 160), [0.5, 0.9, 0.96][rng.below(3)], 100, 199)
  for _ in 0..hard_count { problem = beside(problem, hard) }

  steps = (1 + hard_count) * share
  answer = solve(problem.weights, problem.conflicts, Budget { steps })
  expect best <= answer.weight <= answer.upper_bound < best + 1_000_000
  expect answer.steps <= steps + 60 * (hard.weights.size + 2 * hard.conflicts.size)
}

test "a ring that needs just one pass keeps it, when a larger piece is waiting" {
  easy = Problem { weights: List.filled(4_679, 1_000_000), conflicts: ring(4_679) }
  both = beside(easy, random_problem(1, 129, 0.9, 100, 199))
  answer = solve(both.weights, both.conflicts, Budget { steps: 2 * enough_steps(easy) })
  expect answer.upper_bound / 1_000_000 == 2_339
}

test "annealing a dense piece doesn't use up a small one's share" {
  easy = random_problem(1, 70, 0.15, 1, 200)
  best = solve(easy.weights, easy.conflicts).weight
  scaled = Problem { ..easy, weights: easy.weights.map(weight => 1_000_000 * weight) }
  both = beside(scaled, random_problem(1, 300, 0.9, 100, 199))
  answer = solve(both.weights, both.conflicts, Budget { steps: 2 * enough_steps(scaled) })
  expect answer.upper_bound / 1_000_000 == best
}

test "steps that one piece doesn't need go to another" {
  hard = random_problem(1, 40, 0.2, 50, 100)
  easy = Problem { weights: List.filled(151, 1), conflicts: ring(151) }
  needed = solve(hard.weights, hard.conflicts).steps
  all = beside(beside(hard, easy), beside(easy, easy))

  // A quarter of this is too little for the hard piece, which goes first.
  expect solve(all.weights, all.conflicts, Budget { steps: 3 * needed }).is_optimal()
}
