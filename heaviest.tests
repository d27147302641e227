// Tests the selection, its weight and its bound. Each other subject has a .tests file in test/.
import ./test/support/checks { checked }
import ./test/support/problems { mixed_problem, random_problem, ring, small_problem }

test "two light nodes can beat the heavy one between them" {
  answer = solve([4, 6, 4], [(0, 1), (1, 2)])
  expect answer.chosen == [0, 2] and answer.weight == 8 and answer.is_optimal()
  expect answer.reductions.map(reduction => reduction.rule) == [:dangling, :outweighs]
}

test "no nodes give an empty answer, which is optimal" {
  answer = solve([], [])
  expect answer.chosen.is_empty() and answer.weight == 0 and answer.is_optimal()
}

test "the order, direction and repetition of conflicts make no difference" (seed: Int) {
  problem = small_problem(seed)
  turned = problem.conflicts.reversed().map(((a, b)) => (b, a))
  expect solve(problem.weights, turned + problem.conflicts)
    == solve(problem.weights, problem.conflicts)
}

test "weights may add up to the largest Int" {
  var problem = random_problem(each(0..10), 16, 0.3, Int.max_value() / 32, Int.max_value() / 16)
  problem.weights[0] += Int.max_value() - problem.weights.sum()
  answer = checked(problem)
  expect answer.weight == problem.best_total() and answer.is_optimal()

  share = Int.max_value() / 5
  expect solve(List.filled(5, share), ring(5)).upper_bound == 2 * share
}

// The weight and the bound are true, and meet if the budget allows.

test "with enough budget, it finds the best total" (seed: Int) {
  problem = small_problem(seed)
  answer = checked(problem)
  expect answer.weight == problem.best_total() and answer.is_optimal()
}

test "it finds the best total where reductions leave most of the graph" {
  problem = random_problem(each(0..4), 24, each(0.2, 0.4, 0.8), each(1, 20), 20)
  answer = checked(problem)
  expect answer.weight == problem.best_total() and answer.is_optimal()
}

test "on any budget, the best total is between the weight and the bound" (
  seed: Int,
  steps: u8,
  bytes: u16,
) {
  problem = mixed_problem(seed)
  answer = checked(problem, Budget { steps: 4 * Int(steps), bytes })
  expect answer.weight <= problem.best_total() <= answer.upper_bound
}

test "the best selection isn't called optimal until the bound meets it" {
  weights = [1, 1, 1, 1, 1]
  unproved = solve(weights, ring(5), each(Budget { steps: 0 }, Budget { bytes: 0 }))
  expect unproved.weight == 2 and unproved.upper_bound == 3 and not unproved.is_optimal()
  expect solve(weights, ring(5)).is_optimal()
}
