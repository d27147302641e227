// Tests the required and forbidden nodes, and what holds of all three lists.
import heaviest { Budget, Reduction, solve }
import ./support/checks { checked }
import ./support/model { Lists }
import ./support/problems { mixed_problem, path, random_lists, with_random_previous }

test "a required node is chosen, and a forbidden one isn't" {
  answer = checked(path, lists: each(Lists { required: [0] }, Lists { forbidden: [1] }))
  expect answer.chosen == [0, 2] and answer.weight == 8 and answer.is_optimal()

  last = solve(path.weights, path.conflicts, forbidden: [0, 1, 2])
  expect last.chosen == [3] and last.weight == 3 and last.is_optimal()
}

test "a required node's weight counts even if it's negative, and only open nodes are reduced" {
  answer = solve([-5, 9, 2], [(0, 1)], required: [0])
  expect answer.chosen == [0, 2] and answer.weight == -3 and answer.upper_bound == -3
  expect answer.reductions == [Reduction { rule: :outweighs, node: 2, gain: 2 }]
}

test "required weights may add up to the least Int, and a repeat counts once" {
  lowest = solve([Int.min_value() + 1, -1, -1], [], required: [0, 1, 0])
  expect lowest.weight == Int.min_value() and lowest.is_optimal()
  expect solve([Int.min_value(), Int.max_value()], [], required: [0]).weight == -1
}

test "the bound and the optimum are those of the selections that obey the lists" (
  seed: Int,
  steps: u8,
) {
  problem = mixed_problem(seed)
  pins = random_lists(problem, seed)
  lists = each(pins, with_random_previous(problem, pins, seed))
  best = problem.best_obeying(lists)
  hurried = checked(problem, Budget { steps }, lists)
  expect hurried.weight <= best <= hurried.upper_bound

  answer = checked(problem, lists: lists)
  expect answer.weight == best and answer.is_optimal()
}

test "the order and repetition of the lists make no difference" (seed: Int) {
  problem = mixed_problem(seed)
  lists = with_random_previous(problem, random_lists(problem, seed), seed)
  repeated = Lists {
    required: lists.required.reversed() + lists.required,
    forbidden: lists.forbidden.reversed() + lists.forbidden,
    previous: lists.previous.reversed() + lists.previous,
  }

  expect checked(problem, lists: repeated) == checked(problem, lists: lists)
}
