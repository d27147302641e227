// Tests which input is refused, and what the refusal says.
import heaviest { InputError, solve }
import ./support/model { Problem }
import ./support/problems { path }

test "bad input is refused" {
  expect solve([1, 1], [(0, 1), each((0, 2), (2, 0), (-1, 0), (0, -1))]) fails :unknown_node(1)
  expect solve([1, 1], [(1, 1)]) fails :self_conflict(0)
  expect solve([Int.max_value(), -5, 1], []) fails :too_heavy
}

test "lists that can't be obeyed are refused" {
  Problem { weights, conflicts } = path
  expect solve(weights, conflicts, required: [2, 1]) fails :required_conflict(1, 2)
  expect solve(weights, conflicts, required: [0], forbidden: [0]) fails :required_and_forbidden(0)
  expect solve(weights, conflicts, required: [0, 4]) fails :unknown_required(4)
  expect solve(weights, conflicts, forbidden: [-1]) fails :unknown_forbidden(-1)
  expect solve(weights, conflicts, previous: [4]) fails :unknown_previous(4)
  expect solve([Int.min_value(), -1], [], required: [0, 1]) fails :too_heavy
  expect solve([Int.min_value(), 5, -1], [], required: [0, 1, 2]) fails :too_heavy
}

test "forbidding a node doesn't excuse its faults" {
  expect solve([Int.max_value(), 1], [], forbidden: [0]) fails :too_heavy
  expect solve([1, 1], [(1, 1)], forbidden: [1]) fails :self_conflict(0)
}

test "of several faults, a conflict's is named first, then an unknown node, then a clash of lists" {
  expect solve([1, 1], [(0, 1), (1, 1)], required: [0, 1], forbidden: [0], previous: [
    5,
  ]) fails :self_conflict(1)
  expect solve([1, 1], [(0, 1)], required: [0, 1], forbidden: [0], previous: [
    5,
  ]) fails :unknown_previous(5)
  expect solve([1, 1], [(0, 1)], required: [0, 1], forbidden: [0]) fails :required_and_forbidden(0)
  expect solve([1, 1], [(0, 1)], required: [0, 1]) fails :required_conflict(0, 1)
}

// Each refusal has a message.

fn refusal(weights: [Int], conflicts: [(Int, Int)]) -> Text? {
  _ = solve(weights, conflicts) catch error { return "{error}" }
  none
}

test "a refusal's message names the conflict, or the sum that doesn't fit" {
  expect refusal([1, 1], [(0, 1), (0, 2)]) == "conflict 1 names a node that has no weight"
  expect refusal([1, 1], [(1, 1)]) == "conflict 0 is between a node and itself"
  expect refusal([Int.max_value(), 1], [])
    == "the positive weights add up to more than an Int can hold, or the required negative ones to less"
}

test "a refusal's message names the nodes" {
  expect "{InputError.unknown_required(4)}" == "required node 4 doesn't exist"
  expect "{InputError.unknown_forbidden(-1)}" == "forbidden node -1 doesn't exist"
  expect "{InputError.unknown_previous(4)}" == "previous node 4 doesn't exist"
  expect "{InputError.required_and_forbidden(0)}" == "node 0 is both required and forbidden"
  expect "{InputError.required_conflict(1, 2)}" == "required nodes 1 and 2 conflict"
}
