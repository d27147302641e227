import /test/support/model { Problem }
import /test/support/problems { random_problem, small_problem }
import ./prepare { prepared }
import ./selection { greedy }

// Returns the greedy selection, and what annealing makes of it.
fn before_and_after(problem: Problem, allowance: Size) -> (List<Size>, List<Size>) {
  (graph, weights) = prepared(problem)
  start = greedy(graph, weights)
  var steps: Size = 0
  (start, anneal(graph, weights, start, allowance, 0, edit steps))
}

test "the selection stays conflict-free" (seed: Int, allowance: u8) {
  problem = small_problem(seed)
  expect problem.is_conflict_free(before_and_after(problem, allowance).1)
}

test "it beats the greedy selection of a larger graph" {
  problem = random_problem(each(0..3), 200, 0.05, 1, 100)
  (before, after) = before_and_after(problem, 200_000)
  expect problem.total(after) > problem.total(before)
}

test "it ends on a graph with no nodes" {
  expect before_and_after(Problem { weights: [], conflicts: [] }, 10).1.is_empty()
}

test "a sweep takes a step for itself, each node, and each neighbor of a node that flips" {
  // Node 0 is chosen at the start, and then swapped for the heavier node 1.
  var steps: Size = 0
  chosen = anneal(Graph.new(2, [(0, 1)]), [1, 100], [0], 2, 0, edit steps)
  expect chosen == [1] and steps == (1 + 2) + 3
}
