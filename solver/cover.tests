import /test/support/model { Problem }
import /test/support/problems { random_problem, ring, small_problem }
import ./prepare { prepared }

fn bound_of(problem: Problem) -> Int {
  (graph, weights) = prepared(problem)
  var meter = Meter.unlimited()
  cover_bound(graph, weights, edit meter)
}

test "a clique's bound is its heaviest node" {
  clique = random_problem(1, 40, 1.0, 1, 1000)
  expect bound_of(clique) == clique.weights.max()
}

test "a node's weight can be shared among cliques" {
  expect bound_of(Problem { weights: [3, 7, 4], conflicts: [(0, 1), (1, 2)] }) == 7
}

test "an odd ring's bound is one too high" {
  expect bound_of(Problem { weights: [1, 1, 1, 1, 1], conflicts: ring(5) }) == 3
}

test "the bound lies between the best total and the sum of all weights" (seed: Int) {
  problem = small_problem(seed)
  expect problem.best_total() <= bound_of(problem) <= problem.weights.sum()
}

test "growing a clique takes a step for each neighbor that it looks at, and each pair that it tries" {
  size = each(1, 2, 30)
  (graph, weights) = prepared(random_problem(1, size, 1.0, 1, 1))
  var clique = List<Size>(), steps: Size = 0
  grow_clique(graph, weights, 0, edit clique, edit steps)
  expect clique.size == size and steps == size - 1 + size * (size - 1) / 2
}
