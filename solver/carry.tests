import /test/support/model { Problem }
import /test/support/problems { random_problem, ring }
import ./meter { Meter }
import ./prepare { prepared }
import ./reduce { reduce }
import ./search { break_down }
import ./selection { weight_of }

test "the swap that gains most goes first" {
  // Swapping node 1 in would gain 4, and would then keep out node 2, which gains 5.
  graph = Graph.new(4, [(0, 1), (1, 2), (2, 3)])
  expect with_swaps(graph, [1, 5, 7, 2], [0, 3]) == [0, 2]
}

test "a swap that only ties isn't made" {
  expect with_swaps(Graph.new(2, [(0, 1)]), [4, 4], [1]) == [1]
}

// What the search would answer if it never improved on the pieces that `start` gives it.
fn starting_weight(problem: Problem, start: [Size]) -> Int {
  (graph, weights) = prepared(problem)
  var meter = Meter.unlimited()
  reduced = reduce(graph, weights, edit meter)
  var breakdown = break_down(graph, proof_only(weights), reduced, edit meter)
  start_from(edit breakdown, graph, weights, start)
  weight_of(weights, breakdown.selection(graph))
}

test "the pieces start with all of a selection's weight, whatever the reductions removed" (
  seed: Int,
) {
  problem = random_problem(seed, 20, 0.2, 1, 4)
  (graph, _) = prepared(problem)
  start = first_fit(graph, problem.nodes())
  expect starting_weight(problem, start) >= problem.total(start)
}

test "a dominated node hands its place to the one that dominates it" {
  // Node 5 is a twin of node 0, so one of them is dropped.
  problem = Problem { weights: List.filled(6, 3), conflicts: ring(5) + [(5, 0), (5, 1), (5, 4)] }
  expect starting_weight(problem, [each(0, 5), 2]) == 6
}
