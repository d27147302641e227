import /test/support/model { Problem }
import /test/support/problems { random_problem, ring, small_problem }
import ./prepare { prepared }
import ./room { branch_bytes }

const plenty = 1 << 40

fn searched(problem: Problem, floor: Int, edit meter: Meter, depth: Depth = 0) -> Outcome {
  (graph, weights) = prepared(problem)
  search(graph, weights, floor, depth, edit meter)
}

test "with enough budget, it finds the best total and meets it with its bound" (seed: Int) {
  problem = small_problem(seed)
  var meter = Meter { deadline: plenty, room: plenty }
  outcome = searched(problem, -1, edit meter)
  expect outcome.chosen is some(chosen)
    and problem.is_conflict_free(chosen)
    and problem.total(chosen) == outcome.bound
  expect outcome.bound == problem.best_total()
  expect meter.room == plenty
}

test "a selection is found only if it beats the floor" {
  problem = random_problem(each(0..8), 20, 0.3, 5, 9)
  best = problem.best_total()
  var meter = Meter { deadline: plenty, room: plenty }
  expect searched(problem, best, edit meter) == Outcome { chosen: none, bound: best }
  expect searched(problem, best - 1, edit meter).chosen is some(chosen)
    and problem.total(chosen) == best
}

test "a search that's cut short still has a sound bound" {
  problem = random_problem(each(0..4), 20, 0.3, 5, 9)
  best = problem.best_total()
  for deadline in 0..3000 by 150 {
    var meter = Meter { deadline, room: plenty }
    expect searched(problem, -1, edit meter).bound >= best
  }
}

test "a search stops within a pass of its cutoff, and its bound is still sound" (
  seed: Int,
  cutoff: u16,
) {
  problem = random_problem(seed, 60, each(0.05, 0.5, 0.95), each(1, 20), 20)
  var meter = Meter { deadline: cutoff, cutoff, room: plenty }
  bound = searched(problem, -1, edit meter).bound
  expect meter.steps < Int(cutoff) + problem.weights.size + 2 * problem.conflicts.size

  var ample = Meter { deadline: plenty, room: plenty }
  expect bound >= searched(problem, -1, edit ample).bound
}

test "it doesn't branch without steps, memory or stack" {
  (deadline, room, depth) = each((0, plenty, 0), (plenty, 0, 0), (plenty, plenty, max_nesting))
  var meter = Meter { deadline, room }
  problem = Problem { weights: [1, 1, 1, 1, 1], conflicts: ring(5) }
  expect searched(problem, -1, edit meter, depth).bound == 3
}

test "with room or stack for one branch, it solves only what needs no second one inside it" {
  hard = random_problem(1, 24, 0.3, 5, 5)
  easy = Problem {
    weights: List.filled(10, 1),
    conflicts: ring(5) + ring(5).map(((a, b)) => (a + 5, b + 5)),
  }

  (graph, _) = prepared(hard)
  (room, depth) = each((branch_bytes(graph), 0), (plenty, max_nesting - 1))
  var meter = Meter { deadline: plenty, room }
  expect searched(easy, -1, edit meter, depth).bound == easy.best_total()
  expect searched(hard, -1, edit meter, depth).bound > hard.best_total()
  expect meter.room == room
}
