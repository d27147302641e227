import ./model { Problem, random_problem, ring, small_problem }

const plenty = 1 << 40

fn searched(problem: Problem, floor: Int, edit meter: Meter) -> Outcome {
  graph = Graph.new(problem.weights.size, problem.conflicts)
  search(graph, problem.weights.map(weight => Weight(weight)), floor, edit meter)
}

test "with enough budget, it finds the best total and meets it with its bound" (seed: Int) {
  problem = small_problem(seed)
  var meter = Meter { deadline: plenty, room: plenty }
  outcome = searched(problem, -1, edit meter)
  expect outcome.chosen is some(chosen)
    and problem.is_conflict_free(chosen)
    and problem.total(chosen) == outcome.bound
  expect outcome.bound == problem.best_total()
  expect meter.room == plenty and meter.depth == 0
}

test "a selection is found only if it beats the floor" {
  problem = random_problem(each(0..8), 20, 0.3, 5, 9)
  best = problem.best_total()
  var meter = Meter { deadline: plenty, room: plenty }
  expect searched(problem, best, edit meter) == Outcome { chosen: none, bound: best }
  expect searched(problem, best - 1, edit meter).chosen is some(chosen)
    and problem.total(chosen) == best
}

test "a search that's cut short still has a sound bound" {
  problem = random_problem(each(0..4), 20, 0.3, 5, 9)
  best = problem.best_total()
  for deadline in 0..3000 by 150 {
    var meter = Meter { deadline, room: plenty }
    expect searched(problem, -1, edit meter).bound >= best
  }
}

test "it doesn't branch without steps, memory or stack" {
  var meter = each(
    Meter { deadline: 0, room: plenty },
    Meter { deadline: plenty, room: 0 },
    Meter { deadline: plenty, room: plenty, depth: max_nesting },
  )

  expect searched(Problem { weights: [1, 1, 1, 1, 1], conflicts: ring(5) }, -1, edit meter).bound
    == 3
}

test "nested branches share the room and the nesting limit, and give them back" {
  graph = Graph.new(5, ring(5))
  start = each(
    Meter { deadline: plenty, room: 3 * branch_bytes(graph) - 1 },
    Meter { deadline: plenty, room: plenty, depth: max_nesting - 2 },
  )

  var meter = copy start
  expect meter.enter(graph)
  expect meter.enter(graph)
  expect not meter.enter(graph)
  meter.leave(graph)
  expect meter.enter(graph)
  meter.leave(graph)
  meter.leave(graph)
  expect meter == start
}

test "with room or stack for one branch, it solves only what needs no second one inside it" {
  hard = random_problem(1, 24, 0.3, 5, 5)
  easy = Problem {
    weights: List.filled(10, 1),
    conflicts: ring(5) + ring(5).map(((a, b)) => (a + 5, b + 5)),
  }

  start = each(
    Meter { deadline: plenty, room: branch_bytes(Graph.new(24, hard.conflicts)) },
    Meter { deadline: plenty, room: plenty, depth: max_nesting - 1 },
  )

  var meter = copy start
  expect searched(easy, -1, edit meter).bound == easy.best_total()
  expect searched(hard, -1, edit meter).bound > hard.best_total()
  expect meter.room == start.room and meter.depth == start.depth
}
