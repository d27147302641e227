// Tests the reductions that an answer lists.
import heaviest { Budget, Reduction, solve }
import ./support/checks { checked }
import ./support/model { Numbering, Problem }
import ./support/problems {
  crowd, mixed_problem, random_bookings, random_lists, random_problem, small_problem,
}

// The list is true and whole.

// Every reduction that could be made next, by the table in README.md.
fn possible_reductions(problem: Problem) -> List<Reduction> {
  var found = List<Reduction>()
  for node, weight in problem.weights {
    if weight <= 0 { continue }
    rivals = problem.rivals(node)
    if weight >= problem.total(rivals) {
      found.push(Reduction { rule: :outweighs, node, gain: weight })
    } else if rivals.size == 1 {
      found.push(Reduction { rule: :dangling, node, gain: weight })
    } else if rivals.all(a => rivals.all(b => a == b or problem.do_conflict(a, b))) {
      found.push(Reduction { rule: :clique, node, gain: weight })
    }

    for winner in rivals {
      displaced = problem.rivals(winner).filter(other => not problem.do_conflict(node, other))
      if problem.total(displaced) <= problem.weights[winner] {
        found.push(Reduction { rule: :dominated(winner), node, gain: 0 })
      }
    }
  }

  found
}

fn check_reductions(problem: Problem, reductions: [Reduction]) {
  var rest = copy problem, listed = 0
  for node, weight in problem.weights {
    if weight > 0 { continue }
    expect reductions[listed] == Reduction { rule: :worthless, node, gain: 0 }
    listed += 1
  }

  for reduction in reductions[listed..] {
    expect possible_reductions(rest).has(reduction)
    rest.settle(reduction.node, reduction.gain)
  }

  expect possible_reductions(rest).is_empty()
}

test "each listed reduction fits its rule, and none fits what they leave" (seed: Int) {
  problem = mixed_problem(seed)
  check_reductions(problem, solve(problem.weights, problem.conflicts).reductions)
}

test "a long list of reductions is whole, on any budget" {
  problem = random_problem(each(0..3), 60, 0.04, -2, 20)
  answer = solve(problem.weights, problem.conflicts, each(Budget { steps: 0 }, Budget {}))
  expect answer.reductions.count(reduction => reduction.rule != :worthless) >= 10
  check_reductions(problem, answer.reductions)
}

test "each listed reduction keeps the best total" (seed: Int) {
  var rest = small_problem(seed), gain = 0
  best = rest.best_total()
  for reduction in solve(rest.weights, rest.conflicts).reductions {
    rest.settle(reduction.node, reduction.gain)
    gain += reduction.gain
    expect gain + rest.best_total() == best
  }
}

test "a node of no positive weight is dropped" {
  answer = solve([0, Int.min_value(), 1], [(1, 2)])
  expect answer.chosen == [2] and answer.is_optimal()
  expect answer.reductions.map(reduction => reduction.rule) == [:worthless, :worthless, :outweighs]
}

test "a fold into a clique of any size is listed as one" {
  clique = random_problem(0, each(3..8), 1.0, 5, 5)
  expect solve(clique.weights, clique.conflicts).reductions
    == [Reduction { rule: :clique, node: 0, gain: 5 }]
}

// No node that outweighs its neighbors or dangles is left to the search.

test "a node that outweighs its neighbors is settled, however dense the rest is" {
  // Node 200 leaves only nodes 0, 198 and 199.
  var problem = crowd(200)
  problem.weights.push(1970)
  for node in 1..198 { problem.conflicts.push((200, node)) }

  answer = solve(problem.weights, problem.conflicts, Budget { steps: 0 })
  expect answer.chosen == [198, 199, 200] and answer.is_optimal()
  expect answer.reductions[0] == Reduction { rule: :outweighs, node: 200, gain: 1970 }
}

test "a dangling node is folded away, however dense the rest is" {
  // All but one of node 200's neighbors are worthless.
  var problem = crowd(200)
  problem.weights.extend([3] + List.filled(200, 0))
  problem.conflicts.extend([(200, 0)] + List.filled_by(200, i => (200, 201 + i)))

  answer = solve(problem.weights, problem.conflicts, Budget { steps: 0 })
  expect answer.reductions.has(Reduction { rule: :dangling, node: 200, gain: 3 })
}

// Reductions alone settle bookings.

test "reductions alone settle any bookings of one room, however they're numbered" (
  seed: Int,
  numbering: Numbering,
) {
  (bookings, best) = random_bookings(seed)
  problem = bookings.numbered(numbering, seed)
  answer = solve(problem.weights, problem.conflicts, Budget { steps: 0 })
  expect answer.reductions.sum(reduction => reduction.gain) == best
  expect answer.weight == best and answer.is_optimal() and problem.is_conflict_free(answer.chosen)
}

// Only the open nodes are reduced.

test "the reductions are those of the open nodes alone, under the caller's numbers" (seed: Int) {
  problem = random_problem(seed, 30, 0.1, -2, 20)
  lists = random_lists(problem, seed)
  open = List.filled_by(30, node => node).filter(node => problem.is_open(node, lists))
  alone = solve(
    open.map(node => problem.weights[node]),
    problem.conflicts.filter_map(((a, b)) => (Int(try open.find(a)), Int(try open.find(b)))),
  )

  expect checked(problem, lists: lists).reductions == alone.reductions.map(reduction => Reduction {
    rule: if reduction.rule is :dominated(winner) {
      :dominated(open[winner])
    } else {
      reduction.rule
    },
    node: open[reduction.node],
    gain: reduction.gain,
  })
}

test "forbidden nodes have no say in how bookings are reduced" {
  (problem, _) = random_bookings(each(-2, 1))
  size = problem.weights.size
  forbidden = List.filled_by(20_000, i => size + i)
  more = problem.weights + List.filled(forbidden.size, 1)
  expect solve(more, problem.conflicts, forbidden: forbidden)
    == solve(problem.weights, problem.conflicts)
}
