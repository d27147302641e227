// Compares an answer with the slow model.
import heaviest { Answer, Budget, Change, solve }
import ./model { Lists, Problem }

// Solves a problem, and checks the rules that don't need its best total.
pub fn checked(
  problem: Problem,
  budget: Budget = Budget {},
  lists: Lists = Lists {},
  least_gain: Int = 0,
) -> Answer {
  answer = solve(
    problem.weights, problem.conflicts, budget, lists.required, lists.forbidden, lists.previous,
    least_gain,
  )
  expect answer.chosen.is_sorted() and problem.is_conflict_free(answer.chosen)
  expect answer.weight == problem.total(answer.chosen) and answer.weight <= answer.upper_bound
  for node, weight in problem.weights {
    if lists.required.has(node) {
      expect answer.chosen.has(node)
    } else if weight <= 0 or lists.forbidden.has(node) {
      expect not answer.chosen.has(node)
    } else {
      expect not problem.is_conflict_free(answer.chosen + [node])
    }
  }

  if lists.previous.is_empty() {
    expect answer.carried_over.is_empty() and answer.changes.is_empty()
  } else {
    check_changes(problem, lists, least_gain, answer)
  }

  answer
}

fn check_changes(problem: Problem, lists: Lists, least_gain: Int, answer: Answer) {
  carried = problem.carried_over(lists)
  expect answer.carried_over == carried and problem.moves_only_for_gain(carried, answer.chosen)
  expect answer.weight >= problem.total(carried)
  expect answer.changes.all(change => change.dropped.is_empty() or change.gain >= least_gain)
  if least_gain <= 1 {
    for node in problem.nodes().filter(node => problem.is_open(node, lists)) {
      others = carried.filter(other => other != node and not problem.do_conflict(node, other))
      expect answer.weight >= problem.total(others + [node])
    }
  }

  expect answer.changes == problem.moved_groups(carried, answer.chosen).map(group => {
    added = group.filter(node => answer.chosen.has(node))
    dropped = group.filter(node => carried.has(node))
    Change { added, dropped, gain: problem.total(added) - problem.total(dropped) }
  })
}
