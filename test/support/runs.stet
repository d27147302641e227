// Makes a script's calls, with checks that take only a few passes over a large problem.
import heaviest { Answer, Budget }
import ./model { Problem }

pub data Run { answer: Answer, elapsed: Duration }

// Times a call of `solve`, prints how it went, and panics if its answer breaks a rule.
pub fn run(
  name: Str,
  problem: Problem,
  budget: Budget = Budget {},
  required: [Int] = [],
  forbidden: [Int] = [],
  previous: [Int] = [],
  least_gain: Int = 0,
) -> Run {
  start = Clock.monotonic()
  answer = heaviest.solve(
    problem.weights, problem.conflicts, budget, required, forbidden, previous, least_gain,
  )
  elapsed = Clock.monotonic() - start
  Console.print(
    "{name}: {answer.weight} of at most {answer.upper_bound}, {answer.reductions.size} reductions, {answer.changes.size} changes, {answer.steps} steps, {elapsed.ms()} ms"
  )

  if not keeps_the_rules(problem, answer, required, forbidden) {
    panic("{name}: the answer breaks a rule")
  }

  if not previous.is_empty() { check_changes(name, problem, answer, least_gain) }
  Run { answer, elapsed }
}

fn keeps_the_rules(problem: Problem, answer: Answer, required: [Int], forbidden: [Int]) -> Bool {
  var is_chosen = List.filled(problem.weights.size, false)
  for node in answer.chosen { is_chosen[node] = true }

  if required.any(node => not is_chosen[node]) or forbidden.any(node => is_chosen[node]) {
    return false
  }

  var is_explained = copy is_chosen
  for node in forbidden { is_explained[node] = true }
  for (a, b) in problem.conflicts {
    if is_chosen[a] and is_chosen[b] { return false }
    if is_chosen[a] { is_explained[b] = true }
    if is_chosen[b] { is_explained[a] = true }
  }

  is_explained.all(flag => flag)
    and answer.chosen.sum(node => problem.weights[node]) == answer.weight
}

fn check_changes(name: Str, problem: Problem, answer: Answer, least_gain: Int) {
  gain = answer.weight - problem.total(answer.carried_over)
  if answer.changes.any(change => change.gain <= 0)
      or answer.changes.sum(change => change.gain) != gain {
    panic("{name}: the changes don't all gain, or don't add up")
  }

  if answer.changes.any(change => not change.dropped.is_empty() and change.gain < least_gain) {
    panic("{name}: a node was dropped for too little")
  }
}
