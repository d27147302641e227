// Solves large problems of several shapes, checks each answer, and prints how it went.
import heaviest { Answer, Budget }
import random
import ./support/model { Problem }

fn with_weights(size: Size, conflicts: List<(Int, Int)>) -> Problem {
  var rng = random.new(1)
  Problem { weights: List.filled_by(size, _ => rng.between(1, 200)), conflicts }
}

fn tree(size: Size) -> Problem {
  var rng = random.new(2)
  with_weights(size, List.filled_by(size - 1, i => (i + 1, rng.below(i + 1))))
}

fn star(size: Size) -> Problem {
  var problem = with_weights(size, List.filled_by(size - 1, i => (0, i + 1)))
  problem.weights[0] = 90 * size
  problem
}

pub fn rings(count: Size, size: Size) -> Problem {
  conflicts = List.filled_by(count * size, i => (i, i / size * size + (i + 1) % size))
  Problem { weights: List.filled(count * size, 1), conflicts }
}

pub fn clique(size: Size) -> Problem {
  var conflicts = List<(Int, Int)>()
  for a in 0..size {
    for b in 0..a { conflicts.push((a, b)) }
  }

  Problem { weights: List.filled_by(size, i => i + 1), conflicts }
}

fn grid(side: Size) -> Problem {
  var conflicts = List<(Int, Int)>()
  for i in 0..side * side {
    if i % side > 0 { conflicts.push((i, i - 1)) }
    if i >= side { conflicts.push((i, i - side)) }
  }

  with_weights(side * side, conflicts)
}

fn scattered(size: Size, edges: Size) -> Problem {
  var rng = random.new(3)
  conflicts = List.filled_by(edges, _ => {
    a = rng.below(size)
    (a, (a + 1 + rng.below(size - 1)) % size)
  })

  with_weights(size, conflicts)
}

// Labels of 30 by 10 on a square map.
pub fn labels(count: Size, side: Size) -> Problem {
  var rng = random.new(4), conflicts = List<(Int, Int)>()
  corners = List.filled_by(count, _ => (rng.below(side), rng.below(side))).sorted()
  for a, (x, y) in corners {
    for b in a + 1..count {
      if corners[b].0 >= x + 30 { break }
      if (corners[b].1 - y).abs() < 10 { conflicts.push((a, b)) }
    }
  }

  with_weights(count, conflicts)
}

pub fn keeps_the_rules(problem: Problem, answer: Answer, forbidden: [Int] = []) -> Bool {
  var is_chosen = List.filled(problem.weights.size, false)
  for node in answer.chosen { is_chosen[node] = true }

  if forbidden.any(node => is_chosen[node]) { return false }

  var is_explained = copy is_chosen
  for node in forbidden { is_explained[node] = true }
  for (a, b) in problem.conflicts {
    if is_chosen[a] and is_chosen[b] { return false }
    if is_chosen[a] { is_explained[b] = true }
    if is_chosen[b] { is_explained[a] = true }
  }

  is_explained.all(flag => flag)
    and answer.chosen.sum(node => problem.weights[node]) == answer.weight
}

// The weight has to reach `least_percent` of the bound, so 100 asks for an optimal answer.
fn run(name: Str, problem: Problem, least_percent: Int) {
  start = Clock.monotonic()
  answer = heaviest.solve(problem.weights, problem.conflicts)
  elapsed = Clock.monotonic() - start
  Console.print(
    "{name}: {answer.weight} of at most {answer.upper_bound}, {answer.reductions.size} reductions, {answer.steps} steps, {elapsed.ms()} ms"
  )

  if not keeps_the_rules(problem, answer) { panic("{name}: the answer breaks a rule") }
  if not answer.upper_bound * least_percent <= answer.weight * 100 <= answer.upper_bound * 100 {
    panic("{name}: the weight isn't within {100 - least_percent}% below the bound")
  }
}

// Solves an edited problem from a previous selection, and checks that every change gains.
fn run_again(
  name: Str,
  problem: Problem,
  budget: Budget,
  previous: [Int],
  required: [Int] = [],
  forbidden: [Int] = [],
) -> Answer {
  start = Clock.monotonic()
  answer = heaviest.solve(problem.weights, problem.conflicts, budget, required, forbidden, previous)
  elapsed = Clock.monotonic() - start
  Console.print(
    "{name}: {answer.weight} of at most {answer.upper_bound}, {answer.changes.size} changes, {elapsed.ms()} ms"
  )

  if not keeps_the_rules(problem, answer, forbidden)
      or not Set.of(answer.chosen.map(node => Int(node))).has_all(Set.of(required)) {
    panic("{name}: the answer breaks a rule")
  }

  gain = answer.weight - answer.carried_over.sum(node => problem.weights[node])
  if answer.changes.any(change => change.gain <= 0)
      or answer.changes.sum(change => change.gain) != gain {
    panic("{name}: the changes don't all gain, or don't add up")
  }

  answer
}

fn edit_a_crowded_map() {
  var map = labels(4_000, 480)
  first = heaviest.solve(map.weights, map.conflicts)
  if first.is_optimal() { panic("the map is no longer too crowded to finish") }

  hidden = List.filled_by(4_000, node => node).filter(node => not first.chosen.has(node))[0]
  without = run_again("a hidden label withdrawn", map, Budget {}, first.chosen, forbidden: [hidden])
  if without.carried_over != first.chosen { panic("withdrawing a hidden label lost a shown one") }

  rivals = List.filled_by(40, i => 100 * i)
  map.weights.push(
    50 + rivals.filter(node => first.chosen.has(node)).sum(node => map.weights[node])
  )
  for node in rivals { map.conflicts.push((4_000, node)) }
  added = run_again("a heavy label added", map, Budget { steps: 0 }, first.chosen)
  if added.weight < first.weight + 50 { panic("the new label wasn't swapped in") }
}

// Requires and forbids some of the first answer's nodes, and then starts from the stalest
// selection.
fn edit_at_size(name: Str, problem: Problem) {
  budget = Budget { steps: 0 }
  chosen = heaviest.solve(problem.weights, problem.conflicts, budget).chosen
  required = chosen.filter(node => node % 10 == 1)
  forbidden = chosen.filter(node => node % 10 == 2)
  _ = run_again("{name}, edited", problem, budget, chosen, required, forbidden)
  _ = run_again(
    "{name}, from every node",
    problem,
    budget,
    List.filled_by(problem.weights.size, node => node),
  )
}

fn main() {
  run("tree of 1,000,000", tree(1_000_000), 100)
  run("star of 1,000,000", star(1_000_000), 100)
  run("ring of 1,000,001", rings(1, 1_000_001), 100)
  run("100,000 rings of 5", rings(100_000, 5), 100)
  run("clique of 1,500", clique(1_500), 100)
  run("100,000 sparse labels", labels(100_000, 5_000), 100)
  run("100,000 crowded labels", labels(100_000, 3_500), 94)
  run("1,000 crowded labels", labels(1_000, 350), 100)
  run("100,000 packed labels", labels(100_000, 2_000), 72)
  run("grid of 300 by 300", grid(300), 95)
  run("grid of 30 by 30", grid(30), 95)
  run("100 nodes, 500 edges", scattered(100, 500), 100)
  run("150 nodes, 1,100 edges", scattered(150, 1_100), 100)
  run("200 nodes, 14,000 edges", scattered(200, 14_000), 100)
  run("300 nodes, 600 edges", scattered(300, 600), 100)
  run("1,000 nodes, 1,000,000 edges", scattered(1_000, 1_000_000), 20)
  run("1,000,000 nodes, 3,000,000 edges", scattered(1_000_000, 3_000_000), 83)

  edit_a_crowded_map()
  edit_at_size("star of 1,000,000", star(1_000_000))
  edit_at_size("ring of 1,000,001", rings(1, 1_000_001))
  edit_at_size("100,000 packed labels", labels(100_000, 2_000))
}
