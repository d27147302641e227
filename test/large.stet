// Solves large problems of several shapes, checks each answer, and prints how it went.
import heaviest { Budget }
import ./support/large_problems { clique, grid, labels, rings, scattered, star, tree }
import ./support/model { Problem }
import ./support/runs { run }

// The weight has to reach `least_percent` of the bound, so 100 asks for an optimal answer.
fn check_weight(name: Str, problem: Problem, least_percent: Int) {
  answer = run(name, problem).answer
  if not answer.upper_bound * least_percent <= answer.weight * 100 <= answer.upper_bound * 100 {
    panic("{name}: the weight isn't within {100 - least_percent}% below the bound")
  }
}

fn edit_a_crowded_map() {
  var map = labels(4_000, 480)
  first = heaviest.solve(map.weights, map.conflicts)
  if first.is_optimal() { panic("the map is no longer too crowded to finish") }

  hidden = List.filled_by(4_000, node => node).filter(node => not first.chosen.has(node))[0]
  without = run("a hidden label withdrawn", map, forbidden: [hidden], previous: first.chosen).answer
  if without.carried_over != first.chosen { panic("withdrawing a hidden label lost a shown one") }

  rivals = List.filled_by(40, i => 100 * i)
  map.weights.push(
    50 + rivals.filter(node => first.chosen.has(node)).sum(node => map.weights[node])
  )
  for node in rivals { map.conflicts.push((4_000, node)) }
  added = run("a heavy label added", map, Budget { steps: 0 }, previous: first.chosen).answer
  if added.weight < first.weight + 50 { panic("the new label wasn't swapped in") }
}

// Requires and forbids some of the first answer's nodes, and then starts from the stalest
// selection.
fn edit_at_size(name: Str, problem: Problem) {
  budget = Budget { steps: 0 }
  chosen = heaviest.solve(problem.weights, problem.conflicts, budget).chosen
  required = chosen.filter(node => node % 10 == 1)
  forbidden = chosen.filter(node => node % 10 == 2)
  _ = run("{name}, edited", problem, budget, required, forbidden, previous: chosen)
  _ = run("{name}, from every node", problem, budget, previous: problem.nodes())
}

fn main() {
  check_weight("tree of 1,000,000", tree(1_000_000), 100)
  check_weight("star of 1,000,000", star(1_000_000), 100)
  check_weight("ring of 1,000,001", rings(1, 1_000_001), 100)
  check_weight("100,000 rings of 5", rings(100_000, 5), 100)
  check_weight("clique of 1,500", clique(1_500), 100)
  check_weight("100,000 sparse labels", labels(100_000, 5_000), 100)
  check_weight("100,000 crowded labels", labels(100_000, 3_500), 94)
  check_weight("1,000 crowded labels", labels(1_000, 350), 100)
  check_weight("100,000 packed labels", labels(100_000, 2_000), 72)
  check_weight("grid of 300 by 300", grid(300), 95)
  check_weight("grid of 30 by 30", grid(30), 95)
  check_weight("100 nodes, 500 edges", scattered(100, 500), 100)
  check_weight("150 nodes, 1,100 edges", scattered(150, 1_100), 100)
  check_weight("200 nodes, 14,000 edges", scattered(200, 14_000), 100)
  check_weight("300 nodes, 600 edges", scattered(300, 600), 100)
  check_weight("1,000 nodes, 1,000,000 edges", scattered(1_000, 1_000_000), 20)
  check_weight("1,000,000 nodes, 3,000,000 edges", scattered(1_000_000, 3_000_000), 83)

  edit_a_crowded_map()
  edit_at_size("star of 1,000,000", star(1_000_000))
  edit_at_size("ring of 1,000,001", rings(1, 1_000_001))
  edit_at_size("100,000 packed labels", labels(100_000, 2_000))
}
