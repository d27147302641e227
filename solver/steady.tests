import random
import /test/support/model { Problem }
import /test/support/problems { small_problem }
import ./prepare { prepared }
import ./selection { first_fit }

fn steadied_in(problem: Problem, carried: [Size], found: [Size]) -> List<Size> {
  (graph, weights) = prepared(problem)
  steadied(graph, weights, carried, found)
}

// The nodes that fit when they're tried in a random order, up to a random point.
fn any_selection(problem: Problem, edit rng: random.Rng) -> List<Size> {
  var order = problem.nodes().filter(node => problem.weights[node] > 0)
  rng.shuffle(edit order)
  order.truncate(rng.below(2 * order.size + 1))
  (graph, _) = prepared(problem)
  first_fit(graph, order)
}

fn path(weights: List<Int>) -> Problem {
  Problem { weights, conflicts: List.filled_by(weights.size - 1, i => (i, i + 1)) }
}

test "whatever the search found, nothing moves for nothing and no weight is lost" (seed: Int) {
  problem = small_problem(seed)
  var rng = random.new(seed)
  carried = any_selection(problem, edit rng)
  found = any_selection(problem, edit rng)
  chosen = steadied_in(problem, carried, found)
  expect problem.is_conflict_free(chosen) and problem.total(chosen) >= problem.total(found)
  expect problem.moves_only_for_gain(carried, chosen)
}

test "a change that ties is taken back, though each node that it drops is outweighed" {
  expect steadied_in(path([2, 3, 2, 3, 2]), [1, 3], [0, 2, 4]) == [1, 3]
}

test "only the part of a change that gains is kept" {
  // Once node 5 is back, node 3 follows and then node 1, but node 8 still gains.
  problem = path([2, 3, 2, 3, 2, 9, 1, 1, 20])
  expect steadied_in(problem, [1, 3, 5, 7], [0, 2, 4, 6, 8]) == [1, 3, 5, 8]
}

test "putting one node back can free a long chain of others, in either direction" {
  size = 50_001
  evens = List.filled_by(size / 2 + 1, i => Size(2 * i))
  odds = List.filled_by(size / 2, i => Size(2 * i + 1))

  // The heavy end keeps the change as a whole from being taken back.
  var weights = List.filled(size - 1, 1)
  weights[size - 2] = 9
  expect steadied_in(path(weights), evens[..odds.size], odds) == evens[..odds.size - 1] + [size - 2]
  expect steadied_in(path(weights.reversed()), odds, evens[..odds.size]) == [0] + odds[1..]
}
