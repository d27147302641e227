// Makes the problems that the tests solve, and lists to go with them.
import random
import ./model { Lists, Problem }

pub const path = Problem { weights: [4, 6, 4, 3], conflicts: [(0, 1), (1, 2), (2, 3)] }

pub fn ring(size: Size) -> List<(Int, Int)> { List.filled_by(size, i => (i, (i + 1) % size)) }

// Puts two problems side by side, with no conflict between them.
pub fn beside(left: Problem, right: Problem) -> Problem {
  shift = left.weights.size
  Problem {
    weights: left.weights + right.weights,
    conflicts: left.conflicts + right.conflicts.map(((a, b)) => (a + shift, b + shift)),
  }
}

// Each pair of nodes conflicts with the given chance, and the weights are in `lightest..=heaviest`.
pub fn random_problem(seed: Int, size: Size, chance: F64, lightest: Int, heaviest: Int) -> Problem {
  var rng = random.new(seed), conflicts = List<(Int, Int)>()
  for a in 0..size {
    for b in 0..a {
      if rng.chance(chance) { conflicts.push((a, b)) }
    }
  }

  Problem { weights: List.filled_by(size, _ => rng.between(lightest, heaviest)), conflicts }
}

// A problem of up to 14 nodes. The seed decides how dense it is, and how often weights tie.
pub fn small_problem(seed: Int) -> Problem {
  var rng = random.new(seed)
  heaviest = [1, 3, 10, 1000][rng.below(4)]
  random_problem(seed, rng.below(15), rng.float(), rng.below(2), heaviest)
}

// A small problem in which about one node in ten has a negative weight.
pub fn mixed_problem(seed: Int) -> Problem {
  var problem = small_problem(seed), rng = random.new(seed)
  for edit weight in problem.weights {
    if rng.chance(0.1) { weight = -weight }
  }

  problem
}

// Each node conflicts with all the others but one. No rule fits, and finding that out takes more
// passes over the graph than reducing is allowed.
pub fn crowd(size: Size) -> Problem {
  clique = random_problem(0, size, 1.0, 10, 10)
  Problem { ..clique, conflicts: clique.conflicts.filter(((a, b)) => a / 2 != b / 2) }
}

// Returns some bookings of one room, and their best total by the usual dynamic program.
pub fn random_bookings(seed: Int) -> (Problem, Int) {
  var rng = random.new(seed), problem = Problem { weights: [], conflicts: [] }
  count = rng.between(200, 400)
  longest = rng.between(20, 80)
  price = [0, 1, 10][rng.below(3)]
  var best_before = List.filled(count + 1, 0)
  for booking in 0..count {
    length = rng.between(1, longest)
    weight = price * length + rng.between(1, 10)
    end = min(booking + length, count)
    problem.weights.push(weight)
    for later in booking + 1..end { problem.conflicts.push((booking, later)) }

    best_before[end] = max(best_before[end], best_before[booking] + weight)
    best_before[booking + 1] = max(best_before[booking + 1], best_before[booking])
  }

  (problem, best_before[count])
}

// Odd rings of equal nodes, each joined to an earlier one by a conflict. It returns the best total
// too, in which each ring has as many nodes as it could alone.
pub fn joined_rings(seed: Int) -> (Problem, Int) {
  var rng = random.new(seed), conflicts = List<(Int, Int)>()
  count = rng.between(25, 35)
  size = [5, 7][rng.below(2)]
  reach = rng.between(1, 2)
  outlet = rng.below(size)
  for at in 0..count {
    conflicts.extend(ring(size).map(((a, b)) => (at * size + a, at * size + b)))
    if at > 0 {
      conflicts.push((max(at - rng.between(1, reach), 0) * size + outlet, at * size))
    }
  }

  (Problem { weights: List.filled(count * size, 1), conflicts }, count * (size / 2))
}

// Lists that a caller may give for this problem, out of order and with repeats.
pub fn random_lists(problem: Problem, seed: Int) -> Lists {
  var rng = random.new(seed ^ 1), lists = Lists {}
  if problem.weights.is_empty() { return lists }
  for _ in 0..rng.below(4) {
    node = rng.below(problem.weights.size)
    if not problem.has_neighbor_in(node, lists.required) { lists.required.push(node) }
  }

  for _ in 0..rng.below(4) {
    node = rng.below(problem.weights.size)
    if not lists.required.has(node) { lists.forbidden.push(node) }
  }

  lists
}

// The same lists, and a previous selection that may have conflicts, repeats and any kind of node.
pub fn with_random_previous(problem: Problem, lists: Lists, seed: Int) -> Lists {
  var rng = random.new(seed ^ 2)
  size = problem.weights.size
  Lists { ..lists, previous: List.filled_by(rng.below(2 * size + 1), _ => rng.below(size)) }
}
