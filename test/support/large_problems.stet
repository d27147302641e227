// Builds large problems of several shapes for the scripts, the same on every run.
import random
import ./model { Problem }

fn with_weights(size: Size, conflicts: List<(Int, Int)>) -> Problem {
  var rng = random.new(1)
  Problem { weights: List.filled_by(size, _ => rng.between(1, 200)), conflicts }
}

pub fn tree(size: Size) -> Problem {
  var rng = random.new(2)
  with_weights(size, List.filled_by(size - 1, i => (i + 1, rng.below(i + 1))))
}

pub fn star(size: Size) -> Problem {
  var problem = with_weights(size, List.filled_by(size - 1, i => (0, i + 1)))
  problem.weights[0] = 90 * size
  problem
}

pub fn rings(count: Size, size: Size) -> Problem {
  conflicts = List.filled_by(count * size, i => (i, i / size * size + (i + 1) % size))
  Problem { weights: List.filled(count * size, 1), conflicts }
}

pub fn clique(size: Size) -> Problem {
  var conflicts = List<(Int, Int)>()
  for a in 0..size {
    for b in 0..a { conflicts.push((a, b)) }
  }

  Problem { weights: List.filled_by(size, i => i + 1), conflicts }
}

pub fn grid(side: Size) -> Problem {
  var conflicts = List<(Int, Int)>()
  for i in 0..side * side {
    if i % side > 0 { conflicts.push((i, i - 1)) }
    if i >= side { conflicts.push((i, i - side)) }
  }

  with_weights(side * side, conflicts)
}

pub fn scattered(size: Size, edges: Size) -> Problem {
  var rng = random.new(3)
  conflicts = List.filled_by(edges, _ => {
    a = rng.below(size)
    (a, (a + 1 + rng.below(size - 1)) % size)
  })

  with_weights(size, conflicts)
}

// Labels of 30 by 10 on a square map.
pub fn labels(count: Size, side: Size) -> Problem {
  var rng = random.new(4), conflicts = List<(Int, Int)>()
  corners = List.filled_by(count, _ => (rng.below(side), rng.below(side))).sorted()
  for a, (x, y) in corners {
    for b in a + 1..count {
      if corners[b].0 >= x + 30 { break }
      if (corners[b].1 - y).abs() < 10 { conflicts.push((a, b)) }
    }
  }

  with_weights(count, conflicts)
}
