import random
import /test/support/model { Numbering, Problem }
import /test/support/problems { ring, small_problem }
import ./prepare { prepared }
import ./selection { greedy, weight_of }

fn reduced(weights: [Int], conflicts: [(Int, Int)]) -> Reduced {
  (graph, start) = prepared(Problem { weights, conflicts })
  var meter = Meter.unlimited()
  reduce(graph, start, edit meter)
}

test "a node that outweighs its neighbors is kept, even on a tie" {
  result = reduced([4, 2, 9, 2], ring(4))
  expect result.reductions[0] == Reduction { rule: :outweighs, node: 0, gain: 4 }
  expect result.gain == 13
}

test "a dangling node is folded into its neighbor" {
  result = reduced([5, 3, 3, 3, 3, 2], ring(5) + [(0, 5)])
  expect result.reductions == [Reduction { rule: :dangling, node: 5, gain: 2 }]
  expect result.weights == [3, 3, 3, 3, 3, 0]
}

test "a node whose neighbors all conflict is folded into them" {
  result = reduced([4, 4, 3, 3, 3, 2], ring(5) + [(0, 5), (1, 5)])
  expect result.reductions == [Reduction { rule: :clique, node: 5, gain: 2 }]
  expect result.weights == [2, 2, 3, 3, 3, 0]
}

test "a node that a neighbor can always replace is dropped" {
  result = reduced([2, 3, 3, 3, 3, 3], ring(5) + [(5, 4), (5, 0), (5, 1)])
  expect result.reductions == [Reduction { rule: :dominated(5), node: 0, gain: 0 }]
}

test "no rule fits a ring of equal weights" {
  expect reduced([1, 1, 1, 1, 1], ring(5)).reductions.is_empty()
}

test "a tree is reduced to nothing" (seed: Int) {
  var rng = random.new(seed)
  edges = List.filled_by(59, i => (i + 1, rng.below(i + 1)))
  weights = List.filled_by(60, _ => rng.between(1, 20))
  expect reduced(weights, edges).weights.all(weight => weight == 0)
}

test "a hub with many leaves takes a few passes" {
  graph = Graph.new(2001, List.filled_by(2000, i => (0, i + 1)))
  var weights = List.filled(2001, Weight(1)), meter = Meter.unlimited()
  weights[0] = 1999
  expect reduce(graph, weights, edit meter).gain == 2000 and meter.steps < 3 * graph.entry_count
}

// Rising bids for a row of items, which arrive mixed up. Four items also have a bid for each pair
// of neighbors, and those make a ring with no conflict across it.
fn auction(seed: Int) -> Problem {
  var rng = random.new(seed), wants = List<List<Int>>(), weights = List<Int>()
  items = rng.between(1, 4)
  for bid in 0..rng.between(50, 70) * items {
    wants.push([rng.below(items)])
    weights.push(10 * bid + rng.between(1, 15))
  }

  if items == 4 {
    for (a, b) in ring(4) {
      wants.push([a, b])
      weights.push(3_000)
    }
  }

  var conflicts = List<(Int, Int)>()
  for a, wanted in wants {
    for b in 0..a {
      if wanted.any(item => wants[b].has(item)) { conflicts.push((a, b)) }
    }
  }

  Problem { weights, conflicts }
}

test "bids for the same items take a few passes, in any order" (seed: Int, numbering: Numbering) {
  problem = auction(seed).numbered(numbering, seed)
  (graph, weights) = prepared(problem)
  var meter = Meter.unlimited()
  result = reduce(graph, weights, edit meter)
  expect result.weights.count(weight => weight > 0) <= 4
  expect meter.steps <= 3 * graph.entry_count
}

test "reducing keeps the best total, and leaves nothing that a rule fits" (seed: Int) {
  problem = small_problem(seed)
  result = reduced(problem.weights, problem.conflicts)
  rest = Problem { ..problem, weights: result.weights.map(weight => Int(weight)) }
  expect result.gain + rest.best_total() == problem.best_total()
  expect reduced(rest.weights, rest.conflicts).reductions.is_empty()
}

test "undoing adds the gain to a selection of what's left" (seed: Int) {
  problem = small_problem(seed)
  (graph, _) = prepared(problem)
  result = reduced(problem.weights, problem.conflicts)
  part = greedy(graph, result.weights)
  whole = undo(graph, result.reductions, part)
  expect problem.is_conflict_free(whole)
  expect problem.total(whole) >= result.gain + weight_of(result.weights, part)
}

test "reducing takes a step for each look at a node, a neighbor or a pair" {
  // Each node of the ring has 2 neighbors and 1 pair of them, and is compared with both. Those
  // comparisons give up after 2 looks and after 1.
  var meter = Meter.unlimited()
  _ = reduce(Graph.new(5, ring(5)), [1, 1, 1, 1, 1], edit meter)
  expect meter.steps == 5 * (1 + 2 + 1 + 2 + 1)

  // Node 0 removes node 1, which then wakes its one neighbor. Both are found to be gone.
  meter.steps = 0
  _ = reduce(Graph.new(2, [(0, 1)]), [1, 1], edit meter)
  expect meter.steps == (1 + 1) + (1 + 1) + 1
}

// What settling the easy nodes makes of a problem that `reduce` had no passes for.
fn settled(problem: Problem, edit steps: Size) -> Reduced {
  (graph, weights) = prepared(problem)
  spec start = weights
  var result = Reduced { weights, reductions: [], gain: 0 }
  result.settle_easy_nodes(graph, proof_only(start), edit steps)
  result
}

test "settling the easy nodes keeps the best total, and leaves none" (seed: Int) {
  problem = small_problem(seed)
  var steps: Size = 0
  result = settled(problem, edit steps)
  rest = Problem { ..problem, weights: result.weights.map(weight => Int(weight)) }
  expect result.gain + rest.best_total() == problem.best_total()
  for node, weight in rest.weights {
    expect weight == 0 or (rest.rivals(node).size > 1 and weight < rest.total(rest.rivals(node)))
  }
}

test "a node is settled once a fold has made its neighbor light enough" {
  problem = Problem { weights: [5, 3, 3, 4, 4, 2], conflicts: ring(5) + [(4, 5)] }
  var steps: Size = 0
  result = settled(problem, edit steps)
  expect result.reductions[..2] == [
    Reduction { rule: :dangling, node: 5, gain: 2 },
    Reduction { rule: :outweighs, node: 0, gain: 5 },
  ]
}

test "settling a hub's many leaves takes a few passes" {
  leaves = 200_000
  weights = [leaves + 1] + List.filled(leaves, 1)
  conflicts = List.filled_by(leaves, i => (0, i + 1))
  var steps: Size = 0
  expect settled(Problem { weights, conflicts }, edit steps).gain == leaves + 1
  expect leaves <= steps < 3 * (weights.size + 2 * conflicts.size)
}
