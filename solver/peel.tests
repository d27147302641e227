import random
import /test/support/model { Numbering, Problem }
import /test/support/problems { ring, small_problem }
import ./prepare { prepared }

// Returns the nodes that can be peeled off in turn, and checks that each one's rivals all conflict.
fn peeled(problem: Problem, edit steps: Size) -> List<Size> {
  var (graph, weights) = prepared(problem)
  var nodes = List<Size>()
  peeling = Peeling.new(graph, weights, edit steps)
  for node in reverse peeling.order {
    if not peeling.can_peel(graph, weights, node, edit steps) { continue }
    rivals = problem.rivals(node).filter(other => not nodes.has(other))
    expect rivals.all(a => rivals.all(b => a == b or problem.do_conflict(a, b)))
    weights[node] = 0
    nodes.push(node)
  }

  nodes
}

// Each node conflicts with some of an earlier clique, which can make any chordal graph.
fn chordal_problem(seed: Int, size: Size) -> Problem {
  var rng = random.new(seed), cliques: List<List<Int>> = [[]], conflicts = List<(Int, Int)>()
  for node in 0..size {
    rivals = cliques[rng.between(cliques.size / 2, cliques.size - 1)].filter(_ => rng.chance(0.9))
    for rival in rivals { conflicts.push((node, rival)) }
    cliques.push(rivals + [node])
  }

  Problem { weights: List.filled(size, 1), conflicts }
}

test "a chordal graph is peeled whole in a few passes, even beside one that isn't" (
  seed: Int,
  numbering: Numbering,
) {
  var problem = chordal_problem(seed, 30), steps: Size = 0
  problem.weights.extend([1, 1, 1, 1])
  problem.conflicts.extend(ring(4).map(((a, b)) => (a + 30, b + 30)))
  expect peeled(problem.numbered(numbering, seed), edit steps).size == 30
  expect steps <= 4 * (problem.weights.size + 2 * problem.conflicts.size)
}

test "on any graph, only live nodes whose rivals all conflict are peeled" (seed: Int) {
  problem = small_problem(seed)
  var steps: Size = 0
  expect peeled(problem, edit steps).all(node => problem.weights[node] > 0)
}
