import /test/support/model { Problem }
import /test/support/problems { small_problem }
import ./prepare { prepared }

fn pieces_of(problem: Problem) -> List<Piece> {
  (graph, weights) = prepared(problem)
  var steps: Size = 0
  split(graph, weights, edit steps)
}

fn Piece.problem(self) -> Problem {
  var conflicts = List<(Int, Int)>()
  for a in 0..@graph.size() {
    for b in @graph.neighbors(a) { conflicts.push((a, b)) }
  }

  Problem { weights: @weights.map(weight => Int(weight)), conflicts }
}

test "a node of no weight joins nothing, and the smallest piece comes first" {
  pieces =
    pieces_of(Problem { weights: [1, 2, 3, 0, 5], conflicts: [(0, 2), (2, 1), (1, 3), (3, 4)] })
  expect pieces.map(piece => piece.nodes) == [[4], [0, 1, 2]]
  expect pieces[1].weights == [1, 2, 3] and pieces[1].graph.neighbors(2) == [0, 1]
}

test "the pieces' best totals add up to the whole's" (seed: Int) {
  problem = small_problem(seed)
  pieces = pieces_of(problem)
  expect pieces.sum(piece => piece.problem().best_total()) == problem.best_total()
}

test "splitting takes a step for each live node, and each of its neighbors" {
  var steps: Size = 0
  _ = split(Graph.new(5, [(0, 2), (2, 1), (1, 3), (3, 4)]), [1, 2, 3, 0, 5], edit steps)
  expect steps == 4 + (1 + 2 + 2 + 1)
}
