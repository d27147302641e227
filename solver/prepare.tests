// Turns a problem of the tests' model into the form that the solver takes.
import /test/support/model { Problem }
import ./graph { Graph }
import ./selection { Weight }

// No weight may be negative.
pub fn prepared(problem: Problem) -> (Graph, List<Weight>) {
  (
    Graph.new(problem.weights.size, problem.conflicts),
    problem.weights.map(weight => Weight(weight)),
  )
}
