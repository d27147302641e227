// Improves a selection by simulated annealing. A heavier first selection lets the search cut more
// branches, and it's most of what can be done for a piece that's too large to search.
import random
import ./best { is_conflict_free }
import ./graph { Graph }
import ./selection { Weight, is_live_selection, is_problem }
import ./trial { Trial, cost_fits }
import ./work { spend }

// A swap that loses this share of the incoming node's weight is accepted about a third of the time
// in the first sweep. The share then falls evenly toward 0.
const first_temperature = 0.3

// Sweeps over the nodes for about `allowance` steps, and may swap each in for its chosen neighbors.
// Returns a conflict-free selection, which is usually heavier than `start`.
pub fn anneal(
  graph: Graph,
  weights: [Weight],
  start: [Size],
  allowance: Size,
  seed: Int,
  edit steps: Size,
) -> List<Size> {
  proved require is_problem(graph, weights) and every weight in weights { weight > 0 }
  proved require is_live_selection(graph, weights, start)
  claim is_live_selection(graph, weights, result)

  deadline = steps + allowance
  var trial = Trial.new(graph, weights, start, edit steps)
  var rng = random.new(seed)
  while steps < deadline {
    invariant trial.is_of(graph, weights) and is_conflict_free(graph, trial.is_chosen)
    decreases deadline - steps

    temperature = first_temperature * F64(deadline - steps) / F64(allowance)
    for node, weight in weights {
      if trial.is_chosen[node] { continue }
      proof cost_fits(graph, weights, trial.is_chosen, node)
      loss = trial.costs[node] - weight
      if is_accepted(loss, temperature * F64(weight), edit rng) {
        trial.swap_in(graph, weights, node, edit steps)
      }
    }

    spend(edit steps, 1 + graph.size())
  }

  trial.chosen()
}

// Most losses are so large that they aren't worth drawing a number for.
fn is_accepted(loss: Int, scale: F64, edit rng: random.Rng) -> Bool {
  loss <= 0 or (F64(loss) < 10.0 * scale and rng.float() < (-F64(loss) / scale).exp())
}
