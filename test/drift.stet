// Lets the weights of large problems drift, and solves them again with and without a least gain.
import heaviest { Budget }
import random
import ./support/large_problems { labels, rings }
import ./support/model { Problem }
import ./support/runs { run }

// Makes each weight 100 times as large, and then up to 2% more or less.
fn drifted(problem: Problem) -> Problem {
  var rng = random.new(5)
  weights = problem.weights.map(weight => 100 * weight + rng.between(-2 * weight, 2 * weight))
  Problem { ..problem, weights }
}

fn check_holding_back(name: Str, first: Problem, budget: Budget, least_gain: Int) {
  previous = heaviest.solve(first.weights, first.conflicts, budget).chosen
  problem = drifted(first)
  full = run(name, problem, budget, previous: previous).answer
  held =
    run("{name}, held back", problem, budget, previous: previous, least_gain: least_gain).answer

  // A node that fills a gap drops nothing, so just the large changes decide what's dropped.
  large = full.changes.filter(change => change.gain >= least_gain)
  if held.changes.flat_map(change => change.dropped).sorted()
      != large.flat_map(change => change.dropped).sorted() {
    panic("{name}: the wrong changes were made")
  }

  if not 0 < large.size < full.changes.size {
    panic("{name}: the changes are no longer on both sides of the least gain")
  }
}

fn main() {
  check_holding_back("8,000 crowded labels", labels(8_000, 700), Budget {}, 1_000)
  check_holding_back("100,000 packed labels", labels(100_000, 2_000), Budget { steps: 0 }, 1_000)
  check_holding_back("200,000 rings of 5", rings(200_000, 5), Budget { steps: 0 }, 3)
}
