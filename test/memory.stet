// Checks the budget's bytes against the memory that the runtime sees a search use.
import heaviest { Budget }
import random
import tasks

const node_count = 3_000

// The problem takes about 1 MiB before any branching, and about 35 MiB if its branches nest freely.
fn fits_in(memory: Size, budget: Budget) -> Bool {
  var rng = random.new(3)
  weights = List.filled_by(node_count, _ => rng.between(100, 200))
  conflicts = List.filled_by(4 * node_count, _ => {
    a = rng.below(node_count)
    (a, (a + 1 + rng.below(node_count - 1)) % node_count)
  })

  tasks.isolated(limits: tasks.Limits { memory }, () => {
    heaviest.solve(weights, conflicts, budget).steps >= budget.steps
  }) catch tasks.StopReport(_) {
    false
  }
}

fn main() {
  steps = 40_000_000
  for bytes in [4 << 20, 8 << 20] {
    if not fits_in(2 * bytes, Budget { steps, bytes }) {
      panic("a budget of {bytes} bytes took twice that, or left its steps unspent")
    }
  }

  if fits_in(16 << 20, Budget { steps, bytes: 1 << 40 }) {
    panic("the problem no longer needs enough memory to try the budget")
  }
}
