// Anneals a piece in rounds. A round is several runs of annealing, each of which starts from the
// best selection so far.
import ./anneal { anneal }
import ./search { Progress }
import ./steady { with_gaining_changes }
import ./work { spend }

// The length of a short run, in passes over the piece.
pub const short_run_passes = 8

// The most passes by which a round can go over its allowance. Its last run finishes its sweep, and
// that run's gains are then kept.
pub const overrun_passes = 4

// This keeps a generous budget from being spent on annealing a large piece that a few branches
// would solve.
const max_first_round_passes = 1000

// Returns the length of a piece's first round. A small piece is quicker to search than to anneal
// for long, so it gets a pass for each node.
pub fn first_round_steps(part: Progress, allowance: Size) -> Size {
  claim result <= allowance

  pass = part.piece.graph.entry_count
  min(allowance / pass, min(part.piece.graph.size(), max_first_round_passes)) * pass
}

// A run seldom beats the best selection as a whole, but it often does in places, and those are
// kept. Where conflicts are local, as on a map, many short runs find the most. Other graphs need a
// long one, which gets the first quarter of the allowance.
pub fn anneal_round(edit part: Progress, allowance: Int, edit steps: Size) {
  proved require -Size.largest() <= allowance <= Size.largest()
  claim part.piece == old part.piece and steps >= old steps
  claim part.annealing_steps >= old part.annealing_steps

  pass = part.piece.graph.entry_count
  short = short_run_passes * pass
  var length = max(allowance / 4, short), used: Size = 0
  while allowance - used >= pass and not part.is_solved() {
    decreases allowance - used

    if allowance - used <= length + short { length = allowance - used }

    // With the same seed, a run would repeat one that gained nothing.
    seed = part.annealing_steps + used
    var run: Size = 0
    annealed = anneal(part.piece.graph, part.piece.weights, part.chosen, length, seed, edit run)
    part.offer(with_gaining_changes(part.piece.graph, part.piece.weights, part.chosen, annealed))

    // Finding and keeping the gains counts as a step and a pass.
    spend(edit used, run)
    spend(edit used, 1)
    spend(edit used, pass)
    length = short
  }

  spend(edit part.annealing_steps, used)
  spend(edit steps, used)
}
