// Shares a budget among the pieces of the whole problem.
import ./search { Meter, Progress }
import ./selection { greedy }

// Improves the pieces, which come smallest first, and returns the steps that it took.
pub fn improve(edit parts: List<Progress>, max_steps: Size, max_bytes: Size) -> Int {
  for edit part in parts { part.offer(greedy(part.piece.graph, part.piece.weights)) }

  var meter = Meter { deadline: 0, room: max_bytes }
  var unsolved = count_unsolved(parts)
  while unsolved > 0 and meter.steps < max_steps {
    branch_in_turn(edit parts, max_steps, edit meter)

    // If that solved a piece, the steps that it didn't need give the rest another try.
    before = replace(edit unsolved, count_unsolved(parts))
    if unsolved == before { break }
  }

  meter.steps
}

// Each unsolved piece gets an equal share of the steps that are left, so that a hard piece can't
// starve an easy one.
fn branch_in_turn(edit parts: List<Progress>, max_steps: Size, edit meter: Meter) {
  var waiting = count_unsolved(parts)
  for edit part in parts {
    if part.is_solved() { continue }
    meter.deadline = meter.steps + (max_steps - meter.steps).ceil_div(waiting)
    part.branch(0, edit meter)
    waiting -= 1
  }
}

fn count_unsolved(parts: [Progress]) -> Int { parts.count(part => not part.is_solved()) }
