// Shares a budget among the pieces of the whole problem.
import ./anneal { anneal }
import ./search { Meter, Progress, are_roomy, entries_of, parts_add_up, pieces_of }
import ./selection { greedy }
import ./steady { with_gaining_changes }

// These limits are in passes over a piece's graph. They keep a generous budget from being spent on
// annealing a large piece that a few branches would solve.
const trial_passes = 10
const max_annealing_passes = 1000

// Improves the pieces, which come smallest first, and returns the steps that it took. `is_warm`
// says that they start from a previous selection.
pub fn improve(edit parts: List<Progress>, max_steps: Size, max_bytes: Size, is_warm: Bool) -> Int {
  proved require entries_of(parts) <= Size.largest()
  claim pieces_of(parts) == pieces_of(old parts)
  claim if are_roomy(old parts, 0, max_bytes) { count_unsolved(parts) == 0 or result >= max_steps }

  for edit part in parts { part.offer(greedy(part.piece.graph, part.piece.weights)) }

  var meter = Meter { deadline: 0, room: max_bytes }
  if trial_passes * unsolved_entries(parts) <= max_steps / 10 { try_each(edit parts, edit meter) }
  anneal_in_turn(edit parts, max(max_steps - meter.steps, 0) / 2, is_warm, edit meter.steps)

  var unsolved = count_unsolved(parts)
  while unsolved > 0 and meter.steps < max_steps {
    invariant pieces_of(parts) == pieces_of(old parts)
    invariant unsolved == count_unsolved(parts) and meter.room == max_bytes
    decreases unsolved

    branch_in_turn(edit parts, max_steps, edit meter)

    // If that solved a piece, the steps that it didn't need give the rest another try.
    before = replace(edit unsolved, count_unsolved(parts))
    if unsolved >= before { break }
  }

  meter.steps
}

// Solves the pieces that only need a branch or two, before the steps are shared out.
fn try_each(edit parts: List<Progress>, edit meter: Meter) {
  claim pieces_of(parts) == pieces_of(old parts) and meter.room == old meter.room

  meter.is_strict = true
  for edit part in parts {
    meter.deadline = meter.steps + trial_passes * part.piece.graph.entry_count
    part.branch(0, 0, edit meter)
  }
}

// Each unsolved piece gets the same number of passes over its graph, except that a small piece is
// quicker to search than to anneal for long, so it gets at most one for each of its nodes.
fn anneal_in_turn(edit parts: List<Progress>, max_steps: Size, is_warm: Bool, edit steps: Size) {
  proved require entries_of(parts) <= Size.largest()
  claim pieces_of(parts) == pieces_of(old parts)

  entries = unsolved_entries(parts)
  if entries == 0 or entries > max_steps { return }
  for edit part in parts {
    if part.is_solved() { continue }
    passes = min(max_steps / entries, min(part.piece.graph.size(), max_annealing_passes))
    prove part.piece.graph.entry_count <= entries and passes * entries <= max_steps
    allowance = passes * part.piece.graph.entry_count
    var annealed = anneal(part.piece.graph, part.piece.weights, part.chosen, allowance, edit steps)

    // Annealing seldom beats a previous selection as a whole, but it often does in places.
    if is_warm {
      annealed = with_gaining_changes(part.piece.graph, part.piece.weights, part.chosen, annealed)
    }

    part.offer(annealed)
  }
}

// Each unsolved piece gets an equal share of the steps that are left, so that a hard piece can't
// starve an easy one.
fn branch_in_turn(edit parts: List<Progress>, max_steps: Size, edit meter: Meter) {
  claim pieces_of(parts) == pieces_of(old parts) and meter.room == old meter.room

  // The last piece gets all the steps that are left, so it's either solved or spends them.
  spec has_room = are_roomy(old parts, 0, old meter.room)
  claim if has_room and count_unsolved(parts) >= count_unsolved(old parts) > 0 {
    meter.steps >= max_steps
  }

  var waiting: Size = count_unsolved(parts)
  for done, edit part in parts {
    invariant pieces_of(parts) == pieces_of(old parts) and meter.room == old meter.room
    invariant waiting == parts[done..].count(each => not each.is_solved())
    invariant count_unsolved(parts) <= count_unsolved(old parts)
    invariant if has_room
        and waiting == 0
        and count_unsolved(parts) >= count_unsolved(old parts) > 0 {
      meter.steps >= max_steps
    }

    prove part.piece == pieces_of(old parts)[done]
    if part.is_solved() { continue }

    // Only a turn that no other follows may run over. The rest leave a pass to stop in.
    meter.is_strict = waiting > 1
    meter.deadline = meter.steps + (max_steps - meter.steps).ceil_div(waiting)
    if meter.is_strict { meter.deadline -= part.piece.graph.entry_count }

    part.branch(0, 0, edit meter)
    waiting -= 1
  }
}

fn count_unsolved(parts: [Progress]) -> Size { parts.count(part => not part.is_solved()) }

fn unsolved_entries(parts: [Progress]) -> Size {
  proved require entries_of(parts) <= Size.largest()
  claim every part in parts { part.is_solved() or part.piece.graph.entry_count <= result }

  var entries: Size = 0
  for done, part in parts {
    invariant entries + parts[done..].sum(each => each.piece.graph.entry_count) <= entries_of(parts)

    if not part.is_solved() { entries += part.piece.graph.entry_count }
  }

  entries
}
