// Shares a budget among the pieces of the whole problem.
import ./meter { Meter }
import ./rounds { anneal_round, first_round_steps, overrun_passes, short_run_passes }
import ./search { Progress, are_roomy, entries_of, parts_add_up, pieces_of }
import ./selection { greedy }

// The length of the quick search, in passes over the piece.
const quick_search_passes = 10

// Improves the pieces, which come smallest first, and returns the steps that it took.
pub fn improve(edit parts: List<Progress>, max_steps: Size, max_bytes: Size) -> Int {
  proved require entries_of(parts) <= Size.largest()
  claim pieces_of(parts) == pieces_of(old parts)
  claim if are_roomy(old parts, 0, max_bytes) { count_unsolved(parts) == 0 or result >= max_steps }

  for edit part in parts { part.offer(greedy(part.piece.graph, part.piece.weights)) }

  var meter = Meter { deadline: 0, room: max_bytes }
  if quick_search_passes * unsolved_entries(parts) <= max_steps / 10 {
    search_each_quickly(edit parts, edit meter)
  }

  // Up to half of the steps go to annealing.
  left = max(max_steps - meter.steps, 0)
  give_head_starts(edit parts, left, edit meter.steps)
  var for_annealing: Size = max(max_steps - meter.steps - left / 2, 0)

  var unsolved = count_unsolved(parts)
  while unsolved > 0 and meter.steps < max_steps {
    invariant pieces_of(parts) == pieces_of(old parts)
    invariant unsolved == count_unsolved(parts) and meter.room == max_bytes
    decreases unsolved

    take_turns(edit parts, max_steps, edit for_annealing, edit meter)

    // If that solved a piece, the steps that it didn't need give the rest another try.
    before = replace(edit unsolved, count_unsolved(parts))
    if unsolved >= before { break }
  }

  meter.steps
}

// Solves the pieces that only need a branch or two, before the steps are shared out.
fn search_each_quickly(edit parts: List<Progress>, edit meter: Meter) {
  claim pieces_of(parts) == pieces_of(old parts) and meter.room == old meter.room

  for edit part in parts {
    meter = meter.with_cutoff(meter.steps + quick_search_passes * part.piece.graph.entry_count)
    part.branch(0, 0, edit meter)
  }
}

// Beside many small pieces, an equal share would be too little to anneal a large one. So if sharing
// half the steps by the number of nodes would give a piece more, it's annealed on the difference.
// That takes over twice the average number of nodes, and being dense doesn't help.
fn give_head_starts(edit parts: List<Progress>, max_steps: Size, edit steps: Size) {
  proved require entries_of(parts) <= Size.largest()
  claim pieces_of(parts) == pieces_of(old parts)

  count = count_unsolved(parts)
  nodes = unsolved_nodes(parts)
  if count == 0 { return }
  for edit part in parts {
    if part.is_solved() { continue }
    extra = part_of(max_steps / 2, part.piece.graph.size(), nodes) - max_steps / count
    allowance = extra - overrun_passes * part.piece.graph.entry_count
    if allowance > 0 {
      anneal_round(edit part, first_round_steps(part, allowance), edit steps)
    }
  }
}

fn part_of(steps: Size, count: Size, whole: Size) -> Size {
  proved require 0 < count <= whole

  steps / whole * count
}

// Each unsolved piece gets an equal share of the steps that are left, so that a hard piece can't
// starve an easy one.
fn take_turns(
  edit parts: List<Progress>,
  max_steps: Size,
  edit for_annealing: Size,
  edit meter: Meter,
) {
  claim pieces_of(parts) == pieces_of(old parts) and meter.room == old meter.room

  // The last piece gets all the steps that are left, so it's either solved or spends them.
  spec has_room = are_roomy(old parts, 0, old meter.room)
  claim if has_room and count_unsolved(parts) >= count_unsolved(old parts) > 0 {
    meter.steps >= max_steps
  }

  var waiting: Size = count_unsolved(parts)
  for done, edit part in parts {
    invariant pieces_of(parts) == pieces_of(old parts) and meter.room == old meter.room
    invariant waiting == parts[done..].count(each => not each.is_solved())
    invariant count_unsolved(parts) <= count_unsolved(old parts)
    invariant if has_room
        and waiting == 0
        and count_unsolved(parts) >= count_unsolved(old parts) > 0 {
      meter.steps >= max_steps
    }

    prove part.piece == pieces_of(old parts)[done]
    if part.is_solved() { continue }

    // Only a turn that no other follows may run over to finish a branch.
    end = meter.steps + (max_steps - meter.steps).ceil_div(waiting)
    meter = if waiting > 1 { meter.with_cutoff(end) } else { meter.with_deadline(end) }

    annealed = part.annealing_steps
    anneal_in_turn(edit part, for_annealing / waiting, edit meter)
    for_annealing = max(for_annealing - (part.annealing_steps - annealed), 0)
    part.branch(0, 0, edit meter)
    waiting -= 1
  }
}

// Anneals for up to `limit` steps, and half of a piece's turn less any that it has had already.
fn anneal_in_turn(edit part: Progress, limit: Size, edit meter: Meter) {
  proved require -Size.largest() <= meter.deadline <= Size.largest()
  claim part.piece == old part.piece and meter.is_later_than(old meter)
  claim part.annealing_steps >= old part.annealing_steps

  pass = part.piece.graph.entry_count
  share = meter.deadline - meter.steps
  safe = meter.cutoff - meter.steps - overrun_passes * pass
  total = min(part.annealing_steps + min(limit, safe), share / 2)
  if total <= part.annealing_steps { return }
  first = first_round_steps(part, total)
  anneal_round(edit part, first - part.annealing_steps, edit meter.steps)
  if total - part.annealing_steps < short_run_passes * pass { return }

  // A piece that a small part of its share can solve needs no more annealing.
  var round = first.clamp(share / 32, share / 8)
  var probe = meter.with_cutoff(meter.steps + round)
  part.branch(0, 0, edit probe)
  meter.steps = probe.steps

  // If that stopped for lack of room, a huge budget mustn't be spent on waiting for a gain.
  if probe.has_steps() { round = first }

  // The piece may be too hard to finish, so it's annealed until a whole round gains nothing.
  while not part.is_solved() {
    decreases Int.max_value() - part.weight

    before = part.weight
    anneal_round(edit part, min(round, total - part.annealing_steps), edit meter.steps)
    if part.weight <= before { break }
  }
}

fn count_unsolved(parts: [Progress]) -> Size { parts.count(part => not part.is_solved()) }

fn unsolved_entries(parts: [Progress]) -> Size {
  proved require entries_of(parts) <= Size.largest()

  var entries: Size = 0
  for done, part in parts {
    invariant entries + parts[done..].sum(each => each.piece.graph.entry_count) <= entries_of(parts)

    if not part.is_solved() { entries += part.piece.graph.entry_count }
  }

  entries
}

fn unsolved_nodes(parts: [Progress]) -> Size {
  proved require entries_of(parts) <= Size.largest()
  claim every part in parts { part.is_solved() or part.piece.graph.size() <= result }

  var nodes: Size = 0
  for done, part in parts {
    invariant nodes + parts[done..].sum(each => each.piece.graph.entry_count) <= entries_of(parts)

    prove part.piece.graph.size() <= part.piece.graph.entry_count
    if not part.is_solved() { nodes += part.piece.graph.size() }
  }

  nodes
}
