// Shares a budget among the pieces of the whole problem. A piece goes through these stages until
// it's solved, and every piece has one stage before any has the next.
//
// 1. It gets a greedy selection, which costs no steps.
// 2. It gets a quick search, if the budget can spare one for each piece.
// 3. If it has far more nodes than the others, it gets a head start in annealing.
// 4. It takes a turn, on an equal share of the steps that are left. In its turn,
//    - it's annealed for a first round, less any annealing that it has had already;
//    - it's probed, which is a short search to see whether it's easy;
//    - it's annealed for more rounds, for as long as they gain weight;
//    - and it's searched for the rest of its share.
//
// The quick searches and the head starts come off the whole budget, before it's shared. All four
// parts of a turn come off the piece's own share, and what it leaves goes to the pieces after it.
// Turns are taken again if they solved a piece and left some steps.
//
// Annealing has two more limits. All the pieces together get at most half of the steps that the
// quick searches leave, and in a turn, a piece stops once it has had half as many steps as its
// share.
import ./meter { Meter }
import ./rounds { anneal_round, first_round_steps, overrun_passes, short_run_passes }
import ./search { Progress, are_roomy, entries_of, pieces_of }
import ./selection { greedy }

// The length of the quick search, in passes over the piece.
const quick_search_passes = 10

// The quick searches are left out if they could take more than this part of the budget.
const quick_search_divisor = 10

// A probe, and each round after it, is as long as the first round, but is kept between these parts
// of the share. The shortest lets a larger budget buy longer rounds, which are less likely to gain
// nothing by chance. The longest limits the waste, since the search after a failed probe starts
// over.
const shortest_probe_divisor = 32
const longest_probe_divisor = 8

// Improves the pieces, which come smallest first, and returns the steps that it took.
pub fn improve(edit parts: List<Progress>, max_steps: Size, max_bytes: Size) -> Int {
  proved require entries_of(parts) <= Size.largest()
  claim pieces_of(parts) == pieces_of(old parts)
  claim if are_roomy(old parts, 0, max_bytes) { count_unsolved(parts) == 0 or result >= max_steps }

  for edit part in parts { part.offer(greedy(part.piece.graph, part.piece.weights)) }

  var meter = Meter { deadline: 0, room: max_bytes }
  if quick_search_passes * unsolved_extent(parts).entries <= max_steps / quick_search_divisor {
    search_each_quickly(edit parts, edit meter)
  }

  // Half of the steps that are left are for annealing, and the head starts come out of those.
  left = max(max_steps - meter.steps, 0)
  give_head_starts(edit parts, left, edit meter.steps)
  var for_annealing: Size = max(max_steps - meter.steps - left / 2, 0)

  var unsolved = count_unsolved(parts)
  while unsolved > 0 and meter.steps < max_steps {
    invariant pieces_of(parts) == pieces_of(old parts)
    invariant unsolved == count_unsolved(parts) and meter.room == max_bytes
    decreases unsolved

    take_turns(edit parts, max_steps, edit for_annealing, edit meter)

    // If that solved a piece, the steps that it didn't need give the rest another try.
    before = replace(edit unsolved, count_unsolved(parts))
    if unsolved >= before { break }
  }

  meter.steps
}

// Solves the pieces that only need a branch or two, before the steps are shared out.
fn search_each_quickly(edit parts: List<Progress>, edit meter: Meter) {
  claim pieces_of(parts) == pieces_of(old parts) and meter.room == old meter.room

  for edit part in parts {
    meter = meter.with_cutoff(meter.steps + quick_search_passes * part.piece.graph.entry_count)
    part.branch(0, 0, edit meter)
  }
}

// Beside many small pieces, an equal share would be too little to anneal a large one. So if sharing
// half the steps by the number of nodes would give a piece more, it's annealed on the difference.
// That takes over twice the average number of nodes, and being dense doesn't help.
fn give_head_starts(edit parts: List<Progress>, max_steps: Size, edit steps: Size) {
  proved require entries_of(parts) <= Size.largest()
  claim pieces_of(parts) == pieces_of(old parts)

  count = count_unsolved(parts)
  nodes = unsolved_extent(parts).nodes
  if count == 0 { return }
  for edit part in parts {
    if part.is_solved() { continue }
    extra = part_of(max_steps / 2, part.piece.graph.size(), nodes) - max_steps / count
    allowance = extra - overrun_passes * part.piece.graph.entry_count
    if allowance > 0 {
      anneal_round(edit part, first_round_steps(part, allowance), edit steps)
    }
  }
}

fn part_of(steps: Size, count: Size, whole: Size) -> Size {
  proved require 0 < count <= whole

  steps / whole * count
}

// Each unsolved piece gets an equal share of the steps that are left, so that a hard piece can't
// starve an easy one.
fn take_turns(
  edit parts: List<Progress>,
  max_steps: Size,
  edit for_annealing: Size,
  edit meter: Meter,
) {
  claim pieces_of(parts) == pieces_of(old parts) and meter.room == old meter.room

  // The last piece gets all the steps that are left, so it's either solved or spends them.
  spec has_room = are_roomy(old parts, 0, old meter.room)
  claim if has_room and count_unsolved(parts) >= count_unsolved(old parts) > 0 {
    meter.steps >= max_steps
  }

  var waiting: Size = count_unsolved(parts)
  for done, edit part in parts {
    invariant pieces_of(parts) == pieces_of(old parts) and meter.room == old meter.room
    invariant waiting == parts[done..].count(each => not each.is_solved())
    invariant count_unsolved(parts) <= count_unsolved(old parts)
    invariant if has_room
        and waiting == 0
        and count_unsolved(parts) >= count_unsolved(old parts) > 0 {
      meter.steps >= max_steps
    }

    prove part.piece == pieces_of(old parts)[done]
    if part.is_solved() { continue }

    // Only a turn that no other follows may run over to finish a branch.
    end = meter.steps + (max_steps - meter.steps).ceil_div(waiting)
    meter = if waiting > 1 { meter.with_cutoff(end) } else { meter.with_deadline(end) }

    annealed_before = part.annealing_steps
    anneal_and_probe(edit part, for_annealing / waiting, edit meter)
    for_annealing = max(for_annealing - (part.annealing_steps - annealed_before), 0)
    part.branch(0, 0, edit meter)
    waiting -= 1
  }
}

// Does all of a turn but its last search. The turn ends at the meter's deadline, and may anneal for
// up to `for_annealing` steps.
fn anneal_and_probe(edit part: Progress, for_annealing: Size, edit meter: Meter) {
  proved require -Size.largest() <= meter.deadline <= Size.largest()
  claim part.piece == old part.piece and meter.is_later_than(old meter)
  claim part.annealing_steps >= old part.annealing_steps

  share = meter.deadline - meter.steps
  quota = annealing_quota(part, for_annealing, share, meter)
  if quota <= part.annealing_steps { return }

  first_round = first_round_steps(part, quota)
  anneal_round(edit part, first_round - part.annealing_steps, edit meter.steps)

  // The probe is only there to save more annealing.
  if quota - part.annealing_steps < short_run_passes * part.piece.graph.entry_count { return }
  probe_steps = first_round.clamp(share / shortest_probe_divisor, share / longest_probe_divisor)
  is_used_up = probe(edit part, probe_steps, edit meter)

  // If it stopped for lack of room, a huge budget mustn't be spent on waiting for a gain.
  round = if is_used_up { probe_steps } else { first_round }
  anneal_while_gaining(edit part, round, quota, edit meter.steps)
}

// Returns the count that a piece's `annealing_steps` may reach in this turn.
fn annealing_quota(part: Progress, for_annealing: Size, share: Int, meter: Meter) -> Int {
  proved require meter.cutoff >= -Size.largest()

  // A round can't be cut off, so the last one has to leave time for its overrun.
  before_cutoff = meter.cutoff - meter.steps - overrun_passes * part.piece.graph.entry_count
  min(part.annealing_steps + min(for_annealing, before_cutoff), share / 2)
}

// Searches a piece for up to `allowance` steps, and returns whether that took them all.
fn probe(edit part: Progress, allowance: Size, edit meter: Meter) -> Bool {
  claim part.piece == old part.piece and meter.is_later_than(old meter)
  claim part.annealing_steps == old part.annealing_steps

  var limited = meter.with_cutoff(meter.steps + allowance)
  part.branch(0, 0, edit limited)
  meter.steps = limited.steps
  limited.is_cut_off()
}

// Anneals in rounds until one gains nothing, which it can't once the quota is spent.
fn anneal_while_gaining(edit part: Progress, round: Size, quota: Size, edit steps: Size) {
  claim part.piece == old part.piece and steps >= old steps
  claim part.annealing_steps >= old part.annealing_steps

  while not part.is_solved() {
    decreases Int.max_value() - part.weight

    before = part.weight
    anneal_round(edit part, min(round, quota - part.annealing_steps), edit steps)
    if part.weight <= before { break }
  }
}

fn count_unsolved(parts: [Progress]) -> Size { parts.count(part => not part.is_solved()) }

// `entries` is the steps of one pass.
data Extent { nodes: Size, entries: Size }

// Adds up the unsolved pieces.
fn unsolved_extent(parts: [Progress]) -> Extent {
  proved require entries_of(parts) <= Size.largest()
  claim every part in parts { part.is_solved() or part.piece.graph.size() <= result.nodes }

  var nodes: Size = 0, entries: Size = 0
  for done, part in parts {
    invariant nodes <= entries
    invariant entries + parts[done..].sum(each => each.piece.graph.entry_count) <= entries_of(parts)

    prove part.piece.graph.size() <= part.piece.graph.entry_count
    if part.is_solved() { continue }
    nodes += part.piece.graph.size()
    entries += part.piece.graph.entry_count
  }

  Extent { nodes, entries }
}
