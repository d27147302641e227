// Limits work. A function that stops at a limit takes a Meter, and one that only counts what it
// does takes the meter's `steps`.
import ./graph { Graph }
import ./room { branch_bytes }

pub const no_limit = Int.max_value()

pub data Meter {
  // The work done so far.
  steps: Size = 0,
  // No branch begins once the steps reach this.
  deadline: Int,
  // Once they reach this, the work that's under way stops too, within a pass over its graph.
  cutoff: Int = no_limit,
  // The bytes of memory that are left for nested branches.
  room: Size,
} where deadline <= cutoff

pub fn Meter.unlimited() -> Meter { Meter { deadline: no_limit, room: Size.largest() } }

// The branch that's under way at this deadline is finished.
pub fn Meter.with_deadline(self, deadline: Int) -> Meter {
  Meter { ..self, deadline, cutoff: no_limit }
}

// All work stops at this cutoff, even in the middle of a branch.
pub fn Meter.with_cutoff(self, cutoff: Int) -> Meter { Meter { ..self, deadline: cutoff, cutoff } }

pub fn Meter.has_steps(self) -> Bool { @steps < @deadline }

pub fn Meter.is_cut_off(self) -> Bool { @steps >= @cutoff }

// Whether this many passes over the graph would end by the cutoff.
pub fn Meter.allows_passes(self, count: Size, graph: Graph) -> Bool {
  proved require count <= 100  // Many more could overflow.

  @steps + count * graph.entry_count <= @cutoff
}

// Whether it's the other one, with perhaps more steps spent.
pub spec fn Meter.is_later_than(self, other: Meter) -> Bool {
  @steps >= other.steps
    and @deadline == other.deadline
    and @cutoff == other.cutoff
    and @room == other.room
}

// Sets aside the room for a branch on this graph, or returns false if the budget doesn't allow one.
pub fn Meter.enter(edit self, graph: Graph) -> Bool {
  claim result == ((old self).has_steps() and old @room >= branch_bytes(graph))
  claim self
    == if result { Meter { ..old self, room: old @room - branch_bytes(graph) } } else { old self }

  if not @has_steps() or @room < branch_bytes(graph) { return false }
  @room -= branch_bytes(graph)
  true
}

pub fn Meter.leave(edit self, graph: Graph) {
  proved require @room + branch_bytes(graph) <= Size.largest()

  @room += branch_bytes(graph)
}
