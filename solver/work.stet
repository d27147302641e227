// Counts the steps of work that a budget limits.

pub inline fn spend(edit steps: Size, count: Size) {
  claim steps == old steps + count

  steps = Size.of(steps + count) else too_many_steps()
}

// The count holds 2^56 steps, which take decades. No limit on the input rules that out, so it's the
// one panic that the proofs leave.
pub fn too_many_steps() -> never { panic("the search took more than 2^56 steps") }
