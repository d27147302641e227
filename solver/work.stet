// Counts the steps of work that a budget limits.

// No work goes uncounted. A function that counts claims that the compiler's own measure of its work
// is at most this many times its steps, plus as much for each node. The measure charges for the
// worst case of a sort or a binary search, so a step really takes far less.
pub const cost_per_step = 5000

pub inline fn spend(edit steps: Size, count: Size) {
  claim steps == old steps + count

  steps = Size.of(steps + count) else too_many_steps()
}

// The count holds 2^56 steps, which take decades. No limit on the input rules that out, so it's the
// one panic that the proofs leave.
pub fn too_many_steps() -> never { panic("the search took more than 2^56 steps") }
