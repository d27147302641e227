// A slow and plain version of the problem, for tests and scripts to compare with. It calls nothing
// of the solver's.
import random

pub data Problem { weights: List<Int>, conflicts: List<(Int, Int)> }

// Tries every selection. It takes at most 63 nodes.
pub fn Problem.best_total(self) -> Int {
  var clashes = List.filled(@weights.size, u64(0))
  for (a, b) in @conflicts {
    clashes[a] |= u64(1) << b
    clashes[b] |= u64(1) << a
  }

  best_from(@weights, clashes, 0, 0)
}

// allow(may-not-terminate): it nests once for each node, and is only given a few.
fn best_from(weights: [Int], clashes: [u64], node: Int, chosen: u64) -> Int {
  if node == weights.size { return 0 }
  without = best_from(weights, clashes, node + 1, chosen)
  if (clashes[node] & chosen) != 0 or weights[node] <= 0 { return without }
  max(without, weights[node] + best_from(weights, clashes, node + 1, chosen | (u64(1) << node)))
}

pub fn Problem.is_conflict_free(self, nodes: [Size]) -> Bool {
  chosen = Set.of(nodes.map(node => Int(node)))
  chosen.size == nodes.size and not @conflicts.any(((a, b)) => chosen.has(a) and chosen.has(b))
}

pub fn Problem.total(self, nodes: [Size]) -> Int { nodes.sum(node => @weights[node]) }

// The same problem, in which node i is called `name_of(i)`.
pub fn Problem.renamed(self, name_of: fn(Int) -> Int) -> Problem {
  var weights = copy @weights
  for node, weight in @weights { weights[name_of(node)] = weight }
  Problem { weights, conflicts: @conflicts.map(((a, b)) => (name_of(a), name_of(b))) }
}

pub type Numbering = in_order | backward | ends_first | middle_first | shuffled

pub fn Problem.numbered(self, numbering: Numbering, seed: Int) -> Problem {
  size = @weights.size
  var names = List.filled_by(size, node => {
    from_the_ends = min(2 * node, 2 * (size - node) - 1)
    match numbering {
      :in_order | :shuffled => Int(node)
      :backward => size - 1 - node
      :ends_first => from_the_ends
      :middle_first => size - 1 - from_the_ends
    }
  })

  var rng = random.new(seed)
  if numbering == :shuffled { rng.shuffle(edit names) }
  @renamed(node => names[node])
}

// The nodes of positive weight that conflict with this one.
pub fn Problem.rivals(self, node: Size) -> List<Size> {
  var rivals = List<Size>()
  for other, weight in @weights {
    if weight > 0 and @do_conflict(node, other) { rivals.push(other) }
  }

  rivals
}

pub fn Problem.do_conflict(self, a: Size, b: Size) -> Bool {
  @conflicts.has((a, b)) or @conflicts.has((b, a))
}

// Removes a node, and takes `gain` off each of its neighbors.
pub fn Problem.settle(edit self, node: Size, gain: Int) {
  for rival in @rivals(node) { @weights[rival] -= gain }
  @weights[node] = 0
}

// What a caller asks of a selection, beside the problem itself.
pub data Lists { required: List<Int> = [], forbidden: List<Int> = [], previous: List<Int> = [] }

pub fn Problem.has_neighbor_in(self, node: Size, others: [Int]) -> Bool {
  others.any(other => @do_conflict(node, other))
}

pub fn Problem.is_open(self, node: Size, lists: Lists) -> Bool {
  not lists.required.has(node)
    and not lists.forbidden.has(node)
    and not @has_neighbor_in(node, lists.required)
}

// Tries every selection that obeys the lists, whatever its nodes weigh.
pub fn Problem.best_obeying(self, lists: Lists) -> Int {
  best_obeying_from(self, lists, 0, []) else panic("no selection obeys the lists")
}

// allow(may-not-terminate): it nests once for each node, and is only given a few.
fn best_obeying_from(problem: Problem, lists: Lists, node: Size, chosen: [Int]) -> Int? {
  if node == problem.weights.size { return chosen.sum(each => problem.weights[each]) }
  var totals = List<Int?>()
  if not lists.required.has(node) {
    totals.push(best_obeying_from(problem, lists, node + 1, chosen))
  }

  if not lists.forbidden.has(node) and not problem.has_neighbor_in(node, chosen) {
    totals.push(best_obeying_from(problem, lists, node + 1, chosen + [node]))
  }

  totals.filter_map(total => total).max()
}

pub fn Problem.carried_over(self, lists: Lists) -> List<Size> {
  var kept = copy lists.required
  for node in lists.previous.sorted_by(node => (-@weights[node], node)) {
    if @is_open(node, lists) and @weights[node] > 0 and not @has_neighbor_in(node, kept) {
      kept.push(node)
    }
  }

  @nodes().filter(node => kept.has(node))
}

pub fn Problem.nodes(self) -> List<Size> { List.filled_by(@weights.size, node => node) }

// The nodes that are in just one of two selections, in groups that conflicts connect.
pub fn Problem.moved_groups(self, before: [Size], after: [Size]) -> List<List<Size>> {
  var groups = List<List<Size>>()
  for node in @nodes().filter(node => before.has(node) != after.has(node)) {
    touched = groups.filter(group => group.any(other => @do_conflict(node, other)))
    groups.retain(group => not touched.has(group))
    groups.push((touched.flat_map(group => group) + [node]).sorted())
  }

  groups.sorted()
}

// Whether every change gains, and every dropped node weighs less than its chosen neighbors.
pub fn Problem.moves_only_for_gain(self, before: [Size], after: [Size]) -> Bool {
  @moved_groups(before, after).all(
    group => @total(group.filter(node => after.has(node)))
      > @total(group.filter(node => before.has(node)))
  )
    and before.all(
      node => after.has(node)
        or @weights[node] < @total(after.filter(other => @do_conflict(node, other)))
    )
}

// Undoes each change that gains less than `least_gain`, which may leave gaps.
pub fn Problem.without_small_changes(
  self,
  before: [Size],
  after: [Size],
  least_gain: Int,
) -> List<Size> {
  undone = @moved_groups(before, after)
    .filter(
      group => @total(group.filter(node => after.has(node)))
          - @total(group.filter(node => before.has(node)))
        < least_gain
    )
    .flat_map(group => group)
  @nodes().filter(node => if undone.has(node) { before.has(node) } else { after.has(node) })
}

// Adds the nodes that would be rejected with no chosen neighbor: those in `favored`, and then the
// heaviest.
pub fn Problem.with_gaps_filled(self, nodes: [Size], lists: Lists, favored: [Size]) -> List<Size> {
  var chosen = copy nodes
  for node in favored + @nodes().sorted_by(node => (-@weights[node], node)) {
    if @is_open(node, lists) and @weights[node] > 0 and @is_conflict_free(copy chosen + [node]) {
      chosen.push(node)
    }
  }

  chosen.sorted()
}
