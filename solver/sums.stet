// General facts about the sum of a list, or of some of its positions. Nothing here is compiled.
import ./selection { is_distinct }

pub spec fn sum_at(xs: [Int], nodes: [Size]) -> Int { nodes.sum(node => xs.get(node) else 0) }

// Two sums can be compared item by item, with one position left out of both.
pub proof fn compare_except(xs: [Int], ys: [Int], at: Int) {
  require xs.size == ys.size, every i in 0..xs.size { i == at or xs[i] <= ys[i] }
  decreases xs.size
  claim xs.sum() - (xs.get(at) else 0) <= ys.sum() - (ys.get(at) else 0)

  if xs.size > 0 { compare_except(xs[..xs.size - 1], ys[..ys.size - 1], at) }
}

pub proof fn compare(xs: [Int], ys: [Int]) {
  require xs.size == ys.size, every i in 0..xs.size { xs[i] <= ys[i] }
  claim xs.sum() <= ys.sum()
}

// Two sums can be compared item by item, with some positions paid for separately.
pub proof fn compare_apart_from(xs: [Int], ys: [Int], nodes: [Size]) {
  require xs.size == ys.size, every node in nodes { node < xs.size }
  require every i in 0..xs.size {
    xs[i] >= 0 and ys[i] >= 0 and (xs[i] <= ys[i] or nodes.has(i))
  }

  decreases nodes.size
  claim xs.sum() <= ys.sum() + sum_at(xs, nodes)

  if nodes.last() is some(last) {
    raised = ys.with_item_at(last, ys[last] + xs[last])
    compare_apart_from(xs, raised, nodes[..nodes.size - 1])
  }
}

pub proof fn part_of_a_sum(xs: [Int], nodes: [Size]) {
  require is_distinct(nodes), every node in nodes { node < xs.size }, every x in xs { x >= 0 }
  decreases nodes.size
  claim sum_at(xs, nodes) <= xs.sum()

  if nodes.last() is some(last) {
    earlier = nodes[..nodes.size - 1]
    part_of_a_sum(xs.with_item_at(last, 0), earlier)
  }
}

// Raising the items raises a sum by at least what one of its positions gains.
pub proof fn raising_items(low: [Int], high: [Int], nodes: [Size], at: Size) {
  require low.size == high.size, every i in 0..low.size { low[i] <= high[i] }
  decreases nodes.size
  claim sum_at(low, nodes) <= sum_at(high, nodes)
  claim if nodes.has(at) and at < low.size {
    sum_at(low, nodes) + high[at] - low[at] <= sum_at(high, nodes)
  }

  if nodes.size > 0 { raising_items(low, high, nodes[..nodes.size - 1], at) }
}

pub proof fn more_positions(xs: [Int], few: [Size], many: [Size]) {
  require every x in xs { x >= 0 }
  require is_distinct(few), every node in few { node < xs.size and many.has(node) }
  decreases few.size
  claim sum_at(xs, few) <= sum_at(xs, many)

  if few.last() is some(last) {
    earlier = few[..few.size - 1]
    cleared = xs.with_item_at(last, 0)
    more_positions(cleared, earlier, many)
  }
}

// Setting some positions to 0 lowers the whole sum by what they held.
pub proof fn clearing_positions(before: [Int], after: [Int], nodes: [Size]) {
  require is_distinct(nodes), every node in nodes { node < before.size }
  require after.size == before.size,
    every i in 0..before.size {
      after[i] == if nodes.has(i) { 0 } else { before[i] }
    }

  decreases nodes.size
  claim before.sum() == after.sum() + sum_at(before, nodes)

  if nodes.last() is some(last) {
    clearing_positions(before, after.with_item_at(last, before[last]), nodes[..nodes.size - 1])
  }
}

pub proof fn changing_an_item(before: [Int], after: [Int], nodes: [Size], at: Size) {
  require is_distinct(nodes), after.size == before.size, at < before.size
  require every i in 0..before.size { i == at or after[i] == before[i] }
  decreases nodes.size
  claim sum_at(after, nodes)
    == sum_at(before, nodes) + if nodes.has(at) { after[at] - before[at] } else { 0 }

  if nodes.size > 0 { changing_an_item(before, after, nodes[..nodes.size - 1], at) }
}

// Summing over every position that isn't 0 gives the whole sum.
pub proof fn all_of_a_sum(xs: [Int], nodes: [Size]) {
  require is_distinct(nodes), every node in nodes { node < xs.size }
  require every i in 0..xs.size { xs[i] == 0 or nodes.has(i) }
  claim sum_at(xs, nodes) == xs.sum()

  clearing_positions(xs, xs.map(_ => 0), nodes)
}
