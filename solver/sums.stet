// Facts about sums over some of a list's positions. Nothing here is compiled.
import ./best { shares, sum_at, value }
import ./selection { Weight, is_distinct }

// Raising the items raises a sum by at least what one of its positions gains.
pub proof fn raising_items(low: [Int], high: [Int], nodes: [Size], at: Size) {
  require low.size == high.size, every i in 0..low.size { low[i] <= high[i] }
  decreases nodes.size
  claim sum_at(low, nodes) <= sum_at(high, nodes)
  claim if nodes.has(at) and at < low.size {
    sum_at(low, nodes) + high[at] - low[at] <= sum_at(high, nodes)
  }

  if nodes.size > 0 { raising_items(low, high, nodes[..nodes.size - 1], at) }
}

pub proof fn more_positions(xs: [Int], few: [Size], many: [Size]) {
  require every x in xs { x >= 0 }
  require is_distinct(few), every node in few { node < xs.size and many.has(node) }
  decreases few.size
  claim sum_at(xs, few) <= sum_at(xs, many)

  if few.last() is some(last) {
    earlier = few[..few.size - 1]
    cleared = xs.with_item_at(last, 0)
    more_positions(cleared, earlier, many)
  }
}

// Setting some positions to 0 lowers the whole sum by what they held.
pub proof fn clearing_positions(before: [Int], after: [Int], nodes: [Size]) {
  require is_distinct(nodes), every node in nodes { node < before.size }
  require after.size == before.size,
    every i in 0..before.size {
      after[i] == if nodes.has(i) { 0 } else { before[i] }
    }

  decreases nodes.size
  claim before.sum() == after.sum() + sum_at(before, nodes)

  if nodes.last() is some(last) {
    clearing_positions(before, after.with_item_at(last, before[last]), nodes[..nodes.size - 1])
  }
}

pub proof fn changing_an_item(before: [Int], after: [Int], nodes: [Size], at: Size) {
  require is_distinct(nodes), after.size == before.size, at < before.size
  require every i in 0..before.size { i == at or after[i] == before[i] }
  decreases nodes.size
  claim sum_at(after, nodes)
    == sum_at(before, nodes) + if nodes.has(at) { after[at] - before[at] } else { 0 }

  if nodes.size > 0 { changing_an_item(before, after, nodes[..nodes.size - 1], at) }
}

// Summing over every position that isn't 0 gives the whole sum.
pub proof fn all_of_a_sum(xs: [Int], nodes: [Size]) {
  require is_distinct(nodes), every node in nodes { node < xs.size }
  require every i in 0..xs.size { xs[i] == 0 or nodes.has(i) }
  claim sum_at(xs, nodes) == xs.sum()

  clearing_positions(xs, xs.map(_ => 0), nodes)
}

// A selection weighs the same, whether it's written as flags or as a list.
pub proof fn flags_or_list(weights: [Weight], picks: [Bool], nodes: [Size]) {
  require picks.size == weights.size, is_distinct(nodes), every node in nodes { node < picks.size }
  require every i in 0..picks.size { picks[i] == nodes.has(i) }
  claim value(weights, picks) == sum_at(weights, nodes)

  all_of_a_sum(shares(weights, picks), nodes)
}
