// Bounds the best total from above, by covering the nodes' weights with cliques.
//
// A clique is a set of nodes that all conflict, so a selection has at most one of them. Taking
// some amount off the weight of each therefore costs any selection at most that amount. Once every
// weight is 0, the amounts add up to a bound.
import ./best { best, best_picks, is_clique, lightening_a_clique, nothing_is_left, shares }
import ./graph { Graph }
import ./meter { Meter }
import ./selection { Weight, is_distinct, is_problem, lighten, live_nodes }
import ./sums { compare }
import ./work { spend }

type LiveWeight = Int where it > 0

// Returns a total that no conflict-free selection exceeds. If the meter cuts it off, it settles for
// the sum of the weights.
pub fn cover_bound(graph: Graph, weights: [Weight], edit meter: Meter) -> Int {
  proved require is_problem(graph, weights)
  claim best(graph, weights) <= result
  claim 0 <= result <= weights.sum()
  claim meter.is_later_than(old meter)

  var uncovered = copy weights, bound = 0
  var clique = List<Size>(), amounts = List<LiveWeight>()

  // A node with few neighbors has few cliques to choose from, so it goes first.
  var order = live_nodes(weights)
  order.sort_by_int(node => graph.degree(node))
  for done, node in order {
    invariant uncovered.size == weights.size
      and best(graph, weights) <= bound + best(graph, uncovered)

    while uncovered[node] > 0 {
      invariant every i in 0..uncovered.size { uncovered[i] == 0 or order[done..].has(i) }
      invariant 0 <= bound <= weights.sum() - uncovered.sum()
      decreases Int.max_value() - bound

      if meter.is_cut_off() { return sum_bound(graph, weights) }
      grow_clique(graph, uncovered, node, edit clique, edit meter.steps)
      amount = amount_to_cover(uncovered, clique, edit amounts)
      spec before = uncovered
      lighten(edit uncovered, clique, amount)
      proof lightening_a_clique(graph, before, uncovered, clique, amount)
      bound += amount
    }
  }

  proof nothing_is_left(graph, uncovered)
  bound
}

// The loosest bound, which is the weight of all the nodes.
fn sum_bound(graph: Graph, weights: [Weight]) -> Int {
  proved require is_problem(graph, weights)
  claim best(graph, weights) <= result and 0 <= result == weights.sum()

  proof compare(shares(weights, best_picks(graph, weights)), weights)
  var sum = 0
  for done, weight in weights {
    invariant 0 <= sum == weights[..done].sum()

    sum += weight
  }

  sum
}

// Replaces `clique` with one that has `first`, and as many of its live neighbors as fit.
fn grow_clique(
  graph: Graph,
  weights: [Weight],
  first: Size,
  edit clique: List<Size>,
  edit steps: Size,
) {
  proved require weights.size == graph.size() and first < weights.size and weights[first] > 0
  claim is_clique(graph, clique) and is_distinct(clique) and clique.has(first)
  claim every member in clique { member < weights.size and weights[member] > 0 }

  // The steps cover each neighbor, and each pair in the clique.
  claim 2 * (steps - old steps) >= 2 * graph.degree(first) + clique.size * (clique.size - 1)

  clique.clear()
  clique.push(first)
  for node in graph.neighbors(first) {
    if weights[node] == 0 { continue }
    misfit = clique[1..].find_where(member => not graph.are_neighbors(member, node))
    spend(edit steps, misfit else clique.size)
    if misfit is none { clique.push(node) }
  }

  spend(edit steps, graph.degree(first))
}

// The clique's least weight would waste nothing, but may finish only one node, which takes cubic
// time on a large clique. So this picks the least amount that finishes a quarter of the nodes.
fn amount_to_cover(
  weights: [Weight],
  clique: [Size],
  edit scratch: List<LiveWeight>,
) -> LiveWeight {
  proved require clique.size > 0
    and every member in clique { member < weights.size and weights[member] > 0 }
  claim any member in clique { weights[member] == result }

  scratch.clear()
  for member in clique { scratch.push(weights[member]) }
  scratch.sort()
  scratch[(clique.size - 1) / 4]
}
