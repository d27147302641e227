// Finds the changes between two selections. They're what an answer reports of a previous selection,
// and they let annealing keep just the places where a run did better.
import ./graph { Graph }
import ./pieces { are_apart, is_connected, is_cut_off, remove_connected, still_connected }
import ./selection { Weight, flags_of, is_ascending, is_live_selection, is_problem, weight_of }
import ./sums { sum_at }

// A group of nodes that are in just one of two selections, and are connected by conflicts among
// themselves. Both lists ascend, and `gain` is the weight that's added less the weight that's
// dropped.
pub data Change { added: List<Size>, dropped: List<Size>, gain: Int }

// A change that drops nothing is always made, since no chosen neighbor would keep its node out.
pub fn is_worth_making(change: Change, least_gain: Int) -> Bool {
  change.gain >= least_gain or change.dropped.is_empty()
}

pub spec fn nodes_of(change: Change) -> [Size] { change.added + change.dropped }

// Whether it's a whole group of the nodes that differ, with its true gain.
pub spec fn is_change(
  graph: Graph,
  weights: [Int],
  before: [Size],
  after: [Size],
  change: Change,
) -> Bool {
  nodes_of(change).size > 0
    and is_ascending(change.added)
    and is_ascending(change.dropped)
    and (every node in change.added {
      node < graph.size() and after.has(node) and not before.has(node)
    })
    and (every node in change.dropped {
      node < graph.size() and before.has(node) and not after.has(node)
    })
    and change.gain == sum_at(weights, change.added) - sum_at(weights, change.dropped)
    and is_connected(graph, nodes_of(change))
    and is_closed(graph, before, after, nodes_of(change))
}

// Whether each node that differs is in the group if one of its neighbors is.
pub spec fn is_closed(graph: Graph, before: [Size], after: [Size], group: [Size]) -> Bool {
  every a in group {
    every b in 0..graph.size() {
      if graph.has_edge(a, b) and before.has(b) != after.has(b) { group.has(b) }
    }
  }
}

// Whether the two share no node, and the first has the lowest of them all.
pub spec fn comes_before(change: Change, other: Change) -> Bool {
  (every node in nodes_of(change) { not nodes_of(other).has(node) })
    and any lowest in nodes_of(change) {
      every node in nodes_of(other) { lowest < node }
    }
}

// Whether these are all the changes from `before` to `after`, in order.
pub spec fn are_changes(
  graph: Graph,
  weights: [Int],
  before: [Size],
  after: [Size],
  changes: [Change],
) -> Bool {
  (every change in changes { is_change(graph, weights, before, after, change) })
    and (every j in 0..changes.size {
      every i in 0..j { comes_before(changes[i], changes[j]) }
    })
    and every node in 0..graph.size() {
      before.has(node) == after.has(node) or any change in changes { nodes_of(change).has(node) }
    }
}

// Returns the changes that turn `before` into `after`, in order of their lowest nodes.
pub fn changes_between(
  graph: Graph,
  weights: [Weight],
  before: [Size],
  after: [Size],
) -> List<Change> {
  proved require is_problem(graph, weights)
  proved require is_live_selection(graph, weights, before)
    and is_live_selection(graph, weights, after)
  claim are_changes(graph, weights, before, after, result)

  was_chosen = flags_of(graph.size(), before)
  is_chosen = flags_of(graph.size(), after)
  var unplaced = List.filled_by(
    graph.size(),
    node => Weight(if was_chosen[node] == is_chosen[node] { 0 } else { 1 }),
  )
  var changes = List<Change>(), uncounted_steps: Size = 0
  for first in 0..graph.size() {
    invariant unplaced.size == graph.size() and every node in 0..graph.size() {
      if unplaced[node] > 0 {
        node >= first and before.has(node) != after.has(node)
      } else {
        before.has(node) == after.has(node) or any change in changes { nodes_of(change).has(node) }
      }
    }

    // The changes so far are true ones.
    invariant every change in changes { is_change(graph, weights, before, after, change) }
    invariant every change in changes {
      is_cut_off(graph, unplaced, nodes_of(change))
        and any node in nodes_of(change) { node < first }
    }

    // Each began at the lowest node that was left, so they're in order.
    invariant every j in 0..changes.size {
      every i in 0..j { comes_before(changes[i], changes[j]) }
    }

    if unplaced[first] == 0 { continue }
    nodes = remove_connected(graph, edit unplaced, first, edit uncounted_steps)
    added = those_flagged(nodes, is_chosen)
    dropped = those_flagged(nodes, was_chosen)
    change = Change {
      gain: weight_of(weights, added) - weight_of(weights, dropped),
      added,
      dropped,
    }

    prove every node: Size { nodes_of(change).has(node) == nodes.has(node) }
    proof still_connected(graph, nodes, nodes_of(change))
    prove every other in changes { are_apart(graph, nodes_of(other), nodes) }
    prove is_closed(graph, before, after, nodes_of(change))
    prove is_change(graph, weights, before, after, change)
    prove every other in changes { comes_before(other, change) }
    changes.push(change)
  }

  changes
}

fn those_flagged(nodes: [Size], flags: [Bool]) -> List<Size> {
  proved require is_ascending(nodes) and every node in nodes { node < flags.size }
  claim is_ascending(result)
  claim every node: Size { result.has(node) == (nodes.has(node) and flags[node]) }

  nodes.filter(node => flags[node])
}
