// Compares a selection with the one that was carried over.
import ./graph { Graph }
import ./open { flags_of }
import ./pieces { remove_connected }
import ./selection { Weight, is_live_selection, is_problem, weight_of }

// A group of nodes that are in just one of two selections, and are connected by conflicts among
// themselves. Both lists ascend, and `gain` is the weight that's added less the weight that's
// dropped.
pub data Change { added: List<Size>, dropped: List<Size>, gain: Int }

// Returns the changes that turn `before` into `after`, in order of their lowest nodes.
pub fn changes_between(
  graph: Graph,
  weights: [Weight],
  before: [Size],
  after: [Size],
) -> List<Change> {
  proved require is_problem(graph, weights)
  proved require is_live_selection(graph, weights, before)
    and is_live_selection(graph, weights, after)

  was_chosen = flags_of(graph.size(), before)
  is_chosen = flags_of(graph.size(), after)
  var unplaced = List.filled_by(
    graph.size(),
    node => Weight(if was_chosen[node] == is_chosen[node] { 0 } else { 1 }),
  )
  var changes = List<Change>(), uncounted_steps: Size = 0
  for first in 0..graph.size() {
    if unplaced[first] == 0 { continue }
    nodes = remove_connected(graph, edit unplaced, first, edit uncounted_steps)
    added = nodes.filter(node => is_chosen[node])
    dropped = nodes.filter(node => was_chosen[node])
    changes.push(Change {
      gain: weight_of(weights, added) - weight_of(weights, dropped),
      added,
      dropped,
    })
  }

  changes
}
