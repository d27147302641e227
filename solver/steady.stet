// Takes back the moves that gain nothing, since a search has no reason to prefer the nodes that
// were carried over to others that are just as good.
import ./changes { changes_between }
import ./graph { Graph }
import ./open { flags_of }
import ./selection { Weight, completed, is_live_selection, is_problem, nodes_where }
import ./trial { Trial }
import ./work { spend }
import ./worklist { Worklist }

// Returns a selection that's no lighter than `found`, and only differs from `carried` where that
// gains weight. The order matters: putting a node back may split a change into parts that don't
// all gain, but taking a whole change back leaves the others alone, and filling a gap only adds.
pub fn steadied(graph: Graph, weights: [Weight], carried: [Size], found: [Size]) -> List<Size> {
  proved require is_problem(graph, weights)
  proved require is_live_selection(graph, weights, carried)
    and is_live_selection(graph, weights, found)

  restored = with_nodes_put_back(graph, weights, carried, found)
  completed(graph, weights, with_gaining_changes(graph, weights, carried, restored))
}

// Swaps each carried node back in if it weighs as much as its chosen neighbors. No node is swapped
// in or out twice, so this takes a few passes over the graph.
fn with_nodes_put_back(
  graph: Graph,
  weights: [Weight],
  carried: [Size],
  found: [Size],
) -> List<Size> {
  proved require is_problem(graph, weights)
  proved require is_live_selection(graph, weights, carried)
    and is_live_selection(graph, weights, found)

  is_carried = flags_of(graph.size(), carried)
  var uncounted_steps: Size = 0
  var trial = Trial.new(graph, weights, found, edit uncounted_steps), worklist = Worklist.new(graph)
  worklist.add_all(graph, carried)
  while worklist.pop() is some(node) {
    decreases Size.largest() - uncounted_steps

    spend(edit uncounted_steps, 1)
    if not is_carried[node] or trial.is_chosen[node] or trial.costs[node] > weights[node] {
      continue
    }

    // The nodes that this one displaces may have been keeping others out.
    for neighbor in graph.neighbors(node) {
      if trial.is_chosen[neighbor] { worklist.add_all(graph, graph.neighbors(neighbor)) }
    }

    trial.swap_in(graph, weights, node, edit uncounted_steps)
  }

  trial.chosen()
}

// Makes just those of the changes from `before` to `after` that gain weight.
pub fn with_gaining_changes(
  graph: Graph,
  weights: [Weight],
  before: [Size],
  after: [Size],
) -> List<Size> {
  proved require is_problem(graph, weights)
  proved require is_live_selection(graph, weights, before)
    and is_live_selection(graph, weights, after)

  var is_chosen = flags_of(graph.size(), before)
  for change in changes_between(graph, weights, before, after) {
    if change.gain <= 0 { continue }
    for node in change.added { is_chosen[node] = true }
    for node in change.dropped { is_chosen[node] = false }
  }

  nodes_where(graph.size(), node => is_chosen[node])
}
