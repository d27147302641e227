// Moves from one selection toward another only where that gains enough weight.
//
// Annealing uses this to keep the gains of each run. Solving again uses it to take back the moves
// that gain nothing, since a search has no reason to prefer the nodes that were carried over to
// others that are just as good, and to hold back those that gain too little.
import ./best { value }
import ./blend {
  a_blend_is_a_selection, a_blend_is_no_lighter, a_blend_only_gains, drops_only_lighter,
  filling_gaps, filling_undoes_nothing, is_blend, is_made, makes_just_the_large, only_gains,
}
import ./changes { Change, are_changes, changes_between, is_worth_making, nodes_of }
import ./graph { Graph }
import ./selection {
  Weight, completed, completed_from, flags_of, set_flags, is_ascending, is_complete,
  is_live_selection, is_problem, live_nodes, nodes_where,
}
import ./sums { sum_at }
import ./trial { Trial, keeping_neighbors, reading_a_trial }
import ./work { spend }
import ./worklist { Worklist }

// Returns a selection that's no lighter than `found`, and only differs from `carried` where that
// gains weight. The order matters: putting a node back may split a change into parts that don't
// all gain, but taking a whole change back leaves the others alone, and filling a gap only adds.
pub fn steadied(graph: Graph, weights: [Weight], carried: [Size], found: [Size]) -> List<Size> {
  proved require is_problem(graph, weights)
  proved require is_live_selection(graph, weights, carried)
    and is_live_selection(graph, weights, found)
  claim is_ascending(result) and is_live_selection(graph, weights, result)
  claim is_complete(graph, weights, result) and sum_at(weights, result) >= sum_at(weights, found)
  claim only_gains(graph, weights, carried, result, 1)
  claim drops_only_lighter(graph, weights, carried, result)

  restored = with_nodes_put_back(graph, weights, carried, found)
  kept = with_gaining_changes(graph, weights, carried, restored)
  filled = completed(graph, weights, kept)
  proof filling_gaps(graph, weights, carried, 1, kept, filled)
  filled
}

// Makes just those of the changes from `carried` to `found` that are worth making. The nodes that
// this holds back may have been all that kept others out, so those go in, heaviest first.
pub fn with_worthwhile_changes(
  graph: Graph,
  weights: [Weight],
  carried: [Size],
  found: [Size],
  changes: [Change],
  least_gain: Int,
) -> List<Size> {
  proved require is_problem(graph, weights) and are_changes(graph, weights, carried, found, changes)
  proved require is_live_selection(graph, weights, carried)
    and is_live_selection(graph, weights, found)
  proved require drops_only_lighter(graph, weights, carried, found) and least_gain >= 1
  claim is_ascending(result) and is_live_selection(graph, weights, result)
  claim is_complete(graph, weights, result) and sum_at(weights, result) >= sum_at(weights, carried)
  claim only_gains(graph, weights, carried, result, least_gain)
  claim drops_only_lighter(graph, weights, carried, result)
  claim makes_just_the_large(changes, least_gain, result)
  claim every node in carried {
    if found.has(node) { result.has(node) }
  }

  kept = with_changes_made(graph, weights, carried, found, changes, least_gain)
  proof a_blend_is_a_selection(graph, weights, carried, found, changes, least_gain, kept)
  proof a_blend_only_gains(graph, weights, carried, found, changes, least_gain, kept)

  var others = live_nodes(weights)
  others.sort_by_int(node => -weights[node])
  filled = completed_from(graph, weights, kept, others)
  proof filling_gaps(graph, weights, carried, least_gain, kept, filled)
  proof filling_undoes_nothing(graph, weights, carried, found, changes, least_gain, kept, filled)
  filled
}

// Swaps each carried node back in if it weighs as much as its chosen neighbors. No node is swapped
// in or out twice, so this takes a few passes over the graph.
fn with_nodes_put_back(
  graph: Graph,
  weights: [Weight],
  carried: [Size],
  found: [Size],
) -> List<Size> {
  proved require is_problem(graph, weights)
  proved require is_live_selection(graph, weights, carried)
    and is_live_selection(graph, weights, found)
  claim is_live_selection(graph, weights, result)
    and sum_at(weights, result) >= sum_at(weights, found)
  claim drops_only_lighter(graph, weights, carried, result)

  is_carried = flags_of(graph.size(), carried)
  var uncounted_steps: Size = 0
  var trial = Trial.new(graph, weights, found, edit uncounted_steps), worklist = Worklist.new(graph)
  proof reading_a_trial(graph, weights, trial, found)
  worklist.add_all(graph, carried)
  while worklist.pop() is some(node) {
    invariant value(weights, trial.is_chosen) >= sum_at(weights, found)
    invariant worklist.is_waiting.size == graph.size() and every i in 0..graph.size() {
      if trial.is_chosen[i] {
        weights[i] > 0
      } else {
        not is_carried[i] or worklist.is_waiting[i] or trial.costs[i] > weights[i]
      }
    }

    decreases Size.largest() - uncounted_steps

    spend(edit uncounted_steps, 1)
    if not is_carried[node] or trial.is_chosen[node] or trial.costs[node] > weights[node] {
      continue
    }

    // The nodes that this one displaces may have been keeping others out.
    spec waiting = worklist.is_waiting
    for seen, neighbor in graph.neighbors(node) {
      invariant worklist.is_waiting.size == graph.size() and every i in 0..graph.size() {
        worklist.is_waiting[i]
          or (not waiting[i] and every other in graph.neighbors(node)[..seen] {
            not (trial.is_chosen[other] and graph.has_edge(other, i))
          })
      }

      if trial.is_chosen[neighbor] { worklist.add_all(graph, graph.neighbors(neighbor)) }
    }

    spec before = trial
    trial.swap_in(graph, weights, node, edit uncounted_steps)
    prove every i in 0..graph.size() {
      if not worklist.is_waiting[i] { trial.costs[i] >= before.costs[i] }
    } by {
      keeping_neighbors(graph, weights, before.is_chosen, trial.is_chosen, i)
    }
  }

  chosen = trial.chosen()
  proof reading_a_trial(graph, weights, trial, chosen)
  chosen
}

// Makes just those of the changes from `before` to `after` that gain weight.
pub fn with_gaining_changes(
  graph: Graph,
  weights: [Weight],
  before: [Size],
  after: [Size],
) -> List<Size> {
  proved require is_problem(graph, weights)
  proved require is_live_selection(graph, weights, before)
    and is_live_selection(graph, weights, after)
  claim is_live_selection(graph, weights, result)
    and sum_at(weights, result) >= sum_at(weights, after)
  claim only_gains(graph, weights, before, result, 1)
  claim if drops_only_lighter(graph, weights, before, after) {
    drops_only_lighter(graph, weights, before, result)
  }

  changes = changes_between(graph, weights, before, after)
  kept = with_changes_made(graph, weights, before, after, changes, least_gain: 1)
  proof a_blend_is_a_selection(graph, weights, before, after, changes, 1, kept)
  proof a_blend_is_no_lighter(graph, weights, before, after, changes, 1, kept)
  proof a_blend_only_gains(graph, weights, before, after, changes, 1, kept)
  kept
}

// Makes just those of the changes from `before` to `after` that are worth making.
fn with_changes_made(
  graph: Graph,
  weights: [Weight],
  before: [Size],
  after: [Size],
  changes: [Change],
  least_gain: Int,
) -> List<Size> {
  proved require weights.size == graph.size()
    and are_changes(graph, weights, before, after, changes)
  proved require is_live_selection(graph, weights, before)
    and is_live_selection(graph, weights, after)
  claim is_blend(graph, weights, before, after, changes, least_gain, result)

  var is_chosen = flags_of(graph.size(), before)
  for done, change in changes {
    invariant is_chosen.size == graph.size() and every node in 0..graph.size() {
      if before.has(node) == after.has(node) { is_chosen[node] == before.has(node) }
    }

    invariant every at, each in changes {
      every node in nodes_of(each) {
        is_chosen[node]
          == if at < done and is_made(each, least_gain) {
            after.has(node)
          } else {
            before.has(node)
          }
      }
    }

    if not is_worth_making(change, least_gain) { continue }
    set_flags(edit is_chosen, change.added, true)
    set_flags(edit is_chosen, change.dropped, false)
  }

  nodes_where(is_chosen.size, node => is_chosen[node])
}
