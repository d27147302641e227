// Shows that what holds of a solution for the open nodes holds of the caller's answer, once the
// required nodes are added. Nothing here is compiled.
part of heaviest

// Whether `open` is the problem of the open nodes.
spec fn is_narrowed(
  weights: [Int],
  conflicts: [(Int, Int)],
  required: [Int],
  forbidden: [Int],
  open: OpenProblem,
) -> Bool {
  is_valid_input(weights, conflicts, required, forbidden, [])
    and open.graph.size() == weights.size
    and open.weights.size == weights.size
    and (every node, weight in weights {
      open.weights[node]
        == if is_open(conflicts, required, forbidden, node) { max(weight, 0) } else { 0 }
    })
    and every a in 0..weights.size {
      every b in 0..weights.size {
        open.graph.has_edge(a, b)
          == (is_open(conflicts, required, forbidden, a)
            and is_open(conflicts, required, forbidden, b)
            and do_conflict(conflicts, a, b))
      }
    }
}

proof fn totals_fit(
  weights: [Int],
  conflicts: [(Int, Int)],
  required: [Int],
  forbidden: [Int],
  open: OpenProblem,
) {
  require is_narrowed(weights, conflicts, required, forbidden, open)
  claim required_weights(weights, required).sum() + open.weights.sum() <= Int.max_value()

  pinned = required_weights(weights, required)
  both = range_list(0, weights.size).map(i => (pinned.get(i) else 0) + (open.weights.get(i) else 0))
  compare(both, weights.map(weight => max(weight, 0)))
  prove both.sum() == pinned.sum() + open.weights.sum()
}

// Whether the required nodes can be added to any solution of `open`, with no total that overflows.
spec fn can_add_required(weights: [Int], required: [Int], open: OpenProblem) -> Bool {
  are_nodes(required, weights.size)
    and positive_total(weights) <= Int.max_value()
    and negative_total(required_weights(weights, required)) >= Int.min_value()
    and required_weights(weights, required).sum() + open.weights.sum() <= Int.max_value()
    and open.flags.size == weights.size
    and open.graph.size() == weights.size
    and open.weights.size == weights.size
    and every node, weight in weights { weight > 0 or open.weights[node] == 0 }
}

spec fn is_answer_from(
  weights: [Int],
  required: [Int],
  solution: Solution,
  answer: Answer,
) -> Bool {
  is_with_required(solution.chosen, required, answer.chosen)
    and answer.weight == required_weights(weights, required).sum() + solution.weight
    and answer.upper_bound == required_weights(weights, required).sum() + solution.bound
    and answer.steps == solution.steps
    and gains(answer.reductions) == gains(solution.reductions)
}

proof fn answering_the_caller(
  weights: [Int],
  conflicts: [(Int, Int)],
  required: [Int],
  forbidden: [Int],
  open: OpenProblem,
  solution: Solution,
  answer: Answer,
) {
  require is_narrowed(weights, conflicts, required, forbidden, open)
  require solution.is_of(open.graph, open.weights),
    is_answer_from(weights, required, solution, answer)
  require is_true_record(open.graph, open.weights, answer.reductions)
  claim is_selection(answer.chosen, weights.size, conflicts)
    and obeys(answer.chosen, required, forbidden)
  claim every node in answer.chosen { weights[node] > 0 or required.has(node) }
  claim answer.weight == total(weights, answer.chosen)
  claim explains_each_rejection(weights, conflicts, forbidden, answer.chosen)
  claim keeps_best(open.graph, open.weights, answer.reductions)
  claim every rival: List<Size> {
    if is_selection(rival, weights.size, conflicts) and obeys(rival, required, forbidden) {
      total(weights, rival) <= answer.upper_bound
    }
  } by {
    no_rival_beats_best(weights, conflicts, required, forbidden, open, rival)
  }

  adding_the_required(weights, conflicts, required, forbidden, open, solution.chosen, answer.chosen)
  a_true_record_keeps_best(open.graph, open.weights, answer.reductions)
}

proof fn no_rival_beats_best(
  weights: [Int],
  conflicts: [(Int, Int)],
  required: [Int],
  forbidden: [Int],
  open: OpenProblem,
  rival: [Size],
) {
  require is_narrowed(weights, conflicts, required, forbidden, open)
  require is_selection(rival, weights.size, conflicts), obeys(rival, required, forbidden)
  claim total(weights, rival)
    <= required_weights(weights, required).sum() + best(open.graph, open.weights)

  pinned = required_weights(weights, required)

  prove every node in rival { weights[node] <= pinned[node] + open.weights[node] }
  all_of_a_sum(pinned, rival)
  no_list_beats_best(open.graph, open.weights, rival)
}

proof fn adding_the_required(
  weights: [Int],
  conflicts: [(Int, Int)],
  required: [Int],
  forbidden: [Int],
  open: OpenProblem,
  nodes: [Size],
  all: [Size],
) {
  require is_narrowed(weights, conflicts, required, forbidden, open)
  require is_live_selection(open.graph, open.weights, nodes), is_with_required(nodes, required, all)
  claim is_selection(all, weights.size, conflicts) and obeys(all, required, forbidden)
  claim every node in all { weights[node] > 0 or required.has(node) }
  claim total(weights, all)
    == required_weights(weights, required).sum() + sum_at(open.weights, nodes)
  claim if is_complete(open.graph, open.weights, nodes) {
    explains_each_rejection(weights, conflicts, forbidden, all)
  }

  pinned = required_weights(weights, required)
  prove every node in nodes { is_open(conflicts, required, forbidden, node) }
  prove every node in all { node < weights.size }
  prove every wanted in required { all.has(wanted) }
  prove every node in all { weights[node] == pinned[node] + open.weights[node] }
  prove total(weights, all) == sum_at(pinned, all) + sum_at(open.weights, all)
  all_of_a_sum(pinned, all)
  won = range_list(0, weights.size)
    .map(i => if nodes.has(i) { open.weights.get(i) else 0 } else { 0 })
  all_of_a_sum(won, all)
  all_of_a_sum(won, nodes)
  prove sum_at(won, all) == sum_at(open.weights, all)
  prove sum_at(won, nodes) == sum_at(open.weights, nodes)
}

proof fn carrying_the_required(
  weights: [Int],
  conflicts: [(Int, Int)],
  required: [Int],
  forbidden: [Int],
  previous: [Int],
  open: OpenProblem,
  nodes: [Size],
  all: [Size],
) {
  require is_narrowed(weights, conflicts, required, forbidden, open)
  require is_live_selection(open.graph, open.weights, nodes), is_with_required(nodes, required, all)
  require is_carried_over(open.graph, open.weights, previous, nodes)
  claim is_what_carries_over(weights, conflicts, required, forbidden, previous, all)

  prove every node in 0..weights.size {
    if open.weights[node] > 0 {
      every other in all {
        (do_conflict(conflicts, node, other) and goes_before(weights, other, node))
          == (nodes.has(other)
            and open.graph.has_edge(node, other)
            and goes_before(open.weights, other, node))
      }
    }
  }
}

// The required nodes are in both selections, and are no open node's neighbors.
proof fn changing_beside_the_required(
  weights: [Int],
  conflicts: [(Int, Int)],
  required: [Int],
  forbidden: [Int],
  open: OpenProblem,
  revision: Revision,
  before: [Size],
  after: [Size],
) {
  require is_narrowed(weights, conflicts, required, forbidden, open)
  require revision.is_of(open.graph, open.weights)
  require is_with_required(revision.carried_over, required, before)
  require is_with_required(revision.solution.chosen, required, after)
  claim are_changes(open.graph, weights, before, after, revision.changes)
  claim drops_only_lighter(open.graph, weights, before, after)
  claim every node in 0..weights.size {
    weight_against(open.graph, weights, before, node)
      == weight_against(open.graph, open.weights, revision.carried_over, node)
  }

  prove every node in 0..weights.size {
    weight_against(open.graph, weights, before, node)
        == weight_against(open.graph, open.weights, revision.carried_over, node)
      and weight_against(open.graph, weights, after, node)
        == weight_against(open.graph, open.weights, revision.solution.chosen, node)
  } by {
    no_required_neighbor(
      weights, conflicts, required, forbidden, open, revision.carried_over, before, node,
    )
    no_required_neighbor(
      weights, conflicts, required, forbidden, open, revision.solution.chosen, after, node,
    )
  }

  prove every node in 0..weights.size {
    if revision.carried_over.has(node) or revision.solution.chosen.has(node) {
      not required.has(node) and open.weights[node] == weights[node]
    }
  }

  prove every change in revision.changes {
    is_change(open.graph, weights, before, after, change)
  } by {
    prove is_change(
      open.graph, open.weights, revision.carried_over, revision.solution.chosen, change,
    )
    prove sum_at(weights, change.dropped) == sum_at(open.weights, change.dropped)
  }
}

proof fn no_required_neighbor(
  weights: [Int],
  conflicts: [(Int, Int)],
  required: [Int],
  forbidden: [Int],
  open: OpenProblem,
  nodes: [Size],
  all: [Size],
  node: Size,
) {
  require is_narrowed(weights, conflicts, required, forbidden, open), node < weights.size
  require is_live_selection(open.graph, open.weights, nodes), is_with_required(nodes, required, all)
  claim weight_against(open.graph, weights, all, node)
    == weight_against(open.graph, open.weights, nodes, node)
}

proof fn room_for_the_whole(open: OpenProblem, conflict_count: Int, budget: Budget) {
  require open.weights.size == open.graph.size(),
    open.graph.entry_count <= open.graph.size() + 2 * conflict_count
  claim if has_room_for(open.graph.size(), conflict_count, budget) {
    is_roomy(open.graph, live_count(open.weights), 0, budget.bytes)
  }
}

// No change has a required node, so adding those makes no change and undoes none.
proof fn holding_back_beside_the_required(
  required: [Int],
  revision: Revision,
  kept: Revision,
  least_gain: Int,
  full: Answer,
  held: Answer,
) {
  require kept.is_held_back_from(revision, least_gain), full.changes == revision.changes
  require is_with_required(revision.carried_over, required, full.carried_over)
  require is_with_required(revision.solution.chosen, required, full.chosen)
  require is_with_required(kept.solution.chosen, required, held.chosen)
  require every change in full.changes {
    every node in change.added + change.dropped { not required.has(node) }
  }

  claim makes_just_the_large(full.changes, least_gain, held.chosen)
  claim every node in full.carried_over {
    if full.chosen.has(node) { held.chosen.has(node) }
  }
}
