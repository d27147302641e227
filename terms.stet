// The terms that the claims on `solve` are written in. Nothing here is compiled.
part of heaviest

pub spec fn is_valid_input(
  weights: [Int],
  conflicts: [(Int, Int)],
  required: [Int],
  forbidden: [Int],
  previous: [Int],
) -> Bool {
  are_pairs_of_nodes(conflicts, weights.size)
    and positive_total(weights) <= Int.max_value()
    and are_nodes(required, weights.size)
    and are_nodes(forbidden, weights.size)
    and are_nodes(previous, weights.size)
    and (every node in forbidden { not required.has(node) })
    and (every (a, b) in conflicts { not (required.has(a) and required.has(b)) })
    and negative_total(required_weights(weights, required)) >= Int.min_value()
}

pub spec fn are_pairs_of_nodes(conflicts: [(Int, Int)], node_count: Int) -> Bool {
  every (a, b) in conflicts { 0 <= a < node_count and 0 <= b < node_count and a != b }
}

pub spec fn positive_total(weights: [Int]) -> Int { weights.sum(weight => max(weight, 0)) }

// Whether the input really has the fault that an error names.
pub spec fn is_fault_of(
  error: InputError,
  weights: [Int],
  conflicts: [(Int, Int)],
  required: [Int],
  forbidden: [Int],
  previous: [Int],
) -> Bool {
  match error {
    :unknown_node(at) =>
      conflicts.get(at) is some((a, b)) and (min(a, b) < 0 or max(a, b) >= weights.size)
    :self_conflict(at) => conflicts.get(at) is some((a, b)) and a == b
    :too_heavy => positive_total(weights) > Int.max_value()
      or negative_total(required_weights(weights, required)) < Int.min_value()
    :unknown_required(node) => required.has(node) and not (0 <= node < weights.size)
    :unknown_forbidden(node) => forbidden.has(node) and not (0 <= node < weights.size)
    :unknown_previous(node) => previous.has(node) and not (0 <= node < weights.size)
    :required_and_forbidden(node) => required.has(node) and forbidden.has(node)
    :required_conflict(a, b) => required.has(a) and required.has(b) and do_conflict(conflicts, a, b)
  }
}

pub spec fn has_room_for(node_count: Int, conflict_count: Int, budget: Budget) -> Bool {
  node_count <= 1000 and budget.bytes >= node_count * (88 * node_count + 16 * conflict_count)
}

pub spec fn do_conflict(conflicts: [(Int, Int)], a: Size, b: Size) -> Bool {
  conflicts.has((a, b)) or conflicts.has((b, a))
}

// Whether these are nodes, in ascending order, of which no two conflict.
pub spec fn is_selection(nodes: [Size], node_count: Int, conflicts: [(Int, Int)]) -> Bool {
  is_ascending(nodes) and (every node in nodes { node < node_count }) and every a in nodes {
    every b in nodes { not do_conflict(conflicts, a, b) }
  }
}

pub spec fn obeys(nodes: [Size], required: [Int], forbidden: [Int]) -> Bool {
  (every wanted in required {
    any node in nodes { node == wanted }
  }) and every node in nodes { not forbidden.has(node) }
}

pub spec fn explains_each_rejection(
  weights: [Int],
  conflicts: [(Int, Int)],
  forbidden: [Int],
  chosen: [Size],
) -> Bool {
  every node, weight in weights {
    weight <= 0
      or forbidden.has(node)
      or chosen.has(node)
      or any other in chosen { do_conflict(conflicts, node, other) }
  }
}

// Whether these are the required nodes, and each previous one that's open, has positive weight and
// conflicts with none that was kept before it.
pub spec fn is_what_carries_over(
  weights: [Int],
  conflicts: [(Int, Int)],
  required: [Int],
  forbidden: [Int],
  previous: [Int],
  kept: [Size],
) -> Bool {
  every node, weight in weights {
    kept.has(node)
      == (required.has(node)
        or (previous.has(node)
          and is_open(conflicts, required, forbidden, node)
          and weight > 0
          and not any other in kept {
            do_conflict(conflicts, node, other) and goes_before(weights, other, node)
          }))
  }
}

// Whether `held` is `full` with just its small changes held back, and any gaps filled.
pub spec fn is_held_back(full: Answer, least_gain: Int, held: Answer) -> Bool {
  held.upper_bound == full.upper_bound
    and held.reductions == full.reductions
    and held.steps == full.steps
    and held.carried_over == full.carried_over
    and makes_just_the_large(full.changes, least_gain, held.chosen)
    and every node in full.carried_over {
      if full.chosen.has(node) { held.chosen.has(node) }
    }
}

pub spec fn total(weights: [Int], nodes: [Size]) -> Int {
  nodes.sum(node => weights.get(node) else 0)
}
