// Refuses the input that `solve` can't answer, and says why.
part of heaviest

pub type InputError =
  // These two have the position of the conflict that's at fault.
  | unknown_node(Size)
  | self_conflict(Size)
  | too_heavy
  // These have the nodes that are at fault.
  | unknown_required(Int)
  | unknown_forbidden(Int)
  | unknown_previous(Int)
  | required_and_forbidden(Size)
  | required_conflict(Size, Size)

InputError is Shown {
  fn text(self) -> Text {
    match self {
      :unknown_node(at) => "conflict {at} names a node that has no weight"
      :self_conflict(at) => "conflict {at} is between a node and itself"
      :too_heavy => "the positive weights add up to more than an Int can hold, or the required negative ones to less"
      :unknown_required(node) => "required node {node} doesn't exist"
      :unknown_forbidden(node) => "forbidden node {node} doesn't exist"
      :unknown_previous(node) => "previous node {node} doesn't exist"
      :required_and_forbidden(node) => "node {node} is both required and forbidden"
      :required_conflict(a, b) => "required nodes {a} and {b} conflict"
    }
  }
}

fn check_input(
  weights: [Int],
  conflicts: [(Int, Int)],
  required: [Int],
  forbidden: [Int],
  previous: [Int],
) fails InputError {
  claim succeeds == is_valid_input(weights, conflicts, required, forbidden, previous)
  claim if fails error {
    is_fault_of(error, weights, conflicts, required, forbidden, previous)
  }

  for at, (a, b) in conflicts {
    if not (0 <= a < weights.size and 0 <= b < weights.size) { fail :unknown_node(at) }

    // Such a node could be neither chosen nor kept out by a chosen neighbor.
    if a == b { fail :self_conflict(at) }
  }

  // Every total and bound is at most this sum, so none can overflow if it doesn't.
  var sum = 0
  for weight in weights { sum = sum.checked_add(max(weight, 0)) else fail :too_heavy }

  if first_unknown(required, weights.size) is some(node) { fail :unknown_required(node) }
  if first_unknown(forbidden, weights.size) is some(node) { fail :unknown_forbidden(node) }
  if first_unknown(previous, weights.size) is some(node) { fail :unknown_previous(node) }
  if required.is_empty() { return }

  is_required = flags_of(weights.size, required)
  for node in forbidden {
    if is_required[node] { fail :required_and_forbidden(node) }
  }

  for (a, b) in conflicts {
    if is_required[a] and is_required[b] { fail :required_conflict(min(a, b), max(a, b)) }
  }

  // No total or bound is below this sum, since only a required node's negative weight counts.
  spec pinned = required_weights(weights, required)
  var debt = 0
  for node, weight in weights {
    invariant debt == negative_total(pinned[..node])

    prove negative_total(pinned) <= negative_total(pinned[..node + 1])
    if is_required[node] { debt = debt.checked_add(min(weight, 0)) else fail :too_heavy }
  }
}

fn first_unknown(nodes: [Int], node_count: Size) -> Int? {
  claim if result is some(node) {
    nodes.has(node) and not (0 <= node < node_count)
  } else {
    are_nodes(nodes, node_count)
  }

  nodes.first_where(node => not (0 <= node < node_count))
}
