// Picks the heaviest set of nodes in which no two conflict, which is known as a maximum-weight
// independent set.
//
//     answer = heaviest.solve([4, 6, 4], [(0, 1), (1, 2)])  // It chooses nodes 0 and 2.

pub module

must only panic explicitly

import ./solver/best { best, no_list_beats_best, sum_at }
import ./solver/carry { carry_over, start_from, with_swaps }
import ./solver/changes { changes_between }
import ./solver/graph { Graph }
import ./solver/open {
  are_nodes, flags_of, open_flags, open_graph, open_worths, required_total, required_weights,
  with_required,
}
import ./solver/record {
  a_true_record_keeps_best, after_worthless, gains, has_no_easy_node, is_true_record, keeps_best,
  replayed,
}
import ./solver/reduce
import ./solver/room { branch_bytes, fewer_bytes, is_roomy, live_count, nested_bytes }
import ./solver/schedule { improve }
import ./solver/search { Breakdown, break_down, parts_add_up, pieces_need_less }
import ./solver/selection { Weight, completed, is_ascending, is_problem, nodes_where, weight_of }
import ./solver/steady { steadied }
import ./solver/work { too_many_steps }

pub type Change = changes.Change
pub type Reduction = reduce.Reduction
pub type Rule = reduce.Rule

// Limits the search. Reducing the graph, and finding a first selection and bound, aren't counted.
pub data Budget {
  // A step is about one look at a node or an edge. The branch that uses the last one is finished.
  steps: Size = 100_000_000,
  // Roughly the most memory that nested branches may hold at once.
  bytes: Size = 256 << 20,
}

pub data Answer {
  // In ascending order.
  chosen: List<Size>,
  // The sum of the chosen nodes' weights.
  weight: Int,
  // No conflict-free selection that obeys the required and forbidden lists weighs more than this.
  upper_bound: Int,
  // Those made on the open nodes before any branching, in order.
  reductions: List<Reduction>,
  // The steps that the search took.
  steps: Int,
  // The required nodes, and what could be kept of the previous selection, in ascending order. This
  // and `changes` are empty if there was no previous selection.
  carried_over: List<Size> = [],
  // How `chosen` differs from `carried_over`, in order of each change's lowest node.
  changes: List<Change> = [],
}

// If this is false, the answer may still be the best, but the search hasn't shown that it is.
pub fn Answer.is_optimal(self) -> Bool { @weight == @upper_bound }

pub type InputError =
  // These two have the position of the conflict that's at fault.
  | unknown_node(Size)
  | self_conflict(Size)
  | too_heavy
  // These have the nodes that are at fault.
  | unknown_required(Int)
  | unknown_forbidden(Int)
  | unknown_previous(Int)
  | required_and_forbidden(Size)
  | required_conflict(Size, Size)

InputError is Shown {
  fn text(self) -> Text {
    match self {
      :unknown_node(at) => "conflict {at} names a node that has no weight"
      :self_conflict(at) => "conflict {at} is between a node and itself"
      :too_heavy => "the positive weights add up to more than an Int can hold, or the required negative ones to less"
      :unknown_required(node) => "required node {node} doesn't exist"
      :unknown_forbidden(node) => "forbidden node {node} doesn't exist"
      :unknown_previous(node) => "previous node {node} doesn't exist"
      :required_and_forbidden(node) => "node {node} is both required and forbidden"
      :required_conflict(a, b) => "required nodes {a} and {b} conflict"
    }
  }
}

// Node i weighs `weights[i]`, and each conflict is a pair of nodes that can't both be chosen.
// The `required` nodes are always chosen, and the `forbidden` ones never are. `previous` is an
// earlier selection, which may be stale. The answer only moves away from it where that gains
// weight.
pub fn solve(
  weights: [Int],
  conflicts: [(Int, Int)],
  budget: Budget = Budget {},
  required: [Int] = [],
  forbidden: [Int] = [],
  previous: [Int] = [],
) -> Answer fails InputError {
  claim terminates
  claim never panics except [too_many_steps, "deep recursion"]
  claim succeeds == is_valid_input(weights, conflicts, required, forbidden, previous)
  claim if fails error {
    is_fault_of(error, weights, conflicts, required, forbidden, previous)
  }

  claim if succeeds { obeys(result.chosen, required, forbidden) }
  claim if succeeds { is_selection(result.chosen, weights.size, conflicts) }
  claim if succeeds { result.weight == total(weights, result.chosen) }

  // Every rejected node of positive weight that isn't forbidden has a chosen neighbor.
  claim if succeeds {
    every node, weight in weights {
      weight <= 0
        or forbidden.has(node)
        or result.chosen.has(node)
        or any other in result.chosen { do_conflict(conflicts, node, other) }
    }
  }

  // A node of no positive weight is never chosen, unless it's required.
  claim if succeeds {
    every node in result.chosen { weights[node] > 0 or required.has(node) }
  }

  // No selection that obeys the lists beats the bound, or an answer that's called optimal.
  claim if succeeds {
    every rival: List<Size> {
      if is_selection(rival, weights.size, conflicts) and obeys(rival, required, forbidden) {
        total(weights, rival) <= result.upper_bound
          and (not result.is_optimal() or total(weights, rival) <= total(weights, result.chosen))
      }
    }
  }

  // If the branches can't run short of memory or stack, it only stops short of the optimum when its
  // steps are spent.
  claim if succeeds and has_room_for(weights.size, conflicts.size, budget) {
    result.is_optimal() or result.steps >= budget.steps
  }

  spec open_nodes = open_flags(weights.size, conflicts, required, forbidden)
  spec graph_of_input = open_graph(conflicts, open_nodes)
  spec worths_of_input = open_worths(weights, open_nodes)

  // Each listed reduction fits its rule, and replaying the list keeps the best total at each step.
  claim if succeeds {
    is_true_record(graph_of_input, worths_of_input, result.reductions)
      and keeps_best(graph_of_input, worths_of_input, result.reductions)
  }

  // No node that outweighs its neighbors, or that dangles from one, is left to the search.
  claim if succeeds {
    has_no_easy_node(graph_of_input, replayed(graph_of_input, worths_of_input, result.reductions))
  }

  // The answer has all the weight that the reductions secured, beside that of the required nodes.
  claim if succeeds {
    result.weight >= required_weights(weights, required).sum() + gains(result.reductions)
  }

  // The list is whole: it has every reduction that the search started from.
  claim if succeeds {
    result.reductions
      == worthless_nodes(weights, open_nodes)
        + first_breakdown(graph_of_input, worths_of_input).reductions
  }

  check_input(weights, conflicts, required, forbidden, previous)
  open = open_flags(weights.size, conflicts, required, forbidden)
  graph = open_graph(conflicts, open)
  worths = open_worths(weights, open)

  carried = if previous.is_empty() { none } else { carry_over(graph, worths, previous) }

  var breakdown = first_breakdown(graph, worths)
  start = if carried is some(nodes) { with_swaps(graph, worths, nodes) } else { [] }
  if carried is not none { start_from(edit breakdown, graph, worths, start) }
  proof room_for_the_whole(graph, worths, conflicts.size, budget)
  proof pieces_need_less(graph, breakdown, 0, budget.bytes)
  steps = improve(edit breakdown.parts, budget.steps, budget.bytes, is_warm: carried is not none)

  var chosen = completed(graph, worths, breakdown.selection(graph))
  if carried is some(nodes) {
    if weight_of(worths, start) >= weight_of(worths, chosen) { chosen = start }
    chosen = steadied(graph, worths, nodes, chosen)
  }

  proof parts_add_up(breakdown.parts)

  reductions = worthless_nodes(weights, open) + breakdown.reductions
  proof after_worthless(graph, worths, worthless_nodes(weights, open), breakdown.reductions)
  proof a_true_record_keeps_best(graph, worths, reductions)

  is_required = flags_of(weights.size, required)
  required_weight = required_total(weights, is_required)
  Answer {
    chosen: with_required(chosen, is_required),
    weight: required_weight + weight_of(worths, chosen),
    upper_bound: required_weight + breakdown.bound(),
    reductions,
    steps,
    carried_over: if carried is some(nodes) { with_required(nodes, is_required) } else { [] },
    changes: if carried is some(nodes) {
      changes_between(graph, worths, nodes, chosen)
    } else {
      []
    },
  }
}

fn check_input(
  weights: [Int],
  conflicts: [(Int, Int)],
  required: [Int],
  forbidden: [Int],
  previous: [Int],
) fails InputError {
  claim succeeds == is_valid_input(weights, conflicts, required, forbidden, previous)
  claim if fails error {
    is_fault_of(error, weights, conflicts, required, forbidden, previous)
  }

  for at, (a, b) in conflicts {
    if not (0 <= a < weights.size and 0 <= b < weights.size) { fail :unknown_node(at) }

    // Such a node could be neither chosen nor kept out by a chosen neighbor.
    if a == b { fail :self_conflict(at) }
  }

  // Every total and bound is at most this sum, so none can overflow if it doesn't.
  var sum = 0
  for weight in weights { sum = sum.checked_add(max(weight, 0)) else fail :too_heavy }

  if first_unknown(required, weights.size) is some(node) { fail :unknown_required(node) }
  if first_unknown(forbidden, weights.size) is some(node) { fail :unknown_forbidden(node) }
  if first_unknown(previous, weights.size) is some(node) { fail :unknown_previous(node) }
  if required.is_empty() { return }

  is_required = flags_of(weights.size, required)
  for node in forbidden {
    if is_required[node] { fail :required_and_forbidden(node) }
  }

  for (a, b) in conflicts {
    if is_required[a] and is_required[b] { fail :required_conflict(min(a, b), max(a, b)) }
  }

  // No total or bound is below this sum, since only a required node's negative weight counts.
  var debt = 0
  for node, weight in weights {
    if is_required[node] { debt = debt.checked_add(min(weight, 0)) else fail :too_heavy }
  }
}

fn first_unknown(nodes: [Int], node_count: Size) -> Int? {
  nodes.first_where(node => not (0 <= node < node_count))
}

// The budget doesn't count this work.
fn first_breakdown(graph: Graph, worths: [Weight]) -> Breakdown {
  proved require is_problem(graph, worths)
  claim result.weights == worths and result.is_of(graph)
  claim has_no_easy_node(graph, replayed(graph, worths, result.reductions))

  var uncounted_steps: Size = 0
  var reduced = reduce.reduce(graph, worths, edit uncounted_steps)
  reduced.settle_easy_nodes(graph, proof_only(worths), edit uncounted_steps)
  break_down(graph, proof_only(worths), reduced, edit uncounted_steps)
}

fn worthless_nodes(weights: [Int], open: [Bool]) -> List<Reduction> {
  proved require open.size == weights.size
  claim every each in result {
    each.rule == :worthless
      and each.gain == 0
      and each.node < weights.size
      and weights[each.node] <= 0
      and open[each.node]
  }

  claim every node, weight in weights {
    if weight <= 0 and open[node] { result.has(Reduction { rule: :worthless, node, gain: 0 }) }
  }

  var reductions = List<Reduction>()
  for node, weight in weights {
    if weight <= 0 and open[node] {
      reductions.push(Reduction { rule: :worthless, node, gain: 0 })
    }
  }

  reductions
}

proof fn room_for_the_whole(graph: Graph, worths: [Weight], conflict_count: Int, budget: Budget) {
  require worths.size == graph.size(), graph.entry_count <= graph.size() + 2 * conflict_count
  claim if has_room_for(graph.size(), conflict_count, budget) {
    is_roomy(graph, live_count(worths), 0, budget.bytes)
  }
}

// The claims on `solve` are written in these terms.

pub spec fn is_valid_input(
  weights: [Int],
  conflicts: [(Int, Int)],
  required: [Int],
  forbidden: [Int],
  previous: [Int],
) -> Bool {
  are_pairs_of_nodes(conflicts, weights.size)
    and positive_total(weights) <= Int.max_value()
    and are_nodes(required, weights.size)
    and are_nodes(forbidden, weights.size)
    and are_nodes(previous, weights.size)
    and (every node in forbidden { not required.has(node) })
    and (every (a, b) in conflicts { not (required.has(a) and required.has(b)) })
    and negative_total(required_weights(weights, required)) >= Int.min_value()
}

pub spec fn are_pairs_of_nodes(conflicts: [(Int, Int)], node_count: Int) -> Bool {
  every (a, b) in conflicts { 0 <= a < node_count and 0 <= b < node_count and a != b }
}

pub spec fn positive_total(weights: [Int]) -> Int { weights.sum(weight => max(weight, 0)) }

pub spec fn negative_total(weights: [Int]) -> Int { weights.sum(weight => min(weight, 0)) }

// Whether the input really has the fault that an error names.
pub spec fn is_fault_of(
  error: InputError,
  weights: [Int],
  conflicts: [(Int, Int)],
  required: [Int],
  forbidden: [Int],
  previous: [Int],
) -> Bool {
  match error {
    :unknown_node(at) =>
      conflicts.get(at) is some((a, b)) and (min(a, b) < 0 or max(a, b) >= weights.size)
    :self_conflict(at) => conflicts.get(at) is some((a, b)) and a == b
    :too_heavy => positive_total(weights) > Int.max_value()
      or negative_total(required_weights(weights, required)) < Int.min_value()
    :unknown_required(node) => required.has(node) and not (0 <= node < weights.size)
    :unknown_forbidden(node) => forbidden.has(node) and not (0 <= node < weights.size)
    :unknown_previous(node) => previous.has(node) and not (0 <= node < weights.size)
    :required_and_forbidden(node) => required.has(node) and forbidden.has(node)
    :required_conflict(a, b) => required.has(a) and required.has(b) and do_conflict(conflicts, a, b)
  }
}

pub spec fn has_room_for(node_count: Int, conflict_count: Int, budget: Budget) -> Bool {
  node_count <= 1000 and budget.bytes >= node_count * (88 * node_count + 16 * conflict_count)
}

pub spec fn do_conflict(conflicts: [(Int, Int)], a: Size, b: Size) -> Bool {
  conflicts.has((a, b)) or conflicts.has((b, a))
}

// Whether these are nodes, in ascending order, of which no two conflict.
pub spec fn is_selection(nodes: [Size], node_count: Int, conflicts: [(Int, Int)]) -> Bool {
  is_ascending(nodes) and (every node in nodes { node < node_count }) and every a in nodes {
    every b in nodes { not do_conflict(conflicts, a, b) }
  }
}

pub spec fn obeys(nodes: [Size], required: [Int], forbidden: [Int]) -> Bool {
  (every wanted in required {
    any node in nodes { node == wanted }
  }) and every node in nodes { not forbidden.has(node) }
}

pub spec fn total(weights: [Int], nodes: [Size]) -> Int {
  nodes.sum(node => weights.get(node) else 0)
}
