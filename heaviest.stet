// Picks the heaviest set of nodes in which no two conflict, which is known as a maximum-weight
// independent set.
//
//     answer = heaviest.solve([4, 6, 4], [(0, 1), (1, 2)])  // It chooses nodes 0 and 2.

pub module

must only panic explicitly

import ./solver/best { best, no_list_beats_best, sum_at }
import ./solver/graph { Graph }
import ./solver/record {
  a_true_record_keeps_best, after_worthless, gains, has_no_easy_node, is_true_record, keeps_best,
  replayed,
}
import ./solver/reduce
import ./solver/room { branch_bytes, fewer_bytes, is_roomy, live_count, nested_bytes }
import ./solver/schedule { improve }
import ./solver/search { Breakdown, break_down, parts_add_up, pieces_need_less }
import ./solver/selection { Weight, completed, is_ascending, is_problem, weight_of }
import ./solver/work { too_many_steps }

pub type Reduction = reduce.Reduction
pub type Rule = reduce.Rule

// Limits the search. Reducing the graph, and finding a first selection and bound, aren't counted.
pub data Budget {
  // A step is about one look at a node or an edge. The branch that uses the last one is finished.
  steps: Size = 100_000_000,
  // Roughly the most memory that nested branches may hold at once.
  bytes: Size = 256 << 20,
}

pub data Answer {
  // In ascending order.
  chosen: List<Size>,
  // The sum of the chosen nodes' weights.
  weight: Int,
  // No conflict-free selection weighs more than this.
  upper_bound: Int,
  // Those made before any branching, in order.
  reductions: List<Reduction>,
  // The steps that the search took.
  steps: Int,
}

// If this is false, the answer may still be the best, but the search hasn't shown that it is.
pub fn Answer.is_optimal(self) -> Bool { @weight == @upper_bound }

// A case's number is the position of the conflict that's at fault.
pub type InputError = unknown_node(Size) | self_conflict(Size) | too_heavy

InputError is Shown {
  fn text(self) -> Text {
    match self {
      :unknown_node(at) => "conflict {at} names a node that has no weight"
      :self_conflict(at) => "conflict {at} is between a node and itself"
      :too_heavy => "the positive weights add up to more than an Int can hold"
    }
  }
}

// Node i weighs `weights[i]`, and each conflict is a pair of nodes that can't both be chosen.
pub fn solve(weights: [Int], conflicts: [(Int, Int)], budget: Budget = Budget {}) -> Answer
    fails InputError {
  claim terminates
  claim never panics except [too_many_steps, "deep recursion"]
  claim succeeds
    == (are_pairs_of_nodes(conflicts, weights.size) and positive_total(weights) <= Int.max_value())
  claim if fails error { is_fault_of(error, weights, conflicts) }
  claim if succeeds { is_selection(result.chosen, weights.size, conflicts) }
  claim if succeeds { result.weight == total(weights, result.chosen) }

  // Every rejected node of positive weight has a chosen neighbor.
  claim if succeeds {
    every node, weight in weights {
      weight <= 0
        or result.chosen.has(node)
        or any other in result.chosen { do_conflict(conflicts, node, other) }
    }
  }

  // A node of no positive weight is never chosen.
  claim if succeeds {
    every node in result.chosen { weights[node] > 0 }
  }

  // No selection beats the bound, and so none beats an answer that's called optimal.
  claim if succeeds {
    every rival: List<Size> {
      if is_selection(rival, weights.size, conflicts) {
        total(weights, rival) <= result.upper_bound
          and (not result.is_optimal() or total(weights, rival) <= total(weights, result.chosen))
      }
    }
  }

  // If the branches can't run short of memory or stack, it only stops short of the optimum when its
  // steps are spent.
  claim if succeeds and has_room_for(weights.size, conflicts.size, budget) {
    result.is_optimal() or result.steps >= budget.steps
  }

  spec graph_of_input = Graph.new(weights.size, conflicts)

  // Each listed reduction fits its rule, and replaying the list keeps the best total at each step.
  claim if succeeds {
    is_true_record(graph_of_input, worths_of(weights), result.reductions)
      and keeps_best(graph_of_input, worths_of(weights), result.reductions)
  }

  // No node that outweighs its neighbors, or that dangles from one, is left to the search.
  claim if succeeds {
    has_no_easy_node(
      graph_of_input,
      replayed(graph_of_input, worths_of(weights), result.reductions),
    )
  }

  // The answer has all the weight that the reductions secured.
  claim if succeeds { result.weight >= gains(result.reductions) }

  // The list is whole: it has every reduction that the search started from.
  claim if succeeds {
    result.reductions
      == worthless_nodes(weights) + first_breakdown(graph_of_input, worths_of(weights)).reductions
  }

  check_input(weights, conflicts)
  graph = Graph.new(weights.size, conflicts)
  worths = worths_of(weights)

  var breakdown = first_breakdown(graph, worths)
  proof room_for_the_whole(graph, worths, conflicts.size, budget)
  proof pieces_need_less(graph, breakdown, 0, budget.bytes)
  steps = improve(edit breakdown.parts, budget.steps, budget.bytes)

  prove every rival: List<Size> {
    if is_selection(rival, weights.size, conflicts) { total(weights, rival) <= best(graph, worths) }
  } by {
    no_list_beats_best(graph, worths, rival)
  }

  chosen = completed(graph, worths, breakdown.selection(graph))
  proof parts_add_up(breakdown.parts)

  reductions = worthless_nodes(weights) + breakdown.reductions
  proof after_worthless(graph, worths, worthless_nodes(weights), breakdown.reductions)
  proof a_true_record_keeps_best(graph, worths, reductions)

  Answer {
    weight: weight_of(worths, chosen),
    chosen,
    upper_bound: breakdown.bound(),
    reductions,
    steps,
  }
}

fn check_input(weights: [Int], conflicts: [(Int, Int)]) fails InputError {
  claim succeeds
    == (are_pairs_of_nodes(conflicts, weights.size) and positive_total(weights) <= Int.max_value())
  claim if fails error { is_fault_of(error, weights, conflicts) }

  for at, (a, b) in conflicts {
    if not (0 <= a < weights.size and 0 <= b < weights.size) { fail :unknown_node(at) }

    // Such a node could be neither chosen nor kept out by a chosen neighbor.
    if a == b { fail :self_conflict(at) }
  }

  // Every total and bound is at most this sum, so none can overflow if it doesn't.
  var sum = 0
  for weight in weights { sum = sum.checked_add(max(weight, 0)) else fail :too_heavy }
}

// The solver treats a node of no positive weight as gone.
fn worths_of(weights: [Int]) -> List<Weight> {
  claim result.size == weights.size
  claim every node, weight in weights { result[node] == max(weight, 0) }
  claim result.sum() == positive_total(weights)

  weights.map(weight => Weight(max(weight, 0)))
}

// The budget doesn't count this work.
fn first_breakdown(graph: Graph, worths: [Weight]) -> Breakdown {
  proved require is_problem(graph, worths)
  claim result.weights == worths and result.is_of(graph)
  claim has_no_easy_node(graph, replayed(graph, worths, result.reductions))

  var uncounted_steps: Size = 0
  var reduced = reduce.reduce(graph, worths, edit uncounted_steps)
  reduced.settle_easy_nodes(graph, proof_only(worths), edit uncounted_steps)
  break_down(graph, proof_only(worths), reduced, edit uncounted_steps)
}

fn worthless_nodes(weights: [Int]) -> List<Reduction> {
  claim every each in result {
    each.rule == :worthless
      and each.gain == 0
      and each.node < weights.size
      and weights[each.node] <= 0
  }

  claim every node, weight in weights {
    if weight <= 0 { result.has(Reduction { rule: :worthless, node, gain: 0 }) }
  }

  var reductions = List<Reduction>()
  for node, weight in weights {
    if weight <= 0 {
      reductions.push(Reduction { rule: :worthless, node, gain: 0 })
    }
  }

  reductions
}

proof fn room_for_the_whole(graph: Graph, worths: [Weight], conflict_count: Int, budget: Budget) {
  require worths.size == graph.size(), graph.entry_count <= graph.size() + 2 * conflict_count
  claim if has_room_for(graph.size(), conflict_count, budget) {
    is_roomy(graph, live_count(worths), 0, budget.bytes)
  }
}

// The claims on `solve` are written in these terms.

pub spec fn are_pairs_of_nodes(conflicts: [(Int, Int)], node_count: Int) -> Bool {
  every (a, b) in conflicts { 0 <= a < node_count and 0 <= b < node_count and a != b }
}

pub spec fn positive_total(weights: [Int]) -> Int { weights.sum(weight => max(weight, 0)) }

// Whether the input really has the fault that an error names.
pub spec fn is_fault_of(error: InputError, weights: [Int], conflicts: [(Int, Int)]) -> Bool {
  match error {
    :unknown_node(at) =>
      conflicts.get(at) is some((a, b)) and (min(a, b) < 0 or max(a, b) >= weights.size)
    :self_conflict(at) => conflicts.get(at) is some((a, b)) and a == b
    :too_heavy => positive_total(weights) > Int.max_value()
  }
}

pub spec fn has_room_for(node_count: Int, conflict_count: Int, budget: Budget) -> Bool {
  node_count <= 1000 and budget.bytes >= node_count * (88 * node_count + 16 * conflict_count)
}

pub spec fn do_conflict(conflicts: [(Int, Int)], a: Size, b: Size) -> Bool {
  conflicts.has((a, b)) or conflicts.has((b, a))
}

// Whether these are nodes, in ascending order, of which no two conflict.
pub spec fn is_selection(nodes: [Size], node_count: Int, conflicts: [(Int, Int)]) -> Bool {
  is_ascending(nodes) and (every node in nodes { node < node_count }) and every a in nodes {
    every b in nodes { not do_conflict(conflicts, a, b) }
  }
}

pub spec fn total(weights: [Int], nodes: [Size]) -> Int {
  nodes.sum(node => weights.get(node) else 0)
}
