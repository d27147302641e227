// Carries a previous selection over to a problem that may have been edited since.
import ./best { is_conflict_free, value }
import ./graph { Graph }
import ./pieces { Piece }
import ./record { is_true_record }
import ./reduce { Reduction }
import ./search { Breakdown, pieces_of }
import ./selection {
  Weight, are_nodes, flags_of, earlier_ones_fit_first, first_fit, is_ascending, is_distinct,
  is_live_selection, is_problem, live_nodes, nodes_where,
}
import ./sums { sum_at }
import ./trial { Trial, reading_a_trial, weight_against }

pub spec fn goes_before(weights: [Int], a: Size, b: Size) -> Bool {
  (weights.get(a) else 0) > (weights.get(b) else 0) or (weights.get(a) == weights.get(b) and a < b)
}

// Whether `kept` has just the live previous nodes that no earlier one of its own keeps out.
pub spec fn is_carried_over(
  graph: Graph,
  weights: [Weight],
  previous: [Int],
  kept: [Size],
) -> Bool {
  every node, weight in weights {
    kept.has(node)
      == (previous.has(node) and weight > 0 and not any other in kept {
        graph.has_edge(node, other) and goes_before(weights, other, node)
      })
  }
}

// Keeps each live node of `previous` that conflicts with nothing kept so far, heaviest first.
pub fn carry_over(graph: Graph, weights: [Weight], previous: [Int]) -> List<Size> {
  proved require weights.size == graph.size() and are_nodes(previous, graph.size())
  claim is_ascending(result) and is_live_selection(graph, weights, result)
  claim is_carried_over(graph, weights, previous, result)

  is_previous = flags_of(graph.size(), previous)
  var order = live_nodes(weights).filter(node => is_previous[node])

  // The sort is stable, so the lower number goes first on a tie.
  order.sort_by_int(node => -weights[node])

  kept = first_fit(graph, order)
  prove every at, node in order {
    kept.has(node) or any other in kept {
      graph.has_edge(node, other) and goes_before(weights, other, node)
    }
  } by {
    earlier_ones_fit_first(graph, order, at)
  }

  kept
}

// Whether `total` is at least what `nodes` weigh, as they are or with any one node swapped in.
pub spec fn matches_any_swap(graph: Graph, weights: [Weight], nodes: [Size], total: Int) -> Bool {
  total >= sum_at(weights, nodes) and every node, weight in weights {
    nodes.has(node)
      or total >= sum_at(weights, nodes) + weight - weight_against(graph, weights, nodes, node)
  }
}

// Swaps in each node that outweighs its chosen neighbors when its turn comes. Those that gain most
// go first, so that a lesser swap can't get in the way of the best one.
pub fn with_swaps(graph: Graph, weights: [Weight], carried: [Size]) -> List<Size> {
  proved require is_problem(graph, weights) and is_live_selection(graph, weights, carried)
  claim is_ascending(result) and is_live_selection(graph, weights, result)
  claim matches_any_swap(graph, weights, carried, sum_at(weights, result))

  var uncounted_steps: Size = 0
  var trial = Trial.new(graph, weights, carried, edit uncounted_steps)
  proof reading_a_trial(graph, weights, trial, carried)
  spec first = trial
  order = best_swaps_first(graph, weights, trial)
  for done, node in order {
    invariant every i in 0..graph.size() {
      if trial.is_chosen[i] {
        weights[i] > 0 and (first.is_chosen[i] or order[..done].has(i))
      }
    }

    invariant value(weights, trial.is_chosen) >= sum_at(weights, carried)
    invariant if done == 0 {
      trial.costs == first.costs
    } else {
      value(weights, trial.is_chosen)
        >= sum_at(weights, carried) + weights[order[0]] - first.costs[order[0]]
    }

    if trial.costs[node] < weights[node] {
      trial.swap_in(graph, weights, node, edit uncounted_steps)
    }
  }

  chosen = trial.chosen()
  proof reading_a_trial(graph, weights, trial, chosen)
  chosen
}

// Returns the live nodes that aren't chosen, by what swapping each one in would gain.
fn best_swaps_first(graph: Graph, weights: [Weight], trial: Trial) -> List<Size> {
  proved require trial.is_of(graph, weights)
  claim is_distinct(result)
  claim every node in result {
    node < graph.size() and weights[node] > 0 and not trial.is_chosen[node]
  }

  claim every node, weight in weights {
    trial.is_chosen[node]
      or weight <= trial.costs[node]
      or (result.size > 0
        and weight - trial.costs[node] <= weights[result[0]] - trial.costs[result[0]])
  }

  var order = live_nodes(weights).filter(node => not trial.is_chosen[node])
  order.sort_by_int(node => trial.costs[node] - weights[node])
  order
}

// Gives each piece its part of `start`, for the search to improve on.
pub fn start_from(edit breakdown: Breakdown, graph: Graph, weights: [Weight], start: [Size]) {
  proved require breakdown.weights == weights and breakdown.is_of(graph)
  proved require is_live_selection(graph, weights, start)
  claim breakdown.weights == weights and breakdown.is_of(graph)
  claim breakdown.reductions == old breakdown.reductions

  is_chosen = without_dominated(graph, weights, breakdown.reductions, start)
  for done, edit part in breakdown.parts {
    invariant pieces_of(breakdown.parts) == pieces_of(old breakdown.parts)

    prove part.piece == pieces_of(old breakdown.parts)[done]
    part.offer(chosen_in(part.piece, is_chosen))
  }
}

// Returns the chosen nodes that are in a piece, as the piece numbers them.
fn chosen_in(piece: Piece, is_chosen: [Bool]) -> List<Size> {
  proved require every node in piece.nodes { node < is_chosen.size }
  claim is_ascending(result)
  claim every node in result { node < piece.nodes.size and is_chosen[piece.nodes[node]] }

  picks = piece.nodes.map(node => is_chosen[node])
  nodes_where(picks.size, node => picks[node])
}

// Replaces each dominated node with the one that dominates it, since its weight would otherwise be
// lost. Undoing the other reductions makes up for the nodes that they remove.
fn without_dominated(
  graph: Graph,
  weights: [Weight],
  reductions: [Reduction],
  start: [Size],
) -> List<Bool> {
  proved require is_problem(graph, weights) and is_live_selection(graph, weights, start)
  proved require is_true_record(graph, weights, reductions)
  claim is_conflict_free(graph, result)

  var uncounted_steps: Size = 0
  var trial = Trial.new(graph, weights, start, edit uncounted_steps)
  for reduction in reductions {
    if reduction.rule is :dominated(winner) and trial.is_chosen[reduction.node] {
      trial.swap_in(graph, weights, winner, edit uncounted_steps)
    }
  }

  trial.is_chosen
}
