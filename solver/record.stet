// Says what a list of reductions means, and shows that a true one keeps the best total and that
// undoing it restores its gains. Nothing here is compiled.
import ./best { best, is_clique }
import ./exchange { are_live_neighbors, dropping_keeps_best, folding_keeps_best, weight_beside }
import ./graph { Graph }
import ./reduce { Reduction }
import ./selection { Weight, is_live_selection, with_fitted }
import ./sums { raising_items, sum_at }

// Whether each reduction fits the weights that the earlier ones left.
pub spec fn is_true_record(graph: Graph, weights: [Weight], reductions: [Reduction]) -> Bool {
  claim if result {
    every reduction in reductions { reduction.node < graph.size() }
  }

  claim if result {
    every reduction in reductions {
      if reduction.rule is :dominated(winner) { graph.has_edge(winner, reduction.node) }
    }
  }

  if weights.size != graph.size() { return false }
  last = reductions.last() else return true
  earlier = reductions[..reductions.size - 1]
  is_true_record(graph, weights, earlier) and fits(graph, replayed(graph, weights, earlier), last)
}

// The weights that these reductions leave.
pub spec fn replayed(graph: Graph, weights: [Weight], reductions: [Reduction]) -> [Weight] {
  require weights.size == graph.size()
  claim result.size == weights.size
  claim every i in 0..weights.size { result[i] <= weights[i] }

  last = reductions.last() else return weights
  applied(graph, replayed(graph, weights, reductions[..reductions.size - 1]), last)
}

pub spec fn gains(reductions: [Reduction]) -> Int { reductions.sum(reduction => reduction.gain) }

// The node goes, and the gain comes off each of its neighbors.
pub spec fn applied(graph: Graph, weights: [Weight], reduction: Reduction) -> [Weight] {
  opaque

  require weights.size == graph.size()
  claim result.size == weights.size
  claim every i in 0..weights.size {
    result[i]
      == if i == reduction.node {
        0
      } else if graph.has_edge(reduction.node, i) {
        max(weights[i] - max(reduction.gain, 0), 0)
      } else {
        weights[i]
      }
  }

  left = lightened(weights, graph.neighbor_list(reduction.node), max(reduction.gain, 0))
  if reduction.node < left.size { left.with_item_at(reduction.node, 0) } else { left }
}

spec fn lightened(weights: [Weight], nodes: [Size], amount: Int) -> [Weight] {
  require amount >= 0, every node in nodes { node < weights.size }
  claim result.size == weights.size
  claim every i in 0..weights.size {
    result[i]
      == if any node in nodes { node == i } { max(weights[i] - amount, 0) } else { weights[i] }
  }

  last = nodes.last() else return weights
  lightened(weights, nodes[..nodes.size - 1], amount)
    .with_item_at(last, max(weights[last] - amount, 0))
}

// Whether a reduction is what its rule says. This is the table in README.md.
pub spec fn fits(graph: Graph, weights: [Weight], reduction: Reduction) -> Bool {
  node = reduction.node
  if weights.size != graph.size() or node >= weights.size { return false }
  weight = weights[node]
  around = live_neighbors(graph, weights, node)
  is_fold = weight > 0 and reduction.gain == weight
  outweighs = sum_at(weights, around) <= weight

  match reduction.rule {
    :worthless => weight == 0 and reduction.gain == 0
    :outweighs => is_fold and outweighs
    :dangling => is_fold and not outweighs and around.size == 1
    :clique => is_fold and not outweighs and around.size > 1 and is_clique(graph, around)
    :dominated(winner) => reduction.gain == 0 and can_replace(graph, weights, winner, node)
  }
}

// Whether no live node is left that outweighs its neighbors, or that dangles from one.
pub spec fn has_no_easy_node(graph: Graph, weights: [Weight]) -> Bool {
  every node in 0..weights.size { not is_easy(graph, weights, node) }
}

pub spec fn is_easy(graph: Graph, weights: [Weight], node: Size) -> Bool {
  weight = weights.get(node) else 0
  around = live_neighbors(graph, weights, node)
  weight > 0 and (around.size <= 1 or sum_at(weights, around) <= weight)
}

pub spec fn can_replace(graph: Graph, weights: [Weight], winner: Size, node: Size) -> Bool {
  winner < weights.size
    and live_neighbors(graph, weights, winner).has(node)
    and weight_beside(graph, weights, live_neighbors(graph, weights, winner), node)
      <= weights[winner]
}

pub spec fn live_neighbors(graph: Graph, weights: [Weight], node: Size) -> [Size] {
  claim if weights.size == graph.size() and node < graph.size() {
    are_live_neighbors(graph, weights, node, result)
  }

  graph.neighbor_list(node).filter(other => (weights.get(other) else 0) > 0)
}

pub proof fn a_reduction_keeps_best(graph: Graph, weights: [Weight], reduction: Reduction) {
  require fits(graph, weights, reduction)
  claim best(graph, weights) == reduction.gain + best(graph, applied(graph, weights, reduction))

  node = reduction.node
  after = applied(graph, weights, reduction)
  match reduction.rule {
    :worthless => prove after == weights
    :dominated(winner) => dropping_keeps_best(
      graph,
      weights,
      after,
      winner,
      live_neighbors(graph, weights, winner),
      node,
    )
    :outweighs | :dangling | :clique =>
      folding_keeps_best(graph, weights, after, node, live_neighbors(graph, weights, node))
  }
}

// Whether the gains so far and the best of what's left make the best of the whole, at every step.
pub spec fn keeps_best(graph: Graph, weights: [Weight], reductions: [Reduction]) -> Bool {
  weights.size == graph.size() and every count in 0..=reductions.size {
    gains(reductions[..count]) + best(graph, replayed(graph, weights, reductions[..count]))
      == best(graph, weights)
  }
}

pub proof fn a_true_record_keeps_best(graph: Graph, weights: [Weight], reductions: [Reduction]) {
  require is_true_record(graph, weights, reductions)
  decreases reductions.size
  claim keeps_best(graph, weights, reductions)
  claim gains(reductions) + best(graph, replayed(graph, weights, reductions))
    == best(graph, weights)

  if reductions.last() is some(last) {
    earlier = reductions[..reductions.size - 1]
    a_true_record_keeps_best(graph, weights, earlier)
    a_reduction_keeps_best(graph, replayed(graph, weights, earlier), last)
  }
}

// A record still holds after some entries for nodes that were gone already.
pub proof fn after_worthless(
  graph: Graph,
  weights: [Weight],
  worthless: [Reduction],
  others: [Reduction],
) {
  require is_true_record(graph, weights, others)
  require every each in worthless { each.rule == :worthless and fits(graph, weights, each) }
  decreases worthless.size + others.size
  claim is_true_record(graph, weights, worthless + others)
  claim replayed(graph, weights, worthless + others) == replayed(graph, weights, others)

  if others.size > 0 {
    after_worthless(graph, weights, worthless, others[..others.size - 1])
  } else if worthless.last() is some(last) {
    after_worthless(graph, weights, worthless[..worthless.size - 1], others)
  }
}

// Goes back through the reductions, and adds each folded node that has no chosen neighbor.
pub spec fn undone(graph: Graph, reductions: [Reduction], chosen: [Size]) -> [Size] {
  decreases reductions.size

  last = reductions.last() else return chosen
  undone(graph, reductions[..reductions.size - 1], undone_once(graph, last, chosen))
}

pub spec fn undone_once(graph: Graph, reduction: Reduction, chosen: [Size]) -> [Size] {
  if reduction.gain > 0 { with_fitted(graph, chosen, reduction.node) } else { chosen }
}

proof fn undoing_once(graph: Graph, before: [Weight], reduction: Reduction, chosen: [Size]) {
  require fits(graph, before, reduction)
  require is_live_selection(graph, applied(graph, before, reduction), chosen)
  claim is_live_selection(graph, before, undone_once(graph, reduction, chosen))
  claim sum_at(before, undone_once(graph, reduction, chosen))
    >= reduction.gain + sum_at(applied(graph, before, reduction), chosen)

  after = applied(graph, before, reduction)
  if chosen.first_where(other => graph.has_edge(reduction.node, other)) is some(neighbor) {
    // A chosen neighbor gets the folded weight back.
    raising_items(after, before, chosen, neighbor)
  } else {
    // Otherwise the node itself is added, and brings it.
    raising_items(after, before, chosen, reduction.node)
  }
}

pub proof fn undoing_restores_gains(
  graph: Graph,
  weights: [Weight],
  reductions: [Reduction],
  chosen: [Size],
) {
  require is_true_record(graph, weights, reductions)
  require is_live_selection(graph, replayed(graph, weights, reductions), chosen)
  decreases reductions.size
  claim is_live_selection(graph, weights, undone(graph, reductions, chosen))
  claim sum_at(weights, undone(graph, reductions, chosen))
    >= gains(reductions) + sum_at(replayed(graph, weights, reductions), chosen)

  if reductions.last() is some(last) {
    earlier = reductions[..reductions.size - 1]
    undoing_once(graph, replayed(graph, weights, earlier), last, chosen)
    undoing_restores_gains(graph, weights, earlier, undone_once(graph, last, chosen))
  }
}
