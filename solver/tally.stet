// Keeps the number and the weight of each node's live neighbors, so that telling whether a node is
// easy doesn't take a look at each of them.
import ./graph { Graph }
import ./record { is_easy, live_neighbors }
import ./room { live_flags }
import ./selection { Weight, is_problem, weight_of }
import ./sums { changing_an_item, raising_items, sum_at }

// `counts` and `totals` are those of each node's neighbors, going by `weights`.
pub type Tally { pub readonly weights: List<Weight>, counts: List<Int>, totals: List<Int> }

pub spec fn Tally.is_of(self, graph: Graph) -> Bool {
  is_problem(graph, @weights)
    and @counts.size == graph.size()
    and @totals.size == graph.size()
    and every node in 0..graph.size() {
      @counts[node] == live_around(graph, @weights, node)
        and @totals[node] == weight_around(graph, @weights, node)
    }
}

spec fn live_around(graph: Graph, weights: [Weight], node: Size) -> Int {
  opaque

  sum_at(live_flags(weights), graph.neighbor_list(node))
}

spec fn weight_around(graph: Graph, weights: [Weight], node: Size) -> Int {
  opaque

  sum_at(weights, graph.neighbor_list(node))
}

pub fn Tally.new(graph: Graph, weights: [Weight]) -> Tally {
  proved require is_problem(graph, weights)
  claim result.is_of(graph) and result.weights == weights

  var counts = List<Int>(), totals = List<Int>()
  for node in 0..graph.size() {
    invariant counts.size == node and totals.size == node
    invariant every i in 0..node {
      counts[i] == live_around(graph, weights, i) and totals[i] == weight_around(graph, weights, i)
    }

    counts.push(graph.neighbors(node).count(other => weights[other] > 0))
    totals.push(weight_of(weights, graph.neighbors(node)))
  }

  Tally { weights, counts, totals }
}

pub fn Tally.finds_easy(self, node: Size) -> Bool {
  proved require node < @weights.size and node < @counts.size and node < @totals.size

  @weights[node] > 0 and (@counts[node] <= 1 or @totals[node] <= @weights[node])
}

pub fn Tally.lower(edit self, graph: Graph, node: Size, weight: Weight) {
  proved require @is_of(graph) and node < graph.size() and weight < @weights[node]
  claim @is_of(graph) and @weights == (old @weights).with_item_at(node, weight)
  claim every other in 0..graph.size() {
    other == node
      or graph.has_edge(node, other)
      or @finds_easy(other) == (old self).finds_easy(other)
  }

  loss = @weights[node] - weight
  gone = if weight == 0 { 1 } else { 0 }
  @weights[node] = weight
  prove every other in 0..graph.size() { is_lowered(graph, old @weights, node, weight, other) } by {
    lowering(graph, old @weights, node, weight, other)
  }

  for seen, neighbor in graph.neighbors(node) {
    invariant every other in 0..graph.size() {
      if graph.neighbors(node)[..seen].has(other) {
        @counts[other] == (old @counts)[other] - gone
          and @totals[other] == (old @totals)[other] - loss
      } else {
        @counts[other] == (old @counts)[other] and @totals[other] == (old @totals)[other]
      }
    }

    @counts[neighbor] -= gone
    @totals[neighbor] -= loss
  }
}

// Whether lowering a node's weight changes the sums around `other` by just what the node loses.
spec fn is_lowered(
  graph: Graph,
  before: [Weight],
  node: Size,
  weight: Weight,
  other: Size,
) -> Bool {
  require node < before.size

  after = before.with_item_at(node, weight)
  loss = if graph.has_edge(node, other) { before[node] - weight } else { 0 }
  gone = if graph.has_edge(node, other) and weight == 0 { 1 } else { 0 }
  0 <= live_around(graph, after, other) == live_around(graph, before, other) - gone
    and 0 <= weight_around(graph, after, other) == weight_around(graph, before, other) - loss
}

proof fn lowering(graph: Graph, before: [Weight], node: Size, weight: Weight, other: Size) {
  require before.size == graph.size(), node < before.size, weight < before[node]
  claim is_lowered(graph, before, node, weight, other)

  after = before.with_item_at(node, weight)

  // Only one item of the sum changes, and only if the node is among those summed.
  changing_an_item(before, after, graph.neighbor_list(other), node)

  // A count is a sum of flags, so the same goes for it.
  changing_an_item(live_flags(before), live_flags(after), graph.neighbor_list(other), node)
}

// A tally that's behind on some of the neighbors' weights may miss an easy node, but invents none.
pub proof fn reading_a_tally(graph: Graph, tally: Tally, weights: [Weight], node: Size) {
  require tally.is_of(graph), weights.size == graph.size(), node < weights.size
  require tally.weights[node] == weights[node],
    every i in 0..weights.size { weights[i] <= tally.weights[i] }
  claim if tally.finds_easy(node) { is_easy(graph, weights, node) }
  claim if tally.weights == weights { tally.finds_easy(node) == is_easy(graph, weights, node) }

  raising_items(weights, tally.weights, graph.neighbor_list(node), node)
  raising_items(live_flags(weights), live_flags(tally.weights), graph.neighbor_list(node), node)
  prove live_neighbors(graph, weights, node).size == live_around(graph, weights, node)
  prove sum_at(weights, live_neighbors(graph, weights, node)) == weight_around(graph, weights, node)
}
