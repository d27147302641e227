// Finds, in a few passes, an order in which nodes can be peeled off by the `:clique` rule.
//
// It peels the whole of any piece that's chordal, which means that each ring of four or more nodes
// has a conflict across it. Bookings of one room are like that. The method is Tarjan and
// Yannakakis's maximum cardinality search.
import ./best { is_clique }
import ./graph { Graph }
import ./record { live_neighbors }
import ./selection { Weight, live_nodes }
import ./work { spend }

// The most passes over the graph that it takes to find a peeling and to follow it.
pub const peeling_passes = 5

// Nodes are peeled from the end of `order`, and `places` has each one's place in it. A node is
// loose if its neighbors in earlier places all conflict.
pub data Peeling { order: List<Size>, places: List<Size>, is_loose: List<Bool> }

pub spec fn Peeling.is_of(self, graph: Graph) -> Bool {
  @places.size == graph.size()
    and @is_loose.size == graph.size()
    and (every node in @order { node < graph.size() })
    and every node in 0..graph.size() {
      if @is_loose[node] { has_clique_before(graph, @places, node) }
    }
}

pub spec fn has_clique_before(graph: Graph, places: [Size], node: Size) -> Bool {
  places.size == graph.size() and node < graph.size() and every a in 0..graph.size() {
    every b in 0..graph.size() {
      if a != b and is_before(graph, places, a, node) and is_before(graph, places, b, node) {
        graph.has_edge(a, b)
      }
    }
  }
}

pub spec fn is_before(graph: Graph, places: [Size], other: Size, node: Size) -> Bool {
  graph.has_edge(node, other) and (places.get(other) else 0) < (places.get(node) else 0)
}

pub fn Peeling.new(graph: Graph, weights: [Weight], edit steps: Size) -> Peeling {
  proved require weights.size == graph.size()
  claim result.is_of(graph) and steps >= old steps

  order = most_joined_first(graph, weights, edit steps)

  // The nodes that are gone come after all the others.
  var places = List.filled(graph.size(), Size(order.size))
  for place, node in order { places[node] = place }

  var is_loose = List.filled(graph.size(), false)
  for node in order {
    // Each node's check builds on the cliques that are known already.
    invariant is_loose.size == graph.size() and every i in 0..graph.size() {
      if is_loose[i] { has_clique_before(graph, places, i) }
    }

    is_loose[node] = follows_a_clique(graph, places, is_loose, node)
    spend(edit steps, 1 + graph.degree(node))
  }

  Peeling { order, places, is_loose }
}

// Whether a node is loose, and its neighbors in later places are gone.
pub fn Peeling.can_peel(
  self,
  graph: Graph,
  weights: [Weight],
  node: Size,
  edit steps: Size,
) -> Bool {
  proved require @is_of(graph) and weights.size == graph.size() and node < graph.size()
  claim if result { is_clique(graph, live_neighbors(graph, weights, node)) }
  claim steps >= old steps

  if not @is_loose[node] { return false }
  spend(edit steps, graph.degree(node))
  graph.neighbors(node).all(other => weights[other] == 0 or @places[other] < @places[node])
}

// A node's earlier neighbors all conflict if the last of them is loose, and conflicts with the
// rest. That takes one look at each, where trying every pair would take cubic time on a dense
// graph.
fn follows_a_clique(graph: Graph, places: [Size], is_loose: [Bool], node: Size) -> Bool {
  proved require places.size == graph.size() and is_loose.size == graph.size()
  proved require node < graph.size() and every i in 0..graph.size() {
    if is_loose[i] { has_clique_before(graph, places, i) }
  }

  claim if result { has_clique_before(graph, places, node) }

  earlier = graph.neighbors(node).filter(other => places[other] < places[node])
  last = earlier.max_by(other => places[other]) else return true
  is_loose[last]
    and earlier.all(
      other => other == last or (places[other] < places[last] and graph.are_neighbors(last, other))
    )
}

// Lists the live nodes, always going on with one that has the most neighbors listed already.
fn most_joined_first(graph: Graph, weights: [Weight], edit steps: Size) -> List<Size> {
  proved require weights.size == graph.size()
  claim every node in result { node < graph.size() }
  claim steps >= old steps

  // A node's count is how many of its neighbors are listed. It's in the bucket of each count that
  // it has had, and those after `top` are empty.
  var counts = List.filled(graph.size(), Size(0)), top: Size = 0
  var buckets: List<List<Size>> = [live_nodes(weights)]
  var is_waiting = weights.map(weight => weight > 0), order = List<Size>()
  loop {
    invariant every bucket in buckets {
      every node in bucket { node < graph.size() }
    }

    decreases Size.largest() - steps

    spend(edit steps, 1)
    node = buckets[top].pop() else {
      if top == 0 { return order }
      top -= 1
      continue
    }

    if not replace(edit is_waiting[node], false) { continue }
    order.push(node)
    for neighbor in graph.neighbors(node) {
      invariant top < buckets.size and every count in counts { count < buckets.size }

      if not is_waiting[neighbor] { continue }
      count = counts[neighbor] + 1
      if count == buckets.size { buckets.push([]) }
      buckets[count].push(neighbor)
      counts[neighbor] = count
      top = max(top, count)
    }

    spend(edit steps, graph.degree(node))
  }
}
