// A selection that's changed one swap at a time, and that knows what each swap would cost.
import ./best { flags_or_list, is_conflict_free, shares, value }
import ./graph { Graph }
import ./selection { Weight, is_ascending, is_distinct, is_live_selection, is_problem, nodes_where }
import ./sums { changing_an_item, clearing_positions, compare, part_of_a_sum, sum_at }
import ./work { spend }

// `costs` has the total weight of each node's chosen neighbors.
pub type Trial { pub readonly is_chosen: List<Bool>, pub readonly costs: List<Int> }

pub spec fn Trial.is_of(self, graph: Graph, weights: [Weight]) -> Bool {
  is_problem(graph, weights)
    and @is_chosen.size == graph.size()
    and @costs.size == graph.size()
    and every node in 0..graph.size() {
      @costs[node] == true_cost(graph, weights, @is_chosen, node)
    }
}

pub spec fn true_cost(graph: Graph, weights: [Weight], is_chosen: [Bool], node: Size) -> Int {
  opaque

  sum_at(shares(weights, is_chosen), graph.neighbor_list(node))
}

// What a node's neighbors in `chosen` weigh together.
pub spec fn weight_against(graph: Graph, weights: [Int], chosen: [Size], node: Size) -> Int {
  opaque

  graph.neighbor_list(node)
    .sum(other => if chosen.has(other) { weights.get(other) else 0 } else { 0 })
}

// Whether it holds just these nodes, and so has their weight and their costs.
pub spec fn Trial.holds(self, graph: Graph, weights: [Weight], nodes: [Size]) -> Bool {
  @is_of(graph, weights)
    and value(weights, @is_chosen) == sum_at(weights, nodes)
    and every node in 0..graph.size() {
      @is_chosen[node] == nodes.has(node)
        and @costs[node] == weight_against(graph, weights, nodes, node)
    }
}

pub proof fn reading_a_trial(graph: Graph, weights: [Weight], trial: Trial, nodes: [Size]) {
  require trial.is_of(graph, weights),
    is_distinct(nodes),
    every node in nodes { node < graph.size() }
  require every node in 0..graph.size() { trial.is_chosen[node] == nodes.has(node) }
  claim trial.holds(graph, weights, nodes)

  flags_or_list(weights, trial.is_chosen, nodes)
}

pub fn Trial.new(graph: Graph, weights: [Weight], start: [Size], edit steps: Size) -> Trial {
  proved require is_problem(graph, weights) and is_live_selection(graph, weights, start)
  claim result.is_of(graph, weights) and is_conflict_free(graph, result.is_chosen)
  claim every node in 0..graph.size() { result.is_chosen[node] == start.has(node) }

  var trial = Trial {
    is_chosen: List.filled(graph.size(), false),
    costs: List.filled(graph.size(), 0),
  }

  for done, node in start {
    invariant every i in 0..graph.size() { trial.is_chosen[i] == start[..done].has(i) }

    trial.flip(graph, weights, node, edit steps)
  }

  trial
}

// In ascending order.
pub fn Trial.chosen(self) -> List<Size> {
  claim is_ascending(result) and every node in result { node < @is_chosen.size }
  claim every node in 0..@is_chosen.size { result.has(node) == @is_chosen[node] }

  nodes_where(@is_chosen.size, node => @is_chosen[node])
}

// Chooses a node in place of its chosen neighbors.
pub fn Trial.swap_in(edit self, graph: Graph, weights: [Weight], node: Size, edit steps: Size) {
  proved require is_conflict_free(graph, @is_chosen)
    and node < graph.size()
    and not @is_chosen[node]
  proved require @is_of(graph, weights)
  claim @is_of(graph, weights) and is_conflict_free(graph, @is_chosen)
  claim steps >= old steps
  claim every i in 0..graph.size() {
    @is_chosen[i] == (i == node or ((old @is_chosen)[i] and not graph.has_edge(node, i)))
  }

  claim value(weights, @is_chosen)
    == value(weights, old @is_chosen) + weights[node] - (old @costs)[node]

  for seen, neighbor in graph.neighbors(node) {
    invariant every i in 0..graph.size() {
      @is_chosen[i] == ((old @is_chosen)[i] and not graph.neighbors(node)[..seen].has(i))
    }

    if @is_chosen[neighbor] { @flip(graph, weights, neighbor, edit steps) }
  }

  @flip(graph, weights, node, edit steps)
  proof swapping(graph, weights, old @is_chosen, @is_chosen, node)
}

fn Trial.flip(edit self, graph: Graph, weights: [Weight], node: Size, edit steps: Size) {
  proved require @is_of(graph, weights) and node < graph.size()
  claim @is_of(graph, weights)
  claim steps == old steps + graph.degree(node)
  claim @is_chosen == (old @is_chosen).with_item_at(node, not (old @is_chosen)[node])

  @is_chosen[node] = not @is_chosen[node]
  change = if @is_chosen[node] { Int(weights[node]) } else { -weights[node] }
  prove every other in 0..graph.size() {
    true_cost(graph, weights, @is_chosen, other)
      == (old @costs)[other] + if graph.has_edge(node, other) { change } else { 0 }
  } by {
    flipping(graph, weights, old @is_chosen, node, other)
  }

  for seen, neighbor in graph.neighbors(node) {
    invariant every other in 0..graph.size() {
      @costs[other]
        == (old @costs)[other] + if graph.neighbors(node)[..seen].has(other) { change } else { 0 }
    }

    proof cost_fits(graph, weights, @is_chosen, neighbor)
    @costs[neighbor] += change
  }

  spend(edit steps, graph.degree(node))
}

pub proof fn cost_fits(graph: Graph, weights: [Weight], is_chosen: [Bool], node: Size) {
  require is_problem(graph, weights)
  claim 0 <= true_cost(graph, weights, is_chosen, node) <= Int.max_value()

  part_of_a_sum(shares(weights, is_chosen), graph.neighbor_list(node))
  compare(shares(weights, is_chosen), weights)
}

// A flip only changes the costs of the node's neighbors.
proof fn flipping(graph: Graph, weights: [Weight], before: [Bool], node: Size, other: Size) {
  require weights.size == graph.size(), before.size == graph.size(), node < graph.size()
  claim true_cost(graph, weights, before.with_item_at(node, not before[node]), other)
    == true_cost(graph, weights, before, other)
      + if not graph.has_edge(node, other) {
        0
      } else if before[node] {
        -weights[node]
      } else {
        weights[node]
      }

  after = before.with_item_at(node, not before[node])
  changing_an_item(
    shares(weights, before),
    shares(weights, after),
    graph.neighbor_list(other),
    node,
  )
}

proof fn swapping(graph: Graph, weights: [Weight], before: [Bool], after: [Bool], node: Size) {
  require weights.size == graph.size(), before.size == graph.size(), after.size == graph.size()
  require node < graph.size(), not before[node]
  require every i in 0..graph.size() {
    after[i] == (i == node or (before[i] and not graph.has_edge(node, i)))
  }

  claim value(weights, after)
    == value(weights, before) + weights[node] - true_cost(graph, weights, before, node)

  cleared = shares(weights, after).with_item_at(node, 0)
  clearing_positions(shares(weights, before), cleared, graph.neighbor_list(node))
}

// A node's cost doesn't fall while its chosen neighbors stay.
pub proof fn keeping_neighbors(
  graph: Graph,
  weights: [Weight],
  before: [Bool],
  after: [Bool],
  node: Size,
) {
  require weights.size == graph.size(), before.size == graph.size(), after.size == graph.size()
  require every other in 0..graph.size() {
    if before[other] and graph.has_edge(node, other) { after[other] }
  }

  claim true_cost(graph, weights, before, node) <= true_cost(graph, weights, after, node)
}
