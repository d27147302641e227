// A selection that's changed one swap at a time, and that knows what each swap would cost.
import ./best { compare, is_conflict_free, part_of_a_sum, shares, sum_at }
import ./graph { Graph }
import ./selection { Weight, is_live_selection, is_problem, nodes_where }
import ./sums { changing_an_item }
import ./work { spend }

// `costs` has the total weight of each node's chosen neighbors.
pub type Trial { pub readonly is_chosen: List<Bool>, pub readonly costs: List<Int> }

pub spec fn Trial.is_of(self, graph: Graph, weights: [Weight]) -> Bool {
  is_problem(graph, weights)
    and @is_chosen.size == graph.size()
    and @costs.size == graph.size()
    and every node in 0..graph.size() {
      @costs[node] == true_cost(graph, weights, @is_chosen, node)
    }
}

pub spec fn true_cost(graph: Graph, weights: [Weight], is_chosen: [Bool], node: Size) -> Int {
  opaque

  sum_at(shares(weights, is_chosen), graph.neighbor_list(node))
}

pub fn Trial.new(graph: Graph, weights: [Weight], start: [Size], edit steps: Size) -> Trial {
  proved require is_problem(graph, weights) and is_live_selection(graph, weights, start)
  claim result.is_of(graph, weights) and is_conflict_free(graph, result.is_chosen)
  claim every node in 0..graph.size() { result.is_chosen[node] == start.has(node) }

  var trial = Trial {
    is_chosen: List.filled(graph.size(), false),
    costs: List.filled(graph.size(), 0),
  }

  for done, node in start {
    invariant every i in 0..graph.size() { trial.is_chosen[i] == start[..done].has(i) }

    trial.flip(graph, weights, node, edit steps)
  }

  trial
}

// In ascending order.
pub fn Trial.chosen(self) -> List<Size> { nodes_where(@is_chosen.size, node => @is_chosen[node]) }

// Chooses a node in place of its chosen neighbors.
pub fn Trial.swap_in(edit self, graph: Graph, weights: [Weight], node: Size, edit steps: Size) {
  proved require is_conflict_free(graph, @is_chosen)
    and node < graph.size()
    and not @is_chosen[node]
  proved require @is_of(graph, weights)
  claim @is_of(graph, weights) and is_conflict_free(graph, @is_chosen)
  claim steps >= old steps

  for seen, neighbor in graph.neighbors(node) {
    invariant @is_of(graph, weights)
      and is_conflict_free(graph, @is_chosen)
      and not @is_chosen[node]
    invariant every other in graph.neighbors(node)[..seen] { not @is_chosen[other] }

    if @is_chosen[neighbor] { @flip(graph, weights, neighbor, edit steps) }
  }

  @flip(graph, weights, node, edit steps)
}

fn Trial.flip(edit self, graph: Graph, weights: [Weight], node: Size, edit steps: Size) {
  proved require @is_of(graph, weights) and node < graph.size()
  claim @is_of(graph, weights)
  claim steps == old steps + graph.degree(node)
  claim @is_chosen == (old @is_chosen).with_item_at(node, not (old @is_chosen)[node])

  @is_chosen[node] = not @is_chosen[node]
  change = if @is_chosen[node] { Int(weights[node]) } else { -weights[node] }
  prove every other in 0..graph.size() {
    true_cost(graph, weights, @is_chosen, other)
      == (old @costs)[other] + if graph.has_edge(node, other) { change } else { 0 }
  } by {
    flipping(graph, weights, old @is_chosen, node, other)
  }

  for seen, neighbor in graph.neighbors(node) {
    invariant every other in 0..graph.size() {
      @costs[other]
        == (old @costs)[other] + if graph.neighbors(node)[..seen].has(other) { change } else { 0 }
    }

    proof cost_fits(graph, weights, @is_chosen, neighbor)
    @costs[neighbor] += change
  }

  spend(edit steps, graph.degree(node))
}

pub proof fn cost_fits(graph: Graph, weights: [Weight], is_chosen: [Bool], node: Size) {
  require is_problem(graph, weights)
  claim 0 <= true_cost(graph, weights, is_chosen, node) <= Int.max_value()

  part_of_a_sum(shares(weights, is_chosen), graph.neighbor_list(node))
  compare(shares(weights, is_chosen), weights)
}

// A flip only changes the costs of the node's neighbors.
proof fn flipping(graph: Graph, weights: [Weight], before: [Bool], node: Size, other: Size) {
  require weights.size == graph.size(), before.size == graph.size(), node < graph.size()
  claim true_cost(graph, weights, before.with_item_at(node, not before[node]), other)
    == true_cost(graph, weights, before, other)
      + if not graph.has_edge(node, other) {
        0
      } else if before[node] {
        -weights[node]
      } else {
        weights[node]
      }

  after = before.with_item_at(node, not before[node])
  changing_an_item(
    shares(weights, before),
    shares(weights, after),
    graph.neighbor_list(other),
    node,
  )
}
