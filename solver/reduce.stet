// Shrinks a problem by rules that keep its best total, and undoes them on a selection.
//
// No rule changes the edges. Each only lowers weights, and a node whose weight reaches 0 is gone.
import ./best { best, is_clique }
import ./exchange { are_live_neighbors, weight_beside }
import ./graph { Graph }
import ./meter { Meter, no_limit }
import ./peel { Peeling, peeling_passes }
import ./record {
  a_true_record_keeps_best, applied, can_replace, fits, gains, has_no_easy_node, is_easy,
  is_true_record, live_neighbors, replayed, undoing_restores_gains, undone,
}
import ./selection {
  Weight, a_selection_fits, first_fit, fitted, is_ascending, is_live_selection, is_problem, lighten,
  live_nodes, weight_of,
}
import ./sums { more_positions, sum_at }
import ./tally { Tally, reading_a_tally }
import ./worklist { Worklist }
import ./work { spend }

// Why a node could be settled. Weights and neighbors are those that earlier reductions left.
pub type Rule =
  // It has no positive weight to begin with, so it's dropped.
  | worthless
  // It weighs at least as much as all its neighbors together, so it's kept and they're dropped.
  | outweighs
  // It has one neighbor, which is heavier. It's folded away: its weight comes off that neighbor's,
  // and it's kept in the end unless the neighbor is.
  | dangling
  // Its neighbors all conflict with each other, so it's folded into all of them in the same way.
  | clique
  // Any selection that has it could have this neighbor instead at no loss, so it's dropped.
  | dominated(Size)

// `gain` is the weight that the reduction secures. It comes off the node and each neighbor, and
// is 0 for a node that's dropped.
pub data Reduction { rule: Rule, node: Size, gain: Int }

// What's left of a problem, and the reductions that led there, in order. `gain` is their sum.
pub data Reduced { weights: List<Weight>, reductions: List<Reduction>, gain: Int }

pub spec fn Reduced.is_record_of(self, graph: Graph, weights: [Weight]) -> Bool {
  is_true_record(graph, weights, @reductions)
    and @weights == replayed(graph, weights, @reductions)
    and @gain == gains(@reductions)
    and 0 <= @gain <= weights.sum() - @weights.sum()
}

// Reducing usually takes a few passes over the graph, but can take cubic time on a dense one. It
// stops after this many passes' worth of steps, even if some rules still fit.
const max_passes = 50

// If it hasn't finished after this many, it peels off what it can in one go, and then carries on.
const passes_before_peeling = 10

// Trying a clique's pairs again for each of its nodes is cheap, if it has fewer than this many.
const large_clique = 16

// Applies the rules until none fits, its passes are spent or the meter cuts it off.
pub fn reduce(graph: Graph, take weights: List<Weight>, edit meter: Meter) -> Reduced {
  proved require is_problem(graph, weights)
  claim meter.is_later_than(old meter)
  claim result.weights.size == graph.size()
  claim result.is_record_of(graph, old weights)
  claim result.gain + best(graph, result.weights) == best(graph, old weights)

  nodes = live_nodes(weights)
  var reducer = Reducer.new(graph, weights, nodes)

  // Nodes that aren't open have no say in when this comes, since they'd change the reductions.
  peeling_time =
    meter.steps + passes_before_peeling * (graph.entry_count - graph.size() + nodes.size)
  cutoff = min(meter.steps + max_passes * graph.entry_count, meter.cutoff)

  is_slow = reducer.apply_rules(graph, pause: peeling_time, cutoff, edit meter)
  if is_slow {
    if meter.allows_passes(peeling_passes, graph) { reducer.peel(graph, edit meter.steps) }
    _ = reducer.apply_rules(graph, pause: no_limit, cutoff, edit meter)
  }

  proof a_true_record_keeps_best(graph, old weights, reducer.reduced.reductions)
  reducer.reduced
}

// A problem that's being reduced.
type Reducer {
  start: ProofOnly<List<Weight>>,
  reduced: Reduced,
  // The nodes that a rule may have come to fit.
  worklist: Worklist,
  // The live neighbors of the node that was looked at last.
  around: List<Size> = [],
}

spec fn Reducer.is_of(self, graph: Graph) -> Bool {
  is_problem(graph, @start)
    and @reduced.is_record_of(graph, @start)
    and @worklist.is_waiting.size == graph.size()
}

spec fn Reducer.is_at(self, graph: Graph, node: Size) -> Bool {
  node < graph.size()
    and node < @reduced.weights.size
    and @reduced.weights[node] > 0
    and @around == live_neighbors(graph, @reduced.weights, node)
}

fn Reducer.new(graph: Graph, take weights: List<Weight>, waiting: [Size]) -> Reducer {
  proved require is_problem(graph, weights) and every node in waiting { node < graph.size() }
  claim result.is_of(graph) and result.start == old weights

  var worklist = Worklist.new(graph)
  for node in reverse waiting { worklist.add(graph, node) }
  Reducer {
    start: proof_only(old weights),
    reduced: Reduced { weights, reductions: [], gain: 0 },
    worklist,
  }
}

// Examines the waiting nodes until none is left or the steps reach `cutoff`. But if they've reached
// `pause` once a node has been examined, it stops there and returns true.
fn Reducer.apply_rules(
  edit self,
  graph: Graph,
  pause: Int,
  cutoff: Int,
  edit meter: Meter,
) -> Bool {
  proved require @is_of(graph)
  claim @is_of(graph) and @start == old @start and meter.is_later_than(old meter)

  var is_paused = false
  while not is_paused
      and meter.steps < cutoff
      and @worklist.next(graph, edit meter.steps) is some(node) {
    decreases cutoff - meter.steps

    if @reduced.weights[node] == 0 { continue }

    // With a count of its own, `stet add` can see that this loop's steps only rise.
    var examination = Meter.unlimited().with_cutoff(cutoff - meter.steps)
    @examine(graph, node, edit examination)
    spend(edit meter.steps, examination.steps)
    is_paused = meter.steps >= pause
  }

  is_paused
}

// Folds a live node if it can, and otherwise drops a neighbor that it dominates, if there's one.
fn Reducer.examine(edit self, graph: Graph, node: Size, edit meter: Meter) {
  proved require @is_of(graph) and node < graph.size() and @reduced.weights[node] > 0
  claim @is_of(graph) and @start == old @start and meter.is_later_than(old meter)

  @look_around(graph, node, edit meter.steps)
  rule = folding_rule(@reduced.weights, node, @around)
  if rule != :clique {
    @fold(graph, rule, node)
  } else if all_conflict(graph, @around, edit meter.steps) {
    @fold_clique(graph, node, edit meter)
  } else if find_dominated(graph, @reduced.weights, node, @around, edit meter) is some(loser) {
    @drop(graph, loser, node)
  }
}

// Folds a node whose neighbors all conflict. In a large clique, a heavier one may go in its place.
fn Reducer.fold_clique(edit self, graph: Graph, node: Size, edit meter: Meter) {
  proved require @is_of(graph) and @is_at(graph, node) and is_clique(graph, @around)
  proved require @around.size > 1 and sum_at(@reduced.weights, @around) > @reduced.weights[node]
  claim @is_of(graph) and @start == old @start and meter.is_later_than(old meter)

  if @around.size < large_clique {
    @fold(graph, :clique, node)
  } else {
    heaviest = heaviest_enclosed(graph, @reduced.weights, node, @around, edit meter)
    @look_and_fold(graph, heaviest, edit meter.steps)
  }
}

// Folds each loose node whose later neighbors are gone. Taking such nodes from the worklist would
// examine everything within two conflicts of each fold, and a long run of folds takes many passes.
fn Reducer.peel(edit self, graph: Graph, edit steps: Size) {
  proved require @is_of(graph)
  claim @is_of(graph) and @start == old @start and steps >= old steps

  peeling = Peeling.new(graph, @reduced.weights, edit steps)
  for node in reverse peeling.order {
    if @reduced.weights[node] > 0 and peeling.can_peel(graph, @reduced.weights, node, edit steps) {
      @look_and_fold(graph, node, edit steps)
    }
  }
}

// Folds a node whose live neighbors are known to conflict with each other.
fn Reducer.look_and_fold(edit self, graph: Graph, node: Size, edit steps: Size) {
  proved require @is_of(graph) and node < graph.size() and @reduced.weights[node] > 0
  proved require is_clique(graph, live_neighbors(graph, @reduced.weights, node))
  claim @is_of(graph) and @start == old @start and steps >= old steps

  @look_around(graph, node, edit steps)
  @fold(graph, folding_rule(@reduced.weights, node, @around), node)
}

fn Reducer.look_around(edit self, graph: Graph, node: Size, edit steps: Size) {
  proved require @reduced.weights.size == graph.size() and node < graph.size()

  find_live_neighbors(graph, @reduced.weights, node, edit @around)
  spend(edit steps, graph.degree(node))
}

// Folds a node into its live neighbors, and wakes them.
fn Reducer.fold(edit self, graph: Graph, rule: Rule, node: Size) {
  proved require @is_of(graph) and @is_at(graph, node)
  proved require fits(graph, @reduced.weights, Reduction {
    rule,
    node,
    gain: @reduced.weights[node],
  })

  claim @is_of(graph) and @start == old @start

  spec before = @reduced.weights
  @reduced.fold(rule, node, @around)
  prove @reduced.weights == applied(graph, before, Reduction { rule, node, gain: before[node] })
  for neighbor in @around { @worklist.add_lightened(graph, neighbor) }
}

// Drops a node that `winner` dominates, and wakes its neighbors.
fn Reducer.drop(edit self, graph: Graph, node: Size, winner: Size) {
  proved require @is_of(graph)
    and node < graph.size()
    and can_replace(graph, @reduced.weights, winner, node)
  claim @is_of(graph) and @start == old @start

  reduction = Reduction { rule: :dominated(winner), node, gain: 0 }
  @reduced.weights[node] = 0
  @reduced.reductions.push(reduction)
  @worklist.add_lightened(graph, node)
}

// Settles every node that outweighs its neighbors or dangles, which `reduce` may have had no passes
// left for. This needs no limit: a node's neighbors are only visited when its weight has fallen,
// and between two such visits a node of at least half its degree has gone. So m edges take at most
// about m * sqrt(m) steps, and usually a pass or two.
pub fn Reduced.settle_easy_nodes(
  edit self,
  graph: Graph,
  start: ProofOnly<List<Weight>>,
  edit steps: Size,
) {
  proved require is_problem(graph, start) and @is_record_of(graph, start)
  claim @is_record_of(graph, start) and has_no_easy_node(graph, @weights)

  var tally = Tally.new(graph, @weights), worklist = Worklist.new(graph), around = List<Size>()
  for node in 0..graph.size() {
    invariant worklist.is_waiting.size == graph.size()
      and every i in 0..node { worklist.is_waiting[i] or not tally.finds_easy(i) }

    if tally.finds_easy(node) { worklist.add(graph, node) }
  }

  while worklist.pop() is some(node) {
    invariant @is_record_of(graph, start)
      and tally.is_of(graph)
      and worklist.is_waiting.size == graph.size()
    invariant every i in 0..graph.size() { @weights[i] <= tally.weights[i] }
    invariant every i in 0..graph.size() {
      worklist.is_waiting[i] or (@weights[i] == tally.weights[i] and not tally.finds_easy(i))
    }

    decreases Size.largest() - steps

    spec work_left = (@weights.sum(), tally.weights.sum(), worklist.length())
    spend(edit steps, 1)
    if @weights[node] < tally.weights[node] {
      tally.lower(graph, node, @weights[node])
      worklist.add_all(graph, graph.neighbors(node))
      spend(edit steps, graph.degree(node))
    }

    if tally.finds_easy(node) {
      proof reading_a_tally(graph, tally, @weights, node)
      find_live_neighbors(graph, @weights, node, edit around)
      spend(edit steps, graph.degree(node))
      spec before = self
      rule = folding_rule(@weights, node, around)
      @fold(rule, node, around)
      prove @weights
        == applied(graph, before.weights, Reduction { rule, node, gain: before.weights[node] })
      worklist.add(graph, node)
      worklist.add_all(graph, around)
    }

    // `pop` lowers the work that's left, and the rest of the body doesn't raise it. That's why the
    // loop ends, but `stet add` can only follow the simpler reason above.
    prove (@weights.sum(), tally.weights.sum(), worklist.length()) <= work_left
  }

  prove every node in 0..graph.size() { not is_easy(graph, @weights, node) } by {
    reading_a_tally(graph, tally, @weights, node)
  }
}

// Extends a selection from what the reductions left to one from the whole graph, which weighs
// their gain more.
pub fn undo(graph: Graph, reductions: [Reduction], take chosen: List<Size>) -> List<Size> {
  proved require every node in chosen { node < graph.size() }
  proved require every reduction in reductions { reduction.node < graph.size() }
  claim every weights: List<Weight> {
    if is_true_record(graph, weights, reductions)
        and is_live_selection(graph, replayed(graph, weights, reductions), old chosen) {
      is_live_selection(graph, weights, result)
        and sum_at(weights, result)
          >= gains(reductions) + sum_at(replayed(graph, weights, reductions), old chosen)
    }
  } by {
    a_selection_fits(graph, replayed(graph, weights, reductions), old chosen)
    undoing_restores_gains(graph, weights, reductions, old chosen)
    more_positions(weights, undone(graph, reductions, old chosen), result)
  }

  for left, reduction in reverse reductions {
    invariant undone(graph, reductions[..left], fitted(graph, chosen))
      == undone(graph, reductions, fitted(graph, old chosen))

    if reduction.gain > 0 { chosen.push(reduction.node) }
  }

  first_fit(graph, chosen)
}

fn find_live_neighbors(graph: Graph, weights: [Weight], node: Size, edit around: List<Size>) {
  proved require weights.size == graph.size() and node < graph.size()
  claim around == live_neighbors(graph, weights, node)

  around.clear()
  for neighbor in graph.neighbors(node) {
    if weights[neighbor] > 0 { around.push(neighbor) }
  }
}

// Returns the one rule that could fold a node into `around`, its live neighbors. If that's
// `:clique`, it only fits if they all conflict.
fn folding_rule(weights: [Weight], node: Size, around: [Size]) -> Rule {
  proved require weights.sum() <= Int.max_value() and node < weights.size
  proved require is_ascending(around) and every other in around { other < weights.size }

  if weight_of(weights, around) <= weights[node] { return :outweighs }
  if around.size == 1 { :dangling } else { :clique }
}

fn all_conflict(graph: Graph, nodes: [Size], edit steps: Size) -> Bool {
  proved require every node in nodes { node < graph.size() }
  claim steps >= old steps
  claim if result { 2 * (steps - old steps) == nodes.size * (nodes.size - 1) }
  claim if result { is_clique(graph, nodes) }

  for i, node in nodes {
    invariant 2 * (steps - old steps) == i * (i - 1)

    for j, earlier in nodes[..i] {
      invariant every other in nodes[..j] { graph.has_edge(node, other) }

      spend(edit steps, 1)
      if not graph.are_neighbors(node, earlier) { return false }
    }
  }

  true
}

// A node and its live neighbors, `around`, make a clique. This returns the heaviest of them that
// has no live neighbor outside it. Folding that one removes all the lighter ones at once.
fn heaviest_enclosed(
  graph: Graph,
  weights: [Weight],
  node: Size,
  around: [Size],
  edit meter: Meter,
) -> Size {
  proved require are_live_neighbors(graph, weights, node, around) and weights[node] > 0
  proved require is_clique(graph, around)
  claim meter.is_later_than(old meter)
  claim result < weights.size and weights[result] > 0
  claim is_clique(graph, live_neighbors(graph, weights, result))

  // A hub would take longer to look over than the clique's pairs did.
  var heavier = around.filter(
    other => weights[other] > weights[node] and graph.degree(other) <= 2 * graph.degree(node)
  )
  heavier.sort_by_int(other => -weights[other])
  for member in heavier {
    if meter.is_cut_off() { break }
    outsider = graph.neighbors(member).find_where(
      other => weights[other] > 0 and other != node and not graph.are_neighbors(node, other)
    )
    spend(edit meter.steps, outsider else graph.degree(member))
    if outsider is none { return member }
  }

  node
}

fn find_dominated(
  graph: Graph,
  weights: [Weight],
  node: Size,
  around: [Size],
  edit meter: Meter,
) -> Size? {
  proved require are_live_neighbors(graph, weights, node, around)
  claim meter.is_later_than(old meter)
  claim if result is some(rival) {
    around.has(rival) and weight_beside(graph, weights, around, rival) <= weights[node]
  }

  for neighbor in around {
    if meter.is_cut_off() { break }
    if dominates(graph, weights, node, around, neighbor, edit meter.steps) { return neighbor }
  }

  none
}

// A selection that has `rival` has none of the rival's neighbors. So `node` can replace it if it
// weighs as much as the rival and the rest of `around` together.
fn dominates(
  graph: Graph,
  weights: [Weight],
  node: Size,
  around: [Size],
  rival: Size,
  edit steps: Size,
) -> Bool {
  proved require are_live_neighbors(graph, weights, node, around) and rival < weights.size
  claim steps >= old steps
  claim if result { steps - old steps == around.size }
  claim if result {
    weight_beside(graph, weights, around, rival) <= weights[node]
  }

  var spare = weights[node] - weights[rival]
  for seen, other in around {
    invariant spare
        + weight_beside(graph, weights, around[..seen], rival)
        + (if around[..seen].has(rival) { 0 } else { weights[rival] })
      <= weights[node]

    if spare < 0 { return false }
    spend(edit steps, 1)
    if other != rival and not graph.are_neighbors(rival, other) { spare -= weights[other] }
  }

  spare >= 0
}

fn Reduced.fold(edit self, rule: Rule, node: Size, around: [Size]) {
  proved require is_ascending(around) and every other in around { other < @weights.size }
  proved require node < @weights.size and 0 <= @gain <= Int.max_value() - @weights.sum()
  spec node_weight = old @weights[node]
  claim @reductions == old @reductions + [Reduction { rule, node, gain: node_weight }]
  claim @gain == old @gain + node_weight and @weights.sum() <= (old @weights).sum() - node_weight
  claim @weights.size == old @weights.size and every i, weight in old @weights {
    @weights[i]
      == if i == node { 0 } else if around.has(i) { max(weight - node_weight, 0) } else { weight }
  }

  gain = @weights[node]
  @weights[node] = 0
  lighten(edit @weights, around, gain)
  @gain += gain
  @reductions.push(Reduction { rule, node, gain })
}
