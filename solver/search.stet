// Branch and bound. Each branch is reduced and split again, and can be cut short at any point,
// since a piece always holds a selection and a bound that are sound.
import ./best { best, branching, no_list_beats_best }
import ./cover { cover_bound }
import ./graph { Graph }
import ./meter { Meter }
import ./middle { remoteness, remoteness_passes }
import ./pieces { Piece, adding_a_piece, are_apart, are_pieces_of, split }
import ./record { a_true_record_keeps_best, gains, is_true_record, replayed }
import ./reduce { Reduced, Reduction, reduce, undo }
import ./room {
  Depth, in_a_piece, is_roomy, live_count, max_nesting, one_level_down, without_a_node,
}
import ./selection { Weight, is_live_selection, is_problem, live_nodes, weight_of }
import ./sums { compare_except, raising_items, sum_at }

// What's known of a piece: the best selection so far, its weight, and a bound on all the others.
pub type Progress {
  pub readonly piece: Piece,
  pub readonly chosen: List<Size> = [],
  pub readonly weight: Int = 0,
  pub readonly bound: Int,
  // The steps that it has been annealed for.
  pub annealing_steps: Size = 0,
}
  claim is_problem(@piece.graph, @piece.weights)
  claim 0 <= @weight <= @bound <= @piece.weights.sum()
  claim @piece.weights.size > 0 and every weight in @piece.weights { weight > 0 }
  claim is_live_selection(@piece.graph, @piece.weights, @chosen)
  claim @weight == sum_at(@piece.weights, @chosen)
  claim @piece.best_total() <= @bound

pub spec fn pieces_of(parts: [Progress]) -> [Piece] { parts.map(part => part.piece) }

pub spec fn sum_of_bests(parts: [Progress]) -> Int {
  pieces_of(parts).sum(piece => piece.best_total())
}

pub spec fn entries_of(parts: [Progress]) -> Int {
  pieces_of(parts).sum(piece => piece.graph.entry_count)
}

pub spec fn sum_of_bounds(parts: [Progress]) -> Int { parts.sum(part => part.bound) }

pub spec fn sum_of_weights(parts: [Progress]) -> Int { parts.sum(part => part.weight) }

// What holds of each part holds of their sums.
pub proof fn parts_add_up(parts: [Progress]) {
  decreases parts.size
  claim 0 <= sum_of_weights(parts) <= sum_of_bounds(parts)
  claim sum_of_bests(parts)
    <= sum_of_bounds(parts)
    <= pieces_of(parts).sum(piece => piece.weights.sum())
  claim if parts.count(part => not part.is_solved()) == 0 {
    sum_of_weights(parts) == sum_of_bounds(parts)
  }

  claim entries_of(parts) == parts.sum(part => part.piece.graph.entry_count)

  if parts.last() is some(last) {
    earlier = parts[..parts.size - 1]
    parts_add_up(earlier)
  }
}

proof fn leaves_room_for(parts: [Progress], at: Int) {
  require 0 <= at < parts.size
  claim 0 <= sum_of_weights(parts[..at]) <= sum_of_bounds(parts) - parts[at].bound
}

// A problem that has been reduced, and then split into pieces. `weights` are those it began with.
pub data Breakdown {
  weights: ProofOnly<List<Weight>>,
  reductions: List<Reduction>,
  gain: Int,
  parts: List<Progress>,
}

// Whether the pieces are just what the reductions leave.
pub spec fn Breakdown.is_of(self, graph: Graph) -> Bool {
  is_problem(graph, @weights)
    and 0 <= @gain <= @weights.sum() - pieces_of(@parts).sum(piece => piece.weights.sum())
    and entries_of(@parts) <= graph.entry_count
    and is_true_record(graph, @weights, @reductions)
    and @gain == gains(@reductions)
    and are_pieces_of(graph, replayed(graph, @weights, @reductions), pieces_of(@parts))
    and best(graph, @weights) <= @gain + sum_of_bests(@parts)
}

pub spec fn are_roomy(parts: [Progress], depth: Int, room: Int) -> Bool {
  every piece in pieces_of(parts) { is_roomy(piece.graph, piece.graph.size(), depth, room) }
}

pub proof fn pieces_need_less(graph: Graph, breakdown: Breakdown, depth: Int, room: Int) {
  require breakdown.is_of(graph)
  claim if is_roomy(graph, live_count(breakdown.weights), depth, room) {
    are_roomy(breakdown.parts, depth, room)
  }

  prove every piece in pieces_of(breakdown.parts) {
    if is_roomy(graph, live_count(breakdown.weights), depth, room) {
      is_roomy(piece.graph, piece.graph.size(), depth, room)
    }
  } by {
    in_a_piece(graph, breakdown.weights, piece, depth, room)
  }
}

// `chosen` is none if the search found nothing that it was asked for.
type Outcome { chosen: List<Size>?, bound: Int }

// Splits what the reductions left of `weights`, and bounds each piece.
pub fn break_down(
  graph: Graph,
  weights: ProofOnly<List<Weight>>,
  take reduced: Reduced,
  edit meter: Meter,
) -> Breakdown {
  proved require is_problem(graph, weights) and reduced.is_record_of(graph, weights)
  claim result.weights == weights
    and result.is_of(graph)
    and result.reductions == old reduced.reductions
  claim meter.is_later_than(old meter)

  proof a_true_record_keeps_best(graph, weights, reduced.reductions)
  var parts = List<Progress>()
  pieces = split(graph, reduced.weights, edit meter.steps)
  spec all_pieces = pieces
  for done, piece in take pieces {
    invariant pieces_of(parts) == all_pieces[..done]

    prove piece.weights.sum() <= all_pieces.sum(each => each.weights.sum())
    bound = cover_bound(piece.graph, piece.weights, edit meter)
    parts.push(Progress { bound, piece })
  }

  Breakdown { weights, reductions: reduced.reductions, gain: reduced.gain, parts }
}

pub fn Breakdown.bound(self) -> Int {
  proved require 0 <= @gain <= Int.max_value() - pieces_of(@parts).sum(piece => piece.weights.sum())
  claim result == @gain + sum_of_bounds(@parts)
  claim result >= @gain + sum_of_bests(@parts)

  proof parts_add_up(@parts)
  var bound = @gain
  for done, part in @parts {
    invariant bound == @gain + sum_of_bounds(@parts[..done])

    bound += part.bound
  }

  bound
}

// Joins the pieces' selections, and undoes the reductions.
pub fn Breakdown.selection(self, graph: Graph) -> List<Size> {
  proved require @is_of(graph)
  claim is_live_selection(graph, @weights, result)
  claim sum_at(@weights, result) >= @gain + sum_of_weights(@parts)

  spec left = replayed(graph, @weights, @reductions)
  var chosen = List<Size>()
  for done, part in @parts {
    invariant sum_at(left, chosen) == sum_of_weights(@parts[..done])
    invariant every later in done..@parts.size {
      are_apart(graph, chosen, @parts[later].piece.nodes)
    }

    prove pieces_of(@parts)[done] == part.piece
    spec earlier = chosen
    for count, node in part.chosen {
      invariant chosen == earlier + part.piece.in_whole(part.chosen[..count])

      chosen.push(part.piece.nodes[node])
    }

    proof adding_a_piece(graph, left, earlier, part.piece, part.chosen)
  }

  undo(graph, @reductions, chosen)
}

pub fn Progress.is_solved(self) -> Bool { @weight == @bound }

// Keeps a conflict-free selection of the piece's nodes, if it's the best so far.
pub fn Progress.offer(edit self, take chosen: List<Size>) {
  proved require is_live_selection(@piece.graph, @piece.weights, chosen)
  claim @piece == old @piece and @bound == old @bound and @annealing_steps == old @annealing_steps
  claim @weight == max(old @weight, sum_at(@piece.weights, old chosen))

  weight = weight_of(@piece.weights, chosen)
  proof no_list_beats_best(@piece.graph, @piece.weights, chosen)
  if weight > @weight {
    @chosen = chosen
    @weight = weight
  }
}

// Looks for a selection that beats both `floor` and the best so far. Unless the meter runs out, the
// bound ends up no higher than the greater of `floor` and the best weight.
pub fn Progress.branch(edit self, floor: Int, depth: Depth, edit meter: Meter) {
  decreases 2 * (max_nesting - depth)
  claim identical(@piece, old @piece) and @bound <= old @bound and @weight >= old @weight
  claim @annealing_steps == old @annealing_steps
  spec has_room = is_roomy(old @piece.graph, (old @piece.graph).size(), depth, old meter.room)
  claim meter.is_later_than(old meter)
  claim if has_room and meter.has_steps() { @bound <= max(floor, @weight) }
  claim if not (old meter).has_steps() { meter == old meter }

  proof one_level_down(@piece.graph, @piece.graph.size(), depth, meter.room)
  if @bound <= max(floor, @weight) or depth == max_nesting or not meter.enter(@piece.graph) {
    return
  }

  spec entered = meter

  // Each pivot is first kept, and then dropped for the branches that follow.
  var rest = copy @piece.weights, bound = 0
  nodes = pivots(@piece, edit meter)
  for done, node in nodes {
    invariant done == 0 or rest.get(nodes[0]) == 0
    invariant if has_room and meter.has_steps() { bound <= max(floor, @weight) }
    invariant @piece.best_total() <= max(bound, best(@piece.graph, rest))
    invariant @piece == old @piece and meter.is_later_than(entered)
    invariant rest.size == @piece.weights.size
      and every i in 0..rest.size { rest[i] <= @piece.weights[i] }

    if not meter.has_steps() { break }
    weight = rest[node]

    kept_weights = after_keeping(@piece.graph, rest, node)
    proof branching(@piece.graph, rest, kept_weights, rest.with_item_at(node, 0), node)

    proof compare_except(kept_weights, rest, node)

    proof without_a_node(@piece.graph, kept_weights, node, depth + 1, meter.room)
    spec kept_from = kept_weights
    kept = search(@piece.graph, kept_weights, max(floor, @weight) - weight, depth + 1, edit meter)
    if kept.chosen is some(others) {
      proof raising_items(kept_from, @piece.weights, others, node)
      @offer(others + [node])
    }

    bound = max(bound, weight + kept.bound)
    rest[node] = 0
  }

  if meter.has_steps() {
    proof without_a_node(@piece.graph, rest, nodes[0], depth + 1, meter.room)
    spec dropped_from = rest
    dropped = search(@piece.graph, rest, max(floor, @weight), depth + 1, edit meter)
    if dropped.chosen is some(others) {
      proof raising_items(dropped_from, @piece.weights, others, 0)
      @offer(others)
    }

    proof no_list_beats_best(@piece.graph, @piece.weights, @chosen)
    @bound = min(@bound, max(bound, dropped.bound))
  }

  meter.leave(@piece.graph)
}

// Looks for a selection that weighs more than `floor`.
fn search(
  graph: Graph,
  take weights: List<Weight>,
  floor: Int,
  depth: Depth,
  edit meter: Meter,
) -> Outcome {
  decreases 2 * (max_nesting - depth) + 1
  proved require is_problem(graph, weights) and weights.sum() - floor <= Int.max_value()
  claim 0 <= result.bound <= (old weights).sum()
  claim best(graph, old weights) <= result.bound
  claim if result.chosen is some(chosen) { is_live_selection(graph, old weights, chosen) }
  claim meter.is_later_than(old meter)

  // Unless the meter runs out, it finds the best selection or shows that none beats the floor.
  spec has_room = is_roomy(graph, live_count(old weights), depth, old meter.room)
  claim if has_room and meter.has_steps() and result.bound > floor {
    result.chosen is some(chosen) and result.bound <= sum_at(old weights, chosen)
  }

  // Many branches can be cut before the work of reducing and splitting them.
  quick_bound = cover_bound(graph, weights, edit meter)
  if quick_bound <= floor { return Outcome { chosen: none, bound: quick_bound } }

  reduced = reduce(graph, weights, edit meter)
  if meter.is_cut_off() { return Outcome { chosen: none, bound: quick_bound } }

  var breakdown = break_down(graph, proof_only(old weights), reduced, edit meter)
  var bound = breakdown.bound(), weight = breakdown.gain
  spec start = breakdown
  proof pieces_need_less(graph, breakdown, depth, meter.room)
  proof parts_add_up(breakdown.parts)
  for done, edit part in breakdown.parts {
    invariant weight == breakdown.gain + sum_of_weights(breakdown.parts[..done])
    invariant bound <= (old weights).sum()
    invariant bound == breakdown.gain + sum_of_bounds(breakdown.parts)
    invariant pieces_of(breakdown.parts) == pieces_of(start.parts)
    invariant meter.is_later_than(old meter)
    invariant if has_room and meter.has_steps() and bound > floor {
      sum_of_weights(breakdown.parts[..done]) == sum_of_bounds(breakdown.parts[..done])
    }

    prove part.piece == pieces_of(start.parts)[done]
    proof leaves_room_for(breakdown.parts, done)

    // This piece has to make up whatever the others can't, even at their best.
    others = bound - part.bound
    part.branch(floor - others, depth, edit meter)
    bound = others + part.bound
    weight += part.weight
  }

  proof parts_add_up(breakdown.parts)
  Outcome { chosen: if weight > floor { breakdown.selection(graph) } else { none }, bound }
}

// Returns the nodes to branch on: heavy ones with many neighbors, since they do most to the bound.
// A dense piece gets several, as dropping just one would leave a copy that's hardly any smaller.
fn pivots(piece: Piece, edit meter: Meter) -> List<Size> {
  proved require piece.weights.size > 0
  proved require every weight in piece.weights { weight > 0 }
  claim result.size > 0 and every node in result { node < piece.weights.size }
  claim meter.is_later_than(old meter)

  var nodes = live_nodes(piece.weights)
  nodes.sort_by(node => -pull(piece, node))

  // A tie goes to the node nearest the middle, which may cut a long piece in two. Working from one
  // end would take exponential time. A plain ring is no better cut in one place than another.
  if nodes.size > 1
      and pull(piece, nodes[0]) == pull(piece, nodes[1])
      and piece.graph.entry_count > 3 * nodes.size
      and meter.allows_passes(remoteness_passes, piece.graph)
      and remoteness(piece.graph, edit meter.steps) is some(distances) {
    nodes.sort_by(node => (-pull(piece, node), distances[node]))
  }

  nodes.truncate(1 + piece.graph.entry_count / piece.graph.size() / 16)
  nodes
}

fn pull(piece: Piece, node: Size) -> F64 {
  proved require node < piece.weights.size

  F64(piece.weights[node]) * F64(piece.graph.degree(node))
}

// Returns the weights that are left once a node is kept, which removes it and its neighbors.
fn after_keeping(graph: Graph, weights: [Weight], node: Size) -> List<Weight> {
  proved require weights.size == graph.size() and node < graph.size()
  claim result.size == weights.size
  claim every i in 0..weights.size {
    result[i] == if i == node or graph.has_edge(node, i) { 0 } else { weights[i] }
  }

  var left = copy weights
  left[node] = 0
  for neighbor in graph.neighbors(node) { left[neighbor] = 0 }
  left
}
