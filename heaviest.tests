import random
import ./test/support/model { Lists, Numbering, Problem }
import ./test/support/problems {
  beside, crowd, joined_rings, mixed_problem, path, random_bookings, random_lists, random_problem,
  ring, small_problem, with_random_previous,
}

// Solves a problem, and checks the rules that don't need its best total.
fn checked(
  problem: Problem,
  budget: Budget = Budget {},
  lists: Lists = Lists {},
  least_gain: Int = 0,
) -> Answer {
  answer = solve(
    problem.weights, problem.conflicts, budget, lists.required, lists.forbidden, lists.previous,
    least_gain,
  )
  expect answer.chosen.is_sorted() and problem.is_conflict_free(answer.chosen)
  expect answer.weight == problem.total(answer.chosen) and answer.weight <= answer.upper_bound
  for node, weight in problem.weights {
    if lists.required.has(node) {
      expect answer.chosen.has(node)
    } else if weight <= 0 or lists.forbidden.has(node) {
      expect not answer.chosen.has(node)
    } else {
      expect not problem.is_conflict_free(answer.chosen + [node])
    }
  }

  if lists.previous.is_empty() {
    expect answer.carried_over.is_empty() and answer.changes.is_empty()
  } else {
    check_changes(problem, lists, least_gain, answer)
  }

  answer
}

fn check_changes(problem: Problem, lists: Lists, least_gain: Int, answer: Answer) {
  carried = problem.carried_over(lists)
  expect answer.carried_over == carried and problem.moves_only_for_gain(carried, answer.chosen)
  expect answer.weight >= problem.total(carried)
  expect answer.changes.all(change => change.dropped.is_empty() or change.gain >= least_gain)
  if least_gain <= 1 {
    for node in problem.nodes().filter(node => problem.is_open(node, lists)) {
      others = carried.filter(other => other != node and not problem.do_conflict(node, other))
      expect answer.weight >= problem.total(others + [node])
    }
  }

  expect answer.changes == problem.moved_groups(carried, answer.chosen).map(group => {
    added = group.filter(node => answer.chosen.has(node))
    dropped = group.filter(node => carried.has(node))
    Change { added, dropped, gain: problem.total(added) - problem.total(dropped) }
  })
}

test "two light nodes can beat the heavy one between them" {
  answer = solve([4, 6, 4], [(0, 1), (1, 2)])
  expect answer.chosen == [0, 2] and answer.weight == 8 and answer.is_optimal()
  expect answer.reductions.map(reduction => reduction.rule) == [:dangling, :outweighs]
}

test "no nodes give an empty answer, which is optimal" {
  answer = solve([], [])
  expect answer.chosen.is_empty() and answer.weight == 0 and answer.is_optimal()
}

test "a node of no positive weight is dropped" {
  answer = solve([0, Int.min_value(), 1], [(1, 2)])
  expect answer.chosen == [2] and answer.is_optimal()
  expect answer.reductions.map(reduction => reduction.rule) == [:worthless, :worthless, :outweighs]
}

test "bad input is refused" {
  expect solve([1, 1], [(0, 1), each((0, 2), (2, 0), (-1, 0), (0, -1))]) fails :unknown_node(1)
  expect solve([1, 1], [(1, 1)]) fails :self_conflict(0)
  expect solve([Int.max_value(), -5, 1], []) fails :too_heavy
}

test "a refusal's message names the conflict, or the sum that doesn't fit" {
  expect refusal([1, 1], [(0, 1), (0, 2)]) == "conflict 1 names a node that has no weight"
  expect refusal([1, 1], [(1, 1)]) == "conflict 0 is between a node and itself"
  expect refusal([Int.max_value(), 1], [])
    == "the positive weights add up to more than an Int can hold, or the required negative ones to less"
}

fn refusal(weights: [Int], conflicts: [(Int, Int)]) -> Text? {
  _ = solve(weights, conflicts) catch error { return "{error}" }
  none
}

test "weights may add up to the largest Int" {
  var problem = random_problem(each(0..10), 16, 0.3, Int.max_value() / 32, Int.max_value() / 16)
  problem.weights[0] += Int.max_value() - problem.weights.sum()
  answer = checked(problem)
  expect answer.weight == problem.best_total() and answer.is_optimal()

  share = Int.max_value() / 5
  expect solve(List.filled(5, share), ring(5)).upper_bound == 2 * share
}

test "the best selection isn't called optimal until the bound meets it" {
  weights = [1, 1, 1, 1, 1]
  unproved = solve(weights, ring(5), each(Budget { steps: 0 }, Budget { bytes: 0 }))
  expect unproved.weight == 2 and unproved.upper_bound == 3 and not unproved.is_optimal()
  expect solve(weights, ring(5)).is_optimal()
}

test "with enough budget, it finds the best total" (seed: Int) {
  problem = small_problem(seed)
  answer = checked(problem)
  expect answer.weight == problem.best_total() and answer.is_optimal()
}

test "it finds the best total where reductions leave most of the graph" {
  problem = random_problem(each(0..4), 24, each(0.2, 0.4, 0.8), each(1, 20), 20)
  answer = checked(problem)
  expect answer.weight == problem.best_total() and answer.is_optimal()
}

test "on any budget, the best total is between the weight and the bound" (
  seed: Int,
  steps: u8,
  bytes: u16,
) {
  problem = mixed_problem(seed)
  answer = checked(problem, Budget { steps: 4 * Int(steps), bytes })
  expect answer.weight <= problem.best_total() <= answer.upper_bound
}

test "the order, direction and repetition of conflicts make no difference" (seed: Int) {
  problem = small_problem(seed)
  turned = problem.conflicts.reversed().map(((a, b)) => (b, a))
  expect solve(problem.weights, turned + problem.conflicts)
    == solve(problem.weights, problem.conflicts)
}

test "each listed reduction keeps the best total" (seed: Int) {
  var rest = small_problem(seed), gain = 0
  best = rest.best_total()
  for reduction in solve(rest.weights, rest.conflicts).reductions {
    rest.settle(reduction.node, reduction.gain)
    gain += reduction.gain
    expect gain + rest.best_total() == best
  }
}

// Every reduction that could be made next, by the table in README.md.
fn possible_reductions(problem: Problem) -> List<Reduction> {
  var found = List<Reduction>()
  for node, weight in problem.weights {
    if weight <= 0 { continue }
    rivals = problem.rivals(node)
    if weight >= problem.total(rivals) {
      found.push(Reduction { rule: :outweighs, node, gain: weight })
    } else if rivals.size == 1 {
      found.push(Reduction { rule: :dangling, node, gain: weight })
    } else if rivals.all(a => rivals.all(b => a == b or problem.do_conflict(a, b))) {
      found.push(Reduction { rule: :clique, node, gain: weight })
    }

    for winner in rivals {
      displaced = problem.rivals(winner).filter(other => not problem.do_conflict(node, other))
      if problem.total(displaced) <= problem.weights[winner] {
        found.push(Reduction { rule: :dominated(winner), node, gain: 0 })
      }
    }
  }

  found
}

fn check_reductions(problem: Problem, reductions: [Reduction]) {
  var rest = copy problem, listed = 0
  for node, weight in problem.weights {
    if weight > 0 { continue }
    expect reductions[listed] == Reduction { rule: :worthless, node, gain: 0 }
    listed += 1
  }

  for reduction in reductions[listed..] {
    expect possible_reductions(rest).has(reduction)
    rest.settle(reduction.node, reduction.gain)
  }

  expect possible_reductions(rest).is_empty()
}

test "each listed reduction fits its rule, and none fits what they leave" (seed: Int) {
  problem = mixed_problem(seed)
  check_reductions(problem, solve(problem.weights, problem.conflicts).reductions)
}

test "a long list of reductions is whole, on any budget" {
  problem = random_problem(each(0..3), 60, 0.04, -2, 20)
  answer = solve(problem.weights, problem.conflicts, each(Budget { steps: 0 }, Budget {}))
  expect answer.reductions.count(reduction => reduction.rule != :worthless) >= 10
  check_reductions(problem, answer.reductions)
}

test "a fold into a clique of any size is listed as one" {
  clique = random_problem(0, each(3..8), 1.0, 5, 5)
  expect solve(clique.weights, clique.conflicts).reductions
    == [Reduction { rule: :clique, node: 0, gain: 5 }]
}

test "a node that outweighs its neighbors is settled, however dense the rest is" {
  // Node 200 leaves only nodes 0, 198 and 199.
  var problem = crowd(200)
  problem.weights.push(1970)
  for node in 1..198 { problem.conflicts.push((200, node)) }

  answer = solve(problem.weights, problem.conflicts, Budget { steps: 0 })
  expect answer.chosen == [198, 199, 200] and answer.is_optimal()
  expect answer.reductions[0] == Reduction { rule: :outweighs, node: 200, gain: 1970 }
}

test "a dangling node is folded away, however dense the rest is" {
  // All but one of node 200's neighbors are worthless.
  var problem = crowd(200)
  problem.weights.extend([3] + List.filled(200, 0))
  problem.conflicts.extend([(200, 0)] + List.filled_by(200, i => (200, 201 + i)))

  answer = solve(problem.weights, problem.conflicts, Budget { steps: 0 })
  expect answer.reductions.has(Reduction { rule: :dangling, node: 200, gain: 3 })
}

test "reductions alone settle any bookings of one room, however they're numbered" (
  seed: Int,
  numbering: Numbering,
) {
  (bookings, best) = random_bookings(seed)
  problem = bookings.numbered(numbering, seed)
  answer = solve(problem.weights, problem.conflicts, Budget { steps: 0 })
  expect answer.reductions.sum(reduction => reduction.gain) == best
  expect answer.weight == best and answer.is_optimal() and problem.is_conflict_free(answer.chosen)
}

test "forbidden nodes have no say in how bookings are reduced" {
  (problem, _) = random_bookings(each(-2, 1))
  size = problem.weights.size
  forbidden = List.filled_by(20_000, i => size + i)
  more = problem.weights + List.filled(forbidden.size, 1)
  expect solve(more, problem.conflicts, forbidden: forbidden)
    == solve(problem.weights, problem.conflicts)
}

test "a long piece that's full of ties is soon finished, however it's numbered" (
  seed: Int,
  numbering: Numbering,
) {
  (rings, best) = joined_rings(seed)
  problem = rings.numbered(numbering, seed)
  answer = solve(problem.weights, problem.conflicts, Budget { steps: 1_000_000 })
  expect answer.weight == best and answer.is_optimal() and problem.is_conflict_free(answer.chosen)
}

test "the search stops soon after its budget is spent" {
  problem = random_problem(1, 100, 0.1, 50, 100)
  steps = each(0, 1, 20_000)
  answer = checked(problem, Budget { steps })
  expect not answer.is_optimal()
  expect steps <= answer.steps <= steps + 10 * (problem.weights.size + 2 * problem.conflicts.size)
}

test "a hard piece doesn't starve a larger, easy one" {
  hard = random_problem(1, 80, 0.1, 50, 100)
  easy = Problem { weights: List.filled(301, 1000), conflicts: ring(301) }
  budget = Budget { steps: 20_000 }
  answer = solve(beside(hard, easy).weights, beside(hard, easy).conflicts, budget)

  // The ring's first bound is 1000 too high.
  expect not answer.is_optimal()
  expect answer.upper_bound
    <= 150_000 + solve(hard.weights, hard.conflicts, Budget { steps: 0 }).upper_bound
}

// A budget within which a problem is finished alone, and that's not much more than it needs.
fn enough_steps(problem: Problem) -> Size {
  var steps: Size = 1_000
  loop {
    answer = solve(problem.weights, problem.conflicts, Budget { steps })
    if answer.is_optimal() and answer.steps <= steps { return steps }
    steps += steps / 4
  }
}

test "hard pieces, however dense, leave an easy one its share and keep to the budget" (seed: Int) {
  set_time_limit(120s)
  var rng = random.new(seed)
  size = 2 * rng.between(200, 2_500) + 1
  var problem = if rng.chance(0.5) {
    Problem { weights: List.filled(size, 1), conflicts: ring(size) }
  } else {
    joined_rings(seed).0
  }

  // The easy piece weighs whole millions, and the others much less, so a total shows its part.
  for edit weight in problem.weights { weight *= 1_000_000 }
  best = solve(problem.weights, problem.conflicts).weight
  share = enough_steps(problem) * 3 / 2

  hard_count = rng.between(1, 3)
  hard = random_problem(seed, rng.between(80, 160), [0.5, 0.9, 0.96][rng.below(3)], 100, 199)
  for _ in 0..hard_count { problem = beside(problem, hard) }

  steps = (1 + hard_count) * share
  answer = solve(problem.weights, problem.conflicts, Budget { steps })
  expect best <= answer.weight <= answer.upper_bound < best + 1_000_000
  expect answer.steps <= steps + 60 * (hard.weights.size + 2 * hard.conflicts.size)
}

test "a ring that needs just one pass keeps it, when a larger piece is waiting" {
  easy = Problem { weights: List.filled(4_679, 1_000_000), conflicts: ring(4_679) }
  both = beside(easy, random_problem(1, 129, 0.9, 100, 199))
  answer = solve(both.weights, both.conflicts, Budget { steps: 2 * enough_steps(easy) })
  expect answer.upper_bound / 1_000_000 == 2_339
}

test "annealing a dense piece doesn't use up a small one's share" {
  easy = random_problem(1, 70, 0.15, 1, 200)
  best = solve(easy.weights, easy.conflicts).weight
  scaled = Problem { ..easy, weights: easy.weights.map(weight => 1_000_000 * weight) }
  both = beside(scaled, random_problem(1, 300, 0.9, 100, 199))
  answer = solve(both.weights, both.conflicts, Budget { steps: 2 * enough_steps(scaled) })
  expect answer.upper_bound / 1_000_000 == best
}

test "steps that one piece doesn't need go to another" {
  hard = random_problem(1, 40, 0.2, 50, 100)
  easy = Problem { weights: List.filled(151, 1), conflicts: ring(151) }
  needed = solve(hard.weights, hard.conflicts).steps
  all = beside(beside(hard, easy), beside(easy, easy))

  // A quarter of this is too little for the hard piece, which goes first.
  expect solve(all.weights, all.conflicts, Budget { steps: 3 * needed }).is_optimal()
}

test "a generous budget isn't spent on a large piece that one branch solves" {
  answer = solve(List.filled(1001, 1), ring(1001), Budget { steps: 1 << 56, bytes: 1 << 56 })
  expect answer.weight == 500 and answer.is_optimal() and answer.steps < 30_000
}

test "a generous budget isn't spent on annealing a piece that there's no room to search" {
  problem = random_problem(1, 60, 0.1, 50, 100)
  answer = checked(problem, Budget { steps: 1 << 56, bytes: 0 })
  expect not answer.is_optimal() and answer.steps < 300_000
}

test "a required node is chosen, and a forbidden one isn't" {
  answer = checked(path, lists: each(Lists { required: [0] }, Lists { forbidden: [1] }))
  expect answer.chosen == [0, 2] and answer.weight == 8 and answer.is_optimal()

  last = solve(path.weights, path.conflicts, forbidden: [0, 1, 2])
  expect last.chosen == [3] and last.weight == 3 and last.is_optimal()
}

test "a required node's weight counts even if it's negative, and only open nodes are reduced" {
  answer = solve([-5, 9, 2], [(0, 1)], required: [0])
  expect answer.chosen == [0, 2] and answer.weight == -3 and answer.upper_bound == -3
  expect answer.reductions == [Reduction { rule: :outweighs, node: 2, gain: 2 }]
}

test "lists that can't be obeyed are refused" {
  Problem { weights, conflicts } = path
  expect solve(weights, conflicts, required: [2, 1]) fails :required_conflict(1, 2)
  expect solve(weights, conflicts, required: [0], forbidden: [0]) fails :required_and_forbidden(0)
  expect solve(weights, conflicts, required: [0, 4]) fails :unknown_required(4)
  expect solve(weights, conflicts, forbidden: [-1]) fails :unknown_forbidden(-1)
  expect solve(weights, conflicts, previous: [4]) fails :unknown_previous(4)
  expect solve([Int.min_value(), -1], [], required: [0, 1]) fails :too_heavy
  expect solve([Int.min_value(), 5, -1], [], required: [0, 1, 2]) fails :too_heavy
}

test "of several faults, a conflict's is named first, then an unknown node, then a clash of lists" {
  expect solve([1, 1], [(0, 1), (1, 1)], required: [0, 1], forbidden: [0], previous: [
    5,
  ]) fails :self_conflict(1)
  expect solve([1, 1], [(0, 1)], required: [0, 1], forbidden: [0], previous: [
    5,
  ]) fails :unknown_previous(5)
  expect solve([1, 1], [(0, 1)], required: [0, 1], forbidden: [0]) fails :required_and_forbidden(0)
  expect solve([1, 1], [(0, 1)], required: [0, 1]) fails :required_conflict(0, 1)
}

test "forbidding a node doesn't excuse its faults" {
  expect solve([Int.max_value(), 1], [], forbidden: [0]) fails :too_heavy
  expect solve([1, 1], [(1, 1)], forbidden: [1]) fails :self_conflict(0)
}

test "a refusal's message names the nodes" {
  expect "{InputError.unknown_required(4)}" == "required node 4 doesn't exist"
  expect "{InputError.unknown_forbidden(-1)}" == "forbidden node -1 doesn't exist"
  expect "{InputError.unknown_previous(4)}" == "previous node 4 doesn't exist"
  expect "{InputError.required_and_forbidden(0)}" == "node 0 is both required and forbidden"
  expect "{InputError.required_conflict(1, 2)}" == "required nodes 1 and 2 conflict"
}

test "required weights may add up to the least Int, and a repeat counts once" {
  lowest = solve([Int.min_value() + 1, -1, -1], [], required: [0, 1, 0])
  expect lowest.weight == Int.min_value() and lowest.is_optimal()
  expect solve([Int.min_value(), Int.max_value()], [], required: [0]).weight == -1
}

test "the bound and the optimum are those of the selections that obey the lists" (
  seed: Int,
  steps: u8,
) {
  problem = mixed_problem(seed)
  pins = random_lists(problem, seed)
  lists = each(pins, with_random_previous(problem, pins, seed))
  best = problem.best_obeying(lists)
  hurried = checked(problem, Budget { steps }, lists)
  expect hurried.weight <= best <= hurried.upper_bound

  answer = checked(problem, lists: lists)
  expect answer.weight == best and answer.is_optimal()
}

test "the order and repetition of the lists make no difference" (seed: Int) {
  problem = mixed_problem(seed)
  lists = with_random_previous(problem, random_lists(problem, seed), seed)
  repeated = Lists {
    required: lists.required.reversed() + lists.required,
    forbidden: lists.forbidden.reversed() + lists.forbidden,
    previous: lists.previous.reversed() + lists.previous,
  }

  expect checked(problem, lists: repeated) == checked(problem, lists: lists)
}

test "the reductions are those of the open nodes alone, under the caller's numbers" (seed: Int) {
  problem = random_problem(seed, 30, 0.1, -2, 20)
  lists = random_lists(problem, seed)
  open = List.filled_by(30, node => node).filter(node => problem.is_open(node, lists))
  alone = solve(
    open.map(node => problem.weights[node]),
    problem.conflicts.filter_map(((a, b)) => (Int(try open.find(a)), Int(try open.find(b)))),
  )

  expect checked(problem, lists: lists).reductions == alone.reductions.map(reduction => Reduction {
    rule: if reduction.rule is :dominated(winner) {
      :dominated(open[winner])
    } else {
      reduction.rule
    },
    node: open[reduction.node],
    gain: reduction.gain,
  })
}

test "a stale selection is carried over heaviest first, and the changes are listed" {
  answer = solve([5, 7, 5, 0, 3, 2], [(0, 1), (1, 2)], forbidden: [4], previous: [4, 3, 2, 1, 0, 0])
  expect answer.carried_over == [1]
  expect answer.chosen == [0, 2, 5] and answer.weight == 12 and answer.is_optimal()
  expect answer.changes == [
    Change { added: [0, 2], dropped: [1], gain: 3 },
    Change { added: [5], dropped: [], gain: 2 },
  ]
}

test "of two previous nodes that tie and conflict, the lower is carried over" {
  expect solve([3, 3], [(0, 1)], previous: [1, 0]).carried_over == [0]
}

test "a previous selection counts as given, even if only the required nodes are carried over" {
  answer = solve(path.weights, path.conflicts, required: [0], previous: [1])
  expect answer.carried_over == [0]
  expect answer.changes == [Change { added: [2], dropped: [], gain: 4 }]
}

test "an answer can be passed back as it is" {
  first = solve(path.weights, path.conflicts)
  second = solve(path.weights, path.conflicts, previous: first.chosen)
  expect second.carried_over == first.chosen and second.changes.is_empty()
}

test "of two equally good answers, the previous one stays" {
  problem = Problem { weights: [2, 4, 2, 1, 5], conflicts: [(0, 1), (1, 2), (3, 4)] }
  kept: List<Size> = each([0, 2], [1])
  answer = checked(problem, lists: Lists { previous: (kept + [3]).map(node => Int(node)) })
  expect answer.chosen == kept + [4] and answer.weight == 9 and answer.is_optimal()
  expect answer.changes == [Change { added: [4], dropped: [3], gain: 4 }]
}

test "each best selection of a ring comes back unchanged" {
  first = each(0..5)
  previous = [first, (first + 2) % 5]
  answer = solve([3, 3, 3, 3, 3], ring(5), each(Budget { steps: 0 }, Budget {}), previous: previous)
  expect answer.chosen == previous.sorted() and answer.changes.is_empty()
}

test "a change that gains drops no node for nothing" {
  answer = solve([3, 3, 3, 3, 7], ring(5), each(Budget { steps: 0 }, Budget {}), previous: [0, 2])
  expect answer.chosen == [2, 4] and answer.weight == 10
  expect answer.changes == [Change { added: [4], dropped: [0], gain: 4 }]
}

test "a node that a reduction keeps may lose to one that wasn't previous" {
  problem = Problem { weights: [1, 1, 1, 1, 1], conflicts: [(0, 2), (0, 4), (1, 2)] }
  afresh = checked(problem)
  expect afresh.reductions == [3, 1, 4].map(node => Reduction { rule: :outweighs, node, gain: 1 })
  expect afresh.chosen == [1, 3, 4]

  again = checked(problem, lists: Lists { previous: [1, 3] })
  expect again.reductions == afresh.reductions
  expect again.chosen == [0, 1, 3] and again.weight == 3 and again.is_optimal()
  expect again.changes == [Change { added: [0], dropped: [], gain: 1 }]
}

test "with no steps, a new node is swapped in if it outweighs the chosen ones beside it" {
  var problem = random_problem(each(0..3), 60, 0.1, 50, 100)
  first = solve(problem.weights, problem.conflicts)
  problem.weights.push(problem.total(first.chosen.filter(node => node < 40)) + 1)
  for node in 0..40 { problem.conflicts.push((60, node)) }

  lists = Lists { previous: first.chosen.map(node => Int(node)) }
  expect checked(problem, Budget { steps: 0 }, lists).weight > first.weight
}

test "an answer that's passed back after an edit keeps the rules, on any budget" (seed: Int) {
  var problem = random_problem(seed, 30, 0.2, 1, 6), rng = random.new(seed)
  previous = solve(problem.weights, problem.conflicts).chosen.map(node => Int(node))
  for _ in 0..2 { problem.weights[rng.below(30)] = rng.between(-1, 20) }

  steps = [0, 500, 5_000][rng.below(3)]
  _ = checked(problem, Budget { steps }, Lists { ..random_lists(problem, seed), previous })
}

test "a search that starts from the optimum needs fewer steps to prove it" {
  // It saves nothing where annealing finds the optimum anyway, so this adds up over many graphs.
  var afresh = 0, again = 0
  for seed in 0..30 {
    problem = random_problem(seed, 50, 0.15, 50, 100)
    first = solve(problem.weights, problem.conflicts)
    second = solve(problem.weights, problem.conflicts, previous: first.chosen)
    expect second.is_optimal() and second.chosen == first.chosen
    afresh += first.steps
    again += second.steps
  }

  expect again < afresh * 99 / 100
}

test "a short search improves on the answer of a longer one, where it can in places" {
  // A ring in which each node conflicts with a few of those that are near it.
  var rng = random.new(each(0..3)), conflicts = List<(Int, Int)>()
  weights = List.filled_by(6_000, _ => rng.between(50, 100))
  for node in 0..6_000 {
    for _ in 0..4 { conflicts.push((node, (node + rng.between(1, 12)) % 6_000)) }
  }

  var answer = solve(weights, conflicts, Budget { steps: 2_000_000, bytes: 0 })
  for _ in 0..2 {
    next = solve(weights, conflicts, Budget { steps: 500_000, bytes: 0 }, previous: answer.chosen)
    expect next.weight > answer.weight
    answer = next
  }
}

test "the second solve in README.md gives what it says" {
  conflicts = [(0, 1), (1, 2), (3, 4)]
  first = solve([2, 4, 2, 6, 5], conflicts, required: [1])
  second = solve([2, 4, 2, 1, 5], conflicts, previous: first.chosen)
  expect first.chosen == [1, 3] and second.chosen == [1, 4]
  expect second.changes == [Change { added: [4], dropped: [3], gain: 4 }]
}

const two_pairs = Problem { weights: [10, 12, 10, 15], conflicts: [(0, 1), (2, 3)] }

fn solved_again(problem: Problem, previous: [Int], least_gain: Int) -> Answer {
  checked(problem, lists: Lists { previous }, least_gain: least_gain)
}

test "a change that gains less than the least gain is held back, and isn't listed" {
  answer = solved_again(two_pairs, [0, 2], least_gain: 3)
  expect answer.chosen == [0, 3] and answer.weight == 25
  expect answer.upper_bound == 27 and not answer.is_optimal()
  expect answer.changes == [Change { added: [3], dropped: [2], gain: 5 }]
}

test "a change that gains the least gain or more is made" {
  answer = solved_again(two_pairs, [0, 2], least_gain: each(2, 1, 0, Int.min_value()))
  expect answer.chosen == [1, 3] and answer.weight == 27 and answer.is_optimal()
  expect answer.changes.map(change => change.gain) == [2, 5]
}

test "small changes don't add up to a large one" {
  answer = solved_again(two_pairs, [0, 2], least_gain: 6)
  expect answer.chosen == [0, 2] and answer.weight == 20 and answer.upper_bound == 27
  expect answer.changes.is_empty()
}

test "holding back small changes can leave a large swap unmade" {
  // Swapping node 6 in would gain 11, but the three small changes gain 12 together.
  problem = Problem {
    weights: [10, 10, 10, 14, 14, 14, 41],
    conflicts: [(0, 3), (1, 4), (2, 5)] + List.filled_by(6, node => (6, Int(node))),
  }

  held = solved_again(problem, [0, 1, 2], least_gain: 5)
  expect held.chosen == [0, 1, 2] and held.weight == 30 and held.upper_bound == 42
  expect held.changes.is_empty()

  made = solved_again(problem, [0, 1, 2], least_gain: 4)
  expect made.chosen == [3, 4, 5] and made.weight == 42 and made.is_optimal()
  expect made.changes.map(change => change.gain) == [4, 4, 4]
}

test "a small move is made as part of a large change" {
  problem = Problem { weights: [10, 110, 10, 11], conflicts: [(0, 1), (0, 3), (2, 3)] }
  answer = solved_again(problem, [0, 2], least_gain: 50)
  expect answer.chosen == [1, 3] and answer.weight == 121 and answer.is_optimal()
  expect answer.changes == [Change { added: [1, 3], dropped: [0, 2], gain: 101 }]
}

test "a least gain has no effect without a previous selection" {
  answer = solve(two_pairs.weights, two_pairs.conflicts, least_gain: 100)
  expect answer.chosen == [1, 3] and answer.weight == 27 and answer.is_optimal()
}

test "a least gain doesn't hold a required node back" {
  Problem { weights, conflicts } = two_pairs
  answer = solve(weights, conflicts, required: [1], previous: [0, 2], least_gain: 100)
  expect answer.chosen == [1, 2] and answer.weight == 22 and answer.upper_bound == 27
  expect answer.changes.is_empty()
}

test "a change stays held back until it gains enough" {
  first = solved_again(two_pairs, [0, 2], least_gain: 3)
  second = solved_again(two_pairs, first.chosen, least_gain: 3)
  expect second.chosen == first.chosen and second.changes.is_empty()

  raised = Problem { ..two_pairs, weights: [10, 13, 10, 15] }
  third = solved_again(raised, second.chosen, least_gain: 3)
  expect third.chosen == [1, 3] and third.weight == 28 and third.is_optimal()
  expect third.changes == [Change { added: [1], dropped: [0], gain: 3 }]
}

test "a change that reductions find is held back too, on any budget" {
  budget = each(Budget { steps: 0 }, Budget {})
  made = solve([4, 6, 4], [(0, 1), (1, 2)], budget, previous: [1], least_gain: 2)
  expect made.chosen == [0, 2] and made.weight == 8 and made.is_optimal()

  least_gain = each(3, Int.max_value())
  held = solve([4, 6, 4], [(0, 1), (1, 2)], budget, previous: [1], least_gain: least_gain)
  expect held.chosen == [1] and held.weight == 6 and held.upper_bound == 8
}

test "a change on a ring is judged by the nodes that had to move" {
  problem = Problem { weights: [3, 3, 3, 3, 7], conflicts: ring(5) }
  made = solved_again(problem, [0, 2], least_gain: 4)
  expect made.chosen == [2, 4] and made.weight == 10 and made.is_optimal()

  held = solved_again(problem, [0, 2], least_gain: 5)
  expect held.chosen == [0, 2] and held.weight == 6 and held.upper_bound == 10
  expect held.changes.is_empty()
}

test "a change that drops nothing is made, however little it gains" {
  answer = solve([10, 1], [], previous: [0], least_gain: 5)
  expect answer.chosen == [0, 1] and answer.is_optimal()
  expect answer.changes == [Change { added: [1], dropped: [], gain: 1 }]
}

test "a node that only a held-back one kept out is added" {
  answer = solve([10, 12, 1], [(0, 1), (1, 2)], previous: [0], least_gain: 5)
  expect answer.chosen == [0, 2] and answer.weight == 11 and answer.upper_bound == 12
  expect answer.changes == [Change { added: [2], dropped: [], gain: 1 }]
}

test "of the nodes that could fill a gap, the heaviest does, and the lowest on a tie" {
  conflicts = [(0, 1), (1, 2), (1, 3), (1, 4), (2, 3), (2, 4), (3, 4)]
  expect solve([10, 14, 1, 3, 3], conflicts, previous: [0], least_gain: 5).chosen == [0, 3]
}

test "a node that fills a gap can join two changes into one" {
  // Node 6 is free once nodes 2 and 4 are dropped, and node 1 is held back.
  conflicts = [(0, 1), (2, 3), (4, 5), (6, 1), (6, 2), (6, 4)]
  answer = solve([10, 12, 10, 15, 10, 15, 1], conflicts, previous: [0, 2, 4], least_gain: 5)
  expect answer.chosen == [0, 3, 5, 6]
  expect answer.changes == [Change { added: [3, 5, 6], dropped: [2, 4], gain: 11 }]
}

// Compares an answer with that of the same call without a least gain.
fn check_holding_back(problem: Problem, budget: Budget, lists: Lists, least_gain: Int) {
  full = checked(problem, budget, lists)
  held = checked(problem, budget, lists, least_gain)
  expect held == Answer { ..full, chosen: held.chosen, weight: held.weight, changes: held.changes }
  if least_gain <= 1 or lists.previous.is_empty() {
    expect held == full
  } else {
    kept = problem.without_small_changes(full.carried_over, full.chosen, least_gain)
    expect held.chosen == problem.with_gaps_filled(kept, lists, favored: full.chosen)
  }
}

test "any least gain holds back just the small changes from a stale selection" (
  seed: Int,
  steps: u8,
  least_gain: Int,
) {
  problem = mixed_problem(seed)
  lists = with_random_previous(problem, random_lists(problem, seed), seed)
  check_holding_back(problem, Budget { steps }, lists, each(least_gain, 2, 4))
}

test "after the weights drift, each change is made up to its own gain and no further" (seed: Int) {
  var problem = random_problem(seed, 30, 0.1, 1, 20), rng = random.new(seed)
  previous = solve(problem.weights, problem.conflicts).chosen.map(node => Int(node))
  for edit weight in problem.weights { weight += rng.between(-8, 8) }

  budget = Budget { steps: [0, 5_000][rng.below(2)] }
  lists = Lists { ..random_lists(problem, seed), previous }
  for change in checked(problem, budget, lists).changes {
    check_holding_back(problem, budget, lists, change.gain)
    check_holding_back(problem, budget, lists, change.gain + 1)
  }
}

test "a least gain can be as large as the weights" {
  problem = Problem { weights: [1, Int.max_value() - 1], conflicts: [(0, 1)] }
  expect solved_again(problem, [0], least_gain: Int.max_value() - 2).chosen == [1]
  expect solved_again(problem, [0], least_gain: Int.max_value() - 1).chosen == [0]
}

test "a node that fills a gap can join two held-back changes, which the next call makes as one" {
  problem = Problem { weights: [10, 13, 10, 13, 1], conflicts: [(0, 1), (2, 3), (1, 4), (3, 4)] }
  first = solved_again(problem, [0, 2], least_gain: 5)
  expect first.chosen == [0, 2, 4]
  expect solved_again(problem, first.chosen, least_gain: 5).changes
    == [Change { added: [1, 3], dropped: [0, 2, 4], gain: 5 }]
}
