// Solves large problems on which time or steps are easily wasted, and checks the exact answers.
import heaviest { Answer, Budget }
import ./support/large_problems { clique, rings }
import ./support/model { Problem }
import ./support/runs { run }

// Numbers that anyone can repeat, in any language.
type Draws { last: Int = 1 }

fn Draws.below(edit self, limit: Int) -> Int {
  @last = @last * 48_271 % 2_147_483_647
  @last % limit
}

fn check_optimal(
  name: Str,
  problem: Problem,
  best: Int,
  required: [Int] = [],
  forbidden: [Int] = [],
) {
  if not is_optimal_at(run(name, problem, required: required, forbidden: forbidden).answer, best) {
    panic("{name}: {best} should be optimal")
  }
}

fn is_optimal_at(answer: Answer, best: Int) -> Bool {
  answer.weight == best and answer.is_optimal()
}

// Bookings of one room, each of which overlaps up to `longest` of those that follow it.
fn bookings(count: Size, longest: Size) -> Problem {
  var draws = Draws {}, problem = Problem { weights: [], conflicts: [] }
  for booking in 0..count {
    length = 1 + draws.below(longest)
    problem.weights.push(10 * length + booking % 10)
    for later in booking + 1..min(booking + length + 1, count) {
      problem.conflicts.push((booking, later))
    }
  }

  problem
}

fn book_one_room() {
  few = bookings(3_000, 60)
  check_optimal("3,000 bookings", few, 30_076)
  check_optimal("3,000 bookings, renamed", few.renamed(node => 77 * node % 3_000), 30_076)
  check_optimal("3,000 bookings, one required", few, 30_004, required: [1_000])
  check_optimal("100,000 bookings", bookings(100_000, 20), 960_133)
  check_optimal("3,000 long bookings", bookings(3_000, 200), 31_591)
}

fn book_with_lists() {
  few = bookings(3_000, 60)
  budget = Budget { steps: 0 }
  again = run("3,000 bookings, all previous", few, budget, previous: few.nodes()).answer
  if not is_optimal_at(again, 30_076) or again.carried_over.size != 70 {
    panic("from every booking, 70 should be carried over and 30,076 should be optimal")
  }

  forbidden = few.nodes().filter(node => node % 10 == 9)
  fewer = run("3,000 bookings, a tenth forbidden", few, budget, forbidden: forbidden).answer
  if not is_optimal_at(fewer, 30_027) {
    panic("with a tenth of the bookings forbidden, 30,027 should be optimal")
  }
}

fn time_to_pick(name: Str, bids: Problem, winner: Size) -> Duration {
  picked = run(name, bids)
  if picked.answer.chosen != [winner] or not is_optimal_at(picked.answer, bids.weights.size) {
    panic("{name}: the highest bid should win")
  }

  picked.elapsed
}

fn bid_for_one_item() {
  var bids = clique(5_000)

  // Other scripts run beside this one, and can slow either call of a pair.
  for _ in 0..3 {
    rising = time_to_pick("5,000 rising bids", bids, 4_999)
    bids.weights.reverse()
    falling = time_to_pick("5,000 falling bids", bids, 0)
    bids.weights.reverse()
    if rising <= falling * 2 { return }
  }

  panic("rising bids took over twice as long as falling ones")
}

fn chain_of(count: Size) -> Problem {
  var chain = rings(count, 5)
  for ring in 0..count - 1 { chain.conflicts.push((5 * ring + 2, 5 * ring + 5)) }
  chain
}

fn chain_rings(count: Size, best: Int) {
  chain = chain_of(count)
  check_optimal("a chain of {count} rings", chain, best)
  check_optimal("the same, backward", chain.renamed(node => 5 * count - 1 - node), best)
}

fn chain_rings_with_lists() {
  chain = chain_of(40)
  check_optimal("a chain of 40 rings, two nodes required", chain, 80, required: [0, 100])
  check_optimal("the same, one forbidden", chain, 80, required: [0], forbidden: [100])
}

// A ring, and then a crowd in which 99% of the pairs conflict.
fn ring_beside_a_crowd(ring: Size, crowd: Size) -> Problem {
  var draws = Draws {}, problem = rings(1, ring)
  problem.weights = List.filled_by(ring + crowd, _ => 100 + draws.below(100))
  for a in 0..crowd {
    for b in 0..a {
      if draws.below(100) != 0 { problem.conflicts.push((ring + a, ring + b)) }
    }
  }

  problem
}

fn share_with_a_crowd(crowd: Size) {
  problem = ring_beside_a_crowd(50_001, crowd)
  answer = run("a ring beside {crowd} nodes", problem, Budget { steps: 10_000_000 }).answer
  if answer.chosen.filter(node => node < 50_001).sum(node => problem.weights[node]) != 3_846_389 {
    panic("the ring beside {crowd} nodes didn't get its best total")
  }
}

// Each point has four places for its label, which is 50 wide and 12 high.
fn map_of(points: Size, side: Size, edit draws: Draws) -> Problem {
  var corners = List<(Int, Int)>(), problem = Problem { weights: [], conflicts: [] }
  for _ in 0..points {
    across = draws.below(side)
    up = draws.below(side)
    problem.weights.grow_by(4, 100 + draws.below(100))
    corners.extend([(across, up), (across - 50, up), (across, up - 12), (across - 50, up - 12)])
  }

  for a, (across, up) in corners {
    for b, other in corners[..a] {
      if a / 4 == b / 4 or ((across - other.0).abs() < 50 and (up - other.1).abs() < 12) {
        problem.conflicts.push((a, b))
      }
    }
  }

  problem
}

fn label_for_longer(side: Size, conflict_count: Size, least: Int) {
  var draws = Draws {}
  map = map_of(1_000, side, edit draws)
  if map.conflicts.size != conflict_count { panic("the map of side {side} has changed") }
  if run("a map of side {side}", map, Budget { steps: 400_000_000 }).answer.weight < least {
    panic("the map of side {side} should weigh at least {least}")
  }
}

// A larger budget may lose on one map by chance, so this adds up over several.
fn compare_budgets(points: Size, side: Size, steps: Size) {
  var draws = Draws {}, once = 0, twice = 0, longer = 0
  for _ in 0..4 {
    Problem { weights, conflicts } = map_of(points, side, edit draws)
    first = heaviest.solve(weights, conflicts, Budget { steps })
    once += first.weight
    twice += heaviest.solve(weights, conflicts, Budget { steps }, previous: first.chosen).weight
    longer += heaviest.solve(weights, conflicts, Budget { steps: 4 * steps }).weight
  }

  Console.print(
    "maps of {points} points: {once} once, {twice} twice, {longer} on 4 times the steps"
  )
  if longer <= once or longer < twice { panic("more budget bought less than a second call") }
}

fn main() {
  book_one_room()
  book_with_lists()
  bid_for_one_item()
  chain_rings(40, 80)
  chain_rings(100, 200)
  chain_rings_with_lists()
  share_with_a_crowd(380)
  share_with_a_crowd(1_000)
  label_for_longer(1_000, 23_473, 122_421)
  label_for_longer(800, 32_121, 98_910)
  compare_budgets(150, 280, 15_000_000)
  compare_budgets(400, 600, 10_000_000)
  compare_budgets(2_000, 1_300, 10_000_000)
}
