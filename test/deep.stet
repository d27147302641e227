// Runs searches whose branches nest as deep as they may.
import heaviest { Answer, Budget }

// An odd ring, with lighter decoys that each clash with four of its nodes. The best total is 20 for
// each decoy. Showing that takes a nested branch to drop each of them, and one more for the ring.
fn solve_with_decoys(count: Size) -> Answer {
  ring_size = 4 * count + 1
  var conflicts = List.filled_by(ring_size, i => (Int(i), (i + 1) % ring_size))
  for decoy in 0..count {
    for node in [2 * decoy, 2 * (count + decoy)] {
      conflicts.extend([(ring_size + decoy, node), (ring_size + decoy, node + 1)])
    }
  }

  weights = List.filled(ring_size, 10) + List.filled(count, 9)
  heaviest.solve(weights, conflicts, Budget { steps: 1_000_000_000, bytes: 1 << 30 })
}

fn main() {
  deepest = solve_with_decoys(999)
  if deepest.weight != 19_980 or not deepest.is_optimal() {
    panic("a search that nests 1,000 deep didn't finish")
  }

  too_deep = solve_with_decoys(1_000)
  if too_deep.weight != 20_000 or too_deep.upper_bound != 20_010 {
    panic("a search that would nest 1,001 deep didn't stop with its first bound")
  }
}
