// An auction of market stalls. Each bid is for all of its stalls or none, so two bids conflict if
// they want the same one.
import heaviest { Reduction }

data Bid { bidder: Text, stalls: List<Int>, price: Int }

const bids: List<Bid> = [
  Bid { bidder: "Baker", stalls: [1, 2], price: 70 },
  Bid { bidder: "Cobbler", stalls: [2, 3], price: 50 },
  Bid { bidder: "Florist", stalls: [3, 4], price: 45 },
  Bid { bidder: "Grocer", stalls: [4, 5], price: 55 },
  Bid { bidder: "Potter", stalls: [5, 1, 6], price: 80 },
  Bid { bidder: "Busker", stalls: [6], price: 20 },
  Bid { bidder: "Butcher", stalls: [7, 8], price: 90 },
  Bid { bidder: "Knitter", stalls: [7], price: 30 },
  Bid { bidder: "Juggler", stalls: [9], price: 0 },
]

fn conflicts() -> List<(Int, Int)> {
  var pairs = List<(Int, Int)>()
  for a, bid in bids {
    for b in 0..a {
      if bid.stalls.any(stall => bids[b].stalls.has(stall)) { pairs.push((a, b)) }
    }
  }

  pairs
}

fn explain(reduction: Reduction) -> Text {
  reason = match reduction.rule {
    :worthless => "offers nothing"
    :outweighs => "outbids all its rivals together"
    :dangling => "wins unless its one rival does"
    :clique => "wins unless one of its rivals does"
    :dominated(winner) => "can always be replaced by {bids[winner].bidder}"
  }

  "{bids[reduction.node].bidder} {reason}"
}

fn main() {
  answer = heaviest.solve(bids.map(bid => bid.price), conflicts())

  Console.print("Settled before the search:")
  for reduction in answer.reductions { Console.print("  {explain(reduction)}") }

  Console.print("Winners:")
  for node in answer.chosen {
    Console.print("  {bids[node].bidder} pays {bids[node].price} for stalls {bids[node].stalls}")
  }

  if answer.is_optimal() {
    Console.print("The total is {answer.weight}, and no other choice brings in more.")
  } else {
    Console.print("The total is {answer.weight}, and the best is at most {answer.upper_bound}.")
  }
}
