# heaviest
Picks the most valuable items that don't clash, such as map labels that mustn't overlap or bids for
the same goods. This is the maximum-weight independent set problem. The package shrinks the graph by
safe reductions, searches what's left one connected piece at a time within a budget, and then undoes
the reductions. With its selection it returns a bound that no other selection can beat.

Add it to your project with `stet add PATH_TO_THIS_FOLDER local/heaviest`, and then:

```stet
import local/heaviest

fn main() {
  weights = [4, 6, 4, 3]                // Node i weighs weights[i].
  conflicts = [(0, 1), (1, 2), (2, 3)]  // The two nodes of a pair can't both be chosen.
  answer = heaviest.solve(weights, conflicts)

  Console.print("{answer.chosen} weighs {answer.weight}")  // [1, 3] weighs 9
  if not answer.is_optimal() { Console.print("the best may be up to {answer.upper_bound}") }

  // For a harder graph, allow more work.
  longer = heaviest.solve(weights, conflicts, heaviest.Budget { steps: 1_000_000_000 })
  Console.print("{longer.is_optimal()}")  // true
}
```

demo/main.stet settles a small auction, and explains each reduction.

## The answer
| Part | What it is |
|-|-|
| `chosen` | The chosen nodes, in ascending order |
| `weight` | The sum of their weights |
| `upper_bound` | A total that no conflict-free selection exceeds |
| `is_optimal()` | Whether the weight meets the bound. If not, it may still be the best |
| `reductions` | Those made before any branching, in order, each with its `rule`, `node` and `gain` |
| `steps` | How much of the budget was used |

A reduction's `gain` is the weight that it secures, which comes off the node and each of its
neighbors. Any node that this leaves with no weight is gone, and has no entry of its own.

| Rule | The node | What happens |
|-|-|-|
| `:worthless` | has no positive weight | It's dropped |
| `:outweighs` | weighs at least as much as all its neighbors together | It's kept, and they're dropped |
| `:dangling` | has one neighbor, which is heavier | It's folded into that neighbor, and kept unless the neighbor is |
| `:clique` | has neighbors that all conflict with each other | It's folded into them, and kept unless one of them is |
| `:dominated(other)` | can always be replaced by the neighbor `other` at no loss | It's dropped |

`solve` fails if a conflict names a node that doesn't exist (`:unknown_node`) or the same node twice
(`:self_conflict`), or if the positive weights add up to more than an Int holds (`:too_heavy`).

## The budget
`steps` limits the search's work, and is 100 million by default, which takes a second or two on most
graphs. `bytes` roughly limits the memory that nested branches hold, and is 256 MiB by default.
Reducing the graph and finding a first selection and bound are free, so even 0 steps gives an answer.
Branches nest at most 1,000 deep on any budget, which can leave a piece of more than 1,000 nodes
unfinished with steps to spare.

| Graph, on the default budget | Time | Result |
|-|-|-|
| A tree of 1,000,000 nodes | 1 s | Optimal |
| 100,000 map labels, sparse | 0.1 s | Optimal |
| 100,000 map labels, crowded | 2 s | 93% of the bound |
| 150 nodes, 1,100 random conflicts | 1 s | Optimal |
| 1,000 nodes, 1,000,000 random conflicts | 1 s | 24% of the bound, which is loose on dense graphs |
| 1,000,000 nodes, 3,000,000 random conflicts | 12 s | 83% of the bound |

## What's proved
These hold for every graph and every budget.
- No two chosen nodes conflict.
- Every rejected node of positive weight has a chosen neighbor, and no node of weight 0 or less is
  chosen.
- The weight is the exact sum of the chosen nodes' weights.
- No conflict-free selection weighs more than the upper bound, or than an answer that's called
  optimal.
- Each listed reduction fits its rule in the table above, and the list has every one that the search
  started from.
- What that list leaves has no node that outweighs its neighbors, and none that dangles.
- Replaying the list never changes the best attainable total: after each entry, the gains so far
  plus the best total of what's left equal the best total of the whole.
- Undoing the reductions restores their gains, so the answer weighs at least their sum.
- An answer is optimal or reports that all its steps were spent, if there's room to branch. That's
  proved for up to 1,000 nodes, when `bytes` is at least nodes × (88 × nodes + 16 × conflicts). The
  default covers 1,000 nodes with 11,000 conflicts.
- Input is refused when one of the three reasons above applies, and at no other time. The refusal
  names a reason that does apply, and a conflict that has that fault.
- `solve` always ends, with no index out of range and no sum that overflows.

Three things can still make it panic: running out of memory, running out of stack, and a count of
more than 2^56 steps, which would take decades. That count is checked at run time, and is the one
call of `panic` that `stet add` reports. Branches are proved to nest at most 1,000 deep, but not that
this fits on your stack. Measured by hand, it fits in 512 KiB and not in 256.

Your project repeats the proofs that rule out the other panics. So on a new machine, `stet add` and
the first `stet prove` take about a minute together.

## What's only tested
- Enough steps do reach the optimum, if there's room to branch. This is compared with trying every
  selection of small graphs, and test/deep.stet tries each side of the limit on nesting.
- Reducing leaves nothing that `:clique` or `:dominated` fits, unless it reaches its limit of about
  50 passes over the graph.
- Settling the nodes that outweigh or dangle is quick, which is tried on a hub with 200,000 leaves.
- The search ends soon after its steps are spent.
- The steps are a fair count of the work. Each part's count is checked on a small graph, and
  test/work.sh compares a whole call with the compiler's own measure. It's only proved that some
  of the inner loops count what they look at.
- Nested branches keep to the budget's bytes. It's proved that a branch gives back the room that it
  sets aside, but that room is an estimate, which test/memory.stet compares with real memory.
- The order, direction and repetition of conflicts make no difference, and a hard piece leaves an
  easy one its share of the steps.
- The results in the table of graphs, but not the times, are checked by test/large.stet.
- A program that adds the package is told of no unproved guard or loop, and can prove and run it.
  slow/importer.sh checks that. The gate doesn't run it, so run it after changing a claim or a loop.
