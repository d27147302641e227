# heaviest
This Stet package picks the most valuable items that don't clash, such as map labels that mustn't
overlap or bids for the same goods. That's known as the maximum-weight independent set problem.

You number the items from 0, and each is called a *node*. Its *weight* is what it's worth. A
*conflict* is a pair of nodes that can't both be chosen, and those two are each other's *neighbors*.
The nodes and conflicts together make a *graph*. The package returns a *selection*, which is a set
of nodes with no conflict among them. It also returns an *upper bound*, which is a total that no
selection can beat. If the selection's weight meets the bound, the answer is called *optimal*.

## Picking a selection
Add the package to your project with `stet add PATH_TO_THIS_FOLDER local/heaviest`. Then put this in
src/main.stet, and run it with `stet run src/main.stet`. Each example on this page is a whole
program, and is followed by what it prints.

```stet
import local/heaviest

fn main() {
  weights = [4, 6, 4, 3]                // Node i weighs weights[i].
  conflicts = [(0, 1), (1, 2), (2, 3)]  // The two nodes of a pair can't both be chosen.
  answer = heaviest.solve(weights, conflicts)

  Console.print("{answer.chosen} weighs {answer.weight}")
  if not answer.is_optimal() { Console.print("the best may be up to {answer.upper_bound}") }

  // For a harder graph, allow more work.
  longer = heaviest.solve(weights, conflicts, heaviest.Budget { steps: 1_000_000_000 })
  Console.print("optimal: {longer.is_optimal()}")
}
```
```text
[1, 3] weighs 9
optimal: true
```

Conflicts may be repeated, turned around or given in any order. For a longer example, run
`stet run demo/main.stet` in this folder, which settles a small auction and explains the result.

## How it works
The package first shrinks the graph by *reductions*, which settle easy nodes without changing the
best total that can be reached. What's left falls into *pieces*, which have no conflicts between
them. It improves each piece's selection by *annealing*, which tries many random swaps. It also
*searches* each piece, by trying a node both in and out. Each such try is a *branch*, and may have
more branches nested inside it. Last, it undoes the reductions to get a selection from the whole
graph.

## The budget
A `Budget` limits the annealing and the search. A *step* is about one look at a node or a conflict,
and a *pass* is one look at each of a graph's nodes and their neighbors.

- `steps` is 100 million by default, which takes a second or two on most graphs. The unsolved pieces
  take turns, and each gets an equal *share* of the steps that are left.
- `bytes` roughly limits the memory that nested branches hold, and is 256 MiB by default.

Reducing the graph and finding a first selection and bound are free, so even 0 steps gives an
answer. On a graph that can't be finished, more steps go to finding a heavier selection.

This page speaks of a few kinds of graph. A *dense* one has a conflict between many of its pairs of
nodes, and a *crowded* map has many overlaps for each label. In a *ring*, each node conflicts with
the next, and the last with the first. *Bookings* of one room conflict if their times overlap.

| Graph, on the default budget | Time | Result |
|-|-|-|
| A tree of 1,000,000 nodes | 1 s | Optimal |
| 100,000 map labels, sparse | 0.1 s | Optimal |
| 100,000 map labels, crowded | 2 s | 94% of the bound |
| 150 nodes, 1,100 random conflicts | 1 s | Optimal |
| 1,000 nodes, 1,000,000 random conflicts | 1 s | 24% of the bound, which is loose on dense graphs |
| 1,000,000 nodes, 3,000,000 random conflicts | 12 s | 83% of the bound |

## Solving again after an edit
`solve` takes three optional lists of nodes. Order and repeats make no difference, and an empty list
counts as none.

| List | Its nodes |
|-|-|
| `required` | are always chosen, and their weights count even if they're 0 or less. So the weight and the bound may be negative |
| `forbidden` | are never chosen, and need no chosen neighbor |
| `previous` | are an earlier selection for the search to build on. It may be stale, and may have conflicts |

```stet
import local/heaviest

fn main() {
  conflicts = [(0, 1), (1, 2), (3, 4)]
  first = heaviest.solve([2, 4, 2, 6, 5], conflicts, required: [1])
  Console.print("{first.chosen}")

  // Node 3 loses most of its weight, and node 1 is no longer required. Nodes 0 and 2 would only tie
  // with node 1, so it stays.
  second = heaviest.solve([2, 4, 2, 1, 5], conflicts, previous: first.chosen)
  Console.print("{second.chosen}")
  for change in second.changes {
    Console.print("{change.added} for {change.dropped} gains {change.gain}")
  }
}
```
```text
[1, 3]
[1, 4]
[4] for [3] gains 4
```

A node is *open* if it's neither required nor forbidden, and has no required neighbor.

The previous selection is first *carried over*. That begins with the required nodes, and goes
through the previous ones, heaviest first and lower number first on a tie. It keeps each that's
open, has positive weight and conflicts with nothing kept so far.

A *change* is a group of nodes that are in just one of the answer and the carried-over selection,
and that are connected by conflicts among themselves. Its *gain* is the weight that it adds less the
weight that it drops, and is more than 0 on any budget. Carrying over and finding the changes cost
no steps, and take a few passes and sorts.

## Holding back small changes
When weights drift, a selection can move a lot to gain very little. To stop that, give a
`least_gain`.

```stet
import local/heaviest

fn main() {
  // Node 3 gains 5 in place of node 2, but node 1 would only gain 2 in place of node 0.
  weights = [10, 12, 10, 15]
  answer = heaviest.solve(weights, [(0, 1), (2, 3)], previous: [0, 2], least_gain: 3)
  Console.print("{answer.chosen} weighs {answer.weight} of at most {answer.upper_bound}")
}
```
```text
[0, 3] weighs 25 of at most 27
```

The changes are worked out as usual, and then each that gains less than the least gain is *held
back*: the nodes that it would drop stay chosen, and those that it would add stay out. Each is
judged alone, and one that gains exactly the least gain is made. A least gain of 1 or less has no
effect, and nor has any without a previous selection. Holding back costs no steps.

A rejected node of positive weight still needs a chosen neighbor, unless it's forbidden. So a change
that drops nothing is always made, and the *gaps* are filled: nodes that only held-back ones kept
out are added, heaviest first and lower number first on a tie. A listed change can therefore gain
less than the least gain, but only if it drops nothing.

The answer's `chosen`, `weight` and `changes` describe what's returned, and its other parts are
those of the same call without a least gain. So it may be lighter than the best on any budget, and
stop with steps to spare. That's why some promises below speak of the answer *before anything is
held back*.

## The answer
`solve` returns an `Answer`, which has these parts.

| Part | What it is |
|-|-|
| `chosen` | The chosen nodes, in ascending order |
| `weight` | The sum of their weights |
| `upper_bound` | A total that no conflict-free selection exceeds, if it obeys `required` and `forbidden`. The previous selection has no say in what this means |
| `is_optimal()` | Whether the weight meets the bound. If not, it may still be the best |
| `reductions` | Those made on the graph of open nodes before any branching, in order, under your numbers, each with its `rule`, `node` and `gain` |
| `steps` | How much of the budget was used |
| `carried_over` | The carried-over selection, in ascending order. It's empty without a previous selection |
| `changes` | Each change, with its `added` and `dropped` nodes in ascending order and its `gain`. They're ordered by their lowest nodes, and there are none without a previous selection |

A reduction's `gain` is the weight that it secures, which comes off the node and each of its
neighbors. Any node that this leaves with no weight is gone, and has no entry of its own. To *fold*
a node is to take its weight off its neighbors in that way, and to decide on it once they're
decided.

| Rule | The node | What happens |
|-|-|-|
| `:worthless` | has no positive weight | It's dropped |
| `:outweighs` | weighs at least as much as all its neighbors together | It's kept, and they're dropped |
| `:dangling` | *dangles*, which means that it has one neighbor, and that one is heavier | It's folded into that neighbor, and kept unless the neighbor is |
| `:clique` | has neighbors that all conflict with each other | It's folded into them, and kept unless one of them is |
| `:dominated(other)` | can always be replaced by the neighbor `other` at no loss | It's dropped |

## Refused input
`solve` checks its input first, and fails with an `InputError` if it has a fault.

| `solve` fails with | When |
|-|-|
| `:unknown_node(at)` | The conflict at that position names a node that doesn't exist |
| `:self_conflict(at)` | The conflict at that position names the same node twice |
| `:too_heavy` | The positive weights add up to more than an Int holds, or the required nodes' negative weights to less |
| `:unknown_required(node)`, `:unknown_forbidden(node)`, `:unknown_previous(node)` | That list names a node that doesn't exist |
| `:required_and_forbidden(node)` | A node is in both lists |
| `:required_conflict(a, b)` | Two required nodes conflict |

## Known limits
**The budget**
- One branch can pass the budget by a lot, since the last piece to take its turn finishes its
  branch. A ring of 500,001 nodes beside 1,200 crowded ones took 158,000,000 steps on the default
  budget.
- Many hard pieces can make an easy one's share too small to solve it.
- The gain from more budget levels off. On a crowded map, four times the steps usually buy more than
  passing the answer back once does, but ten times may buy no more than four.
- A larger budget may give a lighter answer now and then, and among tiny budgets a much lighter one.
  To rule that out, pass the last answer back as `previous`.

**Graphs that aren't finished**
- Bookings that wrap around, as on a weekly rota, may not be finished, though others of one room
  are.
- Branches nest at most 1,000 deep on any budget, which can leave a piece of more than 1,000 nodes
  unfinished with steps to spare. Too few `bytes` can do that to any piece.
- The bound is loose on a large, dense graph, so an answer there may be far better than it looks.

**A previous selection**
- A change may move hundreds of nodes where a few would gain the same.
- A listed reduction only shows what's safe. With a previous selection, a node that a reduction
  keeps may lose, even to one that wasn't previous. So go by `chosen` to tell which nodes won.

**A least gain**
- Passing an answer back with the same least gain can move it, since its changes are worked out
  afresh.
- A least gain can hold back a large single swap, if the best answer makes several small changes in
  its place.
- It can also let a small move through inside a large change, since a change is judged as a whole.

## What's proved
The compiler proves these for every graph and every budget, and `stet prove` repeats the proofs.

**The answer**
- No two chosen nodes conflict.
- Every required node is chosen, and no forbidden one is.
- Every rejected node of positive weight that isn't forbidden has a chosen neighbor, and no node of
  weight 0 or less is chosen unless it's required.
- The weight is the exact sum of the chosen nodes' weights.
- No conflict-free selection that obeys `required` and `forbidden` weighs more than the upper bound,
  or than an answer that's called optimal.
- Before anything is held back, an answer is optimal or reports that all its steps were spent.
  That's proved for up to 1,000 nodes, when `bytes` is at least nodes × (88 × nodes + 16 ×
  conflicts). The default covers 1,000 nodes with 11,000 conflicts.

It isn't proved that the reported steps were really used, or that a weight which isn't optimal is
close to the best, or that the bound is.

**Solving again**
- The carried-over selection follows its rule. Every change from it is listed, in order and with its
  true gain. Both lists are empty without a previous selection.
- Every change gains more than 0, so the answer is never lighter than the carried-over selection.
- Every dropped node weighs less than its chosen neighbors together.
- Before anything is held back, the answer weighs at least as much as you'd get by swapping any one
  open node into the carried-over selection, in place of its neighbors.

**A least gain**
- Every change that drops a node gains at least the least gain. That's the gain of the whole change,
  and one move inside it may gain less.
- Take the changes that the same call lists without a least gain. Those that gain enough or drop
  nothing are made in full, the rest aren't made at all, and no other carried-over node is dropped.
- The bound, reductions, steps and carried-over selection are the same as without a least gain.
- A least gain of 1 or less changes nothing, and nor does any without a previous selection.

**Reductions**
- Every reduction that's made before the search is listed.
- Each listed node fits its rule's description in the table above. That goes by the open nodes and
  the weights that earlier reductions left, which may be less than those you gave.
- After the last reduction, no node is left that outweighs its neighbors or dangles. Some that
  `:clique` or `:dominated` fits may be left.
- Reductions never change the best attainable total. After each, the gains so far plus the best
  total of what's left equal the best total of the open nodes.
- Before anything is held back, the answer weighs at least the reductions' gains plus the required
  nodes' weight.

It isn't proved that the answer keeps or drops each node as the table's last column says, so go by
`chosen`.

**Refusals and panics**
- Input is refused when one of the reasons above applies, and at no other time. The refusal names a
  reason that does apply, and a conflict or nodes that have that fault.
- `solve` always ends, with no index out of range and no sum that overflows.

Three things can still make it panic: running out of memory, running out of stack, and a count of
more than 2^56 steps, which would take decades. That count is checked at run time, and is the one
call of `panic` that `stet add` reports. Branches are proved to nest at most 1,000 deep, but not
that this fits on your stack. Measured by hand, it fits in 512 KiB and not in 256.

Your project repeats the proofs that rule out the other panics. So on a new machine, `stet add` and
the first `stet prove` take a minute or two together.

## What's only tested
`stet test --scripts` runs all of these but the last.

**The search**
- Enough steps do reach the optimum before anything is held back, if there's room to branch. This is
  compared with trying every selection of small graphs, and test/deep.stet tries each side of the
  limit on nesting.
- A chain or a tree of equal rings is soon finished, however it's numbered.
- The order, direction and repetition of conflicts make no difference, nor do the order and
  repetition of the lists.
- The results in the table of graphs, but not the times, are checked by test/large.stet.

**The budget**
- The search ends soon after its steps are spent, apart from the one branch that it finishes.
- A hard piece, however dense, leaves an easy one its share of the steps.
- More budget usually gives a heavier answer on a crowded map. test/effort.stet compares four times
  the steps with two calls.
- The steps are a fair count of the work. Each part's count is checked on a small graph, and
  test/work.sh compares a whole call with the compiler's own measure. It's only proved that some
  of the inner loops count what they look at.
- Nested branches keep to the budget's bytes. It's proved that a branch gives back the room that it
  sets aside, but that room is an estimate, which test/memory.stet compares with real memory.

**Reductions**
- Reducing leaves nothing that `:clique` or `:dominated` fits, unless it reaches its limit of about
  50 passes over the graph.
- Reductions alone settle bookings of one room, however they're numbered, and any other piece in
  which each ring of four or more nodes has a conflict across it.
- Bids for one item take a few passes to reduce, in any order.
- Settling the nodes that outweigh or dangle is quick, which is tried on a hub with 200,000 leaves.
- Only open nodes have entries among the reductions, and they're those that the open nodes would get
  alone. On a graph that reaches the limit of 50 passes, the other nodes can allow a few more.

**Solving again**
- The search builds on the carried-over selection: it starts with all of that weight, and
  keeps the places where annealing does better.
- The gaps that holding back leaves are filled heaviest first.
- Solving again is quick, which test/large.stet tries on up to a million nodes. test/drift.stet does
  the same with a least gain.

**Using the package**
- test/refusals.tests checks each refusal's message, and which of several faults is named.
- A program that adds the package is told of no unproved run-time check or loop, and can prove and
  run it. The examples on this page print what it says. slow/importer.sh checks both, and is too
  slow for that command, so run it after changing a claim, a loop or an example.
