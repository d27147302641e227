# Reviews

## 2027-01-07, at 0069c3a
I found no broken selection, false bound, panic or departure from the least gain's rules in
README.md. I found two bugs, in speed and in how the answer varies with the budget.

### What I tried
- 100,000 random calls on up to 30 nodes, against an exact solver and my own model of carrying over
  and holding back. They had many ties, weights that nearly fill an Int, stale previous selections,
  required and forbidden nodes, shuffled and repeated input, and budgets from 0 to 2^56 steps.
  Without a least gain, each gave the same answer as the build before that ticket. So did a map of
  200,000 labels, in about the same time.
- 23 problems of up to 2,000,000 nodes or conflicts, such as maps, auctions, bookings, hubs, ladders
  and dense graphs. Each was solved afresh, after its weights drifted, and from every node at once.
  None took over 8 s on the default budget.
- README.md's three examples and the deepest search, from a program that adds the package.

### Bugs
**1. Bookings that the `:clique` rule alone would settle take minutes, and may still miss the best.**

The input is n bookings of one room. Start with x = 1, and for each i from 0, set
x = x × 48271 mod 2147483647 and L = 1 + x mod k. Booking i weighs 10 × L + i mod 10, and conflicts
with those of i + 1 to i + L that exist.

The right answer is the best total, called optimal, in a second or so. The booking that ends first
always has neighbors that all conflict, so `:clique` fits until nothing is left. Doing just that in
Python took under a second on each input, and gave the same totals as the usual dynamic program.

| n, k | Most neighbors | Best | On the default budget | On 20,000,000,000 steps |
|-|-|-|-|-|
| 3,000, 60 | 98 | 30,076 | 30,008 of at most 43,076 | 30,050 of at most 43,076, after 198 s |
| 100,000, 20 | 37 | 960,133 | 921,165 of at most 1,191,014 | Optimal, after 126 s |

Those times were taken with other runs on the machine. With n = 10,000, k = 30 is optimal in 0.3 s,
while k = 40 is 4% short on the default budget. NOTES.md does allow reductions to be missed, but
"mostly where nodes have hundreds of neighbors", and says that the search handles those nodes. Here
none has a hundred, and the search doesn't. No answer was wrongly called optimal.

**2. A larger budget can give a much lighter answer.** This is minor, and I only saw it on small
budgets.

The weights are 16, 17, 8, 14, 10, 16, 20, 5, 20, 12. The conflicts are 0-2, 0-4, 0-7, 1-3, 1-4, 1-6,
1-7, 1-8, 2-3, 2-5, 2-8, 3-4, 3-8, 3-9, 4-5, 5-7, 5-8, 5-9, 6-9 and 7-8.

On 300 steps the answer is nodes 0, 3, 5 and 6, weight 66, optimal. On 500 it should be 66 or close,
since NOTES.md only allows "a slightly lighter one". It's nodes 0, 6 and 8, weight 56, which is 15%
lighter. I saw 25% on 14 nodes, and 21% on 36 nodes between 3,000 and 5,000 steps. On large maps and
auctions, the loss was about 1% at most.

### For the owner to decide
These follow the ticket, README.md or NOTES.md, but could hurt a user.
1. **Should passing an answer back with the same least gain be able to move it?** It can, with no
   edit. On a crowded map of 500 points with a least gain of 100, the next call moved or hid 14
   labels. On one of 2,000 points, each of the next three calls moved some. It happens even when the
   search finishes: take weights 10, 13, 1, 10, 13, conflicts 0-1, 1-2, 2-4 and 3-4, previous 0, 3 and
   a least gain of 4. The answer is nodes 0, 2 and 3, and passing that back replaces all three.
2. **Should a swap that gains far more than the least gain be left unmade?** Take 100 previous nodes
   of weight 10, each with its own rival of weight 14, and a node of weight 1,399 that conflicts with
   all 200. With a least gain of 5 nothing changes, though swapping that node in would gain 399.
3. **Should a small move be made because it touches a large one?** With weights 10, 110, 10, 11,
   conflicts 0-1, 0-3 and 2-3, previous 0, 2 and a least gain of 50, node 3 replaces node 2 to gain 1.
   It counts as one change with node 1 replacing node 0, which could have been made alone.
4. **May a node appear for less than the least gain?** The ticket says that it stays out, and the
   program adds it if nothing chosen conflicts with it. This is the open question in NOTES.md, and
   both of its examples behave as it says.
5. **Should the budget limit large graphs more tightly?** On the 100,000 bookings above, a budget of 1
   step takes 77,000,000. With k = 40, a like input took 256,000,000 on the default 100,000,000.
6. **Should hard pieces be able to spoil an easy one?** A ladder of 1,000 nodes is solved alone in
   13,000,000 steps. Beside 100 random pieces of 200 nodes, it comes out 1.4% lighter.
7. **Should a caller be able to lift the limit of 1,000 nested branches?** The graph of 5,001 nodes in
   test/deep.stet is never called optimal, on any budget.

## 2027-01-07, second review, at a26b197
I found three more bugs, one in sharing the budget and two in speed. None of them gives a broken
selection or a false "optimal". The code is the same as in the review above, so its findings stand.

### What I tried
- Regular graphs full of ties, such as chains of rings, grids, rotas and labels along a road, each
  numbered in order and at random.
- Graphs built from a known answer, such as planted selections, bipartite graphs and bundled bids.
  Each came within 4% of it on the default budget. On equal-weight grids, the worst was 5% short.
- One problem beside another, very dense graphs, and budgets from 0 to 2^56 steps.
- The reduction table's last column, which isn't proved, on 60,000 random calls. It always held
  without a previous selection. See question 3 for the rest.
- `bytes` of 0, 32 MiB and 256 MiB on five shapes of graph. The whole process never took more than
  13 MiB over that.
- A caller built as JavaScript and as Wasm, and run in node. Both gave the same totals and steps, and
  neither ran out of stack on branches nested 1,000 deep.

### Bugs
Below, "draw x" means to set x = x × 48271 mod 2147483647, starting from x = 1.

**1. One hard piece can take all of an easy piece's share of the steps.**

There are r + n nodes. For each in turn, draw x and give it the weight 100 + x mod 100. The first r
form a ring, in which i conflicts with (i + 1) mod r. Then for each a from 0 to n - 1, and each b
from 0 to a - 1, draw x, and let r + a conflict with r + b unless x mod 100 is 0.

The ring should get its best total. README.md says "A hard piece leaves an easy one its share of the
steps", NOTES.md says that it "can't take" that share, and the ring alone is optimal on half the
budget. It also gets its best total beside a hard piece that has as many conflicts but is half as
dense (n = 1,700 or 540, with x mod 2). Here it comes out 2% short.

| r, n | Budget | The ring's best | What the ring got | Steps reported |
|-|-|-|-|-|
| 500,001, 1,200 | The default | 38,456,245 | 37,643,056 | 119,142,329 |
| 50,001, 380 | 10,000,000 | 3,846,389 | 3,766,782 | 11,102,218 |

**2. A chain of 200 nodes takes minutes if it's numbered in order, and milliseconds otherwise.**

There are k rings of five nodes, and every node weighs 1. Ring i is nodes 5i to 5i + 4 in order, and
node 5i + 2 conflicts with node 5i + 5 if that exists.

The right answer is 2k, called optimal at once, since dropping one node in the middle cuts the chain
in two. The program does that in 20 ms or less under each of 20 random numberings, and in 7 ms for
k = 40 if node v is renamed 77v mod 200. In order, it finds the weight, but the work to prove it
grows about 11 times for every five rings.

| k | On the default budget | On 20,000,000,000 steps |
|-|-|-|
| 30 | 60 of at most 90 | Optimal, after 479,241,224 steps |
| 35 | 70 of at most 105 | Optimal, after 5,314,114,749 steps and 62 s |
| 40 | 80 of at most 120 | Still 80 of at most 120, after 330 s with other runs on the machine |

**3. Bids for one item take minutes if they're listed as they rose, and seconds otherwise.**

There are n nodes, every pair conflicts, and node i weighs i + 1. The right answer is the last node,
in about the time that the same bids take in any other order. The program gives that answer, and
reports 0 steps, so no budget shortens the wait.

| n | Rising | Falling | Mixed |
|-|-|-|-|
| 5,000 | 21 s | 0.8 s | 1.0 s |
| 10,000 | 112 s | 3.3 s | 2.8 s |

Whoever fixes the first review's bug 1 should time this too, since it's about the same `:clique` rule.

### For the owner to decide
These follow README.md and NOTES.md, but could hurt a user.
1. **Should more budget help on a crowded map?** README.md says "For a harder graph, allow more
   work". On a map of 1,000 points with four label positions each, the default budget gave 84,098 in
   1.4 s. A hundred times as much gave the same weight and bound in 148 s. Passing the answer back
   three times on the default budget gave 85,322, in 3 s more. A second map behaved alike.
2. **Should hundreds of nodes move where one would gain the same?** Take a ladder of nodes 0 to 999,
   each weighing 1, where i conflicts with i + 2, and each even i with i + 1. Add nodes 1000, 1001 and
   1002, weighing 3, 2 and 2, where 1000 conflicts with 0, 1001 and 1002. The previous selection is
   1000 and each ladder node that's 0 or 3 mod 4. Replacing 1000 with 0, 1001 and 1002 is optimal. The
   answer weighs the same, but also drops all 499 carried-over ladder nodes. I saw no such needless
   moves on 48 edits of maps.
3. **Should the answer go against a listed reduction in favor of a node that wasn't previous?**
   README.md only says that a previous node may stay. With five nodes of weight 1, conflicts 0-2, 0-4
   and 1-2, and previous 1, 3, node 4 is listed as `:outweighs`, but its rival 0 is chosen instead.
   A program that explains its answer by the reductions, as the demo does, would name the wrong
   winner. This happened in about 2% of my random calls that had a previous selection.
