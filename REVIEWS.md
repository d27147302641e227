# Reviews

## 2027-01-07, at 0069c3a
I found no broken selection, false bound, panic or departure from the least gain's rules in
README.md. I found two bugs, in speed and in how the answer varies with the budget.

### What I tried
- 100,000 random calls on up to 30 nodes, against an exact solver and my own model of carrying over
  and holding back. They had many ties, weights that nearly fill an Int, stale previous selections,
  required and forbidden nodes, shuffled and repeated input, and budgets from 0 to 2^56 steps.
  Without a least gain, each gave the same answer as the build before that ticket. So did a map of
  200,000 labels, in about the same time.
- 23 problems of up to 2,000,000 nodes or conflicts, such as maps, auctions, bookings, hubs, ladders
  and dense graphs. Each was solved afresh, after its weights drifted, and from every node at once.
  None took over 8 s on the default budget.
- README.md's three examples and the deepest search, from a program that adds the package.

### Bugs
**1. Bookings that the `:clique` rule alone would settle take minutes, and may still miss the best.**

The input is n bookings of one room. Start with x = 1, and for each i from 0, set
x = x × 48271 mod 2147483647 and L = 1 + x mod k. Booking i weighs 10 × L + i mod 10, and conflicts
with those of i + 1 to i + L that exist.

The right answer is the best total, called optimal, in a second or so. The booking that ends first
always has neighbors that all conflict, so `:clique` fits until nothing is left. Doing just that in
Python took under a second on each input, and gave the same totals as the usual dynamic program.

| n, k | Most neighbors | Best | On the default budget | On 20,000,000,000 steps |
|-|-|-|-|-|
| 3,000, 60 | 98 | 30,076 | 30,008 of at most 43,076 | 30,050 of at most 43,076, after 198 s |
| 100,000, 20 | 37 | 960,133 | 921,165 of at most 1,191,014 | Optimal, after 126 s |

Those times were taken with other runs on the machine. With n = 10,000, k = 30 is optimal in 0.3 s,
while k = 40 is 4% short on the default budget. NOTES.md does allow reductions to be missed, but
"mostly where nodes have hundreds of neighbors", and says that the search handles those nodes. Here
none has a hundred, and the search doesn't. No answer was wrongly called optimal.

**2. A larger budget can give a much lighter answer.** This is minor, and I only saw it on small
budgets.

The weights are 16, 17, 8, 14, 10, 16, 20, 5, 20, 12. The conflicts are 0-2, 0-4, 0-7, 1-3, 1-4, 1-6,
1-7, 1-8, 2-3, 2-5, 2-8, 3-4, 3-8, 3-9, 4-5, 5-7, 5-8, 5-9, 6-9 and 7-8.

On 300 steps the answer is nodes 0, 3, 5 and 6, weight 66, optimal. On 500 it should be 66 or close,
since NOTES.md only allows "a slightly lighter one". It's nodes 0, 6 and 8, weight 56, which is 15%
lighter. I saw 25% on 14 nodes, and 21% on 36 nodes between 3,000 and 5,000 steps. On large maps and
auctions, the loss was about 1% at most.

### For the owner to decide
These follow the ticket, README.md or NOTES.md, but could hurt a user.
1. **Should passing an answer back with the same least gain be able to move it?** It can, with no
   edit. On a crowded map of 500 points with a least gain of 100, the next call moved or hid 14
   labels. On one of 2,000 points, each of the next three calls moved some. It happens even when the
   search finishes: take weights 10, 13, 1, 10, 13, conflicts 0-1, 1-2, 2-4 and 3-4, previous 0, 3 and
   a least gain of 4. The answer is nodes 0, 2 and 3, and passing that back replaces all three.
2. **Should a swap that gains far more than the least gain be left unmade?** Take 100 previous nodes
   of weight 10, each with its own rival of weight 14, and a node of weight 1,399 that conflicts with
   all 200. With a least gain of 5 nothing changes, though swapping that node in would gain 399.
3. **Should a small move be made because it touches a large one?** With weights 10, 110, 10, 11,
   conflicts 0-1, 0-3 and 2-3, previous 0, 2 and a least gain of 50, node 3 replaces node 2 to gain 1.
   It counts as one change with node 1 replacing node 0, which could have been made alone.
4. **May a node appear for less than the least gain?** The ticket says that it stays out, and the
   program adds it if nothing chosen conflicts with it. This is the open question in NOTES.md, and
   both of its examples behave as it says.
5. **Should the budget limit large graphs more tightly?** On the 100,000 bookings above, a budget of 1
   step takes 77,000,000. With k = 40, a like input took 256,000,000 on the default 100,000,000.
6. **Should hard pieces be able to spoil an easy one?** A ladder of 1,000 nodes is solved alone in
   13,000,000 steps. Beside 100 random pieces of 200 nodes, it comes out 1.4% lighter.
7. **Should a caller be able to lift the limit of 1,000 nested branches?** The graph of 5,001 nodes in
   test/deep.stet is never called optimal, on any budget.
