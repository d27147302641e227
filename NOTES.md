# Notes

## Open questions about the spec
None.

## Rules that must always hold
1. No two chosen nodes conflict.
2. Every rejected node of positive weight that isn't forbidden has a chosen neighbor.
3. Reductions never change the best attainable total.
4. No conflict-free selection that obeys the required and forbidden lists weighs more than the upper
   bound, however small the budget, and whatever the previous selection is.
5. The answer's weight is the exact sum of its nodes, and it's called optimal only when that meets
   the bound.
6. The search stops when its budget is spent, and given enough budget it finds the optimum, unless
   its branches would nest more than 1,000 deep. That's before any change is held back.
7. A node whose weight is 0 or less is never chosen, unless it's required.
8. The list of reductions has all those made before branching, in order, and each fits its rule.
   They're those of the graph of open nodes, which are in neither list and have no required
   neighbor.
9. No node that outweighs its neighbors, or that dangles from one, is left to the search.
10. Every required node is chosen and its weight counts, and no forbidden node is chosen.
11. Nothing moves for nothing. Given a previous selection, on any budget:
    - Every change from the carried-over selection gains more than 0, so the answer is never
      lighter.
    - Every node that a change drops weighs less than its chosen neighbors together.
    - The answer weighs at least what the carried-over selection would with any one open node
      swapped in for its neighbors there. That's before any change is held back.
12. No carried-over node is dropped for less than the least gain. Each change is judged alone, and
    one that gains that much or more is made.
13. The least gain has no say in the bound, the reductions, the steps or the carried-over selection.
    It has no effect at all if it's 1 or less, or if there's no previous selection.
14. A hard piece, however dense, leaves an easy one its share of the steps.

## Other rules that a user would notice
- Conflicts may be repeated, turned around or given in any order, and the answer is the same.
- Among equally heavy selections, which one is returned isn't promised, but the same call always
  returns the same one. A larger budget may return another.
- Solving again may move nodes far from the edit, or with no edit at all, if the last answer wasn't
  optimal and the move gains weight. At 0 steps it can too, and so can passing back an answer with
  the same least gain, since its changes are worked out afresh.
- A previous selection counts as given even if none of it is carried over. Each chosen node that
  isn't required is then a change of its own, which no least gain holds back.
- A node that fills a gap after holding back is listed among the changes. It may be one of its own
  that gains less than the least gain, or may join others.
- Forbidden nodes still count toward the positive weights that have to fit in an Int, and their
  conflicts are still checked. A required node that's listed twice counts once.
- The search may pass its budget by the work of one branch, since a branch isn't stopped halfway. On
  a dense piece, that can be 50 or so passes over it. But a piece's branch is cut short if other
  pieces are waiting for their shares.
- It may also stop with steps to spare and no optimal answer, if its branches would need more than
  the budget's bytes, or would nest more than 1,000 deep.
- Unsolved pieces get equal shares of the steps that are left, smallest first. Many hard ones can
  make that share too small to solve an easy one. If others are waiting, a piece stops within about
  one pass over it of the end of its share.
- Two things come before that sharing. Each piece is tried for 10 passes, if that takes at most a
  tenth of the budget. And a piece with over twice the average number of nodes gets a head start for
  annealing. The head starts take less than half of the steps.
- A piece that isn't soon finished is annealed for up to half of its share, for as long as that
  gains weight.
- Looking for `:clique` and `:dominated` reductions stops after about 50 passes over the graph, so the
  list may lack some that would fit, mostly where nodes have hundreds of neighbors. The search
  handles those nodes instead. But a piece is always reduced to nothing, however it's numbered, if
  each of its rings of four or more nodes has a conflict across it, as with bookings of one room.
- Settling the nodes that outweigh or dangle has no such limit. It usually takes a pass or two, and on
  a graph that's built to be slow, about m × √m steps for m conflicts.
