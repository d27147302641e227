# Notes

## Open questions about the spec
None.

## Rules that must always hold
1. No two chosen nodes conflict.
2. Every rejected node of positive weight that isn't forbidden has a chosen neighbor.
3. Every required node is chosen and its weight counts. No forbidden node is chosen. A node whose
   weight is 0 or less is never chosen, unless it's required.
4. The answer's weight is the exact sum of its nodes, and it's called optimal only when that meets
   the upper bound. No conflict-free selection that obeys the required and forbidden lists weighs
   more than the bound, however small the budget, and whatever the previous selection is.
5. Reductions never change the best attainable total. The list of them has all those made before
   branching, in order, and each fits its rule. They're those of the graph of open nodes, which are
   in neither list and have no required neighbor.
6. No node that outweighs its neighbors, or that dangles from one, is left to the search.
7. The search stops when its budget is spent, and given enough budget it finds the optimum, unless
   its branches would nest more than 1,000 deep. That's before any change is held back.
8. A hard piece, however dense, leaves an easy one its share of the steps.
9. Nothing moves for nothing. Given a previous selection, on any budget:
   - Every change from the carried-over selection gains more than 0, so the answer is never lighter.
   - Every node that a change drops weighs less than its chosen neighbors together.
   - The answer weighs at least what the carried-over selection would with any one open node swapped
     in for its neighbors there. That's before any change is held back.
10. No carried-over node is dropped for less than the least gain. Each change is judged alone, and
    one that gains that much or more is made. The least gain has no say in the bound, the
    reductions, the steps or the carried-over selection, and has no effect at all if it's 1 or less,
    or if there's no previous selection.

## Other rules that a user would notice
- Among equally heavy selections, which one is returned isn't promised, but the same call always
  returns the same one. A larger budget may return another.
- Solving again may move nodes far from the edit, or with no edit at all, if the last answer wasn't
  optimal and the move gains weight. At 0 steps it can too.
- A previous selection counts as given even if none of it is carried over. Each chosen node that
  isn't required is then a change of its own, which no least gain holds back.
- A node that fills a gap after holding back is listed among the changes, alone or joined to others.
- Forbidden nodes still count toward the positive weights that have to fit in an Int, and their
  conflicts are still checked.
- The steps are shared among the unsolved pieces in three stages.
  1. Each is searched for 10 passes, if that takes at most a tenth of the budget.
  2. One with over twice the average number of nodes gets a head start for annealing. The head
     starts take less than half of the steps.
  3. They take their turns, smallest first. A piece that isn't soon finished is annealed for up to
     half of its share, for as long as that gains weight. If others are waiting, it stops within
     about one pass over it of the end of its share. The last one's branch may pass the budget by 50
     or so passes, if it's dense.
- Settling the nodes that outweigh or dangle has no limit on its work. It usually takes a pass or
  two, and on a graph that's built to be slow, about m × √m steps for m conflicts. Looking for
  `:clique` and `:dominated` reductions stops after about 50 passes, so the list may lack some that
  would fit, mostly where nodes have hundreds of neighbors. The search handles those nodes instead.
