# Notes

## Open questions about the spec
- **What does a node that conflicts with itself mean?** It can't be chosen, and yet it may have no
  chosen neighbor to explain why, so the spec's two promises can't both be kept. It's refused.
- **What does the budget count?** The spec doesn't say. It counts steps of work and not time, so
  the same call always gives the same answer.
- **Which reductions are "the reductions it used"?** Those made on the whole graph, before any
  branching. One made inside a branch is only safe given that branch's guess, so it isn't listed.
- **Should a caller be able to let branches nest more than 1,000 deep?** The limit protects the stack,
  and no budget lifts it. So test/deep.stet's graph of 5,001 nodes is never called optimal, though one
  of 4,996 is in a second. The alternative is a third field in Budget, at the caller's own risk.
- **May weights add up to more than an Int, if the best total fits?** Two conflicting nodes of 2^62
  each are refused as `:too_heavy`, since a bound might overflow. The alternative is to add in 128 bits.
- **Must a larger budget never give a lighter answer?** It can, on a graph that it doesn't finish: by
  0.8% on one of 2,000 nodes, since annealing is paced by the budget. The alternative is to anneal in
  runs of doubling length and keep the best, which would use about half of its steps on the short ones.

## Rules that must always hold
1. No two chosen nodes conflict.
2. Every rejected node of positive weight has a chosen neighbor.
3. Reductions never change the best attainable total.
4. No conflict-free selection weighs more than the upper bound, however small the budget.
5. The answer's weight is the exact sum of its nodes, and it's called optimal only when that meets
   the bound.
6. The search stops when its budget is spent, and given enough budget it finds the optimum, unless
   its branches would nest more than 1,000 deep.
7. A node whose weight is 0 or less is never chosen.
8. The list of reductions has all those made before branching, in order, and each fits its rule.
9. No node that outweighs its neighbors, or that dangles from one, is left to the search.

## Other rules that a user would notice
- Conflicts may be repeated, turned around or given in any order, and the answer is the same.
- Among equally heavy selections, which one is returned isn't promised, but the same call always
  returns the same one. A larger budget may return another, and on a graph that it can't finish, even
  a slightly lighter one.
- The search may pass its budget by the work of one branch, since a branch isn't stopped halfway. On
  a dense piece, that can be 50 or so passes over it.
- It may also stop with steps to spare and no optimal answer, if its branches would need more than
  the budget's bytes, or would nest more than 1,000 deep.
- Unsolved pieces get equal shares of the steps that are left, smallest first. So a hard piece can't
  take an easy one's share, but many hard ones can make that share too small to solve it.
- Looking for `:clique` and `:dominated` reductions stops after about 50 passes over the graph, so the
  list may lack some that would fit, mostly where nodes have hundreds of neighbors. The search
  handles those nodes instead.
- Settling the nodes that outweigh or dangle has no such limit. It usually takes a pass or two, and on
  a graph that's built to be slow, about m × √m steps for m conflicts.
