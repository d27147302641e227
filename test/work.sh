#!/bin/sh
# Checks the budget against the compiler's count of the work that a whole call does, which is the
# same on every run. On each kind of graph, a budget has to buy at most `limit` units for each step.
# Each limit is about 25% above what was measured.
set -eu
steps=300000
failed=0

# Prints the units of work that `solve` does on a problem, with a budget of this many steps.
work() {
  stet eval heaviest.stet --cost << END | sed -n 's/.*cost: \([0-9]*\) units of work.*/\1/p' | tail -1
problem = $1
  _ = solve(problem.weights, problem.conflicts, Budget { steps: $2 })
END
}

check() {
  name=$1 limit=$2 problem=$3
  free=$(work "$problem" 0)
  all=$(work "$problem" $steps)
  per_step=$(((all - free) / steps))
  echo "$name: $per_step units of work for each step, of at most $limit"
  if [ "$per_step" -lt 1 ] || [ "$per_step" -gt "$limit" ]; then failed=1; fi
}

check "sparse" 47 "random_problem(1, 300, 0.02, 50, 100)"
check "middling" 51 "random_problem(1, 100, 0.1, 50, 100)"
check "dense" 35 "random_problem(1, 100, 0.5, 50, 100)"
check "nearly a clique" 50 "random_problem(1, 100, 0.85, 50, 100)"
exit $failed
