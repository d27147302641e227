fn path() -> Graph { Graph.new(4, [(0, 1), (1, 2), (2, 3)]) }

test "an earlier candidate keeps its neighbors out" {
  expect first_fit(path(), [2, 1, 3, 0, 2]) == [0, 2]
  expect first_fit(path(), [1]) == [1]
}

test "the greedy choice favors heavy nodes, and leaves out those of no weight" {
  expect greedy(path(), [1, 9, 1, 1]) == [1, 3]
  expect greedy(path(), [1, 9, 1, 0]) == [1]
}
