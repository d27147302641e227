test "the swap that gains most goes first" {
  // Swapping node 1 in would gain 4, and would then keep out node 2, which gains 5.
  graph = Graph.new(4, [(0, 1), (1, 2), (2, 3)])
  expect with_swaps(graph, [1, 5, 7, 2], [0, 3]) == [0, 2]
}

test "a swap that only ties isn't made" {
  expect with_swaps(Graph.new(2, [(0, 1)]), [4, 4], [1]) == [1]
}
