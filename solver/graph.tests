test "an edge goes both ways, and counts once however often it's given" {
  graph = Graph.new(4, [(2, 0), (0, 1), (0, 2), (2, 0)])
  expect graph.neighbors(0) == [1, 2] and graph.neighbors(2) == [0] and graph.degree(3) == 0
  expect graph.entry_count == 8
}

type Node = Int where 0 <= it < 8

test "two nodes are neighbors exactly when an edge was given" (pairs: List<(Node, Node)>) {
  edges = pairs.filter(((a, b)) => a != b).map(((a, b)) => (Int(a), Int(b)))
  graph = Graph.new(8, edges)
  for a in 0..8 {
    for b in 0..8 {
      expect graph.are_neighbors(a, b) == (edges.has((a, b)) or edges.has((b, a)))
    }
  }
}

test "a part of a graph keeps the edges among its nodes" {
  part = Graph.new(5, [(0, 1), (1, 3), (3, 4), (2, 4)]).among([1, 3, 4], [0, 0, 9, 1, 2])
  expect part.lists == [[1], [0, 2], [1]]
}
