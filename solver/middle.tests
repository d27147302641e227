fn path(order: [Int]) -> Graph {
  Graph.new(order.size, List.filled_by(order.size - 1, i => (order[i], order[i + 1])))
}

test "the middle of a path is least remote, wherever node 0 is, and finding it takes three passes" {
  shift = each(0..13)
  order = List.filled_by(13, place => (place + shift) % 13)
  var steps: Size = 0
  expect remoteness(path(order), edit steps) is some(distances)
    and order.map(node => distances[node]) == [12, 11, 10, 9, 8, 7, 6, 7, 8, 9, 10, 11, 12]
  expect steps == 3 * path(order).entry_count
}

test "a short piece has no middle, which takes one pass to find out" {
  graph = path([0, 1, 2, 3, 4, 5])
  var steps: Size = 0
  expect remoteness(graph, edit steps) is none and steps == graph.entry_count
}
