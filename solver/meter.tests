import /test/support/problems { ring }

test "nested branches share the room, and give it back" {
  graph = Graph.new(5, ring(5))
  start = Meter { deadline: no_limit, room: 3 * branch_bytes(graph) - 1 }
  var meter = copy start
  expect meter.enter(graph)
  expect meter.enter(graph)
  expect not meter.enter(graph)
  meter.leave(graph)
  expect meter.enter(graph)
  meter.leave(graph)
  meter.leave(graph)
  expect meter == start
}
