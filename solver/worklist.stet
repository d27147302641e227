// The nodes that wait to be examined. Those with few neighbors come out first, so that a hub is
// examined once after all its dangling neighbors, and not once after each.
import ./graph { Graph }
import ./work { spend }

// A node's bucket is the number of bits in its degree, and those before `lowest` are empty.
pub type Worklist { buckets: List<List<Size>>, lowest: Size, states: List<State> }
  claim every bucket in @buckets {
    every node in bucket { node < @states.size }
  }
  claim @buckets.size <= 65

type State = idle | waiting | lightened

pub fn Worklist.new(graph: Graph) -> Worklist {
  Worklist { buckets: [], lowest: 0, states: List.filled(graph.size(), State.idle) }
}

// Adds a node, unless it's waiting already.
pub fn Worklist.add(edit self, graph: Graph, node: Size) {
  proved require @states.size == graph.size() and node < graph.size()

  if @states[node] != :idle { return }
  @states[node] = :waiting
  bucket = 64 - Int(u64(graph.degree(node)).leading_zeros())
  while @buckets.size <= bucket { @buckets.push([]) }
  @buckets[bucket].push(node)
  @lowest = min(@lowest, bucket)
}

// Adds a node whose weight has fallen. A rule may now fit its neighbors, so they're added when it
// comes out.
pub fn Worklist.add_lightened(edit self, graph: Graph, node: Size) {
  proved require @states.size == graph.size() and node < graph.size()

  @add(graph, node)
  @states[node] = :lightened
}

pub fn Worklist.next(edit self, graph: Graph, edit steps: Size) -> Size? {
  proved require @states.size == graph.size()
  claim if result is some(node) { node < graph.size() }

  claim steps >= old steps + if result is none { 0 } else { 1 }

  node = try @pop()
  spend(edit steps, 1)
  if replace(edit @states[node], :idle) == :lightened {
    for neighbor in graph.neighbors(node) { @add(graph, neighbor) }
    spend(edit steps, graph.degree(node))
  }

  node
}

fn Worklist.pop(edit self) -> Size? {
  while @lowest < @buckets.size {
    if @buckets[@lowest].pop() is some(node) { return node }
    @lowest += 1
  }

  none
}
