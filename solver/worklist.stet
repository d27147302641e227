// The nodes that wait to be examined. Those with few neighbors come out first, so that a hub is
// examined once after all its dangling neighbors, and not once after each.
import ./graph { Graph }
import ./work { spend }

// A node's bucket is the number of bits in its degree, and those before `lowest` are empty.
pub type Worklist {
  buckets: List<List<Size>>,
  lowest: Size,
  pub readonly is_waiting: List<Bool>,
  is_lightened: List<Bool>,
}
  claim every bucket in @buckets {
    every node in bucket { node < @is_waiting.size }
  }
  claim @buckets.size <= 65 and @is_lightened.size == @is_waiting.size
  claim every node in 0..@is_waiting.size {
    if @is_waiting[node] {
      any at in @lowest..@buckets.size { @buckets[at].has(node) }
    }
  }

pub spec fn Worklist.length(self) -> Int { @buckets.sum(bucket => bucket.size) }

pub fn Worklist.new(graph: Graph) -> Worklist {
  Worklist {
    buckets: [],
    lowest: 0,
    is_waiting: List.filled(graph.size(), false),
    is_lightened: List.filled(graph.size(), false),
  }
}

// Adds a node, unless it's waiting already.
pub fn Worklist.add(edit self, graph: Graph, node: Size) {
  proved require @is_waiting.size == graph.size() and node < graph.size()
  claim @is_waiting == (old @is_waiting).with_item_at(node, true)

  if @is_waiting[node] { return }
  bucket = 64 - Int(u64(graph.degree(node)).leading_zeros())
  while @buckets.size <= bucket { @buckets.push([]) }
  @buckets[bucket].push(node)
  @lowest = min(@lowest, bucket)
  @is_waiting[node] = true
}

pub fn Worklist.add_all(edit self, graph: Graph, nodes: [Size]) {
  proved require @is_waiting.size == graph.size() and every node in nodes { node < graph.size() }
  claim @is_waiting.size == graph.size() and every node in 0..graph.size() {
    @is_waiting[node] == ((old @is_waiting)[node] or nodes.has(node))
  }

  for node in nodes { @add(graph, node) }
}

// Adds a node whose weight has fallen. A rule may now fit its neighbors, so `next` adds them when
// it comes out.
pub fn Worklist.add_lightened(edit self, graph: Graph, node: Size) {
  proved require @is_waiting.size == graph.size() and node < graph.size()

  @add(graph, node)
  @is_lightened[node] = true
}

pub fn Worklist.next(edit self, graph: Graph, edit steps: Size) -> Size? {
  proved require @is_waiting.size == graph.size()
  claim if result is some(node) { node < graph.size() }

  claim steps >= old steps + if result is none { 0 } else { 1 }

  node = try @pop()
  spend(edit steps, 1)
  if replace(edit @is_lightened[node], false) {
    @add_all(graph, graph.neighbors(node))
    spend(edit steps, graph.degree(node))
  }

  node
}

pub fn Worklist.pop(edit self) -> Size? {
  claim if result is some(node) {
    node < @is_waiting.size
      and @is_waiting == (old @is_waiting).with_item_at(node, false)
      and 0 <= @length() < (old self).length()
  } else {
    @is_waiting == old @is_waiting and not @is_waiting.has(true)
  }

  while @lowest < @buckets.size {
    if @buckets[@lowest].pop() is some(node) {
      @is_waiting[node] = false
      return node
    }

    @lowest += 1
  }

  none
}
