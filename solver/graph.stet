// An undirected graph whose nodes are numbered from 0.
import ./selection { is_ascending }
import ./sums { part_of_a_sum, sum_at }

// Each node's neighbors are in ascending order, with no repeats.
pub type Graph { lists: List<List<Size>>, pub readonly entry_count: Size }
  claim is_undirected(@lists)
  claim every list in @lists { is_ascending(list) }
  claim @entry_count == @entries().sum()

spec fn is_undirected(lists: [List<Size>]) -> Bool {
  opaque
  every a in 0..lists.size {
    every b in lists[a] { b < lists.size and b != a and lists[b].has(a) }
  }
}

pub spec fn Graph.has_edge(self, a: Size, b: Size) -> Bool { a < @lists.size and @lists[a].has(b) }

pub spec fn Graph.neighbor_list(self, node: Size) -> [Size] {
  if node < @lists.size { @lists[node] } else { [] }
}

// What one pass over the graph looks at for each node: the node, and its end of each edge.
pub spec fn Graph.entries(self) -> [Int] { @lists.map(list => 1 + list.size) }

pub proof fn edge_goes_both_ways(graph: Graph, a: Size, b: Size) {
  about graph.has_edge(a, b)
  claim if graph.has_edge(a, b) { a != b and b < graph.size() and graph.has_edge(b, a) }
}

// Builds a graph from pairs of different nodes, which may be repeated or turned around.
pub fn Graph.new(size: Size, edges: [(Int, Int)]) -> Graph {
  proved require every (a, b) in edges { 0 <= a < size and 0 <= b < size and a != b }
  proved require size <= Size.max_items()
  claim result.size() == size
  claim result.entry_count <= size + 2 * edges.size
  claim every a in 0..size {
    every b in 0..size {
      result.has_edge(a, b) == (edges.has((a, b)) or edges.has((b, a)))
    }
  }

  var lists = List.filled(size, List<Size>())
  for done, (a, b) in edges {
    invariant lists.size == size and holds_edges(lists, edges[..done])
    invariant lists.sum(each => 1 + each.size) == size + 2 * done

    lists[a].push(b)
    lists[b].push(a)
  }

  for done, edit list in lists {
    invariant lists.size == size and holds_edges(lists, edges)
    invariant every i in 0..done { is_ascending(lists[i]) }
    invariant lists.sum(each => 1 + each.size) <= size + 2 * edges.size

    list.sort()
    list.dedup()
  }

  Graph { entry_count: entry_count(lists), lists }
}

spec fn holds_edges(lists: [List<Size>], edges: [(Int, Int)]) -> Bool {
  every a in 0..lists.size {
    every b: Size { lists[a].has(b) == (edges.has((a, b)) or edges.has((b, a))) }
  }
}

// Counts the nodes and both ends of each edge, which is what one pass over the graph looks at.
fn entry_count(lists: [List<Size>]) -> Size {
  proved require lists.sum(list => 1 + list.size) <= Size.largest()

  lists.sum(list => 1 + list.size)
}

pub fn Graph.size(self) -> Size { @lists.size }

pub fn Graph.neighbors(self, node: Size) -> [Size] {
  proved require node < @size()
  claim is_ascending(result)

  @lists[node]
}

pub fn Graph.degree(self, node: Size) -> Size {
  proved require node < @size()

  @lists[node].size
}

pub fn Graph.are_neighbors(self, a: Size, b: Size) -> Bool {
  proved require a < @size()
  claim result == @has_edge(a, b)

  list = @neighbors(a)
  at = list.partition_point(node => node < b)
  at < list.size and list[at] == b
}

// Returns the graph among `nodes`, which are ascending, with each one numbered by its place in that
// list. `places` gives that place for each of them, and may hold anything for the other nodes, so
// that one list serves all of a graph's pieces.
pub fn Graph.among(self, nodes: [Size], places: [Size]) -> Graph {
  proved require every place, node in nodes { node < places.size and places[node] == place }
  proved require is_ascending(nodes) and places.size == @size()
  claim result.size() == nodes.size
  claim result.entry_count <= sum_at(@entries(), nodes)
  claim every i in 0..nodes.size {
    every j in 0..nodes.size { result.has_edge(i, j) == @has_edge(nodes[i], nodes[j]) }
  }

  proof part_of_a_sum(@entries(), nodes)

  var lists = List<List<Size>>(), list = List<Size>()
  for done, node in nodes {
    invariant lists.size == done
    invariant lists.sum(each => 1 + each.size) <= sum_at(@entries(), nodes[..done])
    invariant every i in 0..done { lists_places(lists[i], nodes, @lists[nodes[i]]) }

    list.clear()
    for seen, neighbor in @neighbors(node) {
      invariant lists_places(list, nodes, @lists[node][..seen]) and list.size <= seen

      place = places[neighbor]
      if place < nodes.size and nodes[place] == neighbor {
        prove every earlier in list { earlier < place } by {
          prove @lists[node][..seen].has(nodes[earlier])
        }

        list.push(place)
      }
    }

    lists.push(copy list)
  }

  Graph { entry_count: entry_count(lists), lists }
}

// Whether `list` has the places in `nodes` of just those that are `wanted`.
spec fn lists_places(list: [Size], nodes: [Size], wanted: [Size]) -> Bool {
  is_ascending(list)
    and (every place in list { place < nodes.size })
    and every place in 0..nodes.size { list.has(place) == wanted.has(nodes[place]) }
}
