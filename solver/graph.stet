// An undirected graph whose nodes are numbered from 0.

// Each node's neighbors are in ascending order, with no repeats.
pub type Graph { lists: List<List<Size>>, pub readonly entry_count: Int }

// Builds a graph from pairs of different nodes, which may be repeated or turned around.
pub fn Graph.new(size: Size, edges: [(Int, Int)]) -> Graph {
  var lists = List.filled(size, List<Size>())
  for (a, b) in edges {
    lists[a].push(b)
    lists[b].push(a)
  }

  for edit list in lists {
    list.sort()
    list.dedup()
  }

  Graph { entry_count: entry_count(lists), lists }
}

// Counts the nodes and both ends of each edge, which is what one pass over the graph looks at.
fn entry_count(lists: [List<Size>]) -> Int { lists.sum(list => 1 + list.size) }

pub fn Graph.size(self) -> Size { @lists.size }

pub fn Graph.neighbors(self, node: Size) -> [Size] { @lists[node] }

pub fn Graph.degree(self, node: Size) -> Size { @lists[node].size }

pub fn Graph.are_neighbors(self, a: Size, b: Size) -> Bool {
  list = @neighbors(a)
  at = list.partition_point(node => node < b)
  at < list.size and list[at] == b
}

// Returns the graph among `nodes`, which are ascending, with each one numbered by its place in that
// list. `places` gives that place for each of them, and may hold anything for the other nodes, so
// that one list serves all of a graph's pieces.
pub fn Graph.among(self, nodes: [Size], places: [Size]) -> Graph {
  var lists = List<List<Size>>(), list = List<Size>()
  for node in nodes {
    list.clear()
    for neighbor in @neighbors(node) {
      place = places[neighbor]
      if place < nodes.size and nodes[place] == neighbor { list.push(place) }
    }

    lists.push(copy list)
  }

  Graph { entry_count: entry_count(lists), lists }
}
