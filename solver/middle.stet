// Says how far each node is from the middle of a long piece, whatever the nodes' numbers are.
import ./graph { Graph }
import ./work { spend }

// The most passes over the graph that `remoteness` takes.
pub const remoteness_passes = 3

// A piece has no middle to speak of if every node is fewer than this many conflicts from the first.
const least_length = 6

// Finds two nodes that are far apart, and returns each node's distance from the farther of them,
// which is least in the middle. It returns none for a short piece.
pub fn remoteness(graph: Graph, edit steps: Size) -> List<Size>? {
  proved require graph.size() > 0
  claim if result is some(distances) { distances.size == graph.size() }
  claim steps >= old steps

  from_first = walk_from(graph, 0, edit steps)
  if from_first.distances[from_first.farthest] < least_length { return none }
  one_way = walk_from(graph, from_first.farthest, edit steps)
  back = walk_from(graph, one_way.farthest, edit steps)
  List.filled_by(graph.size(), node => max(one_way.distances[node], back.distances[node]))
}

data Walk { distances: List<Size>, farthest: Size }

// Counts the conflicts on the shortest way from `first` to each node of a piece.
fn walk_from(graph: Graph, first: Size, edit steps: Size) -> Walk {
  proved require first < graph.size()
  claim result.distances.size == graph.size() and result.farthest < graph.size()
  claim steps >= old steps

  var distances = List.filled(graph.size(), Size(0))
  var nodes: List<Size> = [first], visited = 0
  while visited < nodes.size {
    decreases Size.largest() - visited

    node = nodes[visited]
    distance = distances[node] + 1
    for neighbor in graph.neighbors(node) {
      if distances[neighbor] > 0 or neighbor == first { continue }
      distances[neighbor] = distance
      nodes.push(neighbor)
    }

    spend(edit steps, 1 + graph.degree(node))
    visited += 1
  }

  Walk { distances, farthest: nodes[nodes.size - 1] }
}
