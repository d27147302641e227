// Splits a problem into connected pieces, which can be solved one at a time.
import ./graph { Graph }
import ./selection { Weight }

// A problem of its own, whose node i is `nodes[i]` in the graph that it came from.
pub data Piece { nodes: List<Size>, graph: Graph, weights: List<Weight> }

// Returns the connected pieces of the live nodes, smallest first.
pub fn split(graph: Graph, weights: [Weight], edit steps: Int) -> List<Piece> {
  var pieces = List<Piece>(), unplaced = copy weights
  var places = List.filled(graph.size(), Size(0))
  for first in 0..graph.size() {
    if unplaced[first] == 0 { continue }
    var nodes = remove_connected(graph, edit unplaced, first, edit steps)
    nodes.sort()
    for place, node in nodes { places[node] = place }
    pieces.push(Piece {
      graph: graph.among(nodes, places),
      weights: nodes.map(node => weights[node]),
      nodes,
    })
  }

  pieces.sort_by_int(piece => piece.graph.entry_count)
  pieces
}

// Removes `first` and the live nodes that it's connected to, and returns them.
fn remove_connected(
  graph: Graph,
  edit weights: List<Weight>,
  first: Size,
  edit steps: Int,
) -> List<Size> {
  var nodes: List<Size> = [first], visited = 0
  weights[first] = 0
  while visited < nodes.size {
    node = nodes[visited]
    for neighbor in graph.neighbors(node) {
      if weights[neighbor] == 0 { continue }
      weights[neighbor] = 0
      nodes.push(neighbor)
    }

    steps += 1 + graph.degree(node)
    visited += 1
  }

  nodes
}
