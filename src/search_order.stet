// Which nodes the blossom module searches from, and in what order. Any order gives a heaviest
// matching, so this decides only the time, and the choice between equally heavy ones.
//
// A contest's graph is mostly a great many tiny pieces, which are settled one at a time. A long
// piece is cut up first.
import ./blossom { Solver }
import ./matching { Edge, Proposal }

// No two edges may join the same nodes. Where several matchings are equally heavy, the same
// arguments always give the same one.
pub fn propose_heaviest(node_count: Size, edges: [Edge]) -> Proposal {
  var solver = Solver.new(node_count, edges)
  for edge in edges { solver.match_if_easy(edge) }
  for node in 0..node_count {
    if solver.needs_search(node) { settle(edit solver, layers_around(solver, node)) }
  }

  solver.into_proposal()
}

// In a long chain of ties, nearly every search would cross the whole chain. But no edge skips a
// layer, so holding back the middle one keeps the other layers' searches within their own half.
fn settle(edit solver: Solver, layers: [List<Size>]) {
  middle = layers.size / 2
  if not is_worth_cutting(solver, layers, middle) {
    search_from_each(edit solver, layers.flat_map(layer => layer))
    return
  }

  for node in layers[middle] { solver.hold_back(node) }
  settle(edit solver, layers[..middle])
  settle(edit solver, layers[middle + 1..])
  search_from_each(edit solver, layers[middle])
}

// A cut costs a search for each node that's held back, and one for its mate, so it only pays in a
// long piece with many roots. These numbers were tuned on the scripts in test/.
fn is_worth_cutting(solver: Solver, layers: [List<Size>], middle: Size) -> Bool {
  roots = layers.sum(layer => layer.count(node => solver.needs_search(node)))
  layers.size > 6 and roots > 32 and roots >= 4 * layers[middle].size
}

// Takes the roots in an order that keeps halving the gaps between them. A search often stops about
// where earlier ones began, so going from one end would cross them all every time.
fn search_from_each(edit solver: Solver, nodes: [Size]) {
  places = List.filled_by(nodes.size, place => place)
  for place in places.sorted_by(place => u64(place).reverse_bits()) {
    if solver.needs_search(nodes[place]) { solver.search_from(nodes[place]) }
  }
}

// The nodes that edges connect with this one, in layers by how many edges it takes.
fn layers_around(solver: Solver, start: Size) -> List<List<Size>> {
  var layers = List<List<Size>>(), layer: List<Size> = [start], seen = Set.of(layer)
  while not layer.is_empty() {
    var next = List<Size>()
    for node in layer {
      for neighbor in solver.neighbors[node] {
        if not seen.has(neighbor.node) {
          seen.add(neighbor.node)
          next.push(neighbor.node)
        }
      }
    }

    layers.push(replace(edit layer, next))
  }

  layers
}
