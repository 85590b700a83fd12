import random
import ./search_order { propose_heaviest }

fn heaviest_matching(node_count: Size, edges: [Edge]) -> List<Edge> {
  checked_heaviest(propose_heaviest(node_count, edges), edges)
}

fn edges_of(triples: [(Size, Size, Size)]) -> List<Edge> {
  triples.map(((a, b, weight)) => Edge { a, b, weight })
}

test "the heaviest edge is given up for two that weigh more together" {
  expect heaviest_matching(4, edges_of([(0, 1, 2), (1, 2, 3), (2, 3, 2)]))
    == edges_of([(0, 1, 2), (2, 3, 2)])
}

test "two edges are given up for one that weighs more" {
  expect heaviest_matching(4, edges_of([(0, 1, 2), (1, 2, 5), (2, 3, 2)])) == edges_of([(1, 2, 5)])
}

test "a triangle's best edge is given up to reach a node outside it" {
  expect heaviest_matching(4, edges_of([(0, 1, 8), (0, 2, 9), (1, 2, 10), (2, 3, 7)]))
    == edges_of([(0, 1, 8), (2, 3, 7)])
}

// Tries the first edge both ways.
fn greatest_weight(edges: [Edge]) -> Int {
  first = edges.first() else return 0
  taken = [first.a, first.b]
  compatible = edges.filter(edge => not taken.has(edge.a) and not taken.has(edge.b))
  max(first.weight + greatest_weight(compatible), greatest_weight(edges[1..]))
}

// Weights that are close together make for many blossoms.
fn random_edges(edit rng: random.Rng, node_count: Size) -> List<Edge> {
  percent = 10 + rng.below(70)
  lightest = 1 + rng.below(40)
  spread = 1 + rng.below(20)
  var edges = List<Edge>()
  for b in 0..node_count {
    for a in 0..b {
      if rng.below(100) < percent {
        edges.push(Edge { a, b, weight: lightest + rng.below(spread) })
      }
    }
  }

  rng.shuffle(edit edges)
  edges
}

test "no matching of a small graph is heavier" (seed: u64) {
  var rng = random.new(seed)
  for node_count in 0..=10 {
    edges = random_edges(edit rng, node_count)
    chosen = heaviest_matching(node_count, edges)
    expect Set.of(chosen.flat_map(edge => [edge.a, edge.b])).size == 2 * chosen.size
    expect chosen.sum(edge => edge.weight) == greatest_weight(edges)
  }
}

// These have nested blossoms, and are too large for the search above. The answer's own check
// judges.
test "a large graph's matching passes its check" (seed: u64) {
  var rng = random.new(seed)
  node_count = 20 + rng.below(40)
  edges = random_edges(edit rng, node_count)
  expect heaviest_matching(node_count, edges.first_items(node_count * (1 + rng.below(6)))).size > 0
}

// Each node's edges lead to the next few, in a short pattern that repeats, as a contest's may in
// time. These are long enough to be cut several times, and their blossoms nest deeply.
test "a long chain's matching passes its check" (seed: u64) {
  var rng = random.new(seed)
  node_count = 100 + rng.below(300)
  reach = 2 + rng.below(4)
  pattern = List.filled_by(1 + rng.below(6), _ => List.filled_by(reach, _ => rng.below(5)))
  var edges = List<Edge>()
  for a in 0..node_count - reach {
    for gap, weight in pattern[a % pattern.size] {
      if weight > 0 {
        edges.push(Edge { a, b: a + 1 + gap, weight: 10 * weight + rng.below(2) })
      }
    }
  }

  expect heaviest_matching(node_count, edges).is_empty() == edges.is_empty()
}

test "the checks reject a shared node, a light matching and an edge that's too cheap" {
  triangle = edges_of([(0, 1, 2), (1, 2, 2), (0, 2, 1)])
  prices = Prices { nodes: [0, 0, 0], groups: [Group { nodes: Set.of([0, 1, 2]), price: 4 }] }

  expect prices.show_heaviest(triangle[..1], triangle)
  expect not prices.show_heaviest(triangle[2..], triangle)
  expect not Prices { nodes: [2, 2, 0], groups: [] }.show_heaviest(triangle[..1], triangle)
  expect not shares_no_node(3, triangle[..2])
}
