// The heaviest matching of a graph: the edges with the greatest total weight that share no node.
import ./blossom

pub data Edge { a: Size, b: Size, weight: Size }

// No edge may join a node to itself, and no two edges may join the same nodes. Where several
// matchings are equally heavy, the same arguments always give the same one.
pub fn heaviest_matching(node_count: Size, edges: [Edge]) -> List<Edge> {
  blossom.solve(node_count, edges)
}
