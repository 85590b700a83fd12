// The heaviest matching of a graph: the edges with the greatest total weight that share no node.
// The search_order module proposes one, and the proved checks here decide whether it's right.
part proofs/matching

pub data Edge { a: Size, b: Size, weight: Size }

// Evidence of how heavy a matching can be. If every edge costs at least twice its weight, no
// matching weighs more than half of what all the nodes and groups are worth.
pub data Prices { nodes: List<Size>, groups: List<Group> }

// An edge pays a group's price if both its ends are in the group.
pub data Group { nodes: Set<Size>, price: Size }

// A matching that's yet to be checked. Each node's mate is at the node's own index.
pub data Proposal { mates: List<Size?>, prices: Prices }

pub spec fn touches(edge: Edge, node: Int) -> Bool { edge.a == node or edge.b == node }

pub spec fn has_node(edges: [Edge], node: Int) -> Bool {
  any edge in edges { touches(edge, node) }
}

pub spec fn joins(edge: Edge, a: Int, b: Int) -> Bool {
  (edge.a == a and edge.b == b) or (edge.a == b and edge.b == a)
}

pub spec fn has_edge(edges: [Edge], a: Int, b: Int) -> Bool {
  any edge in edges { joins(edge, a, b) }
}

pub spec fn is_matching(chosen: [Edge]) -> Bool {
  every i, edge in chosen {
    edge.a != edge.b and every j in 0..i {
      not touches(chosen[j], edge.a) and not touches(chosen[j], edge.b)
    }
  }
}

pub spec fn is_matching_of(chosen: [Edge], edges: [Edge]) -> Bool {
  is_matching(chosen) and every edge in chosen { edges.has(edge) }
}

pub spec fn total_weight(edges: [Edge]) -> Int { edges.sum(edge => edge.weight) }

pub spec fn is_heaviest(chosen: [Edge], edges: [Edge]) -> Bool {
  is_matching_of(chosen, edges) and every rival: List<Edge> {
    if is_matching_of(rival, edges) { total_weight(rival) <= total_weight(chosen) }
  }
}

// Returns the edges that join the proposal's mates, and panics unless its prices show that no
// matching is heavier. So a caller may change a proposal first, with no proof that it's as heavy.
pub fn checked_heaviest(proposal: Proposal, edges: [Edge]) -> List<Edge> {
  require every edge in edges {
    edge.a != edge.b and max(edge.a, edge.b) < proposal.mates.size
  }

  claim is_heaviest(result, edges)

  Proposal { mates, prices } = proposal
  chosen = edges.filter(edge => mates[edge.a] == edge.b)
  if not shares_no_node(mates.size, chosen) { panic("the solver used a node twice") }
  if not prices.show_heaviest(chosen, edges) { panic("the solver missed a heavier matching") }
  chosen
}

fn shares_no_node(node_count: Size, chosen: [Edge]) -> Bool {
  claim if result { is_matching(chosen) }

  var is_used = List.filled(node_count, false)
  for at, edge in chosen {
    invariant every done in chosen[..at] {
      done.a < is_used.size and done.b < is_used.size and is_used[done.a] and is_used[done.b]
    }

    if edge.a == edge.b or is_used[edge.a] or is_used[edge.b] { return false }
    is_used[edge.a] = true
    is_used[edge.b] = true
  }

  true
}

fn Prices.show_heaviest(self, chosen: [Edge], edges: [Edge]) -> Bool {
  claim every rival: List<Edge> {
    if result and is_matching_of(rival, edges) { total_weight(rival) <= total_weight(chosen) }
  } by {
    bounded_by_worth(self, rival)
  }

  holders = @holders_by_node()
  for at, edge in edges {
    invariant every done in edges[..at] { is_covered(self, done) }

    if edge.a >= holders.size or not @covers(edge, holders[edge.a]) { return false }
  }

  var weight: i128 = 0
  for edge in chosen { weight += edge.weight }
  @worth() <= 2 * weight
}

// For each node, the indexes of the groups that hold it.
fn Prices.holders_by_node(self) -> List<List<Size>> {
  claim result.size == @nodes.size
  claim every node, holders in result { are_holders(holders, node, @groups) }

  var by_node = List.filled(@nodes.size, List<Size>())
  for at, group in @groups {
    invariant by_node.size == @nodes.size
    invariant every node, holders in by_node { are_holders(holders, node, @groups[..at]) }

    for member in group.nodes {
      invariant by_node.size == @nodes.size
      invariant every node, holders in by_node {
        are_holders(holders, node, if _rest.has(node) { @groups[..at] } else { @groups[..at + 1] })
      }

      by_node[member].push(at)
    }
  }

  by_node
}

fn Prices.covers(self, edge: Edge, holders: [Size]) -> Bool {
  proved require are_holders(holders, edge.a, @groups)
  claim result == is_covered(self, edge)

  if edge.a >= @nodes.size or edge.b >= @nodes.size { return false }
  var cost = @nodes[edge.a] + @nodes[edge.b]
  proof only_holders_charge(holders, @groups, edge)
  for at, index in holders {
    invariant cost == node_cost(@nodes, edge) + holders_cost(holders[..at], @groups, edge)

    if cost >= 2 * edge.weight { return true }
    if @groups[index].nodes.has(edge.b) { cost += @groups[index].price }
  }

  cost >= 2 * edge.weight
}

fn Prices.worth(self) -> i128 {
  claim result == @nodes.sum() + group_worth(@groups)

  var worth: i128 = 0
  for price in @nodes { worth += price }
  for group in @groups { worth += i128(group.price) * (group.nodes.size / 2) }
  worth
}
