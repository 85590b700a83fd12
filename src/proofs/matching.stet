// Why prices limit the weight of a matching: its edges pay each node's price at most once, and each
// group's price at most once for every two nodes in the group.
part of matching

spec fn node_cost(prices: [Size], edge: Edge) -> Int {
  (prices.get(edge.a) else 0) + (prices.get(edge.b) else 0)
}

spec fn is_inside(edge: Edge, nodes: [Size]) -> Bool { nodes.has(edge.a) and nodes.has(edge.b) }

spec fn charge(group: Group, edge: Edge) -> Int {
  if is_inside(edge, group.nodes.keys()) { group.price } else { 0 }
}

spec fn group_cost(groups: [Group], edge: Edge) -> Int { groups.sum(group => charge(group, edge)) }

spec fn group_worth(groups: [Group]) -> Int {
  groups.sum(group => group.price * (group.nodes.size / 2))
}

spec fn is_covered(prices: Prices, edge: Edge) -> Bool {
  edge.a < prices.nodes.size
    and edge.b < prices.nodes.size
    and 2 * edge.weight <= node_cost(prices.nodes, edge) + group_cost(prices.groups, edge)
}

// The indexes of just the groups that hold a node, in order.
spec fn are_holders(holders: [Size], node: Int, groups: [Group]) -> Bool {
  (every at, index in holders {
    index < groups.size
      and groups[index].nodes.has(node)
      and every before in 0..at { holders[before] < index }
  })
    and every index, group in groups {
      if group.nodes.has(node) { holders.has(index) }
    }
}

spec fn holders_cost(holders: [Size], groups: [Group], edge: Edge) -> Int {
  holders.sum(index => if groups.get(index) is some(group) { charge(group, edge) } else { 0 })
}

proof fn only_holders_charge(holders: [Size], groups: [Group], edge: Edge) {
  require are_holders(holders, edge.a, groups)
  claim holders_cost(holders, groups, edge) == group_cost(groups, edge)
  decreases groups.size

  if groups.last() is some(last) {
    rest = groups[..groups.size - 1]
    if last.nodes.has(edge.a) {
      only_holders_charge(holders[..holders.size - 1], rest, edge)
    } else {
      only_holders_charge(holders, rest, edge)
    }
  }
}

proof fn bounded_by_worth(prices: Prices, chosen: [Edge]) {
  claim if is_matching(chosen) and every edge in chosen { is_covered(prices, edge) } {
    2 * total_weight(chosen) <= prices.nodes.sum() + group_worth(prices.groups)
  }

  if is_matching(chosen) and every edge in chosen { is_covered(prices, edge) } {
    nodes_are_paid_once(prices.nodes, chosen)
    groups_are_paid_by_twos(prices.groups, chosen)
  }
}

proof fn nodes_are_paid_once(prices: [Size], chosen: [Edge]) {
  require is_matching(chosen)
  require every edge in chosen { edge.a < prices.size and edge.b < prices.size }
  claim chosen.sum(edge => node_cost(prices, edge)) <= prices.sum()
  decreases chosen.size

  if chosen.last() is some(last) {
    rest = chosen[..chosen.size - 1]
    unpaid = prices.with_item_at(last.a, 0).with_item_at(last.b, 0)
    nodes_are_paid_once(unpaid, rest)
  }
}

proof fn groups_are_paid_by_twos(groups: [Group], chosen: [Edge]) {
  require is_matching(chosen)
  claim chosen.sum(edge => group_cost(groups, edge)) <= group_worth(groups)
  decreases groups.size

  if groups.last() is some(last) {
    rest = groups[..groups.size - 1]
    groups_are_paid_by_twos(rest, chosen)
    group_is_paid_by_twos(last, chosen)
    prove every edge in chosen {
      group_cost(groups, edge) == group_cost(rest, edge) + charge(last, edge)
    }
  }
}

proof fn group_is_paid_by_twos(group: Group, chosen: [Edge]) {
  require is_matching(chosen)
  claim chosen.sum(edge => charge(group, edge)) <= group.price * (group.nodes.size / 2)

  each_edge_takes_two(group.nodes.keys(), chosen)
  sum_scaled(
    chosen,
    group.price,
    edge => Int(is_inside(edge, group.nodes.keys())),
    edge => charge(group, edge),
  )
}

proof fn each_edge_takes_two(nodes: [Size], chosen: [Edge]) {
  require is_matching(chosen)
  claim 2 * chosen.count(edge => is_inside(edge, nodes)) <= nodes.size
  decreases chosen.size

  if chosen.last() is some(last) {
    rest = chosen[..chosen.size - 1]
    left = nodes.filter(node => not touches(last, node))
    each_edge_takes_two(left, rest)
    count_same(rest, edge => is_inside(edge, nodes), edge => is_inside(edge, left))
  }
}

pub proof fn fewer_edges_than_nodes(chosen: [Edge], node_count: Size) {
  require is_matching(chosen)
  require every edge in chosen { edge.a < node_count and edge.b < node_count }
  claim chosen.size <= node_count

  nodes = range_list(0, node_count)
  each_edge_takes_two(nodes, chosen)
  prove every edge in chosen { nodes[edge.a] == edge.a and nodes[edge.b] == edge.b }
}
