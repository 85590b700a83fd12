// Edmonds's blossom algorithm for the heaviest matching. The graph library's matchings are either
// unweighted or bipartite, and miscopied call signs can join three logs in a triangle.
//
// Every node has a price, and so does every blossom, which is an odd cycle that's treated as one
// node. An edge costs the prices of its ends and of the blossoms that hold both. No edge ever costs
// less than twice its weight, and only a *tight* one, which costs exactly that, is matched. The
// matching is the heaviest once every unmatched node's price is 0.
//
// Each search starts from one node and visits only what competes with it. So the time is close to
// linear for a contest, whose graph is a great many tiny pieces.
import ./matching { Edge, Group, Prices }

type Neighbor { node: Size, weight: Size }

// An edge that's followed in one direction.
type Link { from: Size, to: Size }

// A blossom's place in the search tree, whose paths alternate between unmatched and matched edges.
// The root is outer. An inner blossom is entered by an unmatched edge, and left by its base's mate.
type Label = unreached | outer | inner(Link)

// Blossom n, for each node n, is just that node. The others are cycles of smaller blossoms.
type Blossom {
  nodes: List<Size>,
  base: Size,                 // The only node that isn't matched inside the blossom.
  children: List<Size> = [],  // The first one holds the base.
  links: List<Link> = [],     // From each child to the next. Those at odd indexes are matched.
  parent: Size? = none,
  price: Size = 0,  // A single node's is in Solver.prices.
  label: Label = :unreached,
}

type Solver {
  neighbors: List<List<Neighbor>>,
  prices: List<Size>,
  mates: List<Size?>,
  outermost: List<Size>,  // For each node, the largest blossom that holds it.
  blossoms: List<Blossom>,
}

type Tree { blossoms: List<Size> = [], outer_nodes: List<Size> = [] }

// Returns each node's mate, and the prices that show that no matching is heavier.
pub fn solve(node_count: Size, edges: [Edge]) -> (List<Size?>, Prices) {
  var solver = Solver.new(node_count, edges)
  for root in 0..node_count {
    while solver.mates[root] is none and solver.prices[root] > 0 { solver.search(root) }
  }

  var groups = List<Group>()
  for blossom in solver.blossoms {
    if blossom.price > 0 {
      groups.push(Group { nodes: Set.of(blossom.nodes), price: blossom.price })
    }
  }

  (solver.mates, Prices { nodes: solver.prices, groups })
}

// Each node starts at the weight of its heaviest edge, so an edge that's the best for both of its
// ends is tight at once.
fn Solver.new(node_count: Size, edges: [Edge]) -> Solver {
  var neighbors = List.filled(node_count, List<Neighbor>())
  var prices: List<Size> = List.filled(node_count, 0)
  for edge in edges {
    for (node, other) in [(edge.a, edge.b), (edge.b, edge.a)] {
      neighbors[node].push(Neighbor { node: other, weight: edge.weight })
      prices[node] = max(prices[node], edge.weight)
    }
  }

  Solver {
    neighbors,
    prices,
    mates: List.filled_by(node_count, _ => none),
    outermost: List.filled_by(node_count, node => node),
    blossoms: List.filled_by(node_count, node => Blossom { nodes: [node], base: node }),
  }
}

// Matches the root if tight edges allow it, and otherwise changes the prices for the next try.
// Every try grows its tree afresh, which saves relabeling the parts of a dissolved blossom.
fn Solver.search(edit self, root: Size) {
  var tree = Tree {}
  @add_to_tree(edit tree, @outermost[root], :outer)
  if @grow(edit tree) is some(link) {
    @rematch_to_root(link.from, link.to)
    @rematch_to_root(link.to, link.from)
  } else {
    @adjust_prices(tree)
  }

  for id in tree.blossoms { @blossoms[id].label = :unreached }
}

fn Solver.add_to_tree(edit self, edit tree: Tree, id: Size, label: Label) {
  @blossoms[id].label = label
  tree.blossoms.push(id)
  if label is :outer { tree.outer_nodes.extend(@blossoms[id].nodes) }
}

// How far an edge between two outermost blossoms is from being tight.
fn Solver.slack(self, node: Size, neighbor: Neighbor) -> Int {
  @prices[node] + @prices[neighbor.node] - 2 * neighbor.weight
}

// Follows tight edges, and returns the first one that leads to a blossom with an unmatched base.
fn Solver.grow(edit self, edit tree: Tree) -> Link? {
  var visited = 0
  while tree.outer_nodes.get(visited) is some(node) {
    visited += 1
    for index in 0..@neighbors[node].size {
      neighbor = @neighbors[node][index]
      id = @outermost[neighbor.node]
      if id == @outermost[node] or @slack(node, neighbor) > 0 { continue }

      link = Link { from: node, to: neighbor.node }
      match @blossoms[id].label {
        :unreached => {
          mate = @mates[@blossoms[id].base] else return link
          @add_to_tree(edit tree, id, :inner(link))
          @add_to_tree(edit tree, @outermost[mate], :outer)
        }
        :outer => @form_blossom(edit tree, link)
        :inner(_) => {}
      }
    }
  }

  none
}

// The edge by which the tree reached a blossom. The root has none.
fn Solver.link_into(self, id: Size) -> Link? {
  if @blossoms[id].label is :inner(link) { return link }
  base = @blossoms[id].base
  Link { from: try @mates[base], to: base }
}

// The tree's edges from the root down to the blossom that holds a node.
fn Solver.path_from_root(self, node: Size) -> List<Link> {
  var path = List<Link>(), at = node
  while @link_into(@outermost[at]) is some(link) {
    path.push(link)
    at = link.from
  }

  path.reversed()
}

// An edge between two outer blossoms closes an odd cycle, which becomes one outer blossom.
fn Solver.form_blossom(edit self, edit tree: Tree, closing: Link) {
  down = @path_from_root(closing.from)
  up = @path_from_root(closing.to)
  var common = 0
  while common < min(down.size, up.size) and down[common] == up[common] { common += 1 }

  var links = copy down[common..]
  links.push(closing)
  for link in reverse up[common..] { links.push(Link { from: link.to, to: link.from }) }

  id = @blossoms.size
  children = links.map(link => @outermost[link.from])
  var nodes = List<Size>()
  for child in children {
    edit part = @blossoms[child]
    part.parent = id
    nodes.extend(part.nodes)
    if part.label is :inner(_) { tree.outer_nodes.extend(part.nodes) }
  }

  for node in nodes { @outermost[node] = id }
  base = @blossoms[children[0]].base
  @blossoms.push(Blossom { nodes, base, children, links, label: :outer })
  tree.blossoms.push(id)
}

// Makes outer nodes cheaper and inner ones dearer, until an edge becomes tight or a price is 0.
fn Solver.adjust_prices(edit self, tree: Tree) {
  members = tree.blossoms.filter(id => @blossoms[id].parent is none)
  step = @largest_step(members, tree.outer_nodes)
  for id in members {
    edit member = @blossoms[id]
    change = if member.label is :outer { -step } else { step }
    for node in member.nodes { @prices[node] += change }
    if member.is_cycle() { member.price -= 2 * change }
  }

  // A node whose price is 0 may go unmatched, so it gives way to the root.
  if tree.outer_nodes.first_where(node => @prices[node] == 0) is some(node) {
    @rematch_to_root(node, none)
    return
  }

  for id in members {
    if @blossoms[id].is_inner_cycle() and @blossoms[id].price == 0 { @dissolve(id) }
  }
}

// The largest change that leaves no price negative and no edge too cheap. The halves are exact:
// blossoms' prices are even, so nodes that tight edges join are all even or all odd.
fn Solver.largest_step(self, members: [Size], outer_nodes: [Size]) -> Int {
  var step = Int.max_value()
  for id in members {
    if @blossoms[id].is_inner_cycle() { step = min(step, @blossoms[id].price / 2) }
  }

  for node in outer_nodes {
    step = min(step, @prices[node])
    for neighbor in @neighbors[node] {
      id = @outermost[neighbor.node]
      if id == @outermost[node] { continue }
      match @blossoms[id].label {
        :unreached => step = min(step, @slack(node, neighbor))
        :outer => step = min(step, @slack(node, neighbor) / 2)
        :inner(_) => {}
      }
    }
  }

  step
}

fn Blossom.is_cycle(self) -> Bool { not @children.is_empty() }
fn Blossom.is_inner_cycle(self) -> Bool { @is_cycle() and @label is :inner(_) }

fn Solver.dissolve(edit self, id: Size) {
  @blossoms[id].nodes = []
  for child in replace(edit @blossoms[id].children, []) {
    @blossoms[child].parent = none
    for node in @blossoms[child].nodes { @outermost[node] = child }
  }
}

// Gives a node a new mate or none, and swaps the matched and unmatched edges on its way to the
// root.
fn Solver.rematch_to_root(edit self, start: Size, new_mate: Size?) {
  var node = start, mate = new_mate
  loop {
    matched_link = @link_into(@outermost[node])
    @move_base(node)
    @mates[node] = mate

    inner = @outermost[(matched_link else return).from]
    entrance = @link_into(inner) else panic("an inner blossom has a parent in the tree")
    @move_base(entrance.to)
    @mates[entrance.to] = entrance.from
    node = entrance.from
    mate = entrance.to
  }
}

// Makes a node the base of every blossom that holds it, and matches their other nodes to each
// other.
fn Solver.move_base(edit self, new_base: Size) {
  var pending: List<(Size, Size)> = [(@outermost[new_base], new_base)]
  while pending.pop() is some((id, base)) {
    var child = base
    while child != id {
      parent = @blossoms[child].parent else panic("the base is inside the blossom")
      edit cycle = @blossoms[parent]
      start = cycle.children.find(child) else panic("a parent lists its children")
      cycle.base = base
      cycle.children.rotate_left(start)
      cycle.links.rotate_left(start)
      for index in 1..cycle.links.size by 2 {
        link = cycle.links[index]
        @mates[link.from] = link.to
        @mates[link.to] = link.from
        pending.push((cycle.children[index], link.from))
        pending.push((cycle.children[index + 1], link.to))
      }

      child = parent
    }
  }
}
