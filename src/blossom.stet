// Edmonds's blossom algorithm for the heaviest matching. The graph library's matchings are either
// unweighted or bipartite, and miscopied call signs can join three logs in a triangle.
//
// Every node has a price, and so does every blossom, which is an odd cycle that's treated as one
// node. An edge costs the prices of its ends and of the blossoms that hold both. No edge ever costs
// less than twice its weight, and only a *tight* one, which costs exactly that, is matched. The
// matching is the heaviest once every unmatched node's price is 0.
//
// Each search starts from one node and visits only what competes with it. The search_order
// module chooses those nodes.
import ./matching { Edge, Group, Prices, Proposal }

pub data Neighbor { node: Size, weight: Size }

// An edge that's followed in one direction.
type Link { from: Size, to: Size }

// A blossom's place in the search tree, whose paths alternate between unmatched and matched edges.
// The root is outer. An inner blossom is entered by an unmatched edge, and left by its base's mate.
type Label = unreached | outer | inner(Link)

// As a search's clock runs, outer nodes get cheaper and inner ones dearer. A blossom's cycle price
// moves twice as fast the other way, which keeps the edges inside it tight.
table price_rate(label: Label) -> Int {
  :unreached => 0
  :outer     => -1
  :inner(_)  => 1
}

// Blossom n, for each node n, is just that node. The others are cycles of smaller blossoms.
type Blossom {
  leader: Size,               // One of its nodes, which stands for them all.
  size: Size = 1,             // How many nodes it holds.
  base: Size,                 // The only node that isn't matched inside the blossom.
  children: List<Size> = [],  // The first one holds the base.
  links: List<Link> = [],     // From each child to the next. Those at odd indexes are matched.
  parent: Size? = none,
  cycle_price: Int = 0,   // What an edge inside it pays, on top of its ends' prices.
  common_share: Int = 0,  // Part of each of its nodes' prices, while it's outermost.
  label: Label = :unreached,
}

// What stops the clock, since going on would make an edge too cheap or a price negative.
type Event = edge_tight(Size, Neighbor) | node_free(Size) | blossom_free(Size)

// The order of the events at one time. A blossom needn't be dissolved if the search ends first, or
// if it becomes part of an outer one.
type Priority = finish | grow | dissolve

type Scheduled { time: Int, priority: Priority, serial: Size, event: Event }

type Search {
  clock: Int = 0,
  events: Heap<Scheduled> = Heap(),
  event_count: Size = 0,
  labeled: List<Size> = [],
}

// Blossoms may nest thousands deep, so forming or dissolving one mustn't touch all its nodes. It
// takes over its largest child's leader and common share, and that child's nodes stay as they are.
// So a node's blossom is found through a leader (`outermost`), and its price is kept in shares
// (`node_price`).
pub type Solver {
  pub readonly neighbors: List<List<Neighbor>>,
  own_shares: List<Int>,
  mates: List<Size?>,
  leader_of_node: List<Size>,
  blossom_of_leader: List<Size>,
  blossoms: List<Blossom>,
  search: Search = Search {},
}

// The largest blossom that holds a node.
fn Solver.outermost(self, node: Size) -> Size { @blossom_of_leader[@leader_of_node[node]] }

// A node's price now: its own share, the share that's common to its outermost blossom, and how far
// the clock has moved it. During a search, common shares and cycle prices are stored as they'd have
// been with the clock at 0, so that nothing has to be updated as it runs.
fn Solver.node_price(self, node: Size) -> Int {
  blossom = @blossoms[@outermost(node)]
  @own_shares[node] + blossom.common_share + price_rate(blossom.label) * @search.clock
}

// Each node starts at the weight of its heaviest edge, so an edge that's the best for both of its
// ends is tight at once.
pub fn Solver.new(node_count: Size, edges: [Edge]) -> Solver {
  var neighbors = List.filled(node_count, List<Neighbor>())
  var prices = List.filled(node_count, 0)
  for edge in edges {
    for (node, other) in [(edge.a, edge.b), (edge.b, edge.a)] {
      neighbors[node].push(Neighbor { node: other, weight: edge.weight })
      prices[node] = max(prices[node], edge.weight)
    }
  }

  Solver {
    neighbors,
    own_shares: prices,
    mates: List.filled_by(node_count, _ => none),
    leader_of_node: List.filled_by(node_count, node => node),
    blossom_of_leader: List.filled_by(node_count, node => node),
    blossoms: List.filled_by(node_count, node => Blossom { leader: node, base: node }),
  }
}

// This settles most nodes without a search, and keeps searches from taking their edges away. It
// has to come before any search, while a node's own share is all of its price.
pub fn Solver.match_if_easy(edit self, edge: Edge) {
  is_tight = @own_shares[edge.a] + @own_shares[edge.b] == 2 * edge.weight
  if is_tight and @mates[edge.a] is none and @mates[edge.b] is none {
    @mates[edge.a] = edge.b
    @mates[edge.b] = edge.a
  }
}

pub fn Solver.needs_search(self, node: Size) -> Bool {
  @mates[node] is none and @node_price(node) > 0
}

// Puts a node out of reach until its own search. At over twice the weight of its heaviest edge,
// an edge to it would be tight only if the other end's price were negative. No search may have
// reached the node yet.
pub fn Solver.hold_back(edit self, node: Size) {
  if @mates[node].take() is some(mate) { @mates[mate] = none }
  @own_shares[node] = 2 * @own_shares[node] + 1
}

// This is the heaviest matching once no node needs a search.
pub fn Solver.into_proposal(take self) -> Proposal {
  var groups = List<Group>()
  for id, blossom in @blossoms {
    if blossom.cycle_price > 0 {
      groups.push(Group { nodes: Set.of(@nodes_of(id)), price: blossom.cycle_price })
    }
  }

  nodes = List.filled_by(@mates.size, node => Size(@node_price(node)))
  Proposal { mates: @mates, prices: Prices { nodes, groups } }
}

fn Solver.nodes_of(self, id: Size) -> List<Size> {
  var nodes = List<Size>(), pending: List<Size> = [id]
  while pending.pop() is some(next) {
    children = @blossoms[next].children
    if children.is_empty() { nodes.push(next) }
    for child in reverse children { pending.push(child) }
  }

  nodes
}

// Grows a tree until the root is matched, or its price is 0.
pub fn Solver.search_from(edit self, root: Size) {
  @add_to_tree(@outermost(root), :outer)
  loop {
    next = @search.events.pop(is_sooner) else panic("the root's price reaches 0 in the end")
    @search.clock = next.time
    if @handle(next.event) { break }
  }

  for id in replace(edit @search.labeled, []) { @relabel(id, :unreached) }
  @search = Search {}
}

fn is_sooner(a: Scheduled, b: Scheduled) -> Bool {
  (a.time, Int(a.priority), a.serial) < (b.time, Int(b.priority), b.serial)
}

// Returns whether the search is over. The tree may have grown since the event was scheduled.
fn Solver.handle(edit self, event: Event) -> Bool {
  match event {
    :edge_tight(node, neighbor) =>
      @time_until_tight(node, neighbor) == 0 and @follow(Link { from: node, to: neighbor.node })
    :node_free(node) => {
      // A node whose price is 0 may go unmatched, so it gives way to the root.
      @rematch_to_root(node, none)
      true
    }
    :blossom_free(id) => {
      if @blossoms[id].parent is none { @dissolve(id) }
      false
    }
  }
}

// Follows a tight edge from an outer node, and returns whether that matched the root.
fn Solver.follow(edit self, link: Link) -> Bool {
  id = @outermost(link.to)
  if @blossoms[id].label is :outer {
    @form_blossom(link)
    return false
  }

  if @mates[@blossoms[id].base] is some(mate) {
    @add_to_tree(id, :inner(link))
    @add_to_tree(@outermost(mate), :outer)
    return false
  }

  @rematch_to_root(link.from, link.to)
  @rematch_to_root(link.to, link.from)
  true
}

fn Solver.add_to_tree(edit self, id: Size, label: Label) {
  cycle_price = @blossoms[id].cycle_price
  @relabel(id, label)
  if label is :outer {
    for node in @nodes_of(id) { @schedule_outer(node) }
  } else if not @blossoms[id].children.is_empty() {
    @schedule(@search.clock + cycle_price / 2, :blossom_free(id))
  }
}

// Changes the stored prices too, so that the present ones stay as they are.
fn Solver.relabel(edit self, id: Size, label: Label) {
  edit blossom = @blossoms[id]
  shift = (price_rate(blossom.label) - price_rate(label)) * @search.clock
  blossom.label = label
  if label is not :unreached { @search.labeled.push(id) }
  blossom.common_share += shift
  if not blossom.children.is_empty() { blossom.cycle_price -= 2 * shift }
}

// For an edge from an outer node. It's none if the edge isn't getting any cheaper.
fn Solver.time_until_tight(self, node: Size, neighbor: Neighbor) -> Int? {
  id = @outermost(neighbor.node)
  if id == @outermost(node) { return none }
  slack = @node_price(node) + @node_price(neighbor.node) - 2 * neighbor.weight
  match @blossoms[id].label {
    :unreached => slack
    // This is exact. Cycle prices are even, so a tree's nodes' are all even or all odd.
    :outer => slack / 2
    :inner(_) => none
  }
}

fn Solver.schedule_outer(edit self, node: Size) {
  @schedule(@search.clock + @node_price(node), :node_free(node))
  for index in 0..@neighbors[node].size { @schedule_edge(node, @neighbors[node][index]) }
}

// Once a node has left the tree, the edges that lead to it from outer nodes get cheaper again.
fn Solver.schedule_unreached(edit self, node: Size) {
  for index in 0..@neighbors[node].size {
    neighbor = @neighbors[node][index]
    if @blossoms[@outermost(neighbor.node)].label is :outer {
      @schedule_edge(neighbor.node, Neighbor { ..neighbor, node })
    }
  }
}

fn Solver.schedule_edge(edit self, node: Size, neighbor: Neighbor) {
  wait = @time_until_tight(node, neighbor) else return
  @schedule(@search.clock + wait, :edge_tight(node, neighbor))
}

fn Solver.schedule(edit self, time: Int, event: Event) {
  priority: Priority = match event {
    :edge_tight(_, neighbor) => if @mates[neighbor.node] is none { :finish } else { :grow }
    :node_free(_) => :finish
    :blossom_free(_) => :dissolve
  }

  @search.events.push(Scheduled { time, priority, serial: @search.event_count, event }, is_sooner)
  @search.event_count += 1
}

// The edge by which the tree reached a blossom. The root has none.
fn Solver.link_into(self, id: Size) -> Link? {
  if @blossoms[id].label is :inner(link) { return link }
  base = @blossoms[id].base
  Link { from: try @mates[base], to: base }
}

// The tree's edges down to each end of a link between two outer blossoms, from where their paths
// part. It climbs from both ends in turn, since the root may be much further away.
fn Solver.paths_to_ends(self, link: Link) -> (List<Link>, List<Link>) {
  var tips = [@outermost(link.from), @outermost(link.to)], climbs = [List<Link>(), List<Link>()]
  var heights = Map.of_pairs([(tips[0], 0), (tips[1], 0)]), side = 0
  loop {
    if @link_into(tips[side]) is some(above) {
      climbs[side].push(above)
      tips[side] = @outermost(above.from)
      if heights.get(tips[side]) is some(height) {
        climbs[1 - side].truncate(height)
        return (climbs[0].reversed(), climbs[1].reversed())
      }

      heights[tips[side]] = climbs[side].size
    }

    side = 1 - side
  }
}

// An edge between two outer blossoms closes an odd cycle, which becomes one outer blossom.
fn Solver.form_blossom(edit self, closing: Link) {
  (down, up) = @paths_to_ends(closing)
  links = down + [closing] + backward(up)
  children = links.map(link => @outermost(link.from))

  id = @blossoms.size
  var newly_outer = List<Size>()
  for child in children {
    if @blossoms[child].label is :inner(_) { newly_outer.append(@nodes_of(child)) }
    @relabel(child, :unreached)
    @blossoms[child].parent = id
  }

  largest = children.max_by(child => @blossoms[child].size) else panic("a cycle has children")
  Blossom { leader, common_share, .. } = @blossoms[largest]
  for child in children { @regroup(child, leader, common_share) }
  @blossom_of_leader[leader] = id

  size = children.sum(child => @blossoms[child].size)
  base = @blossoms[children[0]].base
  @blossoms.push(Blossom { leader, size, base, children, links, common_share })
  @relabel(id, :outer)
  for node in newly_outer { @schedule_outer(node) }
}

// Puts a blossom's nodes under a leader that has this common share. Their prices don't change.
fn Solver.regroup(edit self, id: Size, leader: Size, common_share: Int) {
  if @leader_of_node[@blossoms[id].leader] == leader { return }
  for node in @nodes_of(id) {
    @leader_of_node[node] = leader
    @own_shares[node] += @blossoms[id].common_share - common_share
  }
}

fn backward(path: [Link]) -> List<Link> {
  path.reversed().map(link => Link { from: link.to, to: link.from })
}

// Replaces an inner blossom by its children. The tree goes through them from its entrance to its
// base, by the way round that begins with a matched edge. The other children leave the tree.
fn Solver.dissolve(edit self, id: Size) {
  entrance = @link_into(id) else panic("an inner blossom has a parent in the tree")
  @relabel(id, :unreached)
  common_share = @blossoms[id].common_share
  children = replace(edit @blossoms[id].children, [])
  links = replace(edit @blossoms[id].links, [])
  for child in children {
    leader = @blossoms[child].leader
    @blossoms[child].parent = none
    @blossoms[child].common_share = common_share
    @regroup(child, leader, common_share)
    @blossom_of_leader[leader] = child
  }

  start = children.find(@outermost(entrance.to)) else panic("the entrance leads into the blossom")
  path = if start % 2 == 1 { copy links[start..] } else { backward(links[..start]) }
  for at, link in [entrance] + path {
    @add_to_tree(@outermost(link.to), if at % 2 == 0 { :inner(link) } else { :outer })
  }

  for child in children {
    if @blossoms[child].label is not :unreached { continue }
    for node in @nodes_of(child) { @schedule_unreached(node) }
  }
}

// Gives a node a new mate or none, and swaps the matched and unmatched edges on its way to the
// root.
fn Solver.rematch_to_root(edit self, start: Size, new_mate: Size?) {
  var node = start, mate = new_mate
  loop {
    matched_link = @link_into(@outermost(node))
    @move_base(node)
    @mates[node] = mate

    inner = @outermost((matched_link else return).from)
    entrance = @link_into(inner) else panic("an inner blossom has a parent in the tree")
    @move_base(entrance.to)
    @mates[entrance.to] = entrance.from
    node = entrance.from
    mate = entrance.to
  }
}

// Makes a node the base of every blossom that holds it, and matches their other nodes to each
// other.
fn Solver.move_base(edit self, new_base: Size) {
  var pending: List<(Size, Size)> = [(@outermost(new_base), new_base)]
  while pending.pop() is some((id, base)) {
    var child = base
    while child != id {
      parent = @blossoms[child].parent else panic("the base is inside the blossom")
      edit cycle = @blossoms[parent]
      start = cycle.children.find(child) else panic("a parent lists its children")
      cycle.base = base
      cycle.children.rotate_left(start)
      cycle.links.rotate_left(start)
      for index in 1..cycle.links.size by 2 {
        link = cycle.links[index]
        @mates[link.from] = link.to
        @mates[link.to] = link.from
        pending.push((cycle.children[index], link.from))
        pending.push((cycle.children[index + 1], link.to))
      }

      child = parent
    }
  }
}
