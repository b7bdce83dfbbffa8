// A hierarchy, renumbered so that a sweep over it needs only a few hundred values at a time.
//
// A place's parent is its lowest upper neighbor, and all its upper neighbors are its ancestors. So
// a sweep that finishes one branch of that tree before it starts another only has to remember the
// branch's border. Each place borrows a slot for as long as it's on that border, and the slots fit
// in the processor's nearest cache.
import ./hierarchy { Hierarchy, Rank }

// A place's position in a sweep from the leaves to the root. A branch's nodes are side by side.
pub type Node = u32

// An edge joins a node to an ancestor. Edges are sorted by their lower end, then by their upper.
pub type Layout {
  pub readonly nodes: List<Node>,       // for each place
  pub readonly ranks: List<Rank>,       // for each node
  pub readonly first_edges: List<u32>,  // Node n's edges are first_edges[n]..first_edges[n + 1].
  pub readonly uppers: List<Node>,

  // A node has its slot to itself, from its lowest neighbor up to the node.
  pub readonly slots: List<u32>,
  pub readonly slot_count: Int,
}

pub fn Layout.new(hierarchy: Hierarchy) -> Layout {
  by_rank = number_branches(hierarchy)
  var ranks = List.filled(by_rank.size, Rank(0))
  for rank, node in by_rank { ranks[node] = Rank(rank) }

  var first_edges: List<u32> = [0], uppers = List<Node>()
  uppers.reserve_exact(hierarchy.uppers.size)
  for rank in ranks {
    for upper in hierarchy.uppers_of(rank) { uppers.push(by_rank[upper]) }
    first_edges.push(u32(uppers.size))
  }

  nodes = hierarchy.ranks.map(rank => by_rank[rank])
  var layout = Layout { nodes, ranks, first_edges, uppers, slots: [], slot_count: 0 }
  layout.lend_slots()
  layout
}

pub fn Layout.node_count(self) -> Int { @ranks.size }

pub inline fn Layout.uppers_of(self, node: Int) -> [Node] {
  @uppers[@first_edges[node]..@first_edges[node + 1]]
}

pub fn Layout.edge_between(self, lower: Node, upper: Node) -> Int {
  uppers = @uppers_of(lower)
  at = uppers.partition_point(node => node < upper)
  if uppers[at] != upper { panic("those nodes are joined") }
  @first_edges[lower] + at
}

// Returns each rank's node. A node's largest branch comes first, since the node's border is held in
// slots throughout the others.
fn number_branches(hierarchy: Hierarchy) -> List<Node> {
  count = hierarchy.ranks.size
  parents = List.filled_by(count, rank => Int(hierarchy.uppers_of(rank).first() else Rank(count)))
  var sizes = List.filled(count + 1, 1), largest = List.filled(count + 1, 0)
  for rank, parent in parents {
    sizes[parent] += sizes[rank]
    largest[parent] = max(largest[parent], sizes[rank])
  }

  // A branch takes the top of what its parent has left, or the bottom if it's the largest.
  var nodes = List.filled(count, Node(0))
  var bottoms = List.filled(count + 1, 0), tops = List.filled(count + 1, count)
  for rank, parent in reverse parents {
    if sizes[rank] == largest[parent] {
      largest[parent] = 0
      bottoms[rank] = bottoms[parent]
    } else {
      tops[parent] -= sizes[rank]
      bottoms[rank] = tops[parent]
    }

    tops[rank] = bottoms[rank] + sizes[rank] - 1
    nodes[rank] = Node(tops[rank])
  }

  nodes
}

fn Layout.lend_slots(edit self) {
  var lowest_neighbors = List.filled_by(@node_count(), node => Node(node))
  for node in reverse 0..@node_count() {
    for upper in @uppers_of(node) { lowest_neighbors[upper] = Node(node) }
  }

  var slots = List.filled(@node_count(), u32(0)), free = List<u32>(), count = 0
  for node in reverse 0..@node_count() {
    if free.pop() is some(slot) {
      slots[node] = slot
    } else {
      slots[node] = u32(count)
      count += 1
    }

    for upper in @uppers_of(node) {
      if lowest_neighbors[upper] == node { free.push(slots[upper]) }
    }

    if lowest_neighbors[node] == node { free.push(slots[node]) }
  }

  (@slots, @slot_count) = (slots, count)
}
