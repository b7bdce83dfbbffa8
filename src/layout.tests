import ./graph { Graph }
import ./samples { random_city, random_closure }
import ./towns { Town }

fn hierarchy_of(graph: Graph) -> Hierarchy {
  Hierarchy.build(graph, Int.max_value()) else panic("a small city fits")
}

test "a layout has the hierarchy's edges, in the same order at each place" (seed: u32) {
  city = random_city(seed, :even, max_places: 40)
  built = hierarchy_of(Graph.new(city, random_closure(city, seed)))
  layout = Layout.new(built)
  expect layout.nodes.map(node => layout.ranks[node]) == built.ranks
  for node, rank in layout.ranks {
    uppers = layout.uppers_of(node)
    expect uppers.map(upper => layout.ranks[upper]) == built.uppers_of(rank).list()
    expect uppers.is_sorted() and uppers.all(upper => upper > node)
    for at, upper in uppers {
      expect layout.edge_between(Node(node), upper) == layout.first_edges[node] + at
    }
  }
}

test "no other node takes a slot between the two ends of an edge" (seed: u32) {
  layout = Layout.new(hierarchy_of(Graph.new(random_city(seed, :even, max_places: 40), [])))
  for node in 0..layout.node_count() {
    expect layout.slots[node] < layout.slot_count
    for upper in layout.uppers_of(node) {
      expect not layout.slots[node..upper].has(layout.slots[upper])
    }
  }
}

test "a long ring needs only a few slots" {
  ring = Town { roads: List.filled_by(500, at => "r{at},{at},{(at + 1) % 500},1,1") }
  expect Layout.new(hierarchy_of(Graph.new(ring.city(), []))).slot_count <= 4
}
