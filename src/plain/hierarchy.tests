// The plain version of src/hierarchy.stet, which has to rank the places in the very same order.
import ../city { Place }
import ../graph { Graph }

// A place's position in the order of removal.
pub type Rank = u32

// A road map's lists of neighbors grow to about 4 entries for each arc. Far more would cost memory
// and save no time.
const max_entries_per_arc = 32

// An edge joins a lower rank to a higher one, and stands for both directions. Edges are sorted by
// their lower end and then by their upper end.
pub type Hierarchy {
  pub readonly ranks: List<Rank>,       // for each place
  pub readonly first_edges: List<Int>,  // Rank r's edges are first_edges[r]..first_edges[r + 1].
  pub readonly lowers: List<Rank>,
  pub readonly uppers: List<Rank>,
}

// Returns none if it would take more than `max_work` steps, as for a network that's nothing like a
// map.
pub fn Hierarchy.build(graph: Graph, max_work: Int) -> Hierarchy? {
  var neighbors = neighbor_lists(graph)
  order = try remove_all(edit neighbors, max_work, max_entries_per_arc * graph.arc_count())

  var ranks = List.filled(order.size, Rank(0))
  for rank, place in order { ranks[place] = Rank(rank) }

  var first_edges: List<Int> = [0], lowers = List<Rank>(), uppers = List<Rank>()
  for rank, place in order {
    uppers.extend(neighbors[place].map(neighbor => ranks[neighbor]).sorted())
    lowers.grow_to(uppers.size, Rank(rank))
    first_edges.push(uppers.size)
  }

  Hierarchy { ranks, first_edges, lowers, uppers }
}

pub fn Hierarchy.uppers_of(self, rank: Int) -> [Rank] {
  @uppers[@first_edges[rank]..@first_edges[rank + 1]]
}

pub fn Hierarchy.edge_between(self, lower: Rank, upper: Rank) -> Int {
  first = @first_edges[lower]
  edge = first + @uppers[first..@first_edges[Int(lower) + 1]].partition_point(rank => rank < upper)
  if @lowers[edge] != lower or @uppers[edge] != upper { panic("those ranks are joined") }
  edge
}

// Each list is sorted, and ignores which way the roads run.
fn neighbor_lists(graph: Graph) -> List<List<Place>> {
  var neighbors = List.filled(graph.place_count(), List<Place>())
  for arc, head in graph.heads {
    tail = graph.tails[arc]
    if tail == head { continue }
    neighbors[tail].push(head)
    neighbors[head].push(tail)
  }

  for edit list in neighbors {
    list.sort()
    list.dedup()
  }

  neighbors
}

// Returns the order of removal, and leaves each place with the neighbors that it had at its turn.
fn remove_all(edit neighbors: [List<Place>], max_work: Int, max_entries: Int) -> List<Place>? {
  var queue =
    Heap.of(List.filled_by(neighbors.size, at => (neighbors[at].size, Place(at))), is_less)
  var order = List<Place>(), is_removed = List.filled(neighbors.size, false)
  var joined = List<Place>(), work = 0, entries = neighbors.sum(list => list.size)
  while queue.pop(is_less) is some((count, place)) {
    // The entry is out of date.
    if is_removed[place] or count != neighbors[place].size { continue }
    is_removed[place] = true
    order.push(place)

    around = copy neighbors[place]
    for neighbor in around {
      work += count + neighbors[neighbor].size
      if work > max_work or entries > max_entries { return none }
      union_without(neighbors[neighbor], around, place, neighbor, edit joined)
      entries += joined.size - neighbors[neighbor].size
      swap(edit neighbors[neighbor], edit joined)
      queue.push((neighbors[neighbor].size, neighbor), is_less)
    }
  }

  order
}

fn is_less(a: (Int, Place), b: (Int, Place)) -> Bool { a < b }

// Replaces `out` with the places of two sorted lists, once each, apart from `x` and `y`.
fn union_without(a: [Place], b: [Place], x: Place, y: Place, edit out: List<Place>) {
  out.clear()
  var i = 0, j = 0
  while i < a.size or j < b.size {
    next = if j == b.size or (i < a.size and a[i] < b[j]) { a[i] } else { b[j] }
    if i < a.size and a[i] == next { i += 1 }
    if j < b.size and b[j] == next { j += 1 }
    if next != x and next != y { out.push(next) }
  }
}
