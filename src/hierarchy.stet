// Ranks the places and adds shortcuts, so that some quickest route between any two only climbs in
// rank and then only descends. This is a customizable contraction hierarchy: it depends on the
// shape of the roads and not on their times, so it's built once and serves every round.
//
// Places are removed one at a time, and each one's remaining neighbors are all joined to each
// other. Taking the place with the fewest neighbors first keeps those joins few.
import ./city { Place }
import ./graph { Graph }

// A place's position in the order of removal.
pub type Rank = u32

// A road map's lists of neighbors grow to about 4 entries for each arc. Far more would cost memory
// and save no time.
const max_entries_per_arc = 32

// An edge joins a lower rank to a higher one, and stands for both directions. Edges are sorted by
// their lower end and then by their upper end.
pub type Hierarchy {
  pub readonly ranks: List<Rank>,       // for each place
  pub readonly first_edges: List<Int>,  // Rank r's edges are first_edges[r]..first_edges[r + 1].
  pub readonly uppers: List<Rank>,
}

// Returns none if it would take more than `max_work` steps, as for a network that's nothing like a
// map.
pub fn Hierarchy.build(graph: Graph, max_work: Int) -> Hierarchy? {
  var neighbors = neighbor_lists(graph)
  order = try remove_all(edit neighbors, max_work, max_entries_per_arc * graph.arc_count())

  var ranks = List.filled(order.size, Rank(0))
  for rank, place in order { ranks[place] = Rank(rank) }

  var first_edges: List<Int> = [0], uppers = List<Rank>()
  uppers.reserve_exact(neighbors.sum(list => list.size))
  for rank, place in order {
    for neighbor in neighbors[place] { uppers.push(ranks[neighbor]) }
    uppers[first_edges[rank]..].sort()
    first_edges.push(uppers.size)
  }

  Hierarchy { ranks, first_edges, uppers }
}

pub fn Hierarchy.uppers_of(self, rank: Int) -> [Rank] {
  @uppers[@first_edges[rank]..@first_edges[rank + 1]]
}

// Each list ignores which way the roads run.
fn neighbor_lists(graph: Graph) -> List<List<Place>> {
  var neighbors = List.filled(graph.place_count(), List<Place>())
  for arc, head in graph.heads {
    tail = graph.tails[arc]
    if tail == head { continue }
    neighbors[tail].push(head)
    neighbors[head].push(tail)
  }

  for edit list in neighbors {
    list.sort()
    list.dedup()
  }

  neighbors
}

// Returns the order of removal, and leaves each place with the neighbors that it had at its turn.
fn remove_all(edit neighbors: [List<Place>], max_work: Int, max_entries: Int) -> List<Place>? {
  var queue =
    Heap.of(List.filled_by(neighbors.size, at => entry(neighbors[at].size, at)), (a, b) => a < b)
  var order = List<Place>(), is_removed = List.filled(neighbors.size, false)
  var work = 0, entries = neighbors.sum(list => list.size)

  // These are all 0 between uses.
  var is_around = List.filled(neighbors.size, u8(0)), is_joined = copy is_around
  while queue.pop((a, b) => a < b) is some(next) {
    (count, place) = (Int(next >> 32), Place(next % (1 << 32)))

    // The entry is out of date.
    if is_removed[place] or count != neighbors[place].size { continue }
    is_removed[place] = true
    order.push(place)

    around = copy neighbors[place]
    for neighbor in around { is_around[neighbor] = 1 }
    for neighbor in around {
      edit list = neighbors[neighbor]
      size_before = list.size
      work += count + size_before
      if work > max_work or entries > max_entries { return none }
      list.swap_remove(list.find(place) else panic("neighbors are in each other's lists"))

      // High in the hierarchy, most of them are already joined.
      if list.sum(other => is_around[other]) < count - 1 {
        join(edit list, neighbor, around, edit is_joined)
      }

      entries += list.size - size_before
      if list.size != size_before { queue.push(entry(list.size, neighbor), (a, b) => a < b) }
    }

    for neighbor in around { is_around[neighbor] = 0 }
  }

  order
}

// Sorts by the count of neighbors, and then by the place.
fn entry(count: Int, place: Int) -> u64 { (u64(count) << 32) | u64(place) }

// Adds to a place's list those of `others` that it lacks, apart from the place itself.
fn join(edit list: List<Place>, place: Place, others: [Place], edit is_joined: [u8]) {
  for known in list { is_joined[known] = 1 }
  for other in others {
    if is_joined[other] == 0 and other != place { list.push(other) }
  }

  for known in list { is_joined[known] = 0 }
}
