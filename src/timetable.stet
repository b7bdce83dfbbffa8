// The quickest time of every journey, to the last bit as Dijkstra's trees give it, but with no
// routes.
//
// Those times are the only ones that no arc can improve, so the order of the search doesn't matter.
// That lets neighboring origins share one search, side by side in the lanes of a vector. It visits
// the places in order of their time from the nearest origin, and goes back to any that another
// origin then reaches sooner, which is about once for each.
import masks
import parallel
import ./city { City, Journey, Minutes, Place }
import ./graph { Graph }
import ./route { are_arc_times }
import ./route_tree { RouteTree }

const lanes = 16

// Returns the time for each of the city's journeys, or none if it has no route. `by_origin` has
// them all, with neighboring origins side by side.
pub fn quickest_minutes(
  city: City,
  graph: Graph,
  arc_minutes: [F64],
  by_origin: [[Journey]],
  worker_count: Int,
) -> List<Minutes?> {
  require worker_count >= 1, are_arc_times(graph, arc_minutes)

  batches = by_origin.chunks(lanes).list()
  stride = min(worker_count, batches.size)
  by_worker = parallel.filled_by(stride, first => {
    var search = Search.new(graph), found = List<List<Minutes?>>()
    for batch in first..batches.size by stride {
      found.append(
        search.time_batch(graph, arc_minutes, batches[batch], lanes * graph.place_count())
      )
    }

    found
  })

  var minutes = List<Minutes?>.filled(city.journeys.size, none)
  for at, journeys in by_origin {
    batch = at / lanes
    found = by_worker[batch % stride][batch / stride * lanes + at % lanes]
    start = city.journeys.partition_point(journey => journey.from < journeys[0].from)
    minutes[start..start + journeys.size].copy_from(found)
  }

  minutes
}

// `nearest` is the time from the nearest origin. A place's turn is its position in `Search.order`.
data Visit { nearest: F64 = F64.infinity(), turn: u32 = no_turn }

const no_turn = u32.max_value()

type Search {
  minutes: List<[F64; lanes]>,  // infinite where there's no route yet
  visits: List<Visit>,
  order: List<Place> = [],

  // The places that await a first visit. Each is in the low bits of its time, which is close
  // enough.
  queue: Heap<u64> = Heap(),
  outdated: List<u64>,  // a bit for each turn whose place awaits another visit
}

fn Search.new(graph: Graph) -> Search {
  size = graph.place_count()
  Search {
    minutes: List.filled(size, [F64.infinity(); lanes]),
    visits: List.filled(size, Visit {}),
    outdated: List.filled(size / 64 + 1, u64(0)),
  }
}

// Origins that are far apart could go back over the same places again and again. So after
// `max_visits`, each gets a tree of its own.
fn Search.time_batch(
  edit self,
  graph: Graph,
  arc_minutes: [F64],
  by_origin: [[Journey]],
  max_visits: Int,
) -> List<List<Minutes?>> {
  proved require are_arc_times(graph, arc_minutes)

  if @run(graph, arc_minutes, by_origin.map(journeys => journeys[0].from), max_visits) {
    return List.filled_by(by_origin.size, lane => {
      by_origin[lane].map(journey => Minutes.of(@minutes[journey.to][lane]))
    })
  }

  by_origin.map(journeys => {
    tree = RouteTree.grow(graph, arc_minutes, journeys[0].from)
    journeys.map(journey => tree.minutes_to(journey.to))
  })
}

// Returns whether it finished.
simd fn Search.run(
  edit self,
  graph: Graph,
  arc_minutes: [F64],
  origins: [Place],
  max_visits: Int,
) -> Bool {
  @minutes.fill([F64.infinity(); lanes])
  @visits.fill(Visit {})
  @outdated.fill(0)
  @order.clear()
  @queue.clear()
  for lane, origin in origins {
    @minutes[origin][lane] = 0.0
    @visits[origin].nearest = 0.0
    @queue.push(u64(origin), (a, b) => a < b)
  }

  var first_word = 0
  for _ in 0..=max_visits {
    last_word = @order.size / 64
    while first_word < last_word and @outdated[first_word] == 0 { first_word += 1 }

    var place: Place = 0
    word = @outdated[first_word]
    if word != 0 {
      place = @order[64 * first_word + word.trailing_zeros()]
      @outdated[first_word] = masks.clear_first_set_bit(word)
    } else {
      place = @next_new_place() else return true
    }

    (here, nearest) = (copy @minutes[place], @visits[place].nearest)
    for arc in Int(graph.first_arcs[place])..Int(graph.first_arcs[Int(place) + 1]) {
      (head, step) = (graph.heads[arc], arc_minutes[arc])
      edit there = @minutes[head]
      if masks.bitmask_x16(lane => here[lane] + step < there[lane]) == 0 { continue }
      for lane in 0..lanes {
        there[lane] = if here[lane] + step < there[lane] { here[lane] + step } else { there[lane] }
      }

      edit visit = @visits[head]
      if visit.turn != no_turn {
        @outdated[visit.turn / 64] |= u64(1) << (visit.turn % 64)
        first_word = min(first_word, Int(visit.turn / 64))
      } else if nearest + step < visit.nearest {
        visit.nearest = nearest + step
        @queue.push((visit.nearest.bits() >> 32 << 32) | head, (a, b) => a < b)
      }
    }
  }

  false
}

inline fn Search.next_new_place(edit self) -> Place? {
  while @queue.pop((a, b) => a < b) is some(entry) {
    place = Place.wrap(entry)
    if @visits[place].turn == no_turn {
      @visits[place].turn = u32(@order.size)
      @order.push(place)
      return place
    }
  }

  none
}
