// The quickest time of every journey, to the last bit as Dijkstra trees give it, but with no
// routes.
//
// Those times are the only ones that no arc can improve, so the order of the search doesn't matter.
// That lets neighboring origins share one search, side by side in the lanes of a vector. It visits
// the places in order of their time from the nearest origin, and goes back to any that another
// origin then reaches sooner, which is about once for each.
part proofs/timetable

import masks
import parallel
import ./city { City, Journey, Minutes, Place, have_one_origin }
import ./dead_ends { is_dead_end }
import ./dealing { worker_for }
import ./graph { Graph }
import ./route { are_arc_times, are_quickest, max_route_minutes, takes }
import ./route_tree { RouteTree }

const lanes = 16

// Returns the time for each of the city's journeys, or none if it has no route. Origins that are
// close in `ranks` share a search, which only affects how long it takes.
pub fn quickest_minutes(
  city: City,
  graph: Graph,
  arc_minutes: [F64],
  ranks: [u32],
  worker_count: Int,
) -> List<Minutes?> {
  require worker_count >= 1, are_arc_times(graph, arc_minutes)
  claim are_quickest(graph, arc_minutes, city.journeys, result)

  by_origin = city.journeys.chunks_by(journey => journey.from)
  (order, turns) = sort_positions(by_origin.map(journeys => ranks[journeys[0].from]))
  in_order = order.map(origin => by_origin[origin])
  stride = min(worker_count, max(in_order.size.ceil_div(lanes), 1))
  by_worker =
    parallel.filled_by(stride, worker => work(graph, arc_minutes, in_order, stride, worker))

  var minutes = List<Minutes?>()
  minutes.reserve_exact(city.journeys.size)
  for origin, turn in turns {
    invariant are_quickest(graph, arc_minutes, by_origin[..origin].flat_map(run => run), minutes)

    prove identical(in_order[turn], by_origin[origin])
    minutes.extend(by_worker[worker_for(turn / lanes, stride)][turn])
  }

  minutes
}

// Returns the positions in order of their ranks, and where each position is in that order.
fn sort_positions(ranks: [u32]) -> (List<Size>, List<Size>) {
  claim result.0.size == ranks.size and result.1.size == ranks.size
  claim every at, turn in result.1 { turn < ranks.size and result.0[turn] == at }

  var order = List<Size>.filled_by(ranks.size, at => at), turns = List<Size>.filled(ranks.size, 0)
  order.sort_by_int(at => ranks[at])
  for turn, at in order {
    invariant every done in order[..turn] {
      done < turns.size and turns[done] < turn and order[turns[done]] == done
    }

    turns[at] = turn
  }

  (order, turns)
}

// Times one worker's share of the batches. It returns an empty list for each of the other origins.
fn work(
  graph: Graph,
  arc_minutes: [F64],
  by_origin: [[Journey]],
  worker_count: Int,
  worker: Int,
) -> List<List<Minutes?>> {
  require worker_count >= 1
  proved require are_arc_times(graph, arc_minutes),
    by_origin.all(journeys => have_one_origin(journeys))
  claim result.size == by_origin.size
  claim every at, found in result {
    if at / lanes % worker_count == worker {
      are_quickest(graph, arc_minutes, by_origin[at], found)
    }
  }

  var search = Search.new(graph), by_turn = List<List<Minutes?>>()
  for batch in 0..by_origin.size.ceil_div(lanes) {
    invariant search.fits(graph) and by_turn.size == min(batch * lanes, by_origin.size)

    end = min((batch + 1) * lanes, by_origin.size)
    if worker_for(batch, worker_count) == worker {
      by_turn.append(
        search.time_batch(
          graph,
          arc_minutes,
          by_origin[batch * lanes..end],
          lanes * graph.place_count(),
        )
      )
    } else {
      by_turn.grow_to(end, [])
    }
  }

  by_turn
}

// `nearest` is the time from the nearest origin. A place's turn is its position in `Search.order`.
data Visit { nearest: F64 = F64.infinity(), turn: u32 = no_turn }

const no_turn = u32.max_value()
type Turn = u32 where it < no_turn

type Search {
  minutes: List<[F64; lanes]>,  // infinite where there's no route yet
  visits: List<Visit>,
  order: List<Place> = [],

  // The places that await a first visit. Each is in the low bits of its time, which is close
  // enough.
  queue: Heap<u64> = Heap(),
  outdated: List<u64>,   // a bit for each turn whose place awaits another visit
  first_word: Size = 0,  // `outdated` has no bits before this
}

fn Search.new(graph: Graph) -> Search {
  size = graph.place_count()
  Search {
    minutes: List.filled(size, [F64.infinity(); lanes]),
    visits: List.filled(size, Visit {}),
    outdated: List.filled(size / 64 + 1, u64(0)),
  }
}

// Origins that are far apart could go back over the same places again and again. So after
// `max_visits`, each gets a tree of its own.
fn Search.time_batch(
  edit self,
  graph: Graph,
  arc_minutes: [F64],
  by_origin: [[Journey]],
  max_visits: Int,
) -> List<List<Minutes?>> {
  require by_origin.size <= lanes
  proved require @fits(graph),
    are_arc_times(graph, arc_minutes),
    by_origin.all(journeys => have_one_origin(journeys))
  claim @fits(graph) and result.size == by_origin.size
  claim every lane, found in result { are_quickest(graph, arc_minutes, by_origin[lane], found) }

  origins = by_origin.map(journeys => journeys[0].from)

  // The places that no road touches have neighboring ranks, so they fill whole batches.
  if origins.all(origin => is_dead_end(graph, origin)) {
    return by_origin.map(journeys => dead_ends.minutes(graph, arc_minutes, journeys))
  }

  if @run(graph, arc_minutes, origins, max_visits) {
    return List.filled_by(
      by_origin.size,
      lane => @read_lane(graph, arc_minutes, origins, lane, by_origin[lane]),
    )
  }

  by_origin.map(journeys => time_alone(graph, arc_minutes, journeys))
}

fn time_alone(graph: Graph, arc_minutes: [F64], journeys: [Journey]) -> List<Minutes?> {
  proved require are_arc_times(graph, arc_minutes), have_one_origin(journeys)
  claim are_quickest(graph, arc_minutes, journeys, result)

  tree = RouteTree.grow(graph, arc_minutes, journeys[0].from)
  found = journeys.map(journey => tree.minutes_to(journey.to))
  prove every at, journey in journeys {
    route.is_quickest(graph, arc_minutes, journey.from, journey.to, found[at])
  } by {
    tree.has_quickest_route(graph, arc_minutes, journey.from, journey.to)
  }

  found
}

fn Search.read_lane(
  self,
  graph: Graph,
  arc_minutes: [F64],
  origins: [Place],
  lane: Int,
  journeys: [Journey],
) -> List<Minutes?> {
  proved require @fits(graph), are_arc_times(graph, arc_minutes), 0 <= lane < origins.size <= lanes
  proved require has_real_times(@minutes, graph, arc_minutes, origins), @is_done(graph, arc_minutes)
  proved require every journey in journeys { journey.from == origins[lane] }
  claim are_quickest(graph, arc_minutes, journeys, result)

  found = journeys.map(journey => Minutes.of(@minutes[journey.to][lane]))
  spec times = @minutes.map(row => row[lane])
  prove route.is_done(graph, arc_minutes, origins[lane], times)
  prove every at, journey in journeys {
    route.is_quickest(graph, arc_minutes, journey.from, journey.to, found[at])
  } by {
    route.done_is_quickest(graph, arc_minutes, journey.from, journey.to, times)
  }

  found
}

// Returns whether it finished.
simd fn Search.run(
  edit self,
  graph: Graph,
  arc_minutes: [F64],
  origins: [Place],
  max_visits: Int,
) -> Bool {
  proved require @fits(graph), are_arc_times(graph, arc_minutes), origins.size <= lanes
  claim @fits(graph) and has_real_times(@minutes, graph, arc_minutes, origins)
  claim if result { @is_done(graph, arc_minutes) }

  @start(graph, arc_minutes, origins)
  for _ in 0..max_visits + 1 {
    invariant @fits(graph)
      and @tracks_places()
      and has_real_times(@minutes, graph, arc_minutes, origins)
    invariant every arc, tail in graph.tails {
      @awaits(tail) or is_tight(@minutes, graph, arc_minutes, arc)
    }

    place = @next_place() else return true
    (here, nearest) = (copy @minutes[place], @visits[place].nearest)
    for arc in Int(graph.first_arcs[place])..Int(graph.first_arcs[Int(place) + 1]) {
      invariant @fits(graph)
        and @tracks_places()
        and has_real_times(@minutes, graph, arc_minutes, origins)
      invariant identical(@minutes[place], here)
      invariant every other, tail in graph.tails {
        @awaits(tail)
          or (tail == place and other >= arc)
          or is_tight(@minutes, graph, arc_minutes, other)
      }

      (head, step) = (graph.heads[arc], arc_minutes[arc])
      prove graph.tails[arc] == place
      spec before = @minutes
      if not improve(edit @minutes[head], here, step) { continue }
      prove head != place
      proof keeps_real_times(before, @minutes, graph, arc_minutes, origins, arc)
      @revisit(head, nearest + step)
    }
  }

  false
}

inline fn Search.start(edit self, graph: Graph, arc_minutes: [F64], origins: [Place]) {
  proved require @fits(graph), are_arc_times(graph, arc_minutes), origins.size <= lanes
  claim @fits(graph) and @tracks_places() and has_real_times(@minutes, graph, arc_minutes, origins)
  claim every arc, tail in graph.tails {
    @awaits(tail) or is_tight(@minutes, graph, arc_minutes, arc)
  }

  @minutes.fill([F64.infinity(); lanes])
  @visits.fill(Visit {})
  @outdated.fill(0)
  @order.clear()
  @queue.clear()
  @first_word = 0
  for lane, origin in origins {
    invariant every done in 0..lane {
      origins[done] < @minutes.size and @minutes[origins[done]][done] == 0.0
    }

    invariant every place, row in @minutes {
      every k in 0..lanes {
        row[k] == F64.infinity()
          or (k < lane and origins[k] == place and row[k] == 0.0 and @awaits(place))
      }
    }

    @minutes[origin][lane] = 0.0
    @revisit(origin, 0.0)
  }

  prove every origin in origins { takes(graph, arc_minutes, origin, origin, 0.0) } by {
    route.staying_put(graph, arc_minutes, origin)
  }
}

// Takes one more arc in each lane where that's quicker, and returns whether there's any such lane.
inline fn improve(edit there: [F64; lanes], here: [F64; lanes], step: F64) -> Bool {
  claim result == any lane in 0..lanes { here[lane] + step < (old there)[lane] }
  claim result or identical(there, old there)
  claim every lane in 0..lanes {
    identical(
      there[lane],
      if here[lane] + step < (old there)[lane] { here[lane] + step } else { (old there)[lane] },
    )
  }

  if masks.bitmask_x16(lane => here[lane] + step < there[lane]) == 0 { return false }
  for lane in 0..lanes {
    there[lane] = if here[lane] + step < there[lane] { here[lane] + step } else { there[lane] }
  }

  true
}

// Has a place await a visit, now that an origin reaches it in `nearest` minutes.
inline fn Search.revisit(edit self, place: Place, nearest: F64) {
  proved require @tracks_places(), 0.0 <= nearest <= max_route_minutes
  claim @tracks_places() and @awaits(place)
  claim every other in 0..@visits.size {
    if (old self).awaits(other) { @awaits(other) }
  }

  edit visit = @visits[place]
  if visit.turn != no_turn {
    @outdated[visit.turn / 64] |= u64(1) << (visit.turn % 64)
    @first_word = min(@first_word, Int(visit.turn / 64))
  } else if nearest < visit.nearest {
    visit.nearest = nearest
    entry = (nearest.bits() >> 32 << 32) | place
    prove Place.wrap(entry) == place
    @queue.push(entry, (a, b) => a < b)
  }
}

// Takes a place that awaits a visit, and returns none if no place does.
inline fn Search.next_place(edit self) -> Place? {
  proved require @tracks_places()
  claim @tracks_places()
  claim if result is some(place) {
    place < @visits.size and @visits[place].nearest <= max_route_minutes
  }

  claim every other in 0..@visits.size {
    if (old self).awaits(other) { result is some(place) and (other == place or @awaits(other)) }
  }

  last_word = @order.size / 64
  while @first_word < last_word and @outdated[@first_word] == 0 { @first_word += 1 }

  word = @outdated[@first_word]
  if word != 0 {
    @outdated[@first_word] = masks.clear_first_set_bit(word)
    return @order[64 * @first_word + masks.first_set_bit(word)]
  }

  // No place awaits another visit, so any that's left is in the queue.
  prove every turn in 0..@order.size { not @is_outdated(turn) }
  while @queue.pop((a, b) => a < b) is some(entry) {
    invariant @tracks_places()

    place = Place.wrap(entry)
    if @visits[place].turn == no_turn {
      @visits[place].turn = Turn(@order.size)
      @order.push(place)
      return place
    }
  }

  none
}
