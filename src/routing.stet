// Sends every trip by its quickest route, on a Dijkstra tree for each origin. The origins are
// shared out among threads.
//
// A worker adds trips to whole-number totals of its own, so it needs no lock. Whole numbers add up
// to the same sum in any order, and a tree depends only on its origin, so the merged totals don't
// depend on how many workers there are.
import parallel
import ./city { City, Journey, Minutes, Place, have_one_origin }
import ./dead_ends { is_dead_end }
import ./dealing { own_total, worker_for }
import ./graph { Graph }
import ./route { Route, are_arc_times, is_quickest }
import ./route_tree { RouteTree }

// How many trips use each arc, when all the trips of a journey take one route.
pub type Loading = List<i32>

// `journey_minutes` has the quickest time for each of the city's journeys, or none if it has no
// route.
pub data Routes { loading: Loading, journey_minutes: List<Minutes?> }

// `minutes_by_origin` is empty for the other workers' origins.
type Worker { totals: Loading, minutes_by_origin: List<List<Minutes?>> }

// The route that a journey's own tree has for it. It has no arcs if the journey is unreachable, or
// starts at a dead end, which gets no tree.
pub spec fn route_of(graph: Graph, arc_minutes: [F64], journey: Journey) -> Route {
  if not graph.tails.has(journey.from) { return Route { arcs: [] } }
  tree = tree_of(graph, arc_minutes, journey.from) else return Route { arcs: [] }
  tree.route_to(journey.to)
}

fn tree_of(graph: Graph, arc_minutes: [F64], origin: Place) -> RouteTree? {
  if are_arc_times(graph, arc_minutes) { RouteTree.grow(graph, arc_minutes, origin) } else { none }
}

// What the journeys put on an arc, if each takes its route once.
pub spec fn trips_on(graph: Graph, arc_minutes: [F64], journeys: [Journey], arc: Int) -> Int {
  journeys.sum(journey => journey.trips * route_of(graph, arc_minutes, journey).arcs.count_of(arc))
}

// Each journey has its quickest time, and its route leads from its origin to its destination in
// that time. Or else it has no time, because there's no route.
pub spec fn are_routed(
  graph: Graph,
  arc_minutes: [F64],
  journeys: [Journey],
  found: [Minutes?],
) -> Bool {
  found.size == journeys.size and every at, journey in journeys {
    is_quickest(graph, arc_minutes, journey.from, journey.to, found[at])
      and route_of(graph, arc_minutes, journey)
        .matches(graph, arc_minutes, journey.from, journey.to, found[at])
  }
}

pub fn quickest_routes(city: City, graph: Graph, arc_minutes: [F64], worker_count: Int) -> Routes {
  require worker_count >= 1, are_arc_times(graph, arc_minutes)

  // Every journey is loaded exactly once, on a quickest route. These leave only one answer, and
  // don't mention the workers.
  claim are_routed(graph, arc_minutes, city.journeys, result.journey_minutes)
  claim result.loading.size == graph.arc_count()
  claim every arc, trips in result.loading {
    trips == trips_on(graph, arc_minutes, city.journeys, arc)
  }

  by_origin = city.journeys.chunks_by(journey => journey.from)
  workers = parallel.filled_by(
    worker_count,
    worker => work(graph, arc_minutes, by_origin, worker_count, worker),
  )

  var journey_minutes = List<Minutes?>()
  for origin in 0..by_origin.size {
    invariant are_routed(
      graph,
      arc_minutes,
      by_origin[..origin].flat_map(run => run),
      journey_minutes,
    )

    journey_minutes.extend(workers[worker_for(origin, worker_count)].minutes_by_origin[origin])
  }

  loading = add_up(workers.map(worker => worker.totals[..]))
  prove every arc, trips in loading {
    trips == trips_on(graph, arc_minutes, city.journeys, arc)
  } by {
    dealing.each_job_once(
      by_origin.size,
      worker_count,
      origin => origin_trips(graph, arc_minutes, by_origin, origin, arc),
    )
    prove trips == range_list(0, worker_count).sum(
      worker => own_total(
        by_origin.size,
        worker_count,
        worker,
        origin => origin_trips(graph, arc_minutes, by_origin, origin, arc),
      )
    )
    prove trips == by_origin.sum(journeys => trips_on(graph, arc_minutes, journeys, arc))
    sum_by_pieces(
      city.journeys,
      by_origin,
      journey => journey.trips * route_of(graph, arc_minutes, journey).arcs.count_of(arc),
    )
  }

  Routes { loading, journey_minutes }
}

pub proof fn workers_change_nothing(
  city: City,
  graph: Graph,
  arc_minutes: [F64],
  worker_count: Int,
) {
  require worker_count >= 1, are_arc_times(graph, arc_minutes)
  claim if quickest_routes(city, graph, arc_minutes, worker_count) returns together
      and quickest_routes(city, graph, arc_minutes, 1) returns alone {
    together == alone
  }
}

spec fn origin_trips(
  graph: Graph,
  arc_minutes: [F64],
  by_origin: [[Journey]],
  origin: Int,
  arc: Int,
) -> Int {
  trips_on(graph, arc_minutes, by_origin.get(origin) else [], arc)
}

// Routes one worker's share of the origins.
fn work(
  graph: Graph,
  arc_minutes: [F64],
  by_origin: [[Journey]],
  worker_count: Int,
  worker: Int,
) -> Worker {
  require worker_count >= 1
  proved require are_arc_times(graph, arc_minutes),
    by_origin.all(journeys => have_one_origin(journeys))
  claim result.totals.size == graph.arc_count() and result.minutes_by_origin.size == by_origin.size
  claim every arc, trips in result.totals {
    trips == own_total(
      by_origin.size,
      worker_count,
      worker,
      origin => origin_trips(graph, arc_minutes, by_origin, origin, arc),
    )
  }

  claim every origin, found in result.minutes_by_origin {
    if origin % worker_count == worker { are_routed(graph, arc_minutes, by_origin[origin], found) }
  }

  var totals = List.filled(graph.arc_count(), i32(0)), minutes_by_origin = List<List<Minutes?>>()
  for origin, journeys in by_origin {
    invariant every arc, trips in totals {
      trips == own_total(
        origin,
        worker_count,
        worker,
        done => origin_trips(graph, arc_minutes, by_origin, done, arc),
      )
    }

    is_own = worker_for(origin, worker_count) == worker
    minutes_by_origin.push(
      if is_own { route_origin(graph, arc_minutes, journeys, edit totals) } else { [] }
    )
  }

  Worker { totals, minutes_by_origin }
}

// Adds one origin's trips to the totals, and returns its journeys' times.
fn route_origin(
  graph: Graph,
  arc_minutes: [F64],
  journeys: [Journey],
  edit totals: [i32],
) -> List<Minutes?> {
  proved require are_arc_times(graph, arc_minutes), have_one_origin(journeys)
  claim are_routed(graph, arc_minutes, journeys, result)
  claim every arc in 0..totals.size {
    totals[arc] == old totals[arc] + trips_on(graph, arc_minutes, journeys, arc)
  }

  if is_dead_end(graph, journeys[0].from) { return dead_ends.minutes(graph, arc_minutes, journeys) }

  tree = RouteTree.grow(graph, arc_minutes, journeys[0].from)
  tree.load(journeys, edit totals)
  found = journeys.map(journey => tree.minutes_to(journey.to))

  prove every at, journey in journeys {
    is_quickest(graph, arc_minutes, journey.from, journey.to, found[at])
      and tree.route_to(journey.to).matches(graph, arc_minutes, journey.from, journey.to, found[at])
  } by {
    tree.has_quickest_route(graph, arc_minutes, journey.from, journey.to)
  }

  found
}

// Merges the workers' totals.
pub fn add_up(totals: [[i32]]) -> List<i32> {
  require totals.size >= 1, every own in totals { own.size == totals[0].size }
  claim result.size == totals[0].size
  claim every at, trips in result { trips == totals.sum(own => own.get(at) else 0) }

  var merged = copy totals[0]
  for own in totals[1..] {
    for at, trips in own { merged[at] += trips }
  }

  merged
}
