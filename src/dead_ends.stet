// A dead end is a place that no open road leaves. Its journeys need no search, and mustn't get one:
// a search takes time for each of the city's places, and a region's trips can name a great many.
import ./batches { times_in }
import ./city { Journey, Minutes, Place, have_one_origin }
import ./graph { Graph }
import ./route { Route, are_quickest, is_quickest }

pub fn is_dead_end(graph: Graph, place: Place) -> Bool {
  claim result == not graph.tails.has(place)

  graph.first_arcs[place] == graph.first_arcs[Int(place) + 1]
}

// Returns the times of journeys that start at dead ends. Only one that stays put has a route.
pub fn minutes(graph: Graph, arc_minutes: [F64], journeys: [Journey]) -> List<Minutes?> {
  proved require every journey in journeys { not graph.tails.has(journey.from) }
  claim are_quickest(graph, arc_minutes, journeys, result)
  claim every at, journey in journeys {
    Route { arcs: [] }.matches(graph, arc_minutes, journey.from, journey.to, result[at])
  }

  found =
    journeys.map(journey => if journey.to == journey.from { some(Minutes(0.0)) } else { none })
  prove every at, journey in journeys {
    is_quickest(graph, arc_minutes, journey.from, journey.to, found[at])
  } by {
    prove every way: Route {
      if way.leads(graph, journey.from, journey.to) { way.arcs.is_empty() }
    } by {
      no_route_leaves(graph, journey.from, journey.to, way)
    }
  }

  found
}

proof fn no_route_leaves(graph: Graph, from: Place, to: Place, way: Route) {
  require not graph.tails.has(from), way.leads(graph, from, to)
  decreases way.arcs.size
  claim way.arcs.is_empty() and to == from

  if way.arcs.last() is some(last) {
    no_route_leaves(graph, from, graph.tails[last], Route { arcs: way.arcs[..way.arcs.size - 1] })
  }
}

// Returns the journeys of each origin that isn't a dead end.
pub fn leave_out(graph: Graph, by_origin: [[Journey]]) -> List<[Journey]> {
  from by_origin
  proved require by_origin.all(journeys => have_one_origin(journeys))
  claim every journey: Journey {
    times_in(result, journey)
      == if graph.tails.has(journey.from) { times_in(by_origin, journey) } else { 0 }
  }

  var kept = List<[Journey]>()
  for at, journeys in by_origin {
    invariant every journey: Journey {
      times_in(kept, journey)
        == if graph.tails.has(journey.from) { times_in(by_origin[..at], journey) } else { 0 }
    }

    if not is_dead_end(graph, journeys[0].from) { kept.push(journeys) }
  }

  kept
}
