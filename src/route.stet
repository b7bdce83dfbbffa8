// What a route is, and what it means for one to be the quickest. The searches are proved against
// these definitions, and share no code with them.
part proofs/route

import ./city { Journey, Minutes }
import ./graph { Graph }

// No delay is longer than this. A billion trips on the slowest road that's allowed take 1.5e41.
pub const max_arc_minutes = 1e42

// Adding an arc's time to this is lost in rounding, so no route is slower, and none overflows.
pub const max_route_minutes = 1e59

// The arcs in the order that they're driven. It may have any length, and go round in circles.
pub spec data Route { arcs: List<Int> }

pub spec fn Route.then(self, arc: Int) -> Route { Route { arcs: @arcs + [arc] } }

pub spec fn Route.leads(self, graph: Graph, from: Int, to: Int) -> Bool {
  decreases @arcs.size

  last = @arcs.last() else return from == to
  tail = graph.tails.get(last) else return false
  head = graph.heads.get(last) else return false
  head == to and Route { arcs: @arcs[..@arcs.size - 1] }.leads(graph, from, tail)
}

// The arcs' times are added in order, as floats.
pub spec fn Route.minutes(self, arc_minutes: [F64]) -> F64 {
  decreases @arcs.size

  last = @arcs.last() else return 0.0
  Route { arcs: @arcs[..@arcs.size - 1] }.minutes(arc_minutes) + (arc_minutes.get(last) else 0.0)
}

// The route takes `found` minutes between the two places, or has no arcs if that's none.
pub spec fn Route.matches(
  self,
  graph: Graph,
  arc_minutes: [F64],
  from: Int,
  to: Int,
  found: Minutes?,
) -> Bool {
  minutes = found else return @arcs.is_empty()
  @leads(graph, from, to) and @minutes(arc_minutes) == minutes
}

pub spec fn takes(graph: Graph, arc_minutes: [F64], from: Int, to: Int, minutes: F64) -> Bool {
  any route: Route {
    route.leads(graph, from, to) and route.minutes(arc_minutes) == minutes
  }
}

// Some route takes `found`, and none is quicker. If `found` is none, there's no route at all.
pub spec fn is_quickest(
  graph: Graph,
  arc_minutes: [F64],
  from: Int,
  to: Int,
  found: Minutes?,
) -> Bool {
  (if found is some(minutes) { takes(graph, arc_minutes, from, to, minutes) })
    and every route: Route {
      if route.leads(graph, from, to) {
        found is some(minutes) and minutes <= route.minutes(arc_minutes)
      }
    }
}

pub spec fn are_quickest(
  graph: Graph,
  arc_minutes: [F64],
  journeys: [Journey],
  found: [Minutes?],
) -> Bool {
  found.size == journeys.size and every at, journey in journeys {
    is_quickest(graph, arc_minutes, journey.from, journey.to, found[at])
  }
}

pub fn are_arc_times(graph: Graph, arc_minutes: [F64]) -> Bool {
  arc_minutes.size == graph.arc_count()
    and arc_minutes.all(minutes => 0.0 <= minutes <= max_arc_minutes)
}

// A search is done when no arc improves any of its times, which are for each place.
pub spec fn is_done(graph: Graph, arc_minutes: [F64], origin: Int, times: [F64]) -> Bool {
  are_arc_times(graph, arc_minutes)
    and times.size == graph.place_count()
    and 0 <= origin < times.size
    and times[origin] == 0.0
    and times.all(time => time >= 0.0)
    and every arc, minutes in arc_minutes {
      times[graph.heads[arc]] <= times[graph.tails[arc]] + minutes
    }
}
