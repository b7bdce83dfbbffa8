// Facts about routes, for both searches.
part of route

// Once a search is done, a time that some route takes is the quickest, and an infinite one means
// that there's no route.
pub proof fn done_is_quickest(graph: Graph, arc_minutes: [F64], from: Int, to: Int, times: [F64]) {
  require is_done(graph, arc_minutes, from, times), 0 <= to < times.size
  require times[to] == F64.infinity() or takes(graph, arc_minutes, from, to, times[to])
  claim is_quickest(graph, arc_minutes, from, to, Minutes.of(times[to]))

  prove every route: Route {
    if route.leads(graph, from, to) { times[to] <= route.minutes(arc_minutes) <= max_route_minutes }
  } by {
    no_route_is_quicker(graph, arc_minutes, from, to, times, route)
  }
}

proof fn no_route_is_quicker(
  graph: Graph,
  arc_minutes: [F64],
  from: Int,
  to: Int,
  times: [F64],
  route: Route,
) {
  require is_done(graph, arc_minutes, from, times), route.leads(graph, from, to)
  decreases route.arcs.size
  claim 0 <= to < times.size and times[to] <= route.minutes(arc_minutes) <= max_route_minutes

  if route.arcs.last() is some(last) {
    before = Route { arcs: route.arcs[..route.arcs.size - 1] }
    no_route_is_quicker(graph, arc_minutes, from, graph.tails[last], times, before)
  }
}

pub proof fn one_more_arc(graph: Graph, arc_minutes: [F64], from: Int, route: Route, arc: Int) {
  require 0 <= arc < graph.arc_count(), arc < arc_minutes.size
  require route.leads(graph, from, graph.tails[arc])
  claim route.then(arc).leads(graph, from, graph.heads[arc])
  claim identical(
    route.then(arc).minutes(arc_minutes),
    route.minutes(arc_minutes) + arc_minutes[arc],
  )
}

pub proof fn staying_put(graph: Graph, arc_minutes: [F64], place: Int) {
  claim takes(graph, arc_minutes, place, place, 0.0)
}

pub proof fn takes_one_more(graph: Graph, arc_minutes: [F64], from: Int, minutes: F64, arc: Int) {
  require are_arc_times(graph, arc_minutes), 0 <= arc < graph.arc_count(), minutes >= 0.0
  require takes(graph, arc_minutes, from, graph.tails[arc], minutes)
  claim takes(graph, arc_minutes, from, graph.heads[arc], minutes + arc_minutes[arc])

  prove every route: Route {
    if route.leads(graph, from, graph.tails[arc]) and route.minutes(arc_minutes) == minutes {
      takes(graph, arc_minutes, from, graph.heads[arc], minutes + arc_minutes[arc])
    }
  } by {
    one_more_arc(graph, arc_minutes, from, route, arc)
  }
}
