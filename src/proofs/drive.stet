// A graph's routes are the city's drives, and take the same time.
part of drive

pub spec fn are_same_times(graph: Graph, arc_minutes: [F64], link_minutes: [Minutes?]) -> Bool {
  arc_minutes.size == graph.arc_count() and every arc, link in graph.links {
    link_minutes.get(link) is some(some(minutes)) and identical(F64(minutes), arc_minutes[arc])
  }
}

pub proof fn quickest_route_is_quickest_drive(
  city: City,
  closed: [Int],
  link_minutes: [Minutes?],
  graph: Graph,
  arc_minutes: [F64],
  from: Int,
  to: Int,
  found: Minutes?,
) {
  require graph.is_of(city, closed), are_same_times(graph, arc_minutes, link_minutes)
  require route.is_quickest(graph, arc_minutes, from, to, found)
  claim is_quickest(city, closed, link_minutes, from, to, found)

  prove every route: Route {
    if route.leads(graph, from, to) {
      drive_of(graph, route).leads(city, closed, from, to)
        and identical(drive_of(graph, route).minutes(link_minutes), route.minutes(arc_minutes))
    }
  } by {
    route_is_a_drive(city, closed, link_minutes, graph, arc_minutes, from, to, route)
  }

  prove every drive: Drive {
    if drive.leads(city, closed, from, to) {
      route_of(graph, drive).leads(graph, from, to)
        and identical(route_of(graph, drive).minutes(arc_minutes), drive.minutes(link_minutes))
    }
  } by {
    drive_is_a_route(city, closed, link_minutes, graph, arc_minutes, from, to, drive)
  }
}

spec fn drive_of(graph: Graph, route: Route) -> Drive {
  Drive { links: route.arcs.map(arc => graph.links.get(arc) else -1) }
}

spec fn route_of(graph: Graph, drive: Drive) -> Route {
  Route { arcs: drive.links.map(link => graph.links.find_where(other => other == link) else -1) }
}

proof fn route_is_a_drive(
  city: City,
  closed: [Int],
  link_minutes: [Minutes?],
  graph: Graph,
  arc_minutes: [F64],
  from: Int,
  to: Int,
  route: Route,
) {
  require graph.is_of(city, closed),
    are_same_times(graph, arc_minutes, link_minutes),
    route.leads(graph, from, to)
  decreases route.arcs.size
  claim drive_of(graph, route).leads(city, closed, from, to)
  claim identical(drive_of(graph, route).minutes(link_minutes), route.minutes(arc_minutes))

  if route.arcs.last() is some(last) {
    before = Route { arcs: route.arcs[..route.arcs.size - 1] }
    route_is_a_drive(
      city,
      closed,
      link_minutes,
      graph,
      arc_minutes,
      from,
      graph.tails[last],
      before,
    )
  }
}

proof fn drive_is_a_route(
  city: City,
  closed: [Int],
  link_minutes: [Minutes?],
  graph: Graph,
  arc_minutes: [F64],
  from: Int,
  to: Int,
  drive: Drive,
) {
  require graph.is_of(city, closed),
    are_same_times(graph, arc_minutes, link_minutes),
    drive.leads(city, closed, from, to)
  decreases drive.links.size
  claim route_of(graph, drive).leads(graph, from, to)
  claim identical(route_of(graph, drive).minutes(arc_minutes), drive.minutes(link_minutes))

  if drive.links.last() is some(last) {
    before = Drive { links: drive.links[..drive.links.size - 1] }
    drive_is_a_route(
      city,
      closed,
      link_minutes,
      graph,
      arc_minutes,
      from,
      city.links[last].from,
      before,
    )
  }
}
