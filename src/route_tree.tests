import ./samples {
  Terrain, free_arc_minutes, free_link_minutes, random_city, random_closure, slow_search,
}

test "a tree has the quickest time to every place" (seed: u32, terrain: Terrain) {
  city = random_city(seed, terrain, max_places: 30)
  closed = random_closure(city, seed)
  graph = Graph.new(city, closed)
  link_minutes = free_link_minutes(city)
  for origin in 0..city.places.size {
    tree = RouteTree.grow(graph, free_arc_minutes(city, graph), Place(origin))
    found = List.filled_by(city.places.size, place => tree.minutes_to(Place(place)))
    expect found == slow_search(city, closed, link_minutes, Place(origin))
  }
}

test "trips are loaded onto a quickest route, or onto nothing" (seed: u32, terrain: Terrain) {
  city = random_city(seed, terrain)
  graph = Graph.new(city, random_closure(city, seed))
  arcs = graph.links.map(link => city.links[link])
  arc_numbers = List.filled_by(arcs.size, arc => arc)
  for journey in city.journeys {
    var totals = List.filled(arcs.size, i32(0))
    tree = RouteTree.grow(graph, free_arc_minutes(city, graph), journey.from)
    tree.load([journey], edit totals)

    // Drive along the loaded arcs and unload them, which has to leave nothing.
    var place = journey.from, minutes = 0.0
    if tree.minutes_to(journey.to) is some(quickest) {
      while place != journey.to {
        arc = arc_numbers.first_where(arc => arcs[arc].from == place and totals[arc] > 0)
          else panic("the route stops short")
        totals[arc] -= journey.trips
        minutes += arcs[arc].free_minutes
        place = arcs[arc].to
      }

      expect minutes == quickest
    }

    expect totals.all(total => total == 0)
  }
}
