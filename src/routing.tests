import ./samples {
  Terrain, free_arc_minutes, free_link_minutes, is_close, random_city, random_closure, slow_search,
}

type WorkerCount = Int where 1 <= it <= 20

test "any number of workers gives the same totals and times" (
  seed: u32,
  terrain: Terrain,
  worker_count: WorkerCount,
) {
  city = random_city(seed, terrain, max_places: 30)
  graph = Graph.new(city, random_closure(city, seed))
  minutes = free_arc_minutes(city, graph)
  expect quickest_routes(city, graph, minutes, worker_count)
    == quickest_routes(city, graph, minutes, 1)
}

test "the totals hold every trip that has a route, at its quickest time" (
  seed: u32,
  terrain: Terrain,
) {
  city = random_city(seed, terrain)
  closed = random_closure(city, seed)
  graph = Graph.new(city, closed)
  minutes = free_arc_minutes(city, graph)
  link_minutes = free_link_minutes(city)
  quickest = city.journeys.map(journey => {
    slow_search(city, closed, link_minutes, journey.from)[journey.to]
  })

  routes = quickest_routes(city, graph, minutes, 3)
  expect routes.journey_minutes == quickest

  var needed = 0.0, driven = 0.0
  for at, journey in city.journeys { needed += F64(journey.trips) * (quickest[at] else 0.0) }
  for arc, trips in routes.loading { driven += F64(trips) * minutes[arc] }
  expect is_close(driven, needed)
}
