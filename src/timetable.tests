import random
import ./routing { quickest_routes }
import ./samples { Terrain, free_arc_minutes, random_city, random_closure }

type WorkerCount = Int where 1 <= it <= 5

test "the times are those of Dijkstra trees, in any order of origins and with any workers" (
  seed: u32,
  terrain: Terrain,
  worker_count: WorkerCount,
) {
  city = random_city(seed, terrain, max_places: 150)
  graph = Graph.new(city, random_closure(city, seed))
  minutes = free_arc_minutes(city, graph)
  var ranks = List.filled_by(city.places.size, place => u32(place)), rng = random.new(seed)
  rng.shuffle(edit ranks)
  expect quickest_minutes(city, graph, minutes, ranks, worker_count)
    == quickest_routes(city, graph, minutes, 1).journey_minutes
}

test "a search that's cut short gives the same times, and leaves no trace" (seed: u32, visits: u8) {
  city = random_city(seed, :varied, max_places: lanes)
  graph = Graph.new(city, [])
  minutes = free_arc_minutes(city, graph)
  by_origin = city.journeys.chunks_by(journey => journey.from)
  expected = quickest_routes(city, graph, minutes, 1).journey_minutes
  var search = Search.new(graph)
  for max_visits in [Int(visits % 16), 10_000] {
    expect search.time_batch(graph, minutes, by_origin, max_visits).flatten() == expected
  }
}
