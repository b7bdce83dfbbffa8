import random
import ./plain/fast_routing { PlainRouter }
import ./routing { quickest_routes }
import ./samples {
  Terrain, free_arc_minutes, free_link_minutes, large_city, random_city, random_closure,
  slow_search,
}
import ./towns { Town, one_way_town }

type WorkerCount = Int where 2 <= it <= 9

// Returns how many more trips end at each place than start there.
fn surplus(graph: Graph, loading: Loading) -> List<Int> {
  var by_place = List.filled(graph.place_count(), 0)
  for arc, trips in loading {
    by_place[graph.tails[arc]] -= trips
    by_place[graph.heads[arc]] += trips
  }

  by_place
}

fn total_minutes(loading: Loading, arc_minutes: [F64]) -> F64 {
  List.filled_by(loading.size, arc => F64(loading[arc]) * arc_minutes[arc]).sum()
}

test "it routes the same trips as Dijkstra trees, as quickly, with any number of workers" (
  seed: u32,
  terrain: Terrain,
  worker_count: WorkerCount,
) {
  city = random_city(seed, terrain, max_places: 40)
  graph = Graph.new(city, random_closure(city, seed))
  var one = FastRouter.build(city, graph, 1) else return
  var many = FastRouter.build(city, graph, worker_count) else panic("workers don't change that")
  free_minutes = free_arc_minutes(city, graph)
  for minutes in [free_minutes, free_minutes.reversed()] {
    (found, expected) =
      (one.load_quickest(minutes), quickest_routes(city, graph, minutes, 1).loading)
    expect many.load_quickest(minutes) == found
    expect surplus(graph, found) == surplus(graph, expected)

    // A tick is less than 2^-48 of all the arcs' time, and each trip can lose one on each arc.
    lost = total_minutes(found, minutes) - total_minutes(expected, minutes)
    trips_on_arcs = F64(expected.sum(trips => Int(trips)))
    expect lost.abs() <= trips_on_arcs * minutes.sum() * 1e-14
  }
}

test "several batches give the same loading with any number of workers" (
  seed: u32,
  terrain: Terrain,
  worker_count: WorkerCount,
) {
  city = large_city(seed, terrain)
  graph = Graph.new(city, random_closure(city, seed))
  var one = FastRouter.build(city, graph, 1) else panic("a large city gets a hierarchy")
  var many = FastRouter.build(city, graph, worker_count) else panic("workers don't change that")
  expect many.batches.size >= 3 and many.worker_count == min(worker_count, many.batches.size)

  free_minutes = free_arc_minutes(city, graph)
  for minutes in [free_minutes, free_minutes.reversed()] {
    expect many.load_quickest(minutes) == one.load_quickest(minutes)
  }
}

// Places can balance though two trips have swapped destinations. So here 29 journeys get a bit of
// the loading each, by which their routes can be told apart, and the rest get no trips.
test "each journey is loaded once, on a quickest route from its own origin to its own destination" (
  seed: u32,
  terrain: Terrain,
  worker_count: WorkerCount,
) {
  var city = large_city(seed, terrain), rng = random.new(seed)
  var marked = List.filled_by(city.journeys.size, at => at)
  rng.shuffle(edit marked)
  marked.truncate(29)
  city.journeys.edit_value(journeys => {
    for edit journey in journeys { journey.trips = 0 }
    for bit, at in marked { journeys[at].trips = i32(1 << bit) }
  })

  closed = random_closure(city, seed)
  graph = Graph.new(city, closed)
  link_minutes = free_link_minutes(city)
  var router = FastRouter.build(city, graph, worker_count) else panic("it has many origins")
  loading = router.load_quickest(free_arc_minutes(city, graph))
  expect loading.all(trips => 0 <= trips < 1 << 29)
  for at in marked {
    journey = city.journeys[at]
    var left = List<Int>()
    for arc, link in graph.links {
      if loading[arc] & journey.trips != 0 { left.push(link) }
    }

    if slow_search(city, closed, link_minutes, journey.from)[journey.to] is some(quickest) {
      var place = journey.from, minutes = 0.0
      while place != journey.to {
        next = left.find_where(link => city.links[link].from == place)
          else panic("the route stops short")
        link = left.swap_remove(next)
        (place, minutes) = (city.links[link].to, minutes + link_minutes[link])
      }

      // A tick is less than 2^-45 of all the arcs' time, and a route can lose one on each arc.
      expect minutes - quickest <= F64(city.places.size) * link_minutes.sum() * 3e-14
    }

    expect left.is_empty()
  }
}

// There can be more origins than lanes, and enough rounds for the detours to go stale.
test "it chooses the very same routes as the plain router" (seed: u32, terrain: Terrain) {
  city = random_city(seed, terrain, max_places: 160)
  graph = Graph.new(city, random_closure(city, seed))
  var fast = FastRouter.build(city, graph, 2), plain = PlainRouter.build(city, graph, 1)
  expect (fast is none) == (plain is none)
  edit fast_router = fast else return
  edit plain_router = plain else return
  var minutes = free_arc_minutes(city, graph), rng = random.new(seed)
  for _ in 0..6 {
    expect fast_router.load_quickest(minutes) == plain_router.load_quickest(minutes)
    for _ in 0..minutes.size / 8 {
      minutes.swap(rng.below(minutes.size), rng.below(minutes.size))
    }
  }
}

// Every road is a quickest route, so the lowest places have more ways than a mask has bits.
test "it chooses the plain router's routes where all places are joined" {
  var town = Town {}
  for a in 0..68 {
    for b in 0..68 {
      if b < a { town.roads.push("{a}-{b},{a},{b},{2 + a * b % 3},1") }
      town.trips.push("{a},{b},{1 + a + b}")
    }
  }

  city = town.city()
  graph = Graph.new(city, [])
  var fast = FastRouter.build(city, graph, 2) else panic("it has many origins")
  var plain = PlainRouter.build(city, graph, 1) else panic("it has many origins")
  minutes = free_arc_minutes(city, graph)
  expect fast.load_quickest(minutes) == plain.load_quickest(minutes)
  expect fast.shortcuts.downs.firsts[1] > 64
}

test "no trip goes around a loop, even on roads that take no time" (seed: u32) {
  city = random_city(seed, :even, max_places: 20)
  graph = Graph.new(city, [])
  minutes = graph.links.map(link => city.links[link].free_minutes / 3.0)
  for journey in city.journeys {
    alone = City { ..city, journeys: Frozen.of([journey]) }
    var router = FastRouter.build(alone, graph, 1) else continue
    var visited = Set.of([journey.from])
    for arc, trips in router.load_quickest(minutes) {
      if trips == 0 { continue }
      expect trips == journey.trips and not visited.has(graph.heads[arc])
      visited.add(graph.heads[arc])
    }
  }
}

test "a ring gets a hierarchy, and a hub with one origin doesn't" {
  ring = List.filled_by(99, at => "r{at},{at},{(at + 1) % 99},1,1")
  hub = List.filled_by(99, at => "r{at},0,{at + 1},1,1")
  for (roads, pays) in [(ring, true), (hub, false)] {
    city = Town { roads, trips: ["0,1,5"] }.city()
    expect (FastRouter.build(city, Graph.new(city, []), 1) is not none) == pays
  }
}

// Without its hierarchy, such a city would settle on other volumes.
test "places with no road get no batch, but count toward a hierarchy as in the plain router" {
  hub = List.filled_by(99, at => "r{at},0,{at + 1},1,1")
  region = List.filled_by(200, at => "x{at},1,1")
  city = Town { roads: hub, trips: ["0,1,5"] + region }.city()
  graph = Graph.new(city, [])
  var fast = FastRouter.build(city, graph, 2) else panic("it has many origins")
  var plain = PlainRouter.build(city, graph, 1) else panic("it has many origins")
  expect fast.batches.map(batch => batch.by_origin.size) == [1]
  minutes = List.filled(graph.arc_count(), 1.0)
  expect fast.load_quickest(minutes) == plain.load_quickest(minutes)
}

test "a route that takes every arc, and so has the largest key, still gets its trips" {
  chain = List.filled_by(200, at => "r{at},{at},{at + 1},1,1")
  city = one_way_town(chain, ["0,200,5"]).city()
  var router = FastRouter.build(city, Graph.new(city, []), 1) else panic("a chain is simple")
  (first, rest) = (each(0.0, 5e-324, 1.0, 1e41), each(0.0, 5e-324, 1.0, 1e41))
  minutes = List.filled_by(200, arc => if arc == 0 { first } else { rest })
  expect router.load_quickest(minutes) == List.filled(200, i32(5))
}
