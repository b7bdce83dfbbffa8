// Generated cities, and slow and obvious answers about them, for other modules' tests.
import random
import ./city { City, Journey, Link, Minutes, Place }
import ./graph { Graph }
import ./towns { Town }

// How much the roads of a generated city differ from each other.
pub type Terrain =
  | even  // Times are small whole numbers, so that many routes tie. Some are zero.
  | varied
  | extreme  // Times and capacities range over all that the input allows.

// Returns a city with loops, parallel and one-way roads, and often places that are cut off.
pub fn random_city(seed: u32, terrain: Terrain, max_places: Int = 12) -> City {
  var rng = random.new(seed)
  places = 1 + rng.below(max_places)
  var town = Town { columns: [:one_way] }
  for road in 0..rng.below(3 * places + 1) {
    traits = road_traits(edit rng, terrain)
    town.roads.push("r{road},p{rng.below(places)},p{rng.below(places)},{traits}")
  }

  rows = rng.below(3 * places + 1)
  for _ in 0..rows {
    most = if terrain is :extreme { 1_000_000_000 / rows } else { 200 }
    town.trips.push("p{rng.below(places)},p{rng.below(places)},{rng.below(most)}")
  }

  town.city()
}

// Returns a road's minutes, capacity and one_way cells.
fn road_traits(edit rng: random.Rng, terrain: Terrain) -> Text {
  (minutes, capacity) = match terrain {
    :even => (F64(rng.below(3)), 100.0)
    :varied => (0.5 + 10.0 * rng.float(), 50.0 + 400.0 * rng.float())
    :extreme => (10.0.pow(12.0 * rng.float() - 6.0), 10.0.pow(9.0 * rng.float()))
  }

  "{minutes},{capacity},{if rng.below(3) == 0 { "yes" } else { "no" }}"
}

// Returns a city of 129 to 328 places that are all origins, so the fast router has three to six
// batches. It's an uneven grid with some streets missing, and so always gets a hierarchy.
pub fn large_city(seed: u32, terrain: Terrain) -> City {
  var rng = random.new(seed)
  (places, width) = (129 + rng.below(200), 4 + rng.below(12))
  var town = Town { columns: [:one_way] }
  most = if terrain is :extreme { 1_000_000_000 / (3 * places) } else { 100 }
  for at in 0..places {
    for road, other in [at - 1, at - width, at - rng.below(width)] {
      if other < 0 or rng.below(5) == 0 { continue }
      ends = if rng.below(2) == 0 { "p{at},p{other}" } else { "p{other},p{at}" }
      town.roads.push("r{at}.{road},{ends},{road_traits(edit rng, terrain)}")
    }

    for _ in 0..=rng.below(3) {
      town.trips.push("p{at},p{rng.below(places)},{1 + rng.below(most)}")
    }
  }

  town.city()
}

// Returns a grid of streets with many ties, where every junction has trips to `destinations`
// others.
pub fn grid_city(side: Int, destinations: Int, most_trips: Int) -> City {
  var rng = random.new(side)
  var town = Town {}
  for at in 0..side * side {
    if at % side > 0 {
      town.roads.push("e{at},{at - 1},{at},{1 + rng.below(2)},{5 * most_trips}")
    }

    if at >= side {
      town.roads.push("s{at},{at - side},{at},{1 + rng.below(2)},{5 * most_trips}")
    }

    for _ in 0..destinations {
      town.trips.push("{at},{rng.below(side * side)},{rng.below(most_trips)}")
    }
  }

  town.city()
}

// Adds an island whose trips all take one ferry, to a harbor that no other road touches. The ferry
// can be quick, long or hopelessly jammed.
pub fn with_island(city: City, seed: u32) -> City {
  var rng = random.new(Int(seed) + 2)
  (from, to) = (Place(city.places.size), Place(city.places.size + 1))
  (free_minutes, capacity) = (10.0.pow(6.0 * rng.float()), 10.0.pow(4.0 * rng.float()))
  City(
    places: city.places.value + ["island", "harbor"],
    roads: city.roads.value + ["ferry"],
    links: city.links.value + [Link { road: city.roads.size, from, to, free_minutes, capacity }],
    journeys: city.journeys.value + [Journey { from, to, trips: i32(1 + rng.below(3000)) }],
  )
}

// Puts fixed vehicles on about half of the directions. On extreme terrain, they can jam a road
// hopelessly by themselves.
pub fn with_fixed(take city: City, seed: u32, terrain: Terrain) -> City {
  var rng = random.new(Int(seed) + 3)
  city.links.edit_value(links => {
    for edit link in links {
      most = if terrain is :extreme { 10.pow(rng.below(7)) } else { 300 }
      if rng.below(2) == 0 { link.fixed = 1 + rng.below(most) }
    }
  })

  city
}

// Returns the links of up to two of the city's roads, and for half the seeds up to two more links.
pub fn random_closure(city: City, seed: u32) -> List<Int> {
  if city.roads.is_empty() { return [] }
  var rng = random.new(Int(seed) + 1)
  roads = List.filled_by(rng.below(3), _ => rng.below(city.roads.size))
  directions = List.filled_by(rng.below(2) * (1 + rng.below(2)), _ => rng.below(city.links.size))
  city.links_of(roads) + directions
}

pub fn free_link_minutes(city: City) -> List<F64> { city.links.map(link => link.free_minutes) }

pub fn free_arc_minutes(city: City, graph: Graph) -> List<F64> {
  graph.links.map(link => city.links[link].free_minutes)
}

// Returns the time from `origin` to each place, by trying every open link until nothing improves.
pub fn slow_search(
  city: City,
  closed: [Int],
  link_minutes: [F64],
  origin: Place,
) -> List<Minutes?> {
  var best = List<Minutes?>.filled(city.places.size, none), has_improved = true
  best[origin] = 0.0
  while has_improved {
    has_improved = false
    for position, link in city.links {
      if closed.has(position) { continue }
      minutes = (best[link.from] else continue) + link_minutes[position]
      if minutes < (best[link.to] else F64.infinity()) {
        best[link.to] = minutes
        has_improved = true
      }
    }
  }

  best
}

// Two sums of the same floats can differ in their last bits.
pub fn is_close(a: F64, b: F64) -> Bool { (a - b).abs() <= 1e-12 * max(a.abs(), b.abs()) }
