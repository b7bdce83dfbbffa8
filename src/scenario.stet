// The scenarios that the planner compares, and what came of each.
import csv
import ./assignment { Assignment, Goal, assign }
import ./audit
import ./city { City, Link }

// How a scenario's roads differ from the roads file's. A link is given by its position in
// `City.links`.
pub data Scenario {
  name: Text,
  closed: List<Int> = [],
  changed: Map<Int, Change> = Map(),

  // These are numbered on from the city's own.
  new_places: List<Text> = [],
  new_roads: List<Text> = [],
  new_links: List<Link> = [],
}

// A link keeps the value that it has where this has none.
pub data Change { free_minutes: F64?, capacity: F64? }

// The assignment is for the city that the scenario was applied to.
pub data Outcome { scenario: Scenario, assignment: Assignment }

pub type InvalidClosure = not_a_list(Text) | unknown_road(Text)

pub fn Scenario.all_open() -> Scenario { Scenario { name: "all open" } }

// `list` is one CSV row of road names, so a name that has a comma is written in quotes.
pub fn Scenario.closing(city: City, list: Str) -> Scenario {
  rows = csv.rows(list, ',') catch _ { fail InvalidClosure.not_a_list(list) }
  [cells] = rows else fail InvalidClosure.not_a_list(list)
  var roads = List<Int>()
  for cell in cells {
    road = city.roads.find(cell.trim()) else fail InvalidClosure.unknown_road(cell.trim())
    roads.push_unique(road)
  }

  Scenario.without(city, roads)
}

// `roads` has positions in `City.roads`.
fn Scenario.without(city: City, roads: [Int]) -> Scenario {
  // These roads are closed in both directions, and no others in either.
  claim every at, link in city.links { result.closed.has(at) == roads.has(link.road) }

  name = "without {roads.map(road => city.roads[road]).join(" + ")}"
  Scenario { name, closed: city.links_of(roads) }
}

// Returns the city as the scenario leaves it. Every place and link keeps its position, even a
// closed one, so any two scenarios' results line up.
pub fn Scenario.applied_to(self, city: City) -> City {
  claim @leaves(city, result)

  links = if @changed.is_empty() {
    city.links
  } else {
    Frozen.of(List.filled_by(city.links.size, at => changed(city.links[at], @changed.get(at))))
  }

  City {
    ..city,
    places: extended(city.places, @new_places),
    roads: extended(city.roads, @new_roads),
    links: extended(links, @new_links),
  }
}

// Whether `planned` has the scenario's changes and new roads, and is otherwise the same city.
pub spec fn Scenario.leaves(self, city: City, planned: City) -> Bool {
  identical(planned.journeys, city.journeys)
    and planned.places.value == city.places.value + @new_places
    and planned.roads.value == city.roads.value + @new_roads
    and planned.links.size == city.links.size + @new_links.size
    and (every at, link in @new_links { identical(planned.links[city.links.size + at], link) })
    and every at, was in city.links { is_changed_by(@changed.get(at), was, planned.links[at]) }
}

spec fn is_changed_by(change: Change?, was: Link, now: Link) -> Bool {
  some(set) = change else return identical(now, was)
  (now.road, now.from, now.to, now.fixed) == (was.road, was.from, was.to, was.fixed)
    and identical(now.free_minutes, set.free_minutes else was.free_minutes)
    and identical(now.capacity, set.capacity else was.capacity)
}

fn changed(link: Link, change: Change?) -> Link {
  Link {
    ..link,
    free_minutes: change?.free_minutes else link.free_minutes,
    capacity: change?.capacity else link.capacity,
  }
}

fn extended<T: Copy + Owned>(items: Frozen<List<T>>, more: List<T>) -> Frozen<List<T>> {
  if more.is_empty() { items } else { Frozen.of(items.value + more) }
}

pub fn Scenario.work_out(self, city: City, goal: Goal, worker_count: Int) -> Outcome {
  claim identical(result.scenario, self)

  // A closed direction carries nothing.
  claim every at, volume in result.assignment.volumes {
    if @closed.has(at) { volume == 0 }
  }

  // The times are those of the roads as the scenario leaves them, and every trip is routed on those
  // roads or has no route there.
  claim assignment.has_true_delays(@applied_to(city), @closed, result.assignment)
  claim assignment.has_quickest_times(@applied_to(city), @closed, result.assignment)
  claim audit.carries_routed_trips(@applied_to(city), result.assignment)

  Outcome { scenario: self, assignment: assign(@applied_to(city), @closed, goal, worker_count) }
}

// A name is all that tells one scenario's rows from another's in the saved tables.
pub spec fn have_own_names(scenarios: [Scenario]) -> Bool {
  every at, scenario in scenarios {
    every earlier in 0..at { scenarios[earlier].name != scenario.name }
  }
}

// Returns a name that two of the scenarios have.
pub fn repeated_name(scenarios: [Scenario]) -> Text? {
  claim (result is none) == have_own_names(scenarios)
  claim if result is some(name) { scenarios.count(scenario => scenario.name == name) >= 2 }

  var seen = Set<Text>()
  for at, scenario in scenarios {
    invariant every name: Text {
      seen.has(name) == scenarios[..at].any(done => done.name == name)
    }

    if seen.has(scenario.name) { return scenario.name }
    seen.add(scenario.name)
  }

  none
}
