// The scenarios that the planner compares, and what came of each.
import csv
import ./assignment { Assignment }
import ./city { City }

// `closed` has positions in `City.links`.
pub data Scenario { name: Text, closed: List<Int> = [] }
pub data Outcome { scenario: Scenario, assignment: Assignment }

pub type InvalidClosure = not_a_list(Text) | unknown_road(Text)

pub fn Scenario.all_open() -> Scenario { Scenario { name: "all open" } }

// `list` is one CSV row of road names, so a name that has a comma is written in quotes.
pub fn Scenario.closing(city: City, list: Str) -> Scenario {
  rows = csv.rows(list, ',') catch _ { fail InvalidClosure.not_a_list(list) }
  [cells] = rows else fail InvalidClosure.not_a_list(list)
  var roads = List<Int>()
  for cell in cells {
    road = city.roads.find(cell.trim()) else fail InvalidClosure.unknown_road(cell.trim())
    roads.push_unique(road)
  }

  Scenario.without(city, roads)
}

// `roads` has positions in `City.roads`.
fn Scenario.without(city: City, roads: [Int]) -> Scenario {
  // These roads are closed in both directions, and no others in either.
  claim every at, link in city.links { result.closed.has(at) == roads.has(link.road) }

  name = "without {roads.map(road => city.roads[road]).join(" + ")}"
  Scenario { name, closed: city.links_of(roads) }
}

// A name is all that tells one scenario's rows from another's in the saved tables.
pub spec fn have_own_names(scenarios: [Scenario]) -> Bool {
  every at, scenario in scenarios {
    every earlier in 0..at { scenarios[earlier].name != scenario.name }
  }
}

// Returns a name that two of the scenarios have.
pub fn repeated_name(scenarios: [Scenario]) -> Text? {
  claim (result is none) == have_own_names(scenarios)
  claim if result is some(name) { scenarios.count(scenario => scenario.name == name) >= 2 }

  var seen = Set<Text>()
  for at, scenario in scenarios {
    invariant every name: Text {
      seen.has(name) == scenarios[..at].any(done => done.name == name)
    }

    if seen.has(scenario.name) { return scenario.name }
    seen.add(scenario.name)
  }

  none
}
