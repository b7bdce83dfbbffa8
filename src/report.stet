// The report that the planner reads in the terminal.
import printf
import unicode
import ./assignment { Assignment, Ending }
import ./city { City, Minutes }
import ./gap
import ./mix { vehicles, whole }
import ./scenario { Outcome, Scenario }

// A smaller change in a journey's time would be printed as 0.0.
const least_minutes_shown = 0.05

// One side of a comparison: a scenario's result, with the city as that scenario leaves it. Any two
// sides have the same journeys, and the roads file's links at the same positions.
type Side { scenario: read Scenario, city: City, assignment: read Assignment }

fn Side.new(city: City, outcome: Outcome) -> Side {
  Side {
    scenario: outcome.scenario,
    city: outcome.scenario.applied_to(city),
    assignment: outcome.assignment,
  }
}

// The names of a table's columns. Words line up on the left, and the numbers after them on the
// right.
data Header { words: [Str], numbers: [Str] }

// The first outcome is the one that the others are compared with. No list shows more than `rows`.
pub fn write(city: City, outcomes: [Outcome], rows: Int) -> Text {
  require not outcomes.is_empty(), rows >= 1

  var text = summary(city, outcomes)
  base = Side.new(city, outcomes[0])
  for at, outcome in outcomes {
    side = Side.new(city, outcome)
    text.add("\n== {printf.replace_control_chars(side.scenario.name)} ==\n")
    if at == 0 {
      text.add(busiest_roads(side, rows))
    } else {
      text.add(average_journey(base, side))
      text.add(noise_warning(base, side))
      text.add(fixed_left_out(side, rows))
      text.add(planned_roads(base, side, rows))
      text.add(changed_roads(base, side, rows))
      text.add(changed_journeys(base, side, rows))
      text.add(new_journeys(base, side, rows))
    }

    text.add(unreachable_journeys(side, rows))
  }

  text
}

// Has a line for each scenario. It needs no sides, since it only uses the city's journeys.
fn summary(city: City, outcomes: [Outcome]) -> Text {
  header = Header {
    words: ["scenario", "traffic"],
    numbers: ["rounds", "gap", "routed", "unreachable", "hours driven"],
  }

  var rows = List<List<Text>>()
  for outcome in outcomes {
    verdict = outcome.assignment.verdict
    counts = count_trips(city, outcome.assignment)
    rows.push([
      outcome.scenario.name,
      describe(verdict.ending),
      verdict.rounds.with_commas(),
      gap.shown(verdict.gap),
      counts.routed.with_commas(),
      counts.unreachable.with_commas(),
      hours_driven(outcome.assignment).to_fixed(1),
    ])
  }

  table_of(header, rows)
}

table describe(ending: Ending) -> Str {
  :settled          => "settled"
  :out_of_rounds    => "NOT SETTLED: out of rounds"
  :out_of_precision => "NOT SETTLED: out of precision"
}

// Traffic that hasn't settled is always marked so, for whatever reason.
claim every ending: Ending {
  describe(ending).starts_with("NOT SETTLED") == (ending is not :settled)
}

data TripCounts { routed: Int, unreachable: Int }

fn count_trips(city: City, assignment: Assignment) -> TripCounts {
  // Every trip is counted once, as routed or as unreachable.
  claim result.routed + result.unreachable == city.journeys.sum(journey => journey.trips)

  // The unreachable trips are those of the journeys that have no time.
  claim result.unreachable == range_list(0, city.journeys.size).sum(at => {
    if assignment.journey_minutes.get(at) is some(none) {
      city.journeys.get(at)?.trips else 0
    } else {
      0
    }
  })

  var counts = TripCounts { routed: 0, unreachable: 0 }
  for at, journey in city.journeys {
    if assignment.journey_minutes[at] is none {
      counts.unreachable += journey.trips
    } else {
      counts.routed += journey.trips
    }
  }

  counts
}

// Fixed vehicles aren't counted.
fn hours_driven(assignment: Assignment) -> F64 {
  var minutes = 0.0
  for at, volume in assignment.volumes {
    if assignment.link_minutes[at] is some(each_vehicle) {
      minutes += vehicles(volume) * each_vehicle
    }
  }

  minutes / 60.0
}

// A trip that only one side can make is left out of both, or losing a long one would look like a
// gain.
fn average_journey(before: Side, after: Side) -> Text {
  var trips = 0, total_before = 0.0, total_after = 0.0
  for at, journey in after.city.journeys {
    (was, now) = minutes_in_both(before, after, at) else continue
    trips += journey.trips
    total_before += F64(journey.trips) * was
    total_after += F64(journey.trips) * now
  }

  if trips == 0 {
    is_any_routed = count_trips(after.city, after.assignment).routed > 0
    return if is_any_routed {
      "\nNo trip can be made in both.\n"
    } else {
      "\nNo trip can be made.\n"
    }
  }

  (was, now) = ((total_before / F64(trips)).to_fixed(1), (total_after / F64(trips)).to_fixed(1))
  "\nThe average trip that can still be made goes from {was} to {now} minutes.\n"
}

// Each side stops somewhere else within its gap, and no rule can tell that from a real change.
fn noise_warning(before: Side, after: Side) -> Text {
  is_exact = before.shown_gap() == "0" and after.shown_gap() == "0"
  if is_exact { "" } else { "Small changes may be noise, which shrinks with the gap.\n" }
}

fn busiest_roads(side: Side, rows: Int) -> Text {
  roads_by_load("Busiest roads", side, rows, at => side.all_vehicles(at) > 0.0)
}

fn planned_roads(before: Side, after: Side, rows: Int) -> Text {
  roads_by_load("Changed and new roads", after, rows, at => {
    after.scenario.changed.has(at) or not before.has_link(at)
  })
}

fn roads_by_load(title: Str, side: Side, rows: Int, is_listed: fn(Int) -> Bool) -> Text {
  side.list_links(
    title,
    ["vehicles", "of capacity", "minutes"],
    rows,
    score: at => if is_listed(at) { side.load(at) } else { none },
    cells: at => [
      side.vehicle_count(at).with_commas(),
      "{(100.0 * side.load(at)).to_fixed(0)}%",
      (side.assignment.link_minutes[at] else panic("a listed road is open")).to_fixed(1),
    ],
  )
}

// A closed direction's fixed vehicles aren't diverted, which can make a scenario look like a gain.
fn fixed_left_out(side: Side, rows: Int) -> Text {
  side.list_links(
    "Fixed vehicles left out",
    ["vehicles"],
    rows,
    score: at => {
      left_out = side.city.links[at].fixed - side.fixed_vehicles(at)
      if left_out > 0 { F64(left_out) } else { none }
    },
    cells: at => [side.city.links[at].fixed.with_commas()],
  )
}

fn changed_roads(before: Side, after: Side, rows: Int) -> Text {
  after.list_links(
    "Roads that change most, in vehicles",
    ["before", "after", "change"],
    rows,
    score: at => {
      change = after.vehicle_count(at) - before.vehicle_count(at)
      if change != 0 { F64(change.abs()) } else { none }
    },
    cells: at => {
      (was, now) = (before.vehicle_count(at), after.vehicle_count(at))
      [
        if before.has_link(at) { was.with_commas() } else { "new" },
        if after.assignment.link_minutes[at] is none { "closed" } else { now.with_commas() },
        "{plus_sign(now > was)}{(now - was).with_commas()}",
      ]
    },
  )
}

fn changed_journeys(before: Side, after: Side, rows: Int) -> Text {
  after.list_journeys(
    "Journeys that change most, in minutes",
    ["before", "after", "change"],
    rows,
    score: at => {
      (was, now) = try minutes_in_both(before, after, at)
      if (now - was).abs() >= least_minutes_shown { (now - was).abs() } else { none }
    },
    cells: at => {
      (was, now) = minutes_in_both(before, after, at) else panic("a ranked journey has both times")
      [was.to_fixed(1), now.to_fixed(1), "{plus_sign(now > was)}{(now - was).to_fixed(1)}"]
    },
  )
}

fn new_journeys(before: Side, after: Side, rows: Int) -> Text {
  after.list_journeys(
    "Journeys that become possible",
    ["minutes"],
    rows,
    score: at => {
      is_gained = before.journey_minutes(at) is none and after.journey_minutes(at) is not none
      if is_gained { F64(after.trips(at)) } else { none }
    },
    cells: at => [(after.journey_minutes(at) else panic("a ranked journey is routed")).to_fixed(1)],
  )
}

fn unreachable_journeys(side: Side, rows: Int) -> Text {
  side.list_journeys(
    "Unreachable journeys",
    [],
    rows,
    score: at => if side.journey_minutes(at) is none { F64(side.trips(at)) } else { none },
    cells: _ => [],
  )
}

// A fall already has its minus sign.
fn plus_sign(is_rise: Bool) -> Str {
  if is_rise { "+" } else { "" }
}

fn Side.shown_gap(self) -> Text { gap.shown(@assignment.verdict.gap) }

// In these five, `at` is a position in `City.links`. A plan's new links follow the roads file's.
fn Side.has_link(self, at: Int) -> Bool { at < @city.links.size }
fn Side.fixed_vehicles(self, at: Int) -> Int { @assignment.fixed_vehicles(@city, at) }
fn Side.all_vehicles(self, at: Int) -> F64 { @assignment.all_vehicles(@city, at) }
fn Side.load(self, at: Int) -> F64 { @all_vehicles(at) / @city.links[at].capacity }

// Rounds to whole vehicles. A link that only the other side has carries none.
fn Side.vehicle_count(self, at: Int) -> Int {
  if not @has_link(at) { return 0 }
  (@assignment.volumes[at] + whole / 2) / whole + @fixed_vehicles(at)
}

// In these three, `at` is a position in `City.journeys`.
fn Side.trips(self, at: Int) -> Int { @city.journeys[at].trips }
fn Side.journey_minutes(self, at: Int) -> Minutes? { @assignment.journey_minutes[at] }

fn minutes_in_both(before: Side, after: Side, at: Int) -> (F64, F64)? {
  (try before.journey_minutes(at), try after.journey_minutes(at))
}

// Lists the links that have a score, highest first. `cells` fills `columns`, which follow the
// link's road and ends.
fn Side.list_links(
  self,
  title: Str,
  columns: [Str],
  rows: Int,
  score: fn(Int) -> F64?,
  cells: fn(Int) -> List<Text>,
) -> Text {
  header = Header { words: ["road", "from", "to"], numbers: columns }
  section(title, header, rank(@city.links.size, rows, score), at => {
    link = @city.links[at]
    [@city.roads[link.road], @city.places[link.from], @city.places[link.to]] + cells(at)
  })
}

// As `list_links`, where `columns` follow the journey's ends and trips.
fn Side.list_journeys(
  self,
  title: Str,
  columns: [Str],
  rows: Int,
  score: fn(Int) -> F64?,
  cells: fn(Int) -> List<Text>,
) -> Text {
  numbers: List<Str> = ["trips"] + copy columns
  header = Header { words: ["from", "to"], numbers }
  section(title, header, rank(@city.journeys.size, rows, score), at => {
    journey = @city.journeys[at]
    [@city.places[journey.from], @city.places[journey.to], @trips(at).with_commas()] + cells(at)
  })
}

data Ranking { top: List<Int>, left_out: Int }

// Picks the `rows` highest scores among the positions up to `count`. The earlier one wins a tie.
fn rank(count: Int, rows: Int, score: fn(Int) -> F64?) -> Ranking {
  var best = Heap<(F64, Int)>(), scored = 0
  for at in 0..count {
    entry = (score(at) else continue, -at)
    scored += 1
    if best.size < rows {
      best.push(entry, (a, b) => a < b)
    } else if best.peek() is some(lowest) and lowest < entry {
      best.replace_first(entry, (a, b) => a < b)
    }
  }

  top = best.into_list().sorted_by(((points, at)) => (-points, -at)).map(entry => -entry.1)
  Ranking { top, left_out: scored - top.size }
}

// A section with no rows is left out.
fn section(title: Str, header: Header, ranking: Ranking, cells: fn(Int) -> List<Text>) -> Text {
  if ranking.top.is_empty() { return "" }
  var text = "\n{title}\n{table_of(header, ranking.top.map(cells))}"
  if ranking.left_out > 0 { text.add("and {ranking.left_out.with_commas()} more\n") }
  text
}

fn table_of(header: Header, take rows: List<List<Text>>) -> Text {
  (words, count) = (header.words.size, header.words.size + header.numbers.size)
  names = List<Text>.filled_by(count, at => header.words.get(at) else header.numbers[at - words])
  alignments = List<unicode.Align>.filled_by(count, at => if at < words { :left } else { :right })
  unicode.format_table([names] + rows, alignments)
}
