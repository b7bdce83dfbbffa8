// The report that the planner reads in the terminal.
import printf
import unicode
import ./assignment { Assignment, Ending }
import ./city { City, Journey, Link }
import ./gap
import ./mix { vehicles, whole }
import ./scenario { Outcome }

// A smaller change in a journey's time would be printed as 0.0.
const least_minutes_shown = 0.05

data TripCounts { routed: Int, unreachable: Int }

fn count_trips(city: City, assignment: Assignment) -> TripCounts {
  // Every trip is counted once, as routed or as unreachable.
  claim result.routed + result.unreachable == city.journeys.sum(journey => journey.trips)

  // The unreachable trips are those of the journeys that have no time.
  claim result.unreachable == range_list(0, city.journeys.size).sum(at => {
    if assignment.journey_minutes.get(at) is some(none) {
      city.journeys.get(at)?.trips else 0
    } else {
      0
    }
  })

  var counts = TripCounts { routed: 0, unreachable: 0 }
  for at, journey in city.journeys {
    if assignment.journey_minutes[at] is none {
      counts.unreachable += journey.trips
    } else {
      counts.routed += journey.trips
    }
  }

  counts
}

// The first outcome is the one that the others are compared with. No list shows more than `rows`.
pub fn write(city: City, outcomes: [Outcome], rows: Int) -> Text {
  require not outcomes.is_empty(), rows >= 1

  var text = summary(city, outcomes)
  base = outcomes[0].assignment
  for at, outcome in outcomes {
    text.add("\n== {printf.replace_control_chars(outcome.scenario.name)} ==\n")
    if at == 0 {
      text.add(busiest_roads(city, base, rows))
    } else {
      planned = outcome.scenario.applied_to(city)
      text.add(average_journey(city, base, outcome.assignment))
      text.add(noise_warning(base, outcome.assignment))
      text.add(fixed_left_out(city, outcome.assignment, rows))
      text.add(planned_roads(planned, base, outcome, rows))
      text.add(changed_roads(planned, base, outcome.assignment, rows))
      text.add(changed_journeys(city, base, outcome.assignment, rows))
      text.add(new_journeys(city, base, outcome.assignment, rows))
    }

    text.add(unreachable_journeys(city, outcome.assignment, rows))
  }

  text
}

// Has a line for each scenario.
fn summary(city: City, outcomes: [Outcome]) -> Text {
  var rows: List<List<Text>> = [
    ["scenario", "traffic", "rounds", "gap", "routed", "unreachable", "hours driven"],
  ]

  for outcome in outcomes {
    verdict = outcome.assignment.verdict
    counts = count_trips(city, outcome.assignment)
    rows.push([
      outcome.scenario.name,
      describe(verdict.ending),
      verdict.rounds.with_commas(),
      gap.shown(verdict.gap),
      counts.routed.with_commas(),
      counts.unreachable.with_commas(),
      hours_driven(outcome.assignment).to_fixed(1),
    ])
  }

  table_of(rows, text_columns: 2)
}

table describe(ending: Ending) -> Str {
  :settled       => "settled"
  :out_of_rounds => "NOT SETTLED: out of rounds"
  :stuck         => "NOT SETTLED: out of precision"
}

// Traffic that hasn't settled is always marked so, for whatever reason.
claim every ending: Ending {
  describe(ending).starts_with("NOT SETTLED") == (ending is not :settled)
}

// Fixed vehicles aren't counted.
fn hours_driven(assignment: Assignment) -> F64 {
  var minutes = 0.0
  for link, volume in assignment.volumes {
    if assignment.link_minutes[link] is some(each_vehicle) {
      minutes += vehicles(volume) * each_vehicle
    }
  }

  minutes / 60.0
}

fn busiest_roads(city: City, assignment: Assignment, rows: Int) -> Text {
  roads_by_load("Busiest roads", city, assignment, rows, link => {
    assignment.all_vehicles(city, link) > 0.0
  })
}

// A closed direction's fixed vehicles aren't diverted, which can make a scenario look like a gain.
fn fixed_left_out(city: City, assignment: Assignment, rows: Int) -> Text {
  ranking = rank(city.links.size, rows, link => {
    left_out = city.links[link].fixed - assignment.fixed_vehicles(city, link)
    if left_out > 0 { F64(left_out) } else { none }
  })

  header: List<Text> = ["road", "from", "to", "vehicles"]
  section("Fixed vehicles left out", header, 3, ranking, link => {
    link_cells(city, city.links[link]) + [city.links[link].fixed.with_commas()]
  })
}

fn planned_roads(planned: City, before: Assignment, outcome: Outcome, rows: Int) -> Text {
  roads_by_load("Changed and new roads", planned, outcome.assignment, rows, link => {
    outcome.scenario.changed.has(link) or is_new(before, link)
  })
}

fn roads_by_load(
  title: Str,
  city: City,
  assignment: Assignment,
  rows: Int,
  is_listed: fn(Int) -> Bool,
) -> Text {
  ranking = rank(city.links.size, rows, link => {
    if is_listed(link) { load(city, assignment, link) } else { none }
  })

  header: List<Text> = ["road", "from", "to", "vehicles", "of capacity", "minutes"]
  section(title, header, 3, ranking, link => {
    link_cells(city, city.links[link]) + [
      vehicle_count(city, assignment, link).with_commas(),
      "{(100.0 * load(city, assignment, link)).to_fixed(0)}%",
      (assignment.link_minutes[link] else panic("a listed road is open")).to_fixed(1),
    ]
  })
}

// A trip that only one side can make is left out of both, or losing a long one would look like a
// gain.
fn average_journey(city: City, before: Assignment, after: Assignment) -> Text {
  var trips = 0, total_before = 0.0, total_after = 0.0
  for at, journey in city.journeys {
    (was, now) = minutes_in_both(before, after, at) else continue
    trips += journey.trips
    total_before += F64(journey.trips) * was
    total_after += F64(journey.trips) * now
  }

  if trips == 0 {
    is_any_routed = count_trips(city, after).routed > 0
    return if is_any_routed {
      "\nNo trip can be made in both.\n"
    } else {
      "\nNo trip can be made.\n"
    }
  }

  (was, now) = ((total_before / F64(trips)).to_fixed(1), (total_after / F64(trips)).to_fixed(1))
  "\nThe average trip that can still be made goes from {was} to {now} minutes.\n"
}

// Each side stops somewhere else within its gap, and no rule can tell that from a real change.
fn noise_warning(before: Assignment, after: Assignment) -> Text {
  is_exact = gap.shown(before.verdict.gap) == "0" and gap.shown(after.verdict.gap) == "0"
  if is_exact { "" } else { "Small changes may be noise, which shrinks with the gap.\n" }
}

fn changed_roads(planned: City, before: Assignment, after: Assignment, rows: Int) -> Text {
  ranking = rank(planned.links.size, rows, link => {
    change = vehicle_count(planned, after, link) - count_before(planned, before, link)
    if change != 0 { F64(change.abs()) } else { none }
  })

  header: List<Text> = ["road", "from", "to", "before", "after", "change"]
  section("Roads that change most, in vehicles", header, 3, ranking, link => {
    (was, now) = (count_before(planned, before, link), vehicle_count(planned, after, link))
    link_cells(planned, planned.links[link]) + [
      if is_new(before, link) { "new" } else { was.with_commas() },
      if after.link_minutes[link] is none { "closed" } else { now.with_commas() },
      "{if now > was { "+" } else { "" }}{(now - was).with_commas()}",
    ]
  })
}

fn changed_journeys(city: City, before: Assignment, after: Assignment, rows: Int) -> Text {
  ranking = rank(city.journeys.size, rows, at => {
    (was, now) = try minutes_in_both(before, after, at)
    if (now - was).abs() >= least_minutes_shown { (now - was).abs() } else { none }
  })

  header: List<Text> = ["from", "to", "trips", "before", "after", "change"]
  section("Journeys that change most, in minutes", header, 2, ranking, at => {
    (was, now) = minutes_in_both(before, after, at) else panic("a ranked journey has both times")
    change = "{if now > was { "+" } else { "" }}{(now - was).to_fixed(1)}"
    journey_cells(city, city.journeys[at]) + [was.to_fixed(1), now.to_fixed(1), change]
  })
}

fn new_journeys(city: City, before: Assignment, after: Assignment, rows: Int) -> Text {
  ranking = rank(city.journeys.size, rows, at => {
    is_gained = before.journey_minutes[at] is none and after.journey_minutes[at] is not none
    if is_gained { F64(city.journeys[at].trips) } else { none }
  })

  header: List<Text> = ["from", "to", "trips", "minutes"]
  section("Journeys that become possible", header, 2, ranking, at => {
    minutes = after.journey_minutes[at] else panic("a ranked journey is routed")
    journey_cells(city, city.journeys[at]) + [minutes.to_fixed(1)]
  })
}

fn unreachable_journeys(city: City, assignment: Assignment, rows: Int) -> Text {
  ranking = rank(city.journeys.size, rows, at => {
    if assignment.journey_minutes[at] is none { F64(city.journeys[at].trips) } else { none }
  })

  header: List<Text> = ["from", "to", "trips"]
  section("Unreachable journeys", header, 2, ranking, at => journey_cells(city, city.journeys[at]))
}

fn minutes_in_both(before: Assignment, after: Assignment, journey: Int) -> (F64, F64)? {
  (try before.journey_minutes[journey], try after.journey_minutes[journey])
}

fn load(city: City, assignment: Assignment, link: Int) -> F64 {
  assignment.all_vehicles(city, link) / city.links[link].capacity
}

fn vehicle_count(city: City, assignment: Assignment, link: Int) -> Int {
  (assignment.volumes[link] + whole / 2) / whole + assignment.fixed_vehicles(city, link)
}

// A plan's new links follow those of the roads file.
fn is_new(before: Assignment, link: Int) -> Bool { link >= before.volumes.size }

// A plan keeps each link's fixed vehicles, so its city has those of `before` too.
fn count_before(planned: City, before: Assignment, link: Int) -> Int {
  if is_new(before, link) { 0 } else { vehicle_count(planned, before, link) }
}

fn link_cells(city: City, link: Link) -> List<Text> {
  [city.roads[link.road], city.places[link.from], city.places[link.to]]
}

fn journey_cells(city: City, journey: Journey) -> List<Text> {
  [city.places[journey.from], city.places[journey.to], Int(journey.trips).with_commas()]
}

data Ranking { top: List<Int>, left_out: Int }

// Picks the `rows` highest scores among the positions up to `count`. The earlier one wins a tie.
fn rank(count: Int, rows: Int, score: fn(Int) -> F64?) -> Ranking {
  var best = Heap<(F64, Int)>(), scored = 0
  for at in 0..count {
    entry = (score(at) else continue, -at)
    scored += 1
    if best.size < rows {
      best.push(entry, (a, b) => a < b)
    } else if best.peek() is some(lowest) and lowest < entry {
      best.replace_first(entry, (a, b) => a < b)
    }
  }

  top = best.into_list().sorted_by(((points, at)) => (-points, -at)).map(entry => -entry.1)
  Ranking { top, left_out: scored - top.size }
}

// A section with no rows is left out.
fn section(
  title: Str,
  header: List<Text>,
  text_columns: Int,
  ranking: Ranking,
  cells: fn(Int) -> List<Text>,
) -> Text {
  if ranking.top.is_empty() { return "" }
  var text = "\n{title}\n{table_of([header] + ranking.top.map(cells), text_columns)}"
  if ranking.left_out > 0 { text.add("and {ranking.left_out.with_commas()} more\n") }
  text
}

// The first columns hold words and line up on the left. The rest hold numbers.
fn table_of(rows: [List<Text>], text_columns: Int) -> Text {
  alignments = List<unicode.Align>.filled_by(rows[0].size, column => {
    if column < text_columns { :left } else { :right }
  })

  unicode.format_table(rows, alignments)
}
