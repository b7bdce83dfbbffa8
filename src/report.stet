// The report that the planner reads in the terminal.
import unicode
import ./assignment { Assignment, Ending }
import ./city { City }
import ./mix { vehicles }
import ./scenario { Outcome }

pub data TripCounts { routed: Int, unreachable: Int }

pub fn count_trips(city: City, assignment: Assignment) -> TripCounts {
  var counts = TripCounts { routed: 0, unreachable: 0 }
  for at, journey in city.journeys {
    if assignment.journey_minutes[at] is none {
      counts.unreachable += journey.trips
    } else {
      counts.routed += journey.trips
    }
  }

  counts
}

// Has a line for each scenario.
pub fn summary(city: City, outcomes: [Outcome]) -> Text {
  var rows: List<List<Text>> = [
    ["scenario", "traffic", "rounds", "gap", "routed", "unreachable", "hours driven"],
  ]

  for outcome in outcomes {
    verdict = outcome.assignment.verdict
    counts = count_trips(city, outcome.assignment)
    rows.push([
      outcome.scenario.name,
      describe(verdict.ending),
      verdict.rounds.with_commas(),
      small_number(verdict.gap),
      counts.routed.with_commas(),
      counts.unreachable.with_commas(),
      hours_driven(outcome.assignment).to_fixed(1),
    ])
  }

  table_of(rows, text_columns: 2)
}

table describe(ending: Ending) -> Str {
  :settled       => "settled"
  :out_of_rounds => "NOT SETTLED: out of rounds"
  :stuck         => "NOT SETTLED: out of precision"
}

fn hours_driven(assignment: Assignment) -> F64 {
  var minutes = 0.0
  for link, volume in assignment.volumes {
    if assignment.link_minutes[link] is some(each_vehicle) {
      minutes += vehicles(volume) * each_vehicle
    }
  }

  minutes / 60.0
}

// Shows three significant digits of a number from 0 to 1, with no exponent.
fn small_number(number: F64) -> Text {
  if number == 0.0 { return "0" }
  number.to_fixed((2.0 - number.log10().floor()).to_int_clamped(2, 100))
}

// The first columns hold words and line up on the left. The rest hold numbers.
fn table_of(rows: [List<Text>], text_columns: Int) -> Text {
  alignments = List<unicode.Align>.filled_by(rows[0].size, column => {
    if column < text_columns { :left } else { :right }
  })

  unicode.format_table(rows, alignments)
}

expect small_number(0.000012345) == "0.0000123" and small_number(1.0) == "1.00"
