// The plain version of src/export.stet, which has to write the very same bytes.
import csv
import ../city { City }
import ../mix { vehicles }
import ../scenario { Outcome }

const piece_bytes = 1 << 16

pub fn write_volumes<E>(city: City, outcomes: [Outcome], add: fn([u8]) fails E) {
  columns = ["road", "from", "to", "status", "vehicles", "minutes", "trip_vehicles"]
  count = if city.has_fixed_column { 7 } else { 6 }
  var out = start(columns[..count])
  for outcome in outcomes {
    roads = city.roads.value + outcome.scenario.new_roads
    places = city.places.value + outcome.scenario.new_places
    for at, link in city.links.value + outcome.scenario.new_links {
      minutes = outcome.assignment.link_minutes[at]
      trips = vehicles(outcome.assignment.volumes[at])
      cells: List<Text> = [
        roads[link.road],
        places[link.from],
        places[link.to],
        if minutes is none { "closed" } else { "open" },
        "{if minutes is none { trips } else { trips + F64(link.fixed) }}",
        number_or_blank(minutes),
        "{trips}",
      ]

      write_row(edit out, outcome, cells[..count].map(cell => cell[..]))
      if out.pending_bytes() >= piece_bytes { add(out.take_text()) }
    }
  }

  add(out.take_text())
}

pub fn write_journeys<E>(city: City, outcomes: [Outcome], add: fn([u8]) fails E) {
  var out = start(["from", "to", "status", "trips", "minutes"])
  for outcome in outcomes {
    for at, journey in city.journeys {
      minutes = outcome.assignment.journey_minutes[at]
      write_row(edit out, outcome, [
        city.places[journey.from],
        city.places[journey.to],
        if minutes is none { "unreachable" } else { "routed" },
        "{journey.trips}",
        number_or_blank(minutes),
      ])

      if out.pending_bytes() >= piece_bytes { add(out.take_text()) }
    }
  }

  add(out.take_text())
}

fn start(columns: [Str]) -> csv.Writer {
  var out = csv.Writer.for_people(',', line_ending: :lf)
  out.write_cell("scenario")
  out.write_cell("settled")
  for name in columns { out.write_cell(name) }
  out.end_row()
  out
}

fn write_row(edit out: csv.Writer, outcome: Outcome, cells: [Str]) {
  out.write_cell(outcome.scenario.name)
  out.write_cell(if outcome.assignment.verdict.ending is :settled { "yes" } else { "no" })
  for cell in cells { out.write_cell(cell) }
  out.end_row()
}

fn number_or_blank(number: F64?) -> Text {
  if number is some(known) { "{known}" } else { "" }
}
