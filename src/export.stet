// The whole results as CSV, with a row for each link or journey in each scenario. Numbers aren't
// rounded. Every row says whether its scenario settled, since the file may travel without the
// report.
import csv
import parallel
import ./city { City }
import ./mix { vehicles }
import ./scenario { Outcome }

const rows_per_piece = 1024
const pieces_per_batch = 16

pub fn write_volumes<E>(city: City, outcomes: [Outcome], add: fn([u8]) fails E) {
  var (roads, places) =
    parallel.both_complete(() => Names.new(city.roads), () => Names.new(city.places))
  add("scenario,settled,road,from,to,status,vehicles,minutes")
  add(if city.has_fixed_column { ",trip_vehicles\n" } else { "\n" })
  for outcome in outcomes {
    (start, assignment) = (start_row(outcome), outcome.assignment)
    roads.replace_from(city.roads.size, outcome.scenario.new_roads)
    places.replace_from(city.places.size, outcome.scenario.new_places)
    planned = outcome.scenario.applied_to(city)
    write_in_pieces(planned.links.size, add, (first, end) => {
      var rows = Rows {}
      for at in first..end {
        (link, minutes) = (planned.links[at], assignment.link_minutes[at])
        rows.start_with(start)
        rows.add_name(roads, link.road)
        rows.add_name(places, link.from)
        rows.add_name(places, link.to)
        rows.add_word(if minutes is none { "closed" } else { "open" })
        rows.add_number(assignment.all_vehicles(planned, at), ',')
        if city.has_fixed_column {
          rows.add_number(minutes, ',')
          rows.add_number(vehicles(assignment.volumes[at]), '\n')
        } else {
          rows.add_number(minutes, '\n')
        }
      }

      take rows.text
    })
  }
}

pub fn write_journeys<E>(city: City, outcomes: [Outcome], add: fn([u8]) fails E) {
  places = Names.new(city.places)
  add("scenario,settled,from,to,status,trips,minutes\n")
  for outcome in outcomes {
    start = start_row(outcome)
    write_in_pieces(city.journeys.size, add, (first, end) => {
      var rows = Rows {}, origin = Rows {}
      for at in first..end {
        (journey, minutes) = (city.journeys[at], outcome.assignment.journey_minutes[at])
        if at == first or journey.from != city.journeys[at - 1].from {
          origin = copy start
          origin.add_name(places, journey.from)
        }

        rows.start_with(origin)
        rows.add_name(places, journey.to)
        rows.add_word(if minutes is none { "unreachable" } else { "routed" })
        rows.add_count(journey.trips)
        rows.add_number(minutes, '\n')
      }

      take rows.text
    })
  }
}

// `write_rows` returns the rows from one position up to another. It runs on all cores.
fn write_in_pieces<E>(count: Int, add: fn([u8]) fails E, write_rows: pure fn(Int, Int) -> Text) {
  for start in 0..count by rows_per_piece * pieces_per_batch {
    pieces = parallel.filled_by(
      min((count - start).ceil_div(rows_per_piece), pieces_per_batch),
      piece => {
        first = start + piece * rows_per_piece
        write_rows(first, min(first + rows_per_piece, count))
      },
    )

    for piece in pieces { add(piece) }
  }
}

// Rows as `csv.Writer.for_people` writes them. It quotes the first cell that a spreadsheet could
// mistake for a formula or a part of one, and all that follow in the row. Asking it about every
// cell is slow, so it's asked once for each name, and about the rare number that has an exponent.
data Rows { text: Text = "", is_quoting: Bool = false }

fn new_writer() -> csv.Writer { csv.Writer.for_people(',', line_ending: :lf) }

fn start_row(outcome: Outcome) -> Rows {
  var writer = new_writer()
  writer.write_cell(outcome.scenario.name)
  writer.write_cell(if outcome.assignment.verdict.ending is :settled { "yes" } else { "no" })
  writer.end_row()
  var text = writer.take_text()
  _ = text.pop()
  Rows { is_quoting: text.ends_with("\""), text: "{text}," }
}

inline fn Rows.start_with(edit self, start: Rows) {
  @text.add(start.text)
  @is_quoting = start.is_quoting
}

inline fn Rows.add_name(edit self, names: Names, at: Int) {
  spelling = 2 * at + Int(@is_quoting)
  @text.add(names.spellings[names.ends[spelling]..names.ends[spelling + 1]])
  @is_quoting = @is_quoting or names.starts_quoting[at]
  @text.push(',')
}

inline fn Rows.add_word(edit self, word: Str) { @add_cell(',', (edit text) => text.add(word)) }

inline fn Rows.add_count(edit self, count: Int) {
  @add_cell(',', (edit text) => text.add_int(count))
}

inline fn Rows.add_number(edit self, number: F64?, ending: Ascii) {
  if number is some(known) and known != 0.0 and not (1e-6 <= known < 1e21) {
    @add_name(Names.new(["{known}"]), 0)
    _ = @text.pop()
    @text.push(ending)
    return
  }

  @add_cell(ending, (edit text) => {
    if number is some(known) { text.add_f64(known) }
  })
}

inline fn Rows.add_cell(edit self, ending: Ascii, add_bare_text: fn(edit Text)) {
  if @is_quoting { @text.push('"') }
  add_bare_text(edit @text)
  if @is_quoting { @text.push('"') }
  @text.push(ending)
}

// How the writer spells some names: each one before its row is quoting, and then once it is.
type Names { spellings: Text = "", ends: List<Int> = [0], starts_quoting: List<Bool> = [] }

fn Names.new(all_names: [Text]) -> Names {
  var names = Names {}
  names.replace_from(0, all_names)
  names
}

// Keeps the first `count` names, and has these follow them.
fn Names.replace_from(edit self, count: Int, new_names: [Text]) {
  @spellings.truncate(@ends[2 * count])
  @ends.truncate(2 * count + 1)
  @starts_quoting.truncate(count)

  var writer = new_writer()
  for name in new_names {
    for is_quoting in [false, true] {
      // The writer doesn't say whether it's quoting, so it's given a trial row with the name in the
      // middle. A first cell of "=" looks like a formula and starts the quoting, while "a" doesn't.
      // The last, "z", needs no quotes itself, so it only gets them if the quoting has started.
      first_cell = if is_quoting { "=" } else { "a" }
      for cell in [first_cell, name, "z"] { writer.write_cell(cell) }
      writer.end_row()
      row = writer.take_text()
      (up_to_name, last_cell) = row.cut_last(',')
      @spellings.add(up_to_name[up_to_name.find_or_end(',') + 1..])
      @ends.push(@spellings.size)
      if not is_quoting { @starts_quoting.push(last_cell != "z\n") }
    }
  }
}
