// Reads the usual kind of trips file on all cores: one with nothing but known places and digits
// between its commas. For any other it returns none, and src/input.stet reads it or says what's
// wrong.
import parallel
import ./city { Journey, Place, Trips, max_trips }

const piece_bytes = 1 << 16

// Where each cell is in a row.
data Columns { from: Int, to: Int, trips: Int }

// Returns the rows that have trips, in the file's order.
pub fn read(text: Str, places: Map<Text, Place>) -> List<Journey>? {
  // Such a name would match a cell that CSV reads differently.
  if places.any((name, _) => name.has('"') or name.has('\r')) { return none }

  (header, rest) = text.trim_prefix("\u{feff}").cut('\n')
  names = header.trim_suffix("\r").split(',').map(name => name.lower_ascii())
  if names.size != 3 { return none }
  columns = Columns {
    from: try names.find("from"),
    to: try names.find("to"),
    trips: try names.find("trips"),
  }

  pieces = parallel.map(cut_into_pieces(try rest), piece => read_piece(piece, columns, places))
  var journeys = List<Journey>()
  journeys.reserve_exact(pieces.sum(piece => piece?.size else 0))
  for piece in take pieces { journeys.append(try piece) }
  if journeys.sum(journey => journey.trips) <= max_trips { journeys } else { none }
}

// Each piece has whole lines.
fn cut_into_pieces(text: Str) -> List<Str> {
  var pieces = List<Str>(), start = 0
  while start < text.size {
    least = min(start + piece_bytes, text.size)
    end = min(least + text.bytes[least..].find_or_end('\n') + 1, text.size)
    pieces.push(text[start..end])
    start = end
  }

  pieces
}

fn read_piece(piece: Str, columns: Columns, places: Map<Text, Place>) -> List<Journey>? {
  var journeys = List<Journey>(), origin_name = "", from: Place = 0
  var rest = piece
  while not rest.is_empty() {
    // `lines` would drop a byte-order mark from the start of a piece, where it's part of a name.
    (row, after) = rest.cut('\n')
    line = if after is none { row } else { row.trim_suffix("\r") }
    rest = after else ""

    (first, some(others)) = line.cut(',') else return none
    (second, some(third)) = others.cut(',') else return none
    if third.has(',') { return none }

    cells = [first, second, third]
    if journeys.is_empty() or cells[columns.from] != origin_name {
      from = try places.get(cells[columns.from])
      origin_name = cells[columns.from]
    }

    to = try places.get(cells[columns.to])
    trips = try Trips.of(try cells[columns.trips].parse_digits(10))
    if trips > 0 { journeys.push(Journey { from, to, trips }) }
  }

  journeys
}
