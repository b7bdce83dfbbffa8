// Reads a city from the planner's two CSV files. Every number's range is checked here.
import csv
import ./bare_trips
import ./city { City, Fixed, Journey, Link, Place, Trips, max_trips }

// An empty road's time. With its bound and the capacity's, a delay stays finite however many trips
// crowd onto a road.
pub type FreeMinutes = F64 where 0.0 <= it <= 1_000_000.0, "must be from 0 to 1000000"

pub type Capacity = F64
  where 1.0 <= it <= F64.max_value(), "must be a finite number, and at least 1"

// The CSV reader leaves line breaks around a name, so it has to be trimmed again.
pub type Name = Text where not it.trim().is_empty(), "can't be blank"
type Count = Int where it >= 0, "can't be negative"
pub type Answer = yes | no

pub data RoadRow {
  road: Name,
  from: Name,
  to: Name,
  minutes: FreeMinutes,
  capacity: Capacity,
  one_way: Answer?,
  fixed: Fixed?,
}

data TripRow { from: Name, to: Name, trips: Count }

RoadRow is csv.Csv
TripRow is csv.Csv

pub table Source | optional_columns: [Str] {
  roads          | ["one_way", "fixed"]
  trips          | []
  plans          | ["from", "to", "minutes", "capacity", "one_way"]
}

pub data InvalidInput { source: Source, message: Text }

// Numbers the places in the order that they first appear.
type Places { numbers: Map<Text, Place> = Map() }

fn Places.number(edit self, cell: Str) -> Place {
  name = cell.trim()
  if @numbers.get(name) is some(known) { return known }
  place = Place(@numbers.size)
  @numbers[name] = place
  place
}

pub fn read_city(roads_csv: Str, trips_csv: Str) -> City {
  var places = Places {}
  (roads, links, columns) = read_roads(roads_csv, edit places)
  journeys = read_journeys(trips_csv, edit places)
  City(places.numbers.keys(), roads, links, journeys, has_fixed_column: columns.has("fixed"))
}

// Returns the roads' names, their links and the file's columns.
fn read_roads(text: Str, edit places: Places) -> (List<Text>, List<Link>, List<Text>) {
  var names = Set<Text>(), links = List<Link>()
  columns = each_row<RoadRow>(:roads, text, (line, row) => {
    name = row.road.trim()
    if names.has(name) {
      fail invalid(:roads, line, "there's already a road called {name}")
    }

    row.add_links(names.size, edit links, place => places.number(place))
    names.add(name)
  })

  (names.keys(), links, columns)
}

// Adds a link for each direction of the road. `number` finds a place by its name.
pub fn RoadRow.add_links(self, road: Int, edit links: List<Link>, number: fn(Str) -> Place) {
  link = Link {
    road,
    from: number(@from.trim()),
    to: number(@to.trim()),
    free_minutes: @minutes.abs(),  // "-0" is in range, and would print with its sign.
    capacity: @capacity,
    fixed: @fixed else 0,
  }

  links.push(link)
  if @one_way != :yes { links.push(Link { ..link, from: link.to, to: link.from }) }
}

fn read_journeys(text: Str, edit places: Places) -> List<Journey> {
  var journeys = bare_trips.read(text, places.numbers) else read_trip_rows(text, edit places)
  count = places.numbers.size
  if not journeys.is_sorted_by(journey => (journey.from, journey.to)) {
    journeys.sort_by_int(journey => Int(journey.from) * count + journey.to)
  }

  merge_repeats(edit journeys)
  journeys
}

// Returns the rows that have trips, in the file's order.
fn read_trip_rows(text: Str, edit places: Places) -> List<Journey> {
  var journeys = List<Journey>(), total = 0
  _ = each_row<TripRow>(:trips, text, (line, row) => {
    if row.trips > max_trips - total {
      fail invalid(:trips, line, "the trips add up to more than {max_trips.with_commas()}")
    }

    total += row.trips
    if row.trips > 0 {
      (from, to) = (places.number(row.from), places.number(row.to))
      journeys.push(Journey { from, to, trips: Trips(row.trips) })
    }
  })

  journeys
}

// Adds up neighbors that have the same origin and destination.
fn merge_repeats(edit journeys: List<Journey>) {
  // Every pair of districts keeps all its trips.
  claim every pair: (Place, Place) {
    trips_between(journeys, pair) == trips_between(old journeys, pair)
  }

  var kept = 0
  for at in 0..journeys.size {
    invariant journeys.size == old journeys.size
      and 0 <= kept <= at
      and every later in at..journeys.size { journeys[later] == (old journeys)[later] }
    invariant every pair: (Place, Place) {
      trips_between(journeys[..kept], pair) == trips_between((old journeys)[..at], pair)
    }

    journey = journeys[at]
    if kept > 0
        and journeys[kept - 1].from == journey.from
        and journeys[kept - 1].to == journey.to {
      journeys[kept - 1].trips += journey.trips
    } else {
      journeys[kept] = journey
      kept += 1
    }
  }

  journeys.truncate(kept)
}

spec fn trips_between(journeys: [Journey], pair: (Place, Place)) -> Int {
  journeys.sum(journey => if (journey.from, journey.to) == pair { journey.trips } else { 0 })
}

// Passes each row to `handle`, with the number of the line that it starts on. Returns the names of
// the file's columns.
pub fn each_row<Row: csv.Csv + Owned>(
  source: Source,
  text: Str,
  handle: fn(Int, Row) fails InvalidInput,
) -> List<Text> {
  options = csv.RecordOptions { allow_missing: source.optional_columns, trim_cells: true }
  {
    var reader = csv.named_reader(text, ',')
    reader.rename_columns(name => name.trim().lower_ascii())
    check_header(source, reader.names, csv.column_names<Row>())
    while reader.next() { handle(reader.line, reader.decode<Row>(options)) }
    copy reader.names
  } catch e {
    match e {
      InvalidInput(problem) => fail problem
      csv.ParseError(problem) => fail InvalidInput { source, message: "{problem}" }
      csv.RecordError(cell) => fail invalid(source, cell.line, "{cell.column}: {cell.message}")
    }
  }
}

// An unknown column is refused, or a misspelled `one_way` would open every road in both directions.
fn check_header(source: Source, found: [Text], expected: [Text]) {
  required = expected.filter(name => not source.optional_columns.has(name))
  if required.first_where(name => not found.has(name)) is some(name) {
    fail InvalidInput { source, message: "the header has no column called {name}" }
  }

  if found.first_where(name => not expected.has(name)) is some(name) {
    fail InvalidInput { source, message: "the header has an unknown column, \"{name}\"" }
  }
}

pub fn invalid(source: Source, line: Int, problem: Str) -> InvalidInput {
  InvalidInput { source, message: "line {line}: {problem}" }
}
