import random

const road_header = "road,from,to,minutes,capacity,one_way\n"
const trip_header = "from,to,trips\n"

fn problem(roads_csv: Str, trips_csv: Str) -> Text {
  _ = read_city(roads_csv, trips_csv) catch e { return "{e.source.name}: {e.message}" }
  "accepted"
}

fn road_problem(rows: Str) -> Text { problem(road_header + rows, trip_header) }
fn trip_problem(rows: Str) -> Text { problem(road_header, trip_header + rows) }

test "a road has a link each way, unless it's one-way" {
  city = read_city(road_header + "High St,a,b,2.5,900,\nRamp,b,c,1,400,yes\n", trip_header)
  expect city.places.value == ["a", "b", "c"] and city.roads.value == ["High St", "Ramp"]
  expect city.links.value == [
    Link { road: 0, from: 0, to: 1, free_minutes: 2.5, capacity: 900.0 },
    Link { road: 0, from: 1, to: 0, free_minutes: 2.5, capacity: 900.0 },
    Link { road: 1, from: 1, to: 2, free_minutes: 1.0, capacity: 400.0 },
  ]
}

test "columns can be in any order and case, and one_way can be left out" {
  city = read_city("To, From, Road, Capacity, Minutes\r\nb, a, r, 9, 1\r\n", trip_header)
  expect city == read_city(road_header + "r,a,b,1,9,no\n", trip_header)
}

test "trips are sorted and added up by pair, and may name a place that has no road" {
  city = read_city(road_header + "r,a,b,1,9,\n", trip_header + "b,a,1\na,x,2\na,b,0\nb,a,4\n")
  expect city.places.value == ["a", "b", "x"]
  expect city.journeys.value
    == [Journey { from: 0, to: 2, trips: 2 }, Journey { from: 1, to: 0, trips: 5 }]
}

test "no trip is lost in reading" (rows: List<(Bool, u8, u16)>) {
  text = rows.map(((from, to, trips)) => "{from},{to % 3},{trips}\n").join("")
  city = read_city(road_header, trip_header + text)
  expect city.journeys.sum(journey => Int(journey.trips)) == rows.sum(row => Int(row.2))
}

test "minutes that are out of range are refused" {
  expect road_problem("r,a,b,{each("-1", "1000001", "NaN", "inf", "x", "")},9,\n")
    .starts_with("roads: line 2: minutes: ")
}

test "a capacity is a finite number, and at least 1" {
  expect road_problem("r,a,b,1,{each("0", "0.5", "-3", "NaN", "inf", "1e999")},\n")
    .starts_with("roads: line 2: capacity: ")
}

const fixed_header = "road,from,to,minutes,capacity,one_way,Fixed\n"

test "fixed vehicles are on each direction, and a blank is none" {
  rows = "r,a,b,1,9,,300\ns,a,b,1,9,yes,1000000\nt,a,b,1,9,yes,{each("", " ", "0")}\n"
  expect read_city(fixed_header + rows, trip_header).links.map(link => link.fixed)
    == [300, 300, 1_000_000, 0]
}

test "fixed vehicles are a whole number from 0 to a million" {
  cell = each("-1", "1000001", "99999999999999999999", "2.5", "NaN", "x", "\"1,000\"")
  expect problem(fixed_header + "r,a,b,1,9,,0\ns,a,b,1,9,,{cell}\n", trip_header)
    .starts_with("roads: line 3: fixed: ")
}

test "trips are whole, and a billion at most" {
  expect trip_problem("a,b,-1\n").starts_with("trips: line 2: trips: ")
  expect trip_problem("a,b,1.5\n").starts_with("trips: line 2: trips: ")
  expect trip_problem("a,b,999999999\na,b,1\n") == "accepted"
  expect trip_problem("a,b,999999999\nb,a,2\n")
    == "trips: line 3: the trips add up to more than 1,000,000,000"
}

test "names and headers are checked" {
  expect road_problem("r,a,b,1,9,\nr,b,c,1,9,\n")
    == "roads: line 3: there's already a road called r"
  expect road_problem("r,a,b,1,9,\n\"r\n\",b,c,1,9,\n")
    == "roads: line 3: there's already a road called r"
  expect road_problem("r,,b,1,9,\n").starts_with("roads: line 2: from: ")
  expect road_problem("r,\"\n\",b,1,9,\n").starts_with("roads: line 2: from: ")
  expect road_problem("r,a,b,1,9,maybe\n").starts_with("roads: line 2: one_way: ")
  expect problem(road_header, "") == "trips: the header has no column called from"
  expect problem("road,from,to,minutes,capacity,oneway\n", trip_header)
    == "roads: the header has an unknown column, \"oneway\""
}

test "a damaged file is read or refused, and never panics" (position: u8, new_byte: u8?) {
  var damaged = copy (road_header + "\"High, St\",a,b,2.5,900,\nRamp,b,c,1,4e2,yes\n").bytes
  at = Int(position) % damaged.size
  if new_byte is some(byte) { damaged[at] = byte } else { damaged.truncate(at) }
  _ = problem(damaged.utf8_lossy(), trip_header + "a,c,5\n")
}

fn places_of(names: [Str]) -> Places {
  var places = Places {}
  for name in names { _ = places.number(name) }
  places
}

const usual_names: List<Text> = ["a", "b", "7", "a b", "é"]

const oddities: List<Text> = [
  "\"a\"",
  "a\rb",
  " a",
  "x",
  "",
  "a,b",
  "007",
  "+1",
  "-0",
  "1.0",
  "1000000000",
  "99999999999999999999",
  "7\r",
  "\n",
  "\u{feff}a",
]

fn any_cell(edit rng: random.Rng, column: Str) -> Text {
  if rng.below(12) == 0 { return oddities[rng.below(oddities.size)] }
  if column == "Trips" { "{rng.below(3)}" } else { usual_names[rng.below(usual_names.size)] }
}

test "if the quick reader takes a trips file, it reads it as the full one does" (seed: u32) {
  var rng = random.new(seed), places = places_of(["a", "b", "7", "a b", "é", "a,b"])
  if rng.below(8) == 0 { _ = places.number(oddities[rng.below(2)]) }
  var columns: List<Text> = ["from", "to", "Trips"]
  rng.shuffle(edit columns)
  var text = "{["", "\u{feff}"][rng.below(2)]}{columns.join(",")}"
  for _ in 0..rng.below(5) {
    text.add(["\n", "\r\n"][rng.below(2)])
    text.add(columns.map(column => any_cell(edit rng, column)).join(","))
  }

  text.add(["", "\n", "\r\n", "\r", "\n\n"][rng.below(5)])
  if bare_trips.read(text, places.numbers) is some(journeys) {
    expect journeys == read_trip_rows(text, edit places)
  }
}

test "the quick reader takes a long, ordinary file, and no more than a billion trips" {
  var places = places_of(["north", "south"])
  text = "to,from,trips\r\n" + "north,south,12\r\nsouth,south,3\r\n".repeat(5000)
  expect bare_trips.read(text, places.numbers) == read_trip_rows(text, edit places)
  expect bare_trips.read(text + "north,north,999925001", places.numbers) is none
}

test "a byte-order mark after the header is part of a name" {
  city = read_city(road_header + "r,a,b,1,9,\n", trip_header + "\u{feff}a,b,1\n")
  expect city.places.value == ["a", "b", "\u{feff}a"]
}
