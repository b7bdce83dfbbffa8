// The plain version of src/plans.stet: a planner who edits a list of directions by hand, and knows
// roads and places only by their names.
import random
import ../city { City }

pub data Direction {
  road: Text,
  from: Text,
  to: Text,
  minutes: F64,
  capacity: F64,
  fixed: Int,
  is_open: Bool = true,
  is_new: Bool = false,
  is_touched: Bool = false,
}

// A row of the plans file.
pub data Row {
  plan: Text,
  action: Text,
  road: Text,
  from: Text?,
  to: Text?,
  minutes: F64?,
  capacity: F64?,
  one_way: Text?,
}

pub fn directions_of(city: City) -> List<Direction> {
  city.links.map(link => Direction {
    road: city.roads[link.road],
    from: city.places[link.from],
    to: city.places[link.to],
    minutes: link.free_minutes,
    capacity: link.capacity,
    fixed: link.fixed,
  })
}

// Returns none if one of the plan's rows has to be refused.
pub fn edited(city: City, rows: [Row], plan: Str) -> List<Direction>? {
  var directions = directions_of(city)
  for row in rows {
    if row.plan != plan { continue }
    directions = try if row.action == "add" {
      added(directions, row)
    } else {
      touched(directions, row)
    }
  }

  directions
}

fn added(take directions: List<Direction>, row: Row) -> List<Direction>? {
  if directions.any(known => known.road == row.road) { return none }
  (from, to, minutes, capacity) = (try row.from, try row.to, try row.minutes, try row.capacity)
  there = Direction { road: row.road, from, to, minutes, capacity, fixed: 0, is_new: true }
  directions.push(there)
  if row.one_way != "yes" { directions.push(Direction { ..there, from: to, to: from }) }
  directions
}

fn touched(take directions: List<Direction>, row: Row) -> List<Direction>? {
  has_values = row.minutes is not none or row.capacity is not none
  if row.one_way is not none or has_values != (row.action == "change") { return none }
  var count = 0
  for edit direction in directions {
    is_named = (row.from is none and row.to is none)
      or (row.from == direction.from and row.to == direction.to)
    if direction.road != row.road or not is_named { continue }
    if direction.is_new or direction.is_touched { return none }
    direction.is_touched = true
    direction.is_open = row.action != "close"
    if row.minutes is some(minutes) { direction.minutes = minutes }
    if row.capacity is some(capacity) { direction.capacity = capacity }
    count += 1
  }

  if count > 0 { directions } else { none }
}

// Returns a row of one of three plans. It's often one that has to be refused.
pub fn random_row(city: City, edit rng: random.Rng) -> Row {
  var row = Row {
    plan: "plan {rng.below(3)}",
    action: "add",
    road: "new {rng.below(4)}",
    from: "p{rng.below(15)}",
    to: "p{rng.below(15)}",
    minutes: 8.0 * rng.float(),
    capacity: 20.0 + 300.0 * rng.float(),
    one_way: [none, some(Text("yes")), some(Text("no"))][rng.below(3)],
  }

  if rng.below(3) > 0 and rng.choice(directions_of(city)) is some(known) {
    row = Row {
      ..row,
      action: "change",
      road: known.road,
      from: known.from,
      to: known.to,
      one_way: none,
    }

    if rng.below(2) == 0 { (row.from, row.to) = (none, none) }
    match rng.below(5) {
      0 => row.minutes = none
      1 => row.capacity = none
      2 | 3 => row = Row { ..row, action: "close", minutes: none, capacity: none }
      else => {}
    }
  }

  match rng.below(24) {
    0 => (row.from, row.to) = (row.to, row.from)
    1 => row.from = none
    2 => row.to = none
    3 => row.minutes = if row.minutes is none { 1.0 } else { none }
    4 => row.capacity = if row.capacity is none { 1.0 } else { none }
    5 => row.one_way = "no"
    6 => row.road = "r0"
    7 => row.road = "new 0"
    else => {}
  }

  row
}

// Returns up to `count` rows, none of which has to be refused.
pub fn random_rows(city: City, edit rng: random.Rng, count: Int) -> List<Row> {
  var rows = List<Row>()
  for _ in 0..count {
    row = random_row(city, edit rng)
    if edited(city, rows + [row], row.plan) is not none { rows.push(row) }
  }

  rows
}

pub fn file_of(rows: [Row]) -> Text {
  var text = "plan,action,road,from,to,minutes,capacity,one_way\n"
  for row in rows {
    text.add("{row.plan},{row.action},{row.road},{row.from else ""},{row.to else ""},")
    text.add("{cell(row.minutes)},{cell(row.capacity)},{row.one_way else ""}\n")
  }

  text
}

fn cell(number: F64?) -> Text {
  if number is some(known) { "{known}" } else { "" }
}
