// Reads the plans file. The rows with one plan's name make one scenario, and each row sees only the
// city and the earlier rows of its own plan.
import csv
import ./city { City, Place }
import ./input { Answer, Capacity, FreeMinutes, Name, RoadRow }
import ./scenario { Change, Scenario }

type Action = close | change | add

data PlanRow {
  plan: Name,
  action: Action,
  road: Name,
  from: Text?,
  to: Text?,
  minutes: FreeMinutes?,
  capacity: Capacity?,
  one_way: Answer?,
}

PlanRow is csv.Csv

data InvalidRow { problem: Text }

// Returns the plans in the order that they first appear.
pub fn read(city: City, text: Str) -> List<Scenario> {
  index = Index.new(city)
  var drafts = Map<Text, Draft>()
  _ = input.each_row<PlanRow>(:plans, text, (line, row) => {
    add_row(edit drafts, city, index, row) catch e { fail input.invalid(:plans, line, e.problem) }
  })

  drafts.map((_, draft) => draft.finish())
}

fn add_row(edit drafts: Map<Text, Draft>, city: City, index: Index, row: PlanRow) {
  proved require index.is_of(city)

  // A row leaves every other plan as it was.
  claim every other: Text {
    if other != row.plan.trim() { identical(drafts.get(other), (old drafts).get(other)) }
  }

  name = row.plan.trim()
  edit draft = drafts.get_or_insert_by(name, () => Draft { scenario: Scenario { name } })
  draft.apply(city, index, row)
}

// Finds things in a city by their names. `links` has the positions of each road's directions.
type Index { links: Map<Text, List<Int>>, places: Map<Text, Place> }

fn Index.new(city: City) -> Index {
  claim result.is_of(city)

  var links = Map<Text, List<Int>>()
  for done, link in city.links {
    invariant every name: Text, at: Int {
      (links.get(name) is some(found) and found.has(at)) == (at < done and is_on(city, at, name))
    }

    links.get_or_insert(city.roads[link.road], []).push(done)
  }

  var places = Map<Text, Place>()
  for at, name in city.places { places[name] = Place(at) }
  Index { links, places }
}

spec fn Index.is_of(self, city: City) -> Bool {
  every name: Text, at: Int {
    (@links.get(name) is some(found) and found.has(at)) == is_on(city, at, name)
  }
}

// Whether a link is a direction of the road with this name.
spec fn is_on(city: City, at: Int, road: Str) -> Bool {
  city.links.get(at) is some(link) and city.roads.get(link.road) is some(name) and name == road
}

// A row with neither `from` nor `to` names the whole road, and one with both just that direction.
spec fn names_link(row: PlanRow, city: City, at: Int) -> Bool {
  link = city.links.get(at) else return false
  is_on(city, at, row.road.trim())
    and (if place_name(row.from) is some(from) { city.places.get(link.from) == from })
    and (if place_name(row.to) is some(to) { city.places.get(link.to) == to })
}

// A plan as far as it's been read.
type Draft {
  scenario: Scenario,
  touched: Set<Int> = Set(),  // the links that it closes or changes
  new_roads: Set<Text> = Set(),
  new_places: Map<Text, Place> = Map(),
}
  claim every at: Int {
    if @scenario.closed.has(at) or @scenario.changed.has(at) { @touched.has(at) }
  }

  // A road that a plan adds has no fixed vehicles.
  claim every link in @scenario.new_links { link.fixed == 0 }

fn Draft.finish(self) -> Scenario {
  Scenario { ..@scenario, new_places: @new_places.keys(), new_roads: @new_roads.keys() }
}

fn Draft.apply(edit self, city: City, index: Index, row: PlanRow) {
  proved require index.is_of(city)

  // A row closes or changes just the directions that it names.
  claim if succeeds {
    every at: Int {
      @scenario.closed.has(at)
        == ((old @scenario).closed.has(at) or (row.action is :close and names_link(row, city, at)))
    }
  }

  claim if succeeds {
    every at: Int {
      if row.action is :change and names_link(row, city, at) {
        @scenario.changed.get(at) is some(change)
          and identical(change.free_minutes, row.minutes?.abs())
          and change.capacity == row.capacity
      } else {
        identical(@scenario.changed.get(at), (old @scenario).changed.get(at))
      }
    }
  }

  // No row overrules an earlier one of its plan.
  claim if succeeds and row.action is not :add {
    every at: Int {
      if names_link(row, city, at) {
        not (old @scenario).closed.has(at) and not (old @scenario).changed.has(at)
      }
    }
  }

  if unused_column(row) is some(column) {
    fail InvalidRow { problem: "{column}: must be blank to {row.action.name} a road" }
  }

  match row.action {
    :close => @scenario.closed.append(@touch(city, index, row))
    :change => {
      if row.minutes is none and row.capacity is none {
        fail InvalidRow { problem: "a change needs minutes, capacity or both" }
      }

      // "-0" is in range, and would print with its sign.
      change = Change { free_minutes: row.minutes?.abs(), capacity: row.capacity }
      links = @touch(city, index, row)
      for done, link in links {
        invariant every at: Int {
          identical(
            @scenario.changed.get(at),
            if links[..done].has(at) { change } else { (old @scenario).changed.get(at) },
          )
        }

        @scenario.changed[link] = change
      }
    }
    :add => @add(city, index, road_row(row))
  }
}

fn road_row(row: PlanRow) -> RoadRow {
  (some(from), some(to), some(minutes), some(capacity)) = (
    place_name(row.from),
    place_name(row.to),
    row.minutes,
    row.capacity,
  ) else fail InvalidRow { problem: "a new road needs from, to, minutes and capacity" }

  RoadRow { road: row.road, from, to, minutes, capacity, one_way: row.one_way, fixed: none }
}

fn Draft.add(edit self, city: City, index: Index, row: RoadRow) {
  proved require row.fixed is none

  name = row.road.trim()
  if index.links.has(name) or @new_roads.has(name) {
    fail InvalidRow { problem: "there's already a road called {name}" }
  }

  row.add_links(city.roads.size + @new_roads.size, edit @scenario.new_links, place => {
    if index.places.get(place) is some(known) { return known }
    next = Place(city.places.size + @new_places.size)
    @new_places.get_or_insert(place, next)
  })

  @new_roads.add(name)
}

// Returns a column that the row fills, but that its action doesn't use.
fn unused_column(row: PlanRow) -> Str? {
  match row.action {
    :close if row.minutes is not none => "minutes"
    :close if row.capacity is not none => "capacity"
    :close | :change => if row.one_way is not none { "one_way" } else { none }
    :add => none
  }
}

// Returns the links that the row names, which no later row of this plan may name again.
fn Draft.touch(edit self, city: City, index: Index, row: PlanRow) -> List<Int> {
  proved require index.is_of(city)
  claim if succeeds {
    every at: Int { result.has(at) == names_link(row, city, at) }
  }

  claim if succeeds {
    every at in result { @touched.has(at) and not (old @touched).has(at) }
  }

  links = named_links(city, index, row)
  if links.first_where(at => @touched.has(at)) is some(again) {
    (from, to) = (city.places[city.links[again].from], city.places[city.links[again].to])
    direction = "{row.road.trim()} from {from} to {to}"
    fail InvalidRow { problem: "this plan has already touched {direction}" }
  }

  @touched.extend(links)
  links
}

fn named_links(city: City, index: Index, row: PlanRow) -> List<Int> {
  proved require index.is_of(city)
  claim if succeeds {
    every at: Int { result.has(at) == names_link(row, city, at) }
  }

  road = row.road.trim()
  links = index.links.get(road)
    else fail InvalidRow { problem: "the roads file has no road called {road}" }

  match (place_name(row.from), place_name(row.to)) {
    (none, none) => links
    (some(from), some(to)) => {
      found = links.filter(at => {
        city.places[city.links[at].from] == from and city.places[city.links[at].to] == to
      })

      if found.is_empty() {
        fail InvalidRow { problem: "{road} doesn't run from {from} to {to}" }
      }

      found
    }
    else => fail InvalidRow { problem: "give both from and to, or neither" }
  }
}

// A cell with nothing but line breaks is blank too.
fn place_name(cell: Text?) -> Str? {
  name = try cell?.trim()
  if name.is_empty() { none } else { name }
}
