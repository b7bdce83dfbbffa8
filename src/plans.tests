import random
import ./assignment { Goal }
import ./city { Link }
import ./plain/plans as plain
import ./samples { Terrain, is_close, random_city, slow_search, with_fixed }
import ./towns { Town }

const header = "plan,action,road,from,to,minutes,capacity,one_way\n"

// The Bridge has links 0 and 1, the Ring 2 and 3, the Lane 4, and the Loop 5 and 6. The places are
// West, East, Mill and Island, which only the trips name.
fn town() -> City {
  Town {
    columns: [:one_way],
    roads: [
      "Bridge,West,East,4,1000,", "Ring,West,East,12,2000,", "Lane,East,Mill,3,500,yes",
      "Loop,Mill,Mill,1,100,",
    ],
    trips: ["West,East,1000", "Island,West,50"],
  }.city()
}

fn plan_of(rows: Str) -> Scenario {
  [plan] = read(town(), header + rows) else panic("the rows are of one plan")
  plan
}

fn file_problem(text: Str) -> Text {
  _ = read(town(), text) catch e { return e.message }
  "accepted"
}

fn problem(rows: Str) -> Text { file_problem(header + rows) }

test "a row closes a whole road, or the direction that it gives" {
  expect plan_of("p,close,Ring,,,,,") == Scenario { name: "p", closed: [2, 3] }
  expect plan_of("p,close,Ring,West,East,,,").closed == [2]
  expect plan_of("p,close,Ring,East,West,,,").closed == [3]
  expect plan_of("p,close,Lane,{each(",", "East,Mill")},,,").closed == [4]
  expect plan_of("p,close,Loop,Mill,Mill,,,").closed == [5, 6]
}

test "a plan's rows needn't be adjacent, and plans come in order of first appearance" {
  expect read(town(), "plan,action,road\nz,close,Lane\na,close,Lane\nz,close,Bridge\n")
    == [Scenario { name: "z", closed: [4, 0, 1] }, Scenario { name: "a", closed: [4] }]
  expect read(town(), header) == []
}

test "the file is read like the others, and only three columns are required" {
  expected = [Scenario { name: "p", closed: [1, 4] }]
  expect read(
    town(),
    "\u{feff}To, Road,ACTION,plan,From\r\n\"West\n\", Bridge , close ,\"p\n\",East\r\n"
      + "\"\n\",\"Lane\n\",close, p, \r\n",
  ) == expected
  expect file_problem("plan,road\n") == "the header has no column called action"
  expect file_problem("plan,action,road,lanes\n") == "the header has an unknown column, \"lanes\""
  expect file_problem("plan,action,road,fixed\n") == "the header has an unknown column, \"fixed\""
  expect problem(",close,Ring,,,,,").starts_with("line 2: plan: ")
  expect problem("p,close,,,,,,").starts_with("line 2: road: ")
  expect problem("p,{each("shut", "")},Ring,,,,,").starts_with("line 2: action: ")
}

test "a road or a direction that the roads file lacks is refused" {
  (action, values) = each(("close", ",,"), ("change", "1,,"))
  expect problem("p,{action},ring,,,{values}") == "line 2: the roads file has no road called ring"
  expect problem("p,{action},Ring,{each("West,", ",East")},{values}")
    == "line 2: give both from and to, or neither"
  (from, to) = each(("Mill", "East"), ("East", "West"), ("East", "East"), ("Nowhere", "Mill"))
  expect problem("p,{action},Lane,{from},{to},{values}")
    == "line 2: Lane doesn't run from {from} to {to}"
}

test "a cell that the action doesn't use is refused" {
  (cells, column) = each(("0,,", "minutes"), (",9,", "capacity"), (",,no", "one_way"))
  expect problem("p,close,Ring,,,{cells}") == "line 2: {column}: must be blank to close a road"
  expect problem("p,change,Ring,,,1,9,{each("yes", "no")}")
    == "line 2: one_way: must be blank to change a road"
}

fn any_touch(ends: Str) -> Text {
  each("p,close,Ring,{ends},,,", "p,change,Ring,{ends},1,,", "p,change,Ring,{ends},,9,")
}

test "a plan touches each direction once, whatever other plans do" {
  (first, second) = (each(",", "East,West"), each(",", "East,West"))
  rows = "{any_touch(first)}\nq,close,Ring,,,,,\n{any_touch(second)}"
  ends = if first == "," and second == "," { "West to East" } else { "East to West" }
  expect problem(rows) == "line 4: this plan has already touched Ring from {ends}"
  expect plan_of("p,close,Ring,East,West,,,\np,close,Ring,West,East,,,").closed == [3, 2]
}

test "the first bad row is refused, by the line that it starts on" {
  expect problem("\"p\nq\",close,Ring,,,,,\n\nz,close,Ford,,,,,\nz,shut,Ring,,,,,")
    == "line 5: the roads file has no road called Ford"
}

fn minutes_and_capacities(rows: Str) -> List<(F64, F64)> {
  plan_of(rows).applied_to(town()).links[..3].map(link => (link.free_minutes, link.capacity))
}

test "a change sets the values that it gives, in the directions that it names" {
  ring = (12.0, 2000.0)
  expect minutes_and_capacities("p,change,Bridge,,,5,700,") == [(5.0, 700.0), (5.0, 700.0), ring]
  expect minutes_and_capacities("p,change,Bridge,East,West,0,,")
    == [(4.0, 1000.0), (0.0, 1000.0), ring]
  expect minutes_and_capacities("p,change,Bridge,West,East,,1,\np,close,Bridge,East,West,,,")
    == [(4.0, 1.0), (4.0, 1000.0), ring]
  expect minutes_and_capacities("p,change,Bridge,,,-0,,")[0].0.bits() == 0
}

test "a change has to set something, within the roads file's ranges" {
  expect problem("p,change,Ring,{each(",", "West,East")},,,")
    == "line 2: a change needs minutes, capacity or both"
  expect problem("p,change,Ring,,,{each("-1", "1000001", "NaN", "x")},9,")
    .starts_with("line 2: minutes: ")
  expect problem("p,change,Ring,,,1,{each("0.5", "inf", "NaN", "x")},")
    .starts_with("line 2: capacity: ")
}

test "a new road can reach new places, and those that only trips name" {
  plan = plan_of("p,add,Ferry,Island,Pier,20,300,\np,add,\"Ramp\n\",\"Pier\n\",East,-0,9,yes")
  expect plan.new_roads == ["Ferry", "Ramp"] and plan.new_places == ["Pier"]
  expect plan.new_links == [
    Link { road: 4, from: 3, to: 4, free_minutes: 20.0, capacity: 300.0 },
    Link { road: 4, from: 4, to: 3, free_minutes: 20.0, capacity: 300.0 },
    Link { road: 5, from: 4, to: 1, free_minutes: 0.0, capacity: 9.0 },
  ]
  expect plan.new_links[2].free_minutes.bits() == 0
}

test "an incomplete new road is refused" {
  cells = each(",b,1,9", "a,,1,9", "a,b,,9", "a,b,1,", ",,1,9", "\"\n\",b,1,9")
  expect problem("p,add,Ford,{cells},") == "line 2: a new road needs from, to, minutes and capacity"
  expect problem("p,add,Ford,a,b,1,9,maybe").starts_with("line 2: one_way: ")
}

test "a new road needs a name that the roads file and its own plan don't have" {
  expect problem("p,close,Lane,,,,,\np,add,Lane,a,b,1,9,")
    == "line 3: there's already a road called Lane"
  expect problem("p,add,Ford,a,b,1,9,\nq,add,Ford,c,d,2,9,\np,add,Ford,b,a,1,9,")
    == "line 4: there's already a road called Ford"
}

test "no plan can close or change a new road" {
  row = "{each("p", "q")},{each("close,Ford,,,,,", "change,Ford,,,2,,")}"
  expect problem("p,add,Ford,a,b,1,9,\n{row}") == "line 3: the roads file has no road called Ford"
}

test "a file is refused at just the row that the plain version refuses" (seed: u32) {
  city = random_city(seed, :varied)
  var rng = random.new(seed), rows = List<plain.Row>()
  for _ in 0..25 {
    row = plain.random_row(city, edit rng)
    rows.push(row)
    if plain.edited(city, rows, row.plan) is none {
      _ = read(city, plain.file_of(rows)) catch e {
        expect e.message.starts_with("line {rows.size + 1}: ")
        rows.pop()
        continue
      }

      panic("the row should have been refused")
    }

    _ = read(city, plain.file_of(rows))
  }
}

test "a plan is worked out on the roads that editing them by hand gives" (
  seed: u32,
  terrain: Terrain,
) {
  bare = random_city(seed, terrain)
  city = each(bare, with_fixed(bare, seed, terrain))
  var rng = random.new(seed)
  rows = plain.random_rows(city, edit rng, 20)
  found = read(city, plain.file_of(rows))
  expect found.map(plan => plan.name) == Set.of(rows.map(row => row.plan)).keys()
  for plan in found {
    by_hand = plain.edited(city, rows, plan.name) else panic("the rows are valid")
    planned = plan.applied_to(city)
    directions = plain.directions_of(planned)
    result = plan.work_out(city, Goal { tolerance: 1e-4, max_rounds: 4 }, 2).assignment
    expect directions.size == by_hand.size and planned.journeys == city.journeys
    for at, direction in by_hand {
      expect direction == plain.Direction {
        ..directions[at],
        is_open: result.link_minutes[at] is not none,
        is_new: at >= city.links.size,
        is_touched: plan.closed.has(at) or plan.changed.has(at),
      }

      cars = F64(result.volumes[at]) / 4_294_967_296.0
      load = (cars + F64(direction.fixed)) / direction.capacity
      curve = direction.minutes * (1.0 + 0.15 * load.powi(4))
      expect if result.link_minutes[at] is some(minutes) {
        is_close(minutes, curve)
      } else {
        cars == 0.0
      }
    }

    // No place has two numbers, so a new road joins the others wherever it shares a name.
    ends = by_hand.flat_map(direction => [direction.from, direction.to])
    expect planned.places.value == Set.of(city.places.value + ends).keys()

    link_minutes = result.link_minutes.map(minutes => F64(minutes else 0.0))
    for at, journey in city.journeys {
      expect result.journey_minutes[at]
        == slow_search(planned, plan.closed, link_minutes, journey.from)[journey.to]
    }
  }
}

test "a plan's margin counts its own places and directions, and no other plan's" {
  rows = "a,add,Ferry,Island,Pier,20,300,\nb,close,Ring,,,,,\nc,add,Ramp,Cape,Bay,2,9,yes\n"
  margins = read(town(), header + rows).map(plan => {
    plan.work_out(town(), Goal { tolerance: 1e-4, max_rounds: 9 }, 1).assignment.verdict.margin
  })

  expect margins == [(5, 9), (4, 7), (6, 8)].map(
    ((places, links)) => F64.epsilon() * F64(places + 4 * links + 64)
  )
}
