import random
import ./assignment { Goal }
import ./plain/plans as plain
import ./plans
import ./samples { Terrain, grid_city, random_city, random_closure, with_fixed }
import ./scenario { Scenario }
import ./towns { Town }

test "a ranking is the start of the sorted scores" (scores: List<u8?>, rows: u8) {
  limit = 1 + Int(rows % 5)
  ranking = rank(scores.size, limit, at => scores[at].map(score => F64(score % 4)))
  scored = List.filled_by(scores.size, at => at).filter(at => scores[at] is not none)
  expect ranking.top == scored.sorted_by(at => -Int((scores[at] else 0) % 4)).first_items(limit)
  expect ranking.top.size + ranking.left_out == scored.size
}

// The bridge takes 11.5 minutes at its capacity, and the ford 23. The ferry is the island's only
// road.
test "the report compares volumes and times, and lists who is cut off" {
  city = Town {
    roads: ["bridge,a,b,10,1000", "ford,a,b,20,1000", "ferry,b,isle,60,100"],
    trips: ["a,b,1000", "isle,b,100"],
  }.city()

  goal = Goal { tolerance: 0.001, max_rounds: 9 }
  outcomes = [Scenario.all_open(), Scenario.closing(city, "bridge,ferry")].map(scenario => {
    scenario.work_out(city, goal, 1)
  })

  expect write(city, outcomes, 2) == """
    scenario                traffic  rounds  gap  routed  unreachable  hours driven
    all open                settled       1    0   1,100            0         306.7
    without bridge + ferry  settled       1    0   1,000          100         383.3

    == all open ==

    Busiest roads
    road    from  to  vehicles  of capacity  minutes
    bridge  a     b      1,000         100%     11.5
    ferry   isle  b        100         100%     69.0

    == without bridge + ferry ==

    The average trip that can still be made goes from 11.5 to 23.0 minutes.

    Roads that change most, in vehicles
    road    from  to  before   after  change
    bridge  a     b    1,000  closed  -1,000
    ford    a     b        0   1,000  +1,000
    and 1 more

    Journeys that change most, in minutes
    from  to  trips  before  after  change
    a     b   1,000    11.5   23.0   +11.5

    Unreachable journeys
    from  to  trips
    isle  b     100

    """
}

const warning = "Small changes may be noise, which shrinks with the gap."

type Rounds = Int where 1 <= it <= 30

// Returns the summary's gap and the lines below the heading, for all open and then for each
// scenario.
fn gaps_and_sections(city: City, scenarios: [Scenario], goal: Goal) -> List<(Text, List<Text>)> {
  all = [Scenario.all_open()] + copy scenarios
  report = write(city, all.map(scenario => scenario.work_out(city, goal, 1)), 1000)
  parts = report.split_text("\n== ").list()
  List.filled_by(all.size, at => {
    shown_gap = parts[0].lines()[at + 1].words().list().reversed()[3]
    (copy shown_gap, parts[at + 1].lines()[1..].map(line => copy line))
  })
}

test "a scenario warns under its average exactly when its gap or all open's isn't 0" (
  seed: u32,
  terrain: Terrain,
  max_rounds: Rounds,
) {
  city = random_city(seed, terrain)
  closures =
    [seed, seed ^ 1].map(own => Scenario { name: "{own}", closed: random_closure(city, own) })
  found = gaps_and_sections(city, closures, Goal { tolerance: 0.01, max_rounds })
  (base_gap, base_lines) = found[0]
  expect not base_lines.has(warning)
  for (own_gap, lines) in found[1..] {
    is_exact = base_gap == "0" and own_gap == "0"
    expect lines.count(line => line == warning) == if is_exact { 0 } else { 1 }
    expect is_exact or lines[2] == warning
  }
}

type GridSide = Int where 3 <= it <= 8

// A grid has many ties, and a spur changes which way they go.
test "a road that no trip can use never seems to change anything without a warning" (
  side: GridSide,
  junction: u8,
) {
  city = grid_city(side, destinations: 5, most_trips: 100)
  row = "Spur,add,Spur,{Int(junction) % (side * side)},Nowhere,1,1000"
  spur = plans.read(city, "plan,action,road,from,to,minutes,capacity\n{row}\n")
  (_, lines) = gaps_and_sections(city, spur, Goal { tolerance: 0.01, max_rounds: 30 })[1]
  expect lines.has(warning) or not lines.any(line => line.contains("that change most"))
}

// This goes by what each road still carries, and not by what the scenario closes.
test "every fixed vehicle is still on its road, or is in the scenario's first list" (
  seed: u32,
  terrain: Terrain,
) {
  city = with_fixed(random_city(seed, terrain), seed, terrain)
  var rng = random.new(seed)
  scenarios = [Scenario { name: "closure", closed: random_closure(city, seed) }]
    + plans.read(city, plain.file_of(plain.random_rows(city, edit rng, 12)))
  goal = Goal { tolerance: 0.01, max_rounds: 3 }
  for number, (_, lines) in gaps_and_sections(city, scenarios, goal)[1..] {
    (planned, after) =
      (scenarios[number].applied_to(city), scenarios[number].work_out(city, goal, 1).assignment)
    var missing = List<(Int, Text)>()
    for at, link in city.links {
      carried = (after.all_vehicles(planned, at) - vehicles(after.volumes[at])).round()
      lost = link.fixed - (carried.to_int() else panic("a volume is finite"))
      direction = "{city.roads[link.road]} {city.places[link.from]} {city.places[link.to]}"
      if lost != 0 { missing.push((lost, "{direction} {lost.with_commas()}")) }
    }

    // The first paragraph has the average.
    paragraphs = lines[1..].split_where(line => line.is_empty())
    title = "Fixed vehicles left out"
    if missing.is_empty() {
      expect not lines.has(title)
    } else {
      expect paragraphs.get(1)?.map(line => line.words().list().join(" "))
        == [title, "road from to vehicles"] + missing.sorted_by(row => -row.0).map(row => row.1)
    }
  }
}
