import ./fast_routing { FastRouter }
import ./input
import ./plain/assignment { plain_assign }
import ./samples {
  Terrain, free_arc_minutes, grid_city, is_close, large_city, random_city, random_closure,
  slow_search, with_fixed, with_island,
}
import ./towns { Town, one_way_town }

const tight = Goal { tolerance: 1e-7, max_rounds: 1000 }

const example_roads: [u8] = embed "../example/roads.csv"
const example_trips: [u8] = embed "../example/trips.csv"

type Rounds = Int where 1 <= it <= 30
type WorkerCount = Int where 2 <= it <= 20

fn rounded_vehicles(assignment: Assignment) -> List<F64> {
  assignment.volumes.map(volume => vehicles(volume).round())
}

// Checks an assignment against the rules in NOTES.md, with none of the code that made it.
fn expect_rules_hold(city: City, closed: [Int], goal: Goal, assignment: Assignment) {
  var link_minutes = List<F64>(), driven = 0.0, counted = 0.0
  var surplus = List.filled(city.places.size, i128(0))
  for at, link in city.links {
    volume = assignment.volumes[at]
    cars = F64(volume) / 4_294_967_296.0
    expect volume >= 0
    if closed.has(at) {
      expect volume == 0 and assignment.link_minutes[at] is none
      link_minutes.push(0.0)
      continue
    }

    minutes = assignment.link_minutes[at] else panic("an open link has a time")
    load = (cars + F64(link.fixed)) / link.capacity
    expect is_close(minutes, link.free_minutes * (1.0 + 0.15 * load.powi(4)))
    link_minutes.push(minutes)
    driven += cars * minutes
    counted += cars * min(minutes, 60.0)
    surplus[link.from] -= volume
    surplus[link.to] += volume
  }

  var needed = 0.0, from_origin = List<Minutes?>()
  for at, journey in city.journeys {
    if at == 0 or journey.from != city.journeys[at - 1].from {
      from_origin = slow_search(city, closed, link_minutes, journey.from)
    }

    quickest = from_origin[journey.to]
    expect assignment.journey_minutes[at] == quickest
    needed += F64(journey.trips) * (quickest else continue)
    surplus[journey.from] += Int(journey.trips) * 4_294_967_296
    surplus[journey.to] -= Int(journey.trips) * 4_294_967_296
  }

  // What drives into a place or starts there is exactly what drives out or ends there.
  expect surplus.all(left => left == 0)

  (gap, growth) = if driven == 0.0 {
    (0.0, 0.0)
  } else {
    ((driven - needed) / counted, driven / counted)
  }

  verdict = assignment.verdict
  expect 0.0 <= verdict.gap <= 1.0 and (verdict.gap - min(gap, 1.0)).abs() <= 1e-12 * growth
  rounding = F64.epsilon() * F64(city.places.size + 4 * city.links.size + 64)
  expect is_close(verdict.margin, rounding * growth)
  expect (verdict.ending is :settled) == (verdict.gap + verdict.margin < goal.tolerance)
  if verdict.gap < goal.tolerance <= verdict.margin { expect verdict.ending is :out_of_precision }
  if verdict.ending is :out_of_rounds { expect verdict.rounds == goal.max_rounds }
  expect 1 <= verdict.rounds <= goal.max_rounds
}

test "the rules hold, whether or not the traffic has time to settle" (
  seed: u32,
  terrain: Terrain,
  max_rounds: Rounds,
) {
  city = random_city(seed, terrain)
  closed = random_closure(city, seed)
  goal = Goal { tolerance: 1e-5, max_rounds }
  expect_rules_hold(city, closed, goal, assign(city, closed, goal, 3))
}

test "the rules hold with several batches of origins" (seed: u32, terrain: Terrain, rounds: u8) {
  set_time_limit(120s)
  city = large_city(seed, terrain)
  closed = random_closure(city, seed)
  goal = Goal { tolerance: [0.3, 1e-2, 1e-13][seed % 3], max_rounds: 1 + rounds % 5 }
  expect_rules_hold(city, closed, goal, assign(city, closed, goal, 3))
}

// Works out the gap from the numbers that are saved, with nothing rounded until the division.
fn saved_gap(city: City, assignment: Assignment) -> F64 {
  var saving = math.ExactSum.new(), counted = math.ExactSum.new()
  for at, volume in assignment.volumes {
    minutes = assignment.link_minutes[at] else continue
    saving.add_product(vehicles(volume), minutes)
    counted.add_product(vehicles(volume), min(minutes, 60.0))
  }

  for at, journey in city.journeys {
    saving.add_product(-F64(journey.trips), assignment.journey_minutes[at] else continue)
  }

  if counted.value() == 0.0 { 0.0 } else { saving.value() / counted.value() }
}

test "no road, however slow, hides the time that other drivers could save" (
  seed: u32,
  terrain: Terrain,
) {
  city = with_island(random_city(seed, terrain), seed)
  goal = Goal { tolerance: 1e-4, max_rounds: 30 }
  found = assign(city, [], goal, 2)
  if found.verdict.ending is :settled { expect saved_gap(city, found) < goal.tolerance }
}

// The hardest tolerance is a gap that the traffic really has in some round, which isn't below it.
test "settled traffic's exact gap is below the tolerance, whatever that is" (
  seed: u32,
  terrain: Terrain,
  max_rounds: Rounds,
  digits: u8,
) {
  mainland = random_city(seed, terrain)
  city = if seed % 2 == 0 { mainland } else { with_island(mainland, seed) }
  closed = random_closure(city, seed)
  fine = 0.1.powi(1 + Int(digits) % 24)
  reached = saved_gap(city, assign(city, closed, Goal { tolerance: fine, max_rounds }, 2))
  for tolerance in [fine, reached] {
    if not (0.0 < tolerance < 1.0) { continue }
    found = assign(city, closed, Goal { tolerance, max_rounds }, 2)
    if found.verdict.ending is :settled { expect saved_gap(city, found) < tolerance }
  }
}

// The shortest floats have the fewest digits, so half of the cities are down there.
test "the gap is that of the reported volumes and times, however short the roads are" (
  seed: u32,
  terrain: Terrain,
  max_rounds: Rounds,
  halvings: u16,
) {
  shrink = 0.5.powi(if seed % 2 == 0 { 1074 - Int(halvings) % 64 } else { Int(halvings) % 1075 })
  var city = random_city(seed, terrain)
  city.links.edit_value(links => {
    for edit link in links { link.free_minutes *= shrink }
  })

  found = assign(city, [], Goal { tolerance: 1e-5, max_rounds }, 2)

  // Dividing by a power of two is exact, and brings the times back to an ordinary size.
  var driven = 0.0, counted = 0.0, needed = 0.0
  for at, volume in found.volumes {
    minutes = found.link_minutes[at] else panic("it's open")
    driven += vehicles(volume) * (minutes / shrink)
    counted += vehicles(volume) * (min(minutes, 60.0) / shrink)
  }

  for at, journey in city.journeys {
    needed += F64(journey.trips) * ((found.journey_minutes[at] else continue) / shrink)
  }

  expect (min(driven - needed, counted) - found.verdict.gap * counted).abs() <= 1e-12 * driven
}

// With one origin a hierarchy doesn't pay, so Dijkstra trees do every round.
test "the rules hold in a large city that has no hierarchy" (seed: u32, terrain: Terrain) {
  everyone = large_city(seed, terrain)
  journeys = Frozen.of(everyone.journeys.filter(journey => journey.from == 70))
  city = City { ..everyone, journeys }
  goal = Goal { tolerance: 1e-4, max_rounds: 5 }
  if FastRouter.build(city, Graph.new(city, []), 1) is not none { return }
  expect_rules_hold(city, [], goal, assign(city, [], goal, 3))
}

// The gap can differ in bits that nobody sees.
fn expect_same_as_plain(city: City, closed: [Int], goal: Goal) {
  (found, plain) = (assign(city, closed, goal, 2), plain_assign(city, closed, goal))
  expect gap.shown(found.verdict.gap) == gap.shown(plain.verdict.gap)
  expect found
    == Assignment { ..plain, verdict: Verdict { ..plain.verdict, gap: found.verdict.gap } }
}

test "every answer is the plain version's" (seed: u32, terrain: Terrain, max_rounds: Rounds) {
  city = random_city(seed, terrain, max_places: 40)
  goal = Goal { tolerance: [1e-2, 1e-4, 1e-13][seed % 3], max_rounds }
  expect_same_as_plain(city, random_closure(city, seed), goal)
}

test "the example town's answers are the plain version's" {
  city = input.read_city(example_roads.utf8_lossy(), example_trips.utf8_lossy())
  for road in 0..city.roads.size { expect_same_as_plain(city, city.links_of([road]), tight) }
}

// It has several batches of origins, and its loadings are narrow or wide.
test "a congested grid's answers are the plain version's" {
  city = grid_city(12, 8, each(20, 100_000))
  expect_same_as_plain(city, city.links_of([7]), Goal { tolerance: 1e-3, max_rounds: 12 })
}

test "an ordinary city settles" (seed: u32) {
  city = random_city(seed, :varied, max_places: 8)
  goal = Goal { tolerance: 1e-4, max_rounds: 1000 }
  expect assign(city, [], goal, 1).verdict.ending is :settled
}

// Pairwise steps that weren't conjugate zigzagged here for 1,262 rounds.
test "a city with both jammed and empty roads settles quickly" {
  city = random_city(1476373446, :varied, max_places: 8)
  expect assign(city, [], Goal { tolerance: 1e-4, max_rounds: 20 }, 1).verdict.ending is :settled
}

test "the number of workers changes nothing" (seed: u32, terrain: Terrain, workers: WorkerCount) {
  city = random_city(seed, terrain)
  closed = random_closure(city, seed)
  goal = Goal { tolerance: 1e-6, max_rounds: 8 }
  expect assign(city, closed, goal, workers) == assign(city, closed, goal, 1)
}

test "the number of workers changes nothing when they each have batches" (
  seed: u32,
  terrain: Terrain,
  workers: WorkerCount,
) {
  set_time_limit(120s)
  city = large_city(seed, terrain)
  closed = random_closure(city, seed)
  goal = Goal { tolerance: 1e-6, max_rounds: 4 }
  expect assign(city, closed, goal, 2 + workers % 5) == assign(city, closed, goal, 1)
}

test "equally long roads share the traffic by their capacities, and a slow one gets none" {
  city =
    one_way_town(["wide,a,b,10,300", "narrow,a,b,10,100", "slow,a,b,90,900"], ["a,b,800"]).city()
  assignment = assign(city, [], tight, 1)
  expect assignment.verdict.ending is :settled
  expect rounded_vehicles(assignment) == [600.0, 200.0, 0.0]
  expect assignment.journey_minutes[0]?.round() == 34.0
}

test "closing a shortcut can speed everyone up, as Braess showed" {
  city = one_way_town(
    ["an,a,n,1,100", "nb,n,b,45,1e9", "as,a,s,45,1e9", "sb,s,b,1,100", "shortcut,n,s,0,1e9"],
    ["a,b,400"],
  ).city()

  open = assign(city, [], tight, 2)
  expect rounded_vehicles(open) == [400.0, 0.0, 0.0, 400.0, 400.0]
  expect open.journey_minutes[0]?.round() == 79.0

  closed = assign(city, [4], tight, 2)
  expect rounded_vehicles(closed) == [200.0, 200.0, 200.0, 200.0, 0.0]
  expect closed.journey_minutes[0]?.round() == 48.0
}

test "closing one direction leaves the other open" {
  city = Town { roads: ["bridge,a,b,1,900", "ring,a,b,9,900"], trips: ["a,b,30", "b,a,20"] }.city()
  expect rounded_vehicles(assign(city, [0], tight, 1)) == [0.0, 20.0, 30.0, 0.0]
  expect rounded_vehicles(assign(city, [1], tight, 1)) == [30.0, 0.0, 0.0, 20.0]
}

test "a tolerance that's too fine to reach isn't called settled" {
  city = one_way_town(["x,a,b,10,300", "y,a,b,11,100"], ["a,b,800"]).city()
  goal = Goal { tolerance: 1e-30, max_rounds: 1000 }
  assignment = assign(city, [], goal, 1)
  expect assignment.verdict.ending is :out_of_precision
  expect_rules_hold(city, [], goal, assignment)
}

test "a gap that equals the tolerance isn't below it" {
  city = one_way_town(["x,a,b,10,300", "y,a,b,11,100"], ["a,b,800"]).city()
  gap = assign(city, [], Goal { ..tight, max_rounds: 1 }, 1).verdict.gap
  expect assign(city, [], Goal { tolerance: gap, max_rounds: 1 }, 1).verdict.ending
    is :out_of_rounds
}

test "the rounds go on while the gap is below the tolerance by no more than the margin" {
  city = one_way_town(["x,a,b,10,300", "y,a,b,11,100"], ["a,b,400"]).city()
  first = assign(city, [], Goal { ..tight, max_rounds: 1 }, 1).verdict
  tolerance = first.gap + first.margin
  expect assign(city, [], Goal { tolerance, max_rounds: 1 }, 1).verdict.ending is :out_of_rounds

  later = assign(city, [], Goal { tolerance, max_rounds: 9 }, 1).verdict
  expect later.ending is :settled and later.rounds == 2
}

test "a margin that just reaches the tolerance ends the rounds, even in the last one" {
  city = one_way_town(["x,a,b,10,300"], ["a,b,400"]).city()
  (margin, max_rounds) = (gap.rounding(city), each(1, 9))
  expect assign(city, [], Goal { tolerance: margin, max_rounds }, 1).verdict
    == Verdict { ending: :out_of_precision, rounds: 1, gap: 0.0, margin }

  tolerance = F64.from_bits(margin.bits() + 1)
  expect assign(city, [], Goal { tolerance, max_rounds }, 1).verdict.ending is :settled
}

// The gap from the journeys' times can be a few bits to either side of the one from Dijkstra trees.
test "a tolerance that's within rounding of the gap gets the Dijkstra trees' verdict" (seed: u32) {
  city = random_city(seed, :varied, max_places: 40)
  first = plain_assign(city, [], Goal { ..tight, max_rounds: 1 }).verdict
  if first.gap == 0.0 { return }
  for edge in [first.gap, first.gap + first.margin] {
    for tolerance in [edge, F64.from_bits(edge.bits() + 1)] {
      expect_same_as_plain(city, [], Goal { tolerance, max_rounds: 1 })
    }
  }
}

// Beside the endless road, the other two take one tick each, so the fast router can't tell them
// apart.
test "a verdict doesn't rest on the fast router's rounded times" {
  city = one_way_town(
    ["slow,a,b,2e-15,1e9", "quick,a,b,1e-15,1e9", "endless,b,a,1000000,1"],
    ["a,b,10"],
  ).city()

  assignment = assign(city, [], tight, 1)
  expect assignment.verdict
    == Verdict { ending: :settled, rounds: 2, gap: 0.0, margin: gap.rounding(city) }
  expect rounded_vehicles(assignment) == [0.0, 10.0, 0.0]
}

test "traffic isn't called settled because its times are too short to multiply" {
  city = one_way_town(["x,a,b,1e-323,1", "y,a,b,2e-323,1e9"], ["a,b,2"]).city()
  assignment = assign(city, [], tight, 1)
  is_anyone_slower = [0, 1].any(link => {
    assignment.volumes[link] > whole / 100
      and assignment.link_minutes[link] != assignment.journey_minutes[0]
  })

  expect not (is_anyone_slower and assignment.verdict.ending is :settled)
}

test "a billion trips can take the slowest, narrowest road" {
  city = one_way_town(["x,a,b,1000000,1", "y,a,b,1000000,1"], ["a,b,1000000000"]).city()
  assignment = assign(city, [], tight, 1)
  expect assignment.verdict.ending is :out_of_precision and assignment.verdict.gap < tight.tolerance
  expect rounded_vehicles(assignment) == [5e8, 5e8]
  expect_rules_hold(city, [], tight, assignment)
}

test "a city with no roads is settled at once, and only a trip that goes nowhere is routed" {
  assignment = assign(Town { trips: ["a,b,5", "a,a,2"] }.city(), [], tight, 4)
  expect assignment.verdict == Verdict { ending: :settled, rounds: 1, gap: 0.0, margin: 0.0 }
  expect assignment.journey_minutes == [0.0, none]
}

test "traffic that has lost trips has no gap, and not a perfect one" {
  city = one_way_town(["x,a,b,10,300"], ["a,b,800"]).city()
  for (trips, expected) in [(800, some(0.0)), (799, none), (0, none)] {
    traffic = Mix.new([i32(trips)])
    expect aim(city, traffic, [10.0], Driving.new(traffic.volumes, [10.0]), [800]).gap == expected
  }
}

// Returns the gap between the traffic and a loading, with nothing rounded until the division.
fn exact_gap(volumes: [Int], loading: Loading, minutes: [F64]) -> F64 {
  var counted = math.ExactSum.new(), saving = math.ExactSum.new()
  for arc, volume in volumes {
    for cars in [F64(volume / whole), F64(volume % whole) / F64(whole)] {
      counted.add_product(cars, min(minutes[arc], 60.0))
      saving.add_product(cars, minutes[arc])
    }

    saving.add_product(-F64(loading[arc]), minutes[arc])
  }

  if counted.value() == 0.0 { 0.0 } else { saving.value() / counted.value() }
}

// Mixes the routes at these times with those at the reverse, and measures that traffic's gap in
// both ways. Returns the larger error, as a part of the margin.
fn rounding_used(city: City, graph: Graph, minutes: [F64], share: Int) -> F64 {
  routes = quickest_routes(city, graph, minutes, 1)
  var traffic = Mix.new(routes.loading)
  traffic.add(quickest_routes(city, graph, minutes.reversed(), 1).loading)
  traffic.set_shares([whole - share, share])

  exact = exact_gap(traffic.volumes, routes.loading, minutes)
  driving = Driving.new(traffic.volumes, minutes)
  by_arcs = aim(city, traffic, minutes, driving, routes.loading).gap else panic("no trip is lost")
  by_journeys = gap.from_journeys(city, routes.journey_minutes, driving, 0.5)
  error = max((by_arcs - exact).abs(), ((by_journeys else exact) - exact).abs())
  if error == 0.0 { 0.0 } else { error / gap.margin(city, driving) }
}

test "each measure of the gap is within half the bound of the exact one" (
  seed: u32,
  terrain: Terrain,
  share: u32,
) {
  city = random_city(seed, terrain, max_places: 200)
  graph = Graph.new(city, [])
  minutes = free_arc_minutes(city, graph)
  expect rounding_used(city, graph, minutes, share) <= 0.5
}

// After the first minute, each road takes about half of the sum's last bit. With the times
// reversed, the first two roads tie, and the slow one is taken.
test "the bound holds on a long route whose time is rounded the same way at every place" {
  short = F64.epsilon() * each(0.499, 0.501)
  chain = List.filled_by(3000, at => "r{at},{at + 1},{at + 2},{short},1")
  roads: List<Text> = ["slow,0,1,1.0123,1", "quick,0,1,1,1"] + chain
  city = one_way_town(roads, ["0,3001,1000"]).city()
  graph = Graph.new(city, [])
  minutes = free_arc_minutes(city, graph)
  expect 0.05 < rounding_used(city, graph, minutes, whole / 3) <= 0.5
}

test "the rules hold among fixed vehicles" (seed: u32, terrain: Terrain, max_rounds: Rounds) {
  city = with_fixed(random_city(seed, terrain, max_places: 40), seed, terrain)
  closed = random_closure(city, seed)
  goal = Goal { tolerance: [1e-2, 1e-4, 1e-13][seed % 3], max_rounds }
  found = assign(city, closed, goal, 3)
  expect_rules_hold(city, closed, goal, found)
  if found.verdict.ending is :settled { expect saved_gap(city, found) < goal.tolerance }
  expect found == assign(city, closed, goal, 1)
  expect_same_as_plain(city, closed, goal)
}

test "an ordinary city with fixed vehicles settles" (seed: u32) {
  city = with_fixed(random_city(seed, :varied, max_places: 8), seed, :varied)
  expect assign(city, [], Goal { tolerance: 1e-4, max_rounds: 1000 }, 1).verdict.ending is :settled
}

test "trips make room for fixed vehicles, which stay however slow their road is" {
  city = one_way_town(
    ["x,a,b,10,300,200", "y,a,b,10,300,0", "z,a,b,10,300,900"],
    ["a,b,800"],
    [:fixed],
  ).city()

  assignment = assign(city, [], tight, 1)
  expect assignment.verdict.ending is :settled
  expect rounded_vehicles(assignment) == [300.0, 500.0, 0.0]
  expect assignment.link_minutes.map(minutes => minutes?.round_to(1)) == [21.6, 21.6, 131.5]
}

test "the first routes allow for fixed vehicles" {
  city = one_way_town(["x,a,b,4,500,1000", "y,a,b,8,2000,0"], ["a,b,100"], [:fixed]).city()
  expect rounded_vehicles(assign(city, [], Goal { ..tight, max_rounds: 1 }, 1)) == [0.0, 100.0]
}

test "a billion trips can share the slowest, narrowest road with a million fixed vehicles" {
  city = one_way_town(["x,a,b,1000000,1,1000000"], ["a,b,1000000000"], [:fixed]).city()
  expect_rules_hold(city, [], tight, assign(city, [], tight, 1))
}

// The busway takes 1.5e23 minutes. In ticks of that scale, the fast router can't tell x from y.
test "a hopeless jam of fixed vehicles doesn't spoil the first routes elsewhere" {
  (x, y) = each(("x,a,b,4,500,1000", "y,a,b,8,2000,0"), ("x,a,b,8,2000,0", "y,a,b,4,500,1000"))
  city = one_way_town([x, y, "busway,a,b,1,1,1000000"], ["a,b,100"], [:fixed]).city()
  found = assign(city, [], Goal { ..tight, max_rounds: 1 }, 1)
  expect found.verdict.ending is :settled and found.volumes[2] == 0
}
