// The Frank-Wolfe method. Each round finds everyone's quickest route at the current delays,
// measures how much those routes would save, and shifts some of the traffic onto them.
import math
import cpu/simd512
import ./audit
import ./city { City, Minutes }
import ./delay { Curves }
import ./drive
import ./fast_rounds { FastRounds }
import ./gap { Driving }
import ./graph { Graph }
import ./mix { Mix, vehicles, whole }
import ./rebalance { rebalance }
import ./route
import ./routing { Loading, quickest_routes }
import ./timetable { quickest_minutes }

pub data Goal { tolerance: F64, max_rounds: Int }

pub type Ending =
  | settled
  | out_of_rounds
  // The shift that would help is too small for a share to hold, or rounding could hide a gap as
  // large as the tolerance.
  | out_of_precision

// The margin is the most that rounding could hide in the gap.
pub data Verdict { ending: Ending, rounds: Int, gap: F64, margin: F64 }

// Where the traffic goes in one scenario.
pub data Assignment {
  verdict: Verdict,
  volumes: List<Int>,  // the trips on each of the city's links, where `mix.whole` is one vehicle
  link_minutes: List<Minutes?>,  // none if the link is closed
  journey_minutes: List<Minutes?>,  // for each of the city's journeys, and none if it's unreachable
}

// `at` is a position in `City.links`. A closed link's fixed vehicles are on no road.
pub fn Assignment.fixed_vehicles(self, city: City, at: Int) -> Int {
  if @link_minutes[at] is none { 0 } else { city.links[at].fixed }
}

pub fn Assignment.all_vehicles(self, city: City, at: Int) -> F64 {
  // An open road's total is the one that sets its time: its trips and its own fixed vehicles.
  claim if @link_minutes[at] is not none {
    identical(result, delay.total_with(city.links[at], @volumes[at]))
  }

  // A closed road, which has no time and no trips, has no fixed vehicles either.
  claim if @link_minutes[at] is none and @volumes[at] == 0 { result == 0.0 }

  vehicles(@volumes[at]) + F64(@fixed_vehicles(city, at))
}

// What stays the same in all of a scenario's rounds.
type Problem {
  city: read City,
  closed: [Int],
  graph: Graph,
  curves: Curves,
  goal: Goal,
  worker_count: Int,
}
  claim @graph.is_of(@city, @closed)
  claim identical(@curves, Curves.new(@graph.links.map(at => @city.links[at])))

// The traffic's delays and driving time, as a round finds them. The first round is number 1.
data Round { number: Int, arc_minutes: List<F64>, driving: Driving, margin: F64 }

// A loading to shift toward: how it differs from the traffic on each arc, and what it would save.
// It has no gap if it's slower than the traffic.
data Target { loading: Loading, change: List<F64>, gap: F64? }

// What the last round finds.
data Finding { verdict: Verdict, journey_minutes: List<Minutes?> }

// `closed` has positions in `City.links`.
pub fn assign(city: City, closed: [Int], goal: Goal, worker_count: Int) -> Assignment {
  // A closed direction carries nothing.
  claim result.volumes.size == city.links.size
  claim every at in 0..city.links.size {
    if closed.has(at) { result.volumes[at] == 0 }
  }

  // An open road's time is that of its trips and its fixed vehicles, and a closed one has none.
  claim has_true_delays(city, closed, result)

  // A journey's time is that of its quickest open route at the reported delays. It's unreachable
  // exactly when it has no open route.
  claim has_quickest_times(city, closed, result)

  // The traffic is called settled exactly when its gap plus its margin is below the tolerance.
  claim (result.verdict.ending is :settled)
    == (result.verdict.gap + result.verdict.margin < goal.tolerance)

  // It only runs out of rounds in the last one, and not if the margin alone is in the way.
  claim if result.verdict.ending is :out_of_rounds {
    result.verdict.rounds >= goal.max_rounds
      and not (result.verdict.gap < goal.tolerance <= result.verdict.margin)
  }

  // The volumes carry just the trips that are reported as routed, and the gap and the margin are
  // those of the reported volumes and times. These two are checked on every call.
  claim audit.carries_routed_trips(city, result)
  claim audit.has_true_gap(city, result)

  problem = Problem.new(city, closed, goal, worker_count)
  var (traffic, fast) = problem.start()
  var number = 0

  // A round tries three steps, quickest first, until one shifts the traffic or gives a verdict.
  loop {
    number += 1
    round = problem.measure(traffic, number)
    if problem.shift_by_fast_router(round, edit traffic, edit fast) { continue }
    finding = problem.judge_by_exact_search(round, fast)
      else problem.judge_or_shift_by_trees(round, edit traffic)
      else continue
    return problem.conclude(round, traffic, finding)
  }
}

pub spec fn has_true_delays(city: City, closed: [Int], assignment: Assignment) -> Bool {
  assignment.link_minutes.size == city.links.size
    and assignment.volumes.size == city.links.size
    and every at, link in city.links {
      match assignment.link_minutes[at] {
        none => closed.has(at)
        some(minutes) =>
          not closed.has(at) and minutes == delay.minutes_with(link, assignment.volumes[at])
      }
    }
}

pub spec fn has_quickest_times(city: City, closed: [Int], assignment: Assignment) -> Bool {
  assignment.journey_minutes.size == city.journeys.size and every at, journey in city.journeys {
    drive.is_quickest(
      city,
      closed,
      assignment.link_minutes,
      journey.from,
      journey.to,
      assignment.journey_minutes[at],
    )
  }
}

fn Problem.new(city: City, closed: [Int], goal: Goal, worker_count: Int) -> Problem {
  graph = Graph.new(city, closed)
  curves = Curves.new(graph.links.map(at => city.links[at]))
  Problem { city, closed, graph, curves, goal, worker_count }
}

// Puts every trip on its first route. That allows for the fixed vehicles, which are in the curves
// and never in the mix.
fn Problem.start(self) -> (Mix, FastRounds) {
  minutes = @curves.minutes(List.filled(@graph.arc_count(), 0))
  var fast = FastRounds.new(@city, @graph, minutes, @worker_count)
  loading =
    fast.first_loading(minutes) else quickest_routes(@city, @graph, minutes, @worker_count).loading
  (Mix.new(loading), fast)
}

fn Problem.measure(self, traffic: Mix, number: Int) -> Round {
  arc_minutes = @curves.minutes(traffic.volumes)
  driving = Driving.new(traffic.volumes, arc_minutes)
  Round { number, arc_minutes, driving, margin: gap.margin(@city, driving) }
}

// Returns whether it shifted the traffic, as it does in most rounds. The fast router's routes may
// be a little slow, which would make the gap look small, so this step never gives a verdict.
fn Problem.shift_by_fast_router(
  self,
  round: Round,
  edit traffic: Mix,
  edit fast: FastRounds,
) -> Bool {
  if round.number >= @goal.max_rounds { return false }
  loading = fast.next_loading(round.arc_minutes, traffic.volumes) else return false
  estimate = aim(@city, traffic, round.arc_minutes, round.driving, loading)
  is_far = estimate.gap is some(room) and round.verdict(room, @goal) is none
  is_far and shift(edit traffic, @curves, estimate)
}

// A round that gets here is nearly always the last, which needs the journeys' times but no routes.
// Returns none if those times don't clearly end the rounds, or if there's no fast router.
fn Problem.judge_by_exact_search(self, round: Round, fast: FastRounds) -> Finding? {
  claim if result is some(finding) { @are_quickest(round, finding.journey_minutes) }

  ranks = try fast.ranks()
  journey_minutes = quickest_minutes(@city, @graph, round.arc_minutes, ranks, @worker_count)
  measured = try gap.from_journeys(@city, journey_minutes, round.driving, @goal.tolerance)
  Finding { verdict: try round.verdict(measured, @goal), journey_minutes }
}

// Dijkstra trees are slow, but they always decide. Returns none if it shifted the traffic.
fn Problem.judge_or_shift_by_trees(self, round: Round, edit traffic: Mix) -> Finding? {
  claim if result is some(finding) { @are_quickest(round, finding.journey_minutes) }

  routes = quickest_routes(@city, @graph, round.arc_minutes, @worker_count)
  target = aim(@city, traffic, round.arc_minutes, round.driving, routes.loading)
  measured = target.gap else panic("traffic that has every trip can't beat the quickest routes")
  verdict = round.verdict(measured, @goal) else {
    if shift(edit traffic, @curves, target) { return none }
    round.end_as(:out_of_precision, measured)
  }

  Finding { verdict, journey_minutes: routes.journey_minutes }
}

// Returns none if the traffic should be shifted again.
fn Round.verdict(self, measured: F64, goal: Goal) -> Verdict? {
  room = gap.given(measured)
  if room + @margin < goal.tolerance {
    @end_as(:settled, measured)
  } else if room < goal.tolerance <= @margin {
    @end_as(:out_of_precision, measured)
  } else if @number >= goal.max_rounds {
    @end_as(:out_of_rounds, measured)
  } else {
    none
  }
}

fn Round.end_as(self, ending: Ending, measured: F64) -> Verdict {
  Verdict { ending, rounds: @number, gap: gap.given(measured), margin: @margin }
}

inline fn Problem.conclude(self, round: Round, traffic: Mix, take finding: Finding) -> Assignment {
  proved require @are_quickest(round, finding.journey_minutes)
  proved require are_delays(@city, @graph, traffic.volumes, round.arc_minutes)
  claim identical(result.verdict, finding.verdict)
  claim has_true_delays(@city, @closed, result) and has_quickest_times(@city, @closed, result)
  claim audit.carries_routed_trips(@city, result) and audit.has_true_gap(@city, result)

  assignment = Assignment {
    verdict: finding.verdict,
    volumes: @graph.by_link(@city, traffic.volumes, 0),
    link_minutes: @graph.by_link<Minutes?>(
      @city,
      round.arc_minutes.map(minutes => some(Minutes(minutes))),
      none,
    ),
    journey_minutes: finding.journey_minutes,
  }

  prove every at, journey in @city.journeys {
    drive.is_quickest(
      @city,
      @closed,
      assignment.link_minutes,
      journey.from,
      journey.to,
      assignment.journey_minutes[at],
    )
  } by {
    drive.quickest_route_is_quickest_drive(
      @city,
      @closed,
      assignment.link_minutes,
      @graph,
      round.arc_minutes,
      journey.from,
      journey.to,
      assignment.journey_minutes[at],
    )
  }

  if not audit.is_balanced(@city, assignment) { panic("the volumes carry every routed trip") }
  if not audit.has_true_gap(@city, assignment) { panic("the gap is that of the reported volumes") }
  assignment
}

spec fn Problem.are_quickest(self, round: Round, journey_minutes: [Minutes?]) -> Bool {
  route.are_quickest(@graph, round.arc_minutes, @city.journeys, journey_minutes)
}

spec fn are_delays(city: City, graph: Graph, volumes: [Int], arc_minutes: [F64]) -> Bool {
  volumes.size == graph.arc_count()
    and arc_minutes.size == graph.arc_count()
    and every arc, at in graph.links {
      city.links.get(at) is some(link)
        and identical(arc_minutes[arc], delay.minutes_with(link, volumes[arc]))
    }
}

fn aim(
  city: City,
  traffic: Mix,
  minutes: [F64],
  driving: Driving,
  take loading: Loading,
) -> Target {
  change = added_vehicles(traffic.volumes, loading)
  saving = -math.dot(change, minutes.map(gap.in_units))
  Target { loading, change, gap: gap.relative(city, saving, driving) }
}

// Subtracting the exact volumes first keeps a small gap from being lost in rounding.
simd fn added_vehicles(volumes: [Int], loading: [i32]) -> List<F64> {
  require loading.size == volumes.size

  simd512.enable()
  List.filled_by(loading.size, arc => vehicles(whole * Int(loading[arc]) - volumes[arc]))
}

// Moves the best fraction of every part's share to the target, and then evens out the parts. It
// returns false, and leaves the volumes as they were, if that fraction is too small to move
// anything.
fn shift(edit traffic: Mix, curves: Curves, take target: Target) -> Bool {
  step = curves.best_step(traffic.volumes, target.change, 1.0)
  var shares = traffic.shares().map(share => {
    share - ((step * F64(share)).to_int() else panic("a step is from 0 to 1"))
  })

  moved = whole - shares.sum()
  if moved == 0 { return false }
  shares.push(moved)
  traffic.add(take target.loading)
  traffic.set_shares(shares)
  rebalance(edit traffic, curves)
  true
}
