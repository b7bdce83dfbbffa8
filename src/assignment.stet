// The Frank-Wolfe method. Each round finds everyone's quickest route at the current delays,
// measures how much those routes would save, and shifts some of the traffic onto them.
import math
import cpu/simd512
import ./audit
import ./city { City, Minutes }
import ./delay { Curves }
import ./drive
import ./fast_routing { FastRouter }
import ./gap { Driving }
import ./graph { Graph }
import ./mix { Mix, vehicles, whole }
import ./rebalance { rebalance }
import ./route
import ./routing { Loading, quickest_routes }
import ./timetable { quickest_minutes }

// No empty road takes longer than this, so only fixed vehicles can make one slower before any trip
// is routed. Such a road is blocked.
const blocked_minutes = 1_000_000.0

pub data Goal { tolerance: F64, max_rounds: Int }

pub type Ending =
  | settled
  | out_of_rounds
  // The shift that would help is too small for a share to hold, or rounding could hide a gap as
  // large as the tolerance.
  | stuck

// The margin is the most that rounding could hide in the gap.
pub data Verdict { ending: Ending, rounds: Int, gap: F64, margin: F64 }

// Where the traffic goes in one scenario.
pub data Assignment {
  verdict: Verdict,
  volumes: List<Int>,  // the trips on each of the city's links, where `mix.whole` is one vehicle
  link_minutes: List<Minutes?>,  // none if the link is closed
  journey_minutes: List<Minutes?>,  // for each of the city's journeys, and none if it's unreachable
}

// `at` is a position in `City.links`. A closed link's fixed vehicles are on no road.
pub fn Assignment.fixed_vehicles(self, city: City, at: Int) -> Int {
  if @link_minutes[at] is none { 0 } else { city.links[at].fixed }
}

pub fn Assignment.all_vehicles(self, city: City, at: Int) -> F64 {
  // An open road's total is the one that sets its time: its trips and its own fixed vehicles.
  claim if @link_minutes[at] is not none {
    identical(result, delay.total_with(city.links[at], @volumes[at]))
  }

  // A closed road, which has no time and no trips, has no fixed vehicles either.
  claim if @link_minutes[at] is none and @volumes[at] == 0 { result == 0.0 }

  vehicles(@volumes[at]) + F64(@fixed_vehicles(city, at))
}

// A loading to shift toward: how it differs from the traffic on each arc, and what it would save.
// It has no gap if it's slower than the traffic.
data Target { loading: Loading, change: List<F64>, gap: F64? }

// `closed` has positions in `City.links`.
pub fn assign(city: City, closed: [Int], goal: Goal, worker_count: Int) -> Assignment {
  // A closed direction carries nothing.
  claim result.volumes.size == city.links.size
  claim every at in 0..city.links.size {
    if closed.has(at) { result.volumes[at] == 0 }
  }

  // An open road's time is that of its trips and its fixed vehicles, and a closed one has none.
  claim has_true_delays(city, closed, result)

  // A journey's time is that of its quickest open route at the reported delays. It's unreachable
  // exactly when it has no open route.
  claim has_quickest_times(city, closed, result)

  // The traffic is called settled exactly when its gap plus its margin is below the tolerance.
  claim (result.verdict.ending is :settled)
    == (result.verdict.gap + result.verdict.margin < goal.tolerance)

  // It only runs out of rounds in the last one, and not if the margin alone is in the way.
  claim if result.verdict.ending is :out_of_rounds {
    result.verdict.rounds >= goal.max_rounds
      and not (result.verdict.gap < goal.tolerance <= result.verdict.margin)
  }

  // The volumes carry just the trips that are reported as routed, and the gap and the margin are
  // those of the reported volumes and times. These two are checked on every call.
  claim audit.carries_routed_trips(city, result)
  claim audit.has_true_gap(city, result)

  graph = Graph.new(city, closed)
  curves = Curves.new(graph.links.map(link => city.links[link]))
  var fast = FastRouter.build(city, graph, worker_count)

  // The first routes allow for the fixed vehicles, which are in the curves and never in the mix.
  first_minutes = curves.minutes(List.filled(graph.arc_count(), 0))
  is_any_blocked = first_minutes.any(minutes => minutes > blocked_minutes)
  var traffic = Mix.new(
    if not is_any_blocked and edit fast is some(router) {
      router.load_quickest(first_minutes)
    } else {
      quickest_routes(city, graph, first_minutes, worker_count).loading
    }
  )

  var rounds = 0
  loop {
    rounds += 1
    arc_minutes = curves.minutes(traffic.volumes)
    driving = Driving.new(traffic.volumes, arc_minutes)
    margin = gap.margin(city, driving)

    // The fast router only keeps the work going. Its routes may be a little slow, which would make
    // the gap look small, so a verdict always comes from the exact searches below.
    if edit fast is some(router) {
      if rounds < goal.max_rounds {
        loading = if is_any_blocked {
          router.load_quickest(capped(arc_minutes, traffic.volumes))
        } else {
          router.load_quickest(arc_minutes)
        }

        estimate = aim(city, traffic, arc_minutes, driving, loading)
        is_far = estimate.gap is some(room) and verdict_of(room, margin, rounds, goal) is none
        if is_far and shift(edit traffic, curves, estimate) { continue }
      }

      // This is nearly always the last round, which needs no routes.
      quickest = quickest_minutes(city, graph, arc_minutes, router.ranks(), worker_count)
      if gap.from_journeys(city, quickest, driving, goal.tolerance) is some(measured)
          and verdict_of(measured, margin, rounds, goal) is some(verdict) {
        return conclude(city, closed, graph, verdict, traffic, arc_minutes, quickest)
      }
    }

    routes = quickest_routes(city, graph, arc_minutes, worker_count)
    target = aim(city, traffic, arc_minutes, driving, routes.loading)
    measured = target.gap else panic("traffic that has every trip can't beat the quickest routes")
    if verdict_of(measured, margin, rounds, goal) is some(verdict) {
      return conclude(city, closed, graph, verdict, traffic, arc_minutes, routes.journey_minutes)
    }

    if not shift(edit traffic, curves, target) {
      verdict = Verdict { ending: :stuck, rounds, gap: gap.given(measured), margin }
      return conclude(city, closed, graph, verdict, traffic, arc_minutes, routes.journey_minutes)
    }
  }
}

pub spec fn has_true_delays(city: City, closed: [Int], assignment: Assignment) -> Bool {
  assignment.link_minutes.size == city.links.size
    and assignment.volumes.size == city.links.size
    and every at, link in city.links {
      match assignment.link_minutes[at] {
        none => closed.has(at)
        some(minutes) =>
          not closed.has(at) and minutes == delay.minutes_with(link, assignment.volumes[at])
      }
    }
}

pub spec fn has_quickest_times(city: City, closed: [Int], assignment: Assignment) -> Bool {
  assignment.journey_minutes.size == city.journeys.size and every at, journey in city.journeys {
    drive.is_quickest(
      city,
      closed,
      assignment.link_minutes,
      journey.from,
      journey.to,
      assignment.journey_minutes[at],
    )
  }
}

// The fast router's ticks are a part of all the arcs' time, so one blocked road would make them too
// coarse for the rest. No quickest route takes longer than the arcs that have trips do together, so
// capping the times well above that changes none of those routes.
fn capped(minutes: [F64], volumes: [Int]) -> List<F64> {
  in_use = math.sum_of_pairs(volumes, minutes, (volume, each_vehicle) => {
    if volume > 0 { each_vehicle } else { 0.0 }
  })

  minutes.map(each_vehicle => min(each_vehicle, 2.0 * in_use + 1.0))
}

// Returns none if the traffic should be shifted again.
fn verdict_of(measured: F64, margin: F64, rounds: Int, goal: Goal) -> Verdict? {
  room = gap.given(measured)
  ending: Ending = if room + margin < goal.tolerance {
    :settled
  } else if room < goal.tolerance <= margin {
    :stuck
  } else if rounds >= goal.max_rounds {
    :out_of_rounds
  } else {
    return none
  }

  Verdict { ending, rounds, gap: room, margin }
}

inline fn conclude(
  city: City,
  closed: [Int],
  graph: Graph,
  verdict: Verdict,
  traffic: Mix,
  arc_minutes: [F64],
  take journey_minutes: List<Minutes?>,
) -> Assignment {
  proved require graph.is_of(city, closed),
    route.are_quickest(graph, arc_minutes, city.journeys, journey_minutes)
  proved require are_delays(city, graph, traffic.volumes, arc_minutes)
  claim identical(result.verdict, verdict)
  claim has_true_delays(city, closed, result) and has_quickest_times(city, closed, result)
  claim audit.carries_routed_trips(city, result) and audit.has_true_gap(city, result)

  assignment = Assignment {
    verdict,
    volumes: graph.by_link(city, traffic.volumes, 0),
    link_minutes: graph.by_link<Minutes?>(
      city,
      arc_minutes.map(minutes => some(Minutes(minutes))),
      none,
    ),
    journey_minutes,
  }

  prove every at, journey in city.journeys {
    drive.is_quickest(
      city,
      closed,
      assignment.link_minutes,
      journey.from,
      journey.to,
      assignment.journey_minutes[at],
    )
  } by {
    drive.quickest_route_is_quickest_drive(
      city,
      closed,
      assignment.link_minutes,
      graph,
      arc_minutes,
      journey.from,
      journey.to,
      assignment.journey_minutes[at],
    )
  }

  if not audit.is_balanced(city, assignment) { panic("the volumes carry every routed trip") }
  if not audit.has_true_gap(city, assignment) { panic("the gap is that of the reported volumes") }
  assignment
}

spec fn are_delays(city: City, graph: Graph, volumes: [Int], arc_minutes: [F64]) -> Bool {
  volumes.size == graph.arc_count()
    and arc_minutes.size == graph.arc_count()
    and every arc, at in graph.links {
      city.links.get(at) is some(link)
        and identical(arc_minutes[arc], delay.minutes_with(link, volumes[arc]))
    }
}

fn aim(
  city: City,
  traffic: Mix,
  minutes: [F64],
  driving: Driving,
  take loading: Loading,
) -> Target {
  change = added_vehicles(traffic.volumes, loading)
  saving = -math.dot(change, minutes.map(gap.in_units))
  Target { loading, change, gap: gap.relative(city, saving, driving) }
}

// Subtracting the exact volumes first keeps a small gap from being lost in rounding.
simd fn added_vehicles(volumes: [Int], loading: [i32]) -> List<F64> {
  require loading.size == volumes.size

  simd512.enable()
  List.filled_by(loading.size, arc => vehicles(whole * Int(loading[arc]) - volumes[arc]))
}

// Moves the best fraction of every part's share to the target, and then evens out the parts. It
// returns false, and leaves the volumes as they were, if that fraction is too small to move
// anything.
fn shift(edit traffic: Mix, curves: Curves, take target: Target) -> Bool {
  step = curves.best_step(traffic.volumes, target.change, 1.0)
  var shares = traffic.shares().map(share => {
    share - ((step * F64(share)).to_int() else panic("a step is from 0 to 1"))
  })

  moved = whole - shares.sum()
  if moved == 0 { return false }
  shares.push(moved)
  traffic.add(take target.loading)
  traffic.set_shares(shares)
  rebalance(edit traffic, curves)
  true
}
