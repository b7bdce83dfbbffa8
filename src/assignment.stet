// The Frank-Wolfe method. Each round finds everyone's quickest route at the current delays,
// measures how much those routes would save, and shifts some of the traffic onto them.
import math
import ./city { City }
import ./delay { Curves }
import ./fast_routing { FastRouter }
import ./gap
import ./graph { Graph }
import ./mix { Mix, vehicles, whole }
import ./rebalance { rebalance }
import ./routing { Loading, quickest_routes }
import ./timetable { quickest_minutes }

pub data Goal { tolerance: F64, max_rounds: Int }

pub type Ending =
  | settled
  | out_of_rounds
  | stuck  // The shift that would help is too small for a share to hold.

pub data Verdict { ending: Ending, rounds: Int, gap: F64 }

// Where the traffic goes in one scenario.
pub data Assignment {
  verdict: Verdict,
  volumes: List<Int>,           // for each of the city's links, where `mix.whole` is one vehicle
  link_minutes: List<F64?>,     // none if the link is closed
  journey_minutes: List<F64?>,  // for each of the city's journeys, and none if it's unreachable
}

// The traffic as it stands in one round, for each arc.
data Conditions { vehicles: List<F64>, minutes: List<F64> }

// A loading to shift toward: how it differs from the traffic on each arc, and what it would save.
data Target { loading: Loading, change: List<F64>, gap: F64 }

// `closed` has positions in `City.roads`.
pub fn assign(city: City, closed: [Int], goal: Goal, worker_count: Int) -> Assignment {
  // A closed road carries nothing, in either direction.
  tested claim result.volumes.size == city.links.size
  tested claim every at, link in city.links {
    if closed.has(link.road) { result.volumes[at] == 0 }
  }

  // The traffic is called settled exactly when its gap is below the tolerance.
  tested claim (result.verdict.ending is :settled) == (result.verdict.gap < goal.tolerance)

  graph = Graph.new(city, closed)
  curves = Curves.new(graph.links.map(link => city.links[link]))
  var fast = FastRouter.build(city, graph, worker_count)
  free_minutes = curves.minutes(List.filled(graph.arc_count(), 0.0))
  var traffic = Mix.new(
    if edit fast is some(router) {
      router.load_quickest(free_minutes)
    } else {
      quickest_routes(city, graph, free_minutes, worker_count).loading
    }
  )

  var rounds = 0
  loop {
    rounds += 1
    now = conditions(traffic, curves)

    // The fast router only keeps the work going. Its routes may be a little slow, which would make
    // the gap look small, so a verdict always comes from the exact searches below.
    if edit fast is some(router) {
      if rounds < goal.max_rounds {
        estimate = aim(traffic, now, router.load_quickest(now.minutes))
        if estimate.gap >= goal.tolerance and shift(edit traffic, curves, now, estimate) {
          continue
        }
      }

      // This is nearly always the last round, which needs no routes.
      minutes = quickest_minutes(city, graph, now.minutes, router.by_origin(), worker_count)
      if gap.from_journeys(city, minutes, now.driven(), goal.tolerance) is some(measured)
          and verdict_of(measured, rounds, goal) is some(verdict) {
        return conclude(city, graph, verdict, traffic, now, minutes)
      }
    }

    routes = quickest_routes(city, graph, now.minutes, worker_count)
    target = aim(traffic, now, routes.loading)
    measured = target.gap
    if verdict_of(measured, rounds, goal) is some(verdict) {
      return conclude(city, graph, verdict, traffic, now, routes.journey_minutes)
    }

    if not shift(edit traffic, curves, now, target) {
      verdict = Verdict { ending: :stuck, rounds, gap: measured }
      return conclude(city, graph, verdict, traffic, now, routes.journey_minutes)
    }
  }
}

// Returns none if the traffic should be shifted again.
fn verdict_of(measured: F64, rounds: Int, goal: Goal) -> Verdict? {
  if measured < goal.tolerance { return Verdict { ending: :settled, rounds, gap: measured } }
  if rounds >= goal.max_rounds {
    return Verdict { ending: :out_of_rounds, rounds, gap: measured }
  }

  none
}

inline fn conclude(
  city: City,
  graph: Graph,
  verdict: Verdict,
  traffic: Mix,
  now: Conditions,
  take journey_minutes: List<F64?>,
) -> Assignment {
  Assignment {
    verdict,
    volumes: graph.by_link(city, traffic.volumes, 0),
    link_minutes: graph.by_link<F64?>(city, now.minutes.map(minutes => some(minutes)), none),
    journey_minutes,
  }
}

fn Conditions.driven(self) -> F64 { math.dot(@vehicles, @minutes) }

fn conditions(traffic: Mix, curves: Curves) -> Conditions {
  on_arcs = traffic.volumes.map(vehicles)
  Conditions { minutes: curves.minutes(on_arcs), vehicles: on_arcs }
}

fn aim(traffic: Mix, now: Conditions, take loading: Loading) -> Target {
  // Subtracting the exact volumes first keeps a small gap from being lost in rounding.
  change = List.filled_by(loading.size, arc => {
    vehicles(whole * Int(loading[arc]) - traffic.volumes[arc])
  })

  Target { loading, gap: gap.relative(-math.dot(change, now.minutes), now.driven()), change }
}

// Moves the best fraction of every part's share to the target, and then evens out the parts. It
// returns false, and leaves the volumes as they were, if that fraction is too small to move
// anything.
fn shift(edit traffic: Mix, curves: Curves, now: Conditions, take target: Target) -> Bool {
  step = curves.best_step(now.vehicles, target.change, 1.0)
  newest = traffic.parts.size
  traffic.add(target.loading)
  for part in 0..newest {
    amount = (step * F64(traffic.parts[part].share)).to_int() else panic("a step is from 0 to 1")
    traffic.shift(part, newest, amount)
  }

  has_moved = traffic.parts[newest].share > 0
  traffic.drop_unused()
  if has_moved { rebalance(edit traffic, curves) }
  has_moved
}
