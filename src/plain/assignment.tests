// The plain version of src/assignment.stet, which has to give the very same answers.
import math
import ../assignment { Assignment, Ending, Goal, Verdict }
import ../city { City, Minutes }
import ./delay { Curves }
import ../gap { rounding }
import ../graph { Graph }
import ./mix { Mix, vehicles, whole }
import ./rebalance { rebalance }
import ../routing { Loading, quickest_routes }
import ./fast_routing { PlainRouter }

// The traffic as it stands in one round, for each arc.
data Conditions { vehicles: List<F64>, minutes: List<F64> }

// A loading to shift toward: how it differs from the traffic on each arc, and what it would save.
data Target { loading: Loading, change: List<F64>, gap: F64 }

// `closed` has positions in `City.links`.
pub fn plain_assign(city: City, closed: [Int], goal: Goal) -> Assignment {
  graph = Graph.new(city, closed)
  curves = Curves.new(graph.links.map(link => city.links[link]))
  var fast = PlainRouter.build(city, graph, 1)
  free_minutes = curves.minutes(List.filled(graph.arc_count(), 0.0))
  is_any_blocked = free_minutes.any(minutes => minutes > 1_000_000.0)
  var traffic = Mix.new(
    if not is_any_blocked and edit fast is some(router) {
      router.load_quickest(free_minutes)
    } else {
      quickest_routes(city, graph, free_minutes, 1).loading
    }
  )

  var rounds = 0
  loop {
    rounds += 1
    now = conditions(traffic, curves)
    driven = math.dot(now.vehicles, now.minutes)
    margin = if driven == 0.0 { 0.0 } else { rounding(city) * (driven / counted_minutes(now)) }

    // The fast router only keeps the work going. Its routes may be a little slow, which would make
    // the gap look small, so a verdict always comes from the Dijkstra trees below.
    if rounds < goal.max_rounds and edit fast is some(router) {
      cap = if is_any_blocked { 2.0 * minutes_in_use(now) + 1.0 } else { F64.infinity() }
      estimate = aim(traffic, now, router.load_quickest(now.minutes.map(time => min(time, cap))))
      is_far = estimate.gap >= goal.tolerance or margin < goal.tolerance <= estimate.gap + margin
      if is_far and shift(edit traffic, curves, now, estimate) { continue }
    }

    routes = quickest_routes(city, graph, now.minutes, 1)
    target = aim(traffic, now, routes.loading)
    gap = target.gap
    ending: Ending = if gap + margin < goal.tolerance {
      :settled
    } else if gap < goal.tolerance and margin >= goal.tolerance {
      :out_of_precision
    } else if rounds >= goal.max_rounds {
      :out_of_rounds
    } else if shift(edit traffic, curves, now, target) {
      continue
    } else {
      :out_of_precision
    }

    return Assignment {
      verdict: Verdict { ending, rounds, gap, margin },
      volumes: graph.by_link(city, traffic.volumes, 0),
      link_minutes: graph.by_link<Minutes?>(
        city,
        now.minutes.map(minutes => some(Minutes(minutes))),
        none,
      ),
      journey_minutes: routes.journey_minutes,
    }
  }
}

fn conditions(traffic: Mix, curves: Curves) -> Conditions {
  on_arcs = traffic.volumes.map(vehicles)
  Conditions { minutes: curves.minutes(on_arcs), vehicles: on_arcs }
}

fn aim(traffic: Mix, now: Conditions, take loading: Loading) -> Target {
  // Subtracting the exact volumes first keeps a small gap from being lost in rounding.
  change = List.filled_by(loading.size, arc => {
    vehicles(whole * Int(loading[arc]) - traffic.volumes[arc])
  })

  gap = relative_gap(-math.dot(change, now.minutes), counted_minutes(now))
  Target { loading, change, gap }
}

fn minutes_in_use(now: Conditions) -> F64 {
  math.dot(now.vehicles.map(count => if count > 0.0 { 1.0 } else { 0.0 }), now.minutes)
}

// No road counts for more than an hour a vehicle.
fn counted_minutes(now: Conditions) -> F64 {
  math.dot(now.vehicles, now.minutes.map(minutes => min(minutes, 60.0)))
}

// A saving is only ever below zero by rounding.
fn relative_gap(saving: F64, counted: F64) -> F64 {
  if saving <= 0.0 { 0.0 } else { min(saving / counted, 1.0) }
}

// Moves the best fraction of every part's share to the target, and then evens out the parts. It
// returns false, and leaves the volumes as they were, if that fraction is too small to move
// anything.
fn shift(edit traffic: Mix, curves: Curves, now: Conditions, take target: Target) -> Bool {
  step = curves.best_step(now.vehicles, target.change, 1.0)
  newest = traffic.parts.size
  traffic.add(target.loading)
  for part in 0..newest {
    amount = (step * F64(traffic.parts[part].share)).to_int() else panic("a step is from 0 to 1")
    traffic.shift(part, newest, amount)
  }

  has_moved = traffic.parts[newest].share > 0
  traffic.drop_unused()
  if has_moved { rebalance(edit traffic, curves) }
  has_moved
}
