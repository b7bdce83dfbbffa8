// The Frank-Wolfe method. Each round finds everyone's quickest route at the current delays,
// measures how much those routes would save, and shifts some of the traffic onto them.
import math
import ./city { City }
import ./delay { Curves }
import ./graph { Graph }
import ./mix { Mix, vehicles, whole }
import ./routing { Loading, Router }

pub data Goal { tolerance: F64, max_rounds: Int }

pub type Ending =
  | settled
  | out_of_rounds
  | stuck  // The shift that would help is too small for a share to hold.

// `gap` is the room for improvement: the part of all driving time that the quickest routes would
// save.
pub data Verdict { ending: Ending, rounds: Int, gap: F64 }

// Where the traffic goes in one scenario.
pub data Assignment {
  verdict: Verdict,
  volumes: List<Int>,           // for each of the city's links, where `mix.whole` is one vehicle
  link_minutes: List<F64?>,     // none if the link is closed
  journey_minutes: List<F64?>,  // for each of the city's journeys, and none if it's unreachable
}

// `closed` has positions in `City.roads`.
pub fn assign(city: City, closed: [Int], goal: Goal, worker_count: Int) -> Assignment {
  graph = Graph.new(city, closed)
  curves = Curves.new(graph.links.map(link => city.links[link]))
  var router = Router.new(city, graph, worker_count)
  empty_roads = List.filled(graph.arc_count(), 0.0)
  var traffic = Mix.new(router.load_quickest(curves.minutes(empty_roads)))
  verdict = settle(edit traffic, edit router, curves, goal)

  arc_minutes = curves.minutes(traffic.volumes.map(vehicles))
  Assignment {
    verdict,
    volumes: graph.by_link(city, traffic.volumes, 0),
    link_minutes: graph.by_link<F64?>(city, arc_minutes.map(minutes => some(minutes)), none),
    journey_minutes: router.journey_minutes(arc_minutes),
  }
}

// Every way out comes after a measurement and before any shift, so the verdict's gap is that of the
// traffic as it's left.
fn settle(edit traffic: Mix, edit router: Router, curves: Curves, goal: Goal) -> Verdict {
  var rounds = 1
  loop {
    current = traffic.volumes.map(vehicles)
    minutes = curves.minutes(current)
    quickest = router.load_quickest(minutes)

    // Subtracting the exact volumes first keeps a small gap from being lost in rounding.
    change = List.filled_by(current.size, arc => {
      vehicles(whole * Int(quickest[arc]) - traffic.volumes[arc])
    })

    gap = relative_gap(-math.dot(change, minutes), math.dot(current, minutes))
    if gap < goal.tolerance { return Verdict { ending: :settled, rounds, gap } }
    if rounds >= goal.max_rounds { return Verdict { ending: :out_of_rounds, rounds, gap } }

    step = curves.best_step(current, change, 1.0)
    if not shift_toward(edit traffic, quickest, step) {
      return Verdict { ending: :stuck, rounds, gap }
    }

    rounds += 1
  }
}

// A saving is only ever below zero by the rounding of floats.
fn relative_gap(saving: F64, driven: F64) -> F64 {
  if saving <= 0.0 { 0.0 } else { saving / driven }
}

// Moves `step` of every part's share to a new part, and returns whether that moved anything.
fn shift_toward(edit traffic: Mix, take loading: Loading, step: F64) -> Bool {
  newest = traffic.parts.size
  traffic.add(loading)
  for part in 0..newest {
    amount = (step * F64(traffic.parts[part].share)).to_int() else panic("a step is from 0 to 1")
    traffic.shift(part, newest, amount)
  }

  has_moved = traffic.parts[newest].share > 0
  traffic.drop_unused()
  has_moved
}
