// The quickest routes from one origin to every place, and the traffic that they put on each arc.
part proofs/route_tree

import ./city { Journey, Minutes, Place }
import ./graph { Graph }
import ./route { Route, are_arc_times, is_quickest, max_route_minutes }

// The last step of the quickest route that has been found to a place.
data Step { from: Place = 0, arc: u32 = 0 }
data Arrival { minutes: F64, place: Place }

const no_turn = u32.max_value()
type Turn = u32 where it < no_turn

pub type RouteTree {
  minutes: List<F64>,  // infinite for a place that can't be reached
  steps: List<Step>,
  // the places that were reached, each after the one before it on its route
  order: List<Place>,
  turns: List<u32>,  // each place's position in `order`
}

// Finds the tree of `origin`, by Dijkstra's method.
pub fn RouteTree.grow(graph: Graph, arc_minutes: [F64], origin: Place) -> RouteTree {
  proved require are_arc_times(graph, arc_minutes)
  claim result.is_grown(graph, arc_minutes, origin)

  size = graph.place_count()
  var tree = RouteTree {
    minutes: List.filled(size, F64.infinity()),
    steps: List.filled(size, Step {}),
    order: [],
    turns: List.filled(size, no_turn),
  }

  tree.order.reserve_exact(size)
  tree.minutes[origin] = 0.0
  var queue = Heap<Arrival>()
  queue.push(Arrival { minutes: 0.0, place: origin }, is_earlier)
  spec var now = 0.0
  while queue.pop(is_earlier) is some(arrival) {
    invariant tree.is_in_order() and tree.follows_arcs(graph, arc_minutes, origin)
    invariant tree.awaits(queue.items(), now) and is_heap(queue.items(), is_earlier)
    invariant every arc, tail in graph.tails {
      tree.turns[tail] == no_turn
        or tree.minutes[graph.heads[arc]] <= tree.minutes[tail] + arc_minutes[arc]
    }

    place = arrival.place
    if tree.turns[place] != no_turn { continue }
    tree.turns[place] = Turn(tree.order.size)
    tree.order.push(place)
    here = tree.minutes[place]
    spec now = here
    for arc in Int(graph.first_arcs[place])..Int(graph.first_arcs[Int(place) + 1]) {
      invariant tree.is_in_order() and tree.follows_arcs(graph, arc_minutes, origin)
      invariant tree.awaits(queue.items(), now) and is_heap(queue.items(), is_earlier)
      invariant tree.turns[place] != no_turn and identical(tree.minutes[place], here)
      invariant every other, tail in graph.tails {
        tree.turns[tail] == no_turn
          or (tail == place and other >= arc)
          or tree.minutes[graph.heads[other]] <= tree.minutes[tail] + arc_minutes[other]
      }

      head = graph.heads[arc]
      minutes = here + arc_minutes[arc]
      prove graph.tails[arc] == place
      prove here <= minutes <= max_route_minutes
      if minutes < tree.minutes[head] {
        prove tree.turns[head] == no_turn
        tree.minutes[head] = minutes
        tree.steps[head] = Step { from: place, arc: u32(arc) }
        queue.push(Arrival { minutes, place: head }, is_earlier)
      }
    }
  }

  tree
}

pub spec fn RouteTree.is_grown(self, graph: Graph, arc_minutes: [F64], origin: Int) -> Bool {
  @is_rooted()
    and @follows_arcs(graph, arc_minutes, origin)
    and route.is_done(graph, arc_minutes, origin, @minutes)
    and every place, turn in @turns { (turn == no_turn) == (@minutes[place] == F64.infinity()) }
}

// It has no arcs if the place can't be reached.
pub spec fn RouteTree.route_to(self, place: Int) -> Route {
  decreases @turns.get(place) else 0

  (some(turn), some(step)) = (@turns.get(place), @steps.get(place)) else return Route { arcs: [] }
  if turn == no_turn or (@turns.get(step.from) else no_turn) >= turn { return Route { arcs: [] } }
  @route_to(step.from).then(step.arc)
}

// A tree has the quickest time to each place, and a route that takes that time.
pub proof fn RouteTree.has_quickest_route(
  self,
  graph: Graph,
  arc_minutes: [F64],
  origin: Int,
  place: Place,
) {
  require @is_grown(graph, arc_minutes, origin), place < graph.place_count()
  claim is_quickest(graph, arc_minutes, origin, place, @minutes_to(place))
  claim @route_to(place).matches(graph, arc_minutes, origin, place, @minutes_to(place))

  if @turns[place] != no_turn { @steps_make_a_route(graph, arc_minutes, origin, place) }
  route.done_is_quickest(graph, arc_minutes, origin, place, @minutes)
}

fn is_earlier(a: Arrival, b: Arrival) -> Bool { a.minutes < b.minutes }

// Returns none if there's no route.
pub fn RouteTree.minutes_to(self, place: Place) -> Minutes? { Minutes.of(@minutes[place]) }

// Adds the trips of the origin's journeys to the arcs of their routes, apart from those that have
// no route. It sweeps once from the leaves to the root, and doesn't walk each route.
pub fn RouteTree.load(self, journeys: [Journey], edit totals: [i32]) {
  proved require @is_rooted()
  claim every arc in 0..totals.size {
    totals[arc]
      == old totals[arc] + journeys.sum(journey => @trips_on(arc, journey.to, journey.trips))
  }

  var passing = List.filled(@minutes.size, i32(0))
  prove every arc in 0..totals.size { @still_to_load(passing, arc) == 0 } by {
    // So each place adds nothing to the sum.
    @nothing_to_load(passing, arc)
  }

  for at, journey in journeys {
    invariant every arc in 0..totals.size {
      @still_to_load(passing, arc)
        == journeys[..at].sum(done => @trips_on(arc, done.to, done.trips))
    }

    spec before = passing
    if @turns[journey.to] == no_turn { continue }
    passing[journey.to] += journey.trips
    proof @one_place_changes(before, passing, journey.to)
  }

  for turn in reverse 1..@order.size {
    invariant every place, trips in passing { trips == 0 or @turns[place] < turn }
    invariant every arc in 0..totals.size {
      totals[arc] + @still_to_load(passing, arc)
        == old totals[arc] + journeys.sum(journey => @trips_on(arc, journey.to, journey.trips))
    }

    place = @order[turn]
    if passing[place] == 0 { continue }
    step = @steps[place]
    spec before = passing
    trips = replace(edit passing[place], 0)
    spec between = passing
    totals[step.arc] += trips
    passing[step.from] += trips
    proof @one_place_changes(before, between, place)
    proof @one_place_changes(between, passing, step.from)
    proof @one_step_back(place, trips)
  }

  // Every trip is back at the origin, whose route has no arcs.
  prove every arc in 0..totals.size { @still_to_load(passing, arc) == 0 } by {
    // So each place adds nothing to the sum.
    @nothing_to_load(passing, arc)
  }
}

// What some trips to a place put on an arc.
pub spec fn RouteTree.trips_on(self, arc: Int, place: Int, trips: Int) -> Int {
  trips * @route_to(place).arcs.count_of(arc)
}
