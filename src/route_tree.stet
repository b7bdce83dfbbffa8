// The quickest routes from one origin to every place, and the traffic that they put on each arc.
import ./city { Journey, Minutes, Place }
import ./graph { Graph }

// The last step of the quickest route that has been found to a place.
data Step { from: Place = 0, arc: u32 = 0 }
data Arrival { minutes: F64, place: Place }

// One tree is used for origin after origin, so that a search allocates nothing.
pub type RouteTree {
  minutes: List<F64>,  // infinite for a place that can't be reached
  steps: List<Step>,
  // the places that were reached, each after the one before it on its route
  order: List<Place> = [],
  passing: List<i32>,  // scratch space for `load`, which leaves it all zeros
  queue: Heap<Arrival> = Heap(),
}

pub fn RouteTree.new(graph: Graph) -> RouteTree {
  size = graph.place_count()
  RouteTree {
    minutes: List.filled(size, F64.infinity()),
    steps: List.filled(size, Step {}),
    passing: List.filled(size, i32(0)),
  }
}

// Replaces the tree with that of `origin`, by Dijkstra's method. No arc's time may be negative.
pub fn RouteTree.grow(edit self, graph: Graph, arc_minutes: [F64], origin: Place) {
  @minutes.fill(F64.infinity())
  @order.clear()
  @minutes[origin] = 0.0
  @queue.push(Arrival { minutes: 0.0, place: origin }, is_earlier)
  while @queue.pop(is_earlier) is some(arrival) {
    place = arrival.place
    if arrival.minutes > @minutes[place] { continue }
    @order.push(place)
    for arc in Int(graph.first_arcs[place])..Int(graph.first_arcs[place + 1]) {
      head = graph.heads[arc]
      minutes = arrival.minutes + arc_minutes[arc]
      if minutes < @minutes[head] {
        @minutes[head] = minutes
        @steps[head] = Step { from: place, arc: u32(arc) }
        @queue.push(Arrival { minutes, place: head }, is_earlier)
      }
    }
  }
}

fn is_earlier(a: Arrival, b: Arrival) -> Bool { a.minutes < b.minutes }

// Returns none if there's no route.
pub fn RouteTree.minutes_to(self, place: Place) -> Minutes? { Minutes.of(@minutes[place]) }

// Adds the trips of the origin's journeys to the arcs of their routes, apart from those that have
// no route. It sweeps once from the leaves to the root, and doesn't walk each route.
pub fn RouteTree.load(edit self, journeys: [Journey], edit totals: [i32]) {
  for journey in journeys {
    if @minutes_to(journey.to) is not none { @passing[journey.to] += journey.trips }
  }

  for place in reverse @order[1..] {
    trips = replace(edit @passing[place], 0)
    step = @steps[place]
    totals[step.arc] += trips
    @passing[step.from] += trips
  }

  @passing[@order[0]] = 0
}
