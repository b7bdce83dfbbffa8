// Sends every trip by its quickest route, with the origins shared out among threads.
//
// A worker adds trips to whole-number totals of its own, so it needs no lock. Whole numbers add up
// to the same sum in any order, and a tree depends only on its origin, so the merged totals don't
// depend on how many workers there are.
import parallel
import ./city { City, Journey, Minutes }
import ./graph { Graph }
import ./route { are_arc_times }
import ./route_tree { RouteTree }

// How many trips use each arc, when all the trips of a journey take one route.
pub type Loading = List<i32>

// `journey_minutes` has the quickest time for each of the city's journeys, or none if it has no
// route.
pub data Routes { loading: Loading, journey_minutes: List<Minutes?> }

type Worker { totals: Loading, minutes_by_origin: List<List<Minutes?>> }

pub fn quickest_routes(city: City, graph: Graph, arc_minutes: [F64], worker_count: Int) -> Routes {
  require worker_count >= 1, are_arc_times(graph, arc_minutes)

  by_origin = city.journeys.chunks_by(journey => journey.from).list()
  workers = parallel.filled_by(worker_count, first => {
    var worker = Worker { totals: List.filled(graph.arc_count(), i32(0)), minutes_by_origin: [] }

    // Neighboring origins tend to take about as long, so dealing them out in turn evens the work.
    for origin in first..by_origin.size by worker_count {
      journeys = by_origin[origin]
      tree = RouteTree.grow(graph, arc_minutes, journeys[0].from)
      tree.load(journeys, edit worker.totals)
      worker.minutes_by_origin.push(journeys.map(journey => tree.minutes_to(journey.to)))
    }

    worker
  })

  var journey_minutes = List<Minutes?>()
  for origin in 0..by_origin.size {
    journey_minutes.extend(workers[origin % worker_count].minutes_by_origin[origin / worker_count])
  }

  Routes { loading: add_up(workers.map(worker => worker.totals[..])), journey_minutes }
}

// Merges the workers' totals.
pub fn add_up(totals: [[i32]]) -> List<i32> {
  require totals.size >= 1, every own in totals { own.size == totals[0].size }
  claim result.size == totals[0].size
  claim every at, trips in result { trips == totals.sum(own => own.get(at) else 0) }

  var merged = copy totals[0]
  for own in totals[1..] {
    for at, trips in own { merged[at] += trips }
  }

  merged
}
