// Sends every trip by its quickest route, with the origins shared out among threads.
//
// A worker adds trips to whole-number totals of its own, so it needs no lock. Whole numbers add up
// to the same sum in any order, and a tree depends only on its origin, so the merged totals don't
// depend on how many workers there are.
import parallel
import ./city { City, Journey }
import ./graph { Graph }
import ./route_tree { RouteTree }

// How many trips use each arc, when all the trips of a journey take one route.
pub type Loading = List<i32>

type Worker { tree: RouteTree, totals: Loading }

pub type Router { graph: read Graph, by_origin: List<[Journey]>, workers: List<Worker> }

pub fn Router.new(city: City, graph: Graph, worker_count: Int) -> Router {
  require worker_count >= 1

  Router {
    graph,
    by_origin: city.journeys.chunks_by(journey => journey.from).list(),
    workers: List.filled_by(worker_count, _ => Worker {
      tree: RouteTree.new(graph),
      totals: List.filled(graph.arc_count(), i32(0)),
    }),
  }
}

pub fn Router.load_quickest(edit self, arc_minutes: [F64]) -> Loading {
  stride = @workers.size
  @workers.parallel_each((first, edit worker) => {
    worker.totals.fill(0)

    // Neighboring origins tend to take about as long, so dealing them out in turn evens the work.
    for origin in first..@by_origin.size by stride {
      journeys = @by_origin[origin]
      worker.tree.grow(@graph, arc_minutes, journeys[0].from)
      worker.tree.load(journeys, edit worker.totals)
    }
  })

  add_up(@workers.map(worker => worker.totals[..]))
}

// Merges the workers' totals.
pub fn add_up(totals: [[i32]]) -> List<i32> {
  var merged = copy totals[0]
  for own in totals[1..] {
    for at, trips in own { merged[at] += trips }
  }

  merged
}

// Returns the quickest time for each of the city's journeys, or none if it has no route.
pub fn Router.journey_minutes(self, arc_minutes: [F64]) -> List<F64?> {
  parallel
    .map(@by_origin, journeys => {
      var tree = RouteTree.new(@graph)
      tree.grow(@graph, arc_minutes, journeys[0].from)
      journeys.map(journey => tree.minutes_to(journey.to))
    })
    .flatten()
}
