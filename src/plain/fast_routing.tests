// The plain version of src/fast_routing.stet, which has to choose the very same routes. This one
// times every leg, and sweeps the ranks in order.
import ../city { City, Journey }
import ./forest { Forest, lanes, needed_ranks }
import ../graph { Graph }
import ./hierarchy { Hierarchy, Rank }
import ./legs { Legs }
import ../routing { Loading, add_up }

// Building a hierarchy may take this many steps for each origin and arc. One that takes more has so
// many shortcuts that timing them would be slower than Dijkstra trees.
const work_per_origin_and_arc = 8

type Worker { forest: Forest, totals: List<i32> }

pub type PlainRouter {
  legs: Legs,
  needed: List<Rank>,
  by_origin: List<[Journey]>,
  workers: List<Worker>,
}

// Returns none if a hierarchy wouldn't pay. That never depends on the number of workers.
pub fn PlainRouter.build(city: City, graph: Graph, worker_count: Int) -> PlainRouter? {
  require worker_count >= 1

  by_origin = city.journeys.chunks_by(journey => journey.from).list()
  max_work = work_per_origin_and_arc * by_origin.size * graph.arc_count()
  legs = Legs.new(graph, try Hierarchy.build(graph, max_work))
  needed = needed_ranks(legs.hierarchy, city.journeys)
  workers = List.filled_by(worker_count, _ => {
    Worker { forest: Forest.new(legs.hierarchy), totals: List.filled(legs.keys.size, i32(0)) }
  })

  PlainRouter { legs, needed, by_origin, workers }
}

pub fn PlainRouter.load_quickest(edit self, arc_minutes: [F64]) -> Loading {
  @legs.set_times(arc_minutes)
  stride = @workers.size * lanes
  @workers.parallel_each((number, edit worker) => {
    worker.totals.fill(0)
    for first in number * lanes..@by_origin.size by stride {
      batch = @by_origin[first..].first_items(lanes)
      worker.forest.route(@legs, @needed, batch, edit worker.totals)
    }
  })

  @legs.unpack(add_up(@workers.map(worker => worker.totals[..])))
}
