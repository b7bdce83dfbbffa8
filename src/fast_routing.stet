// Finds the loading of `quickest_routes` on a hierarchy, many times faster. Its times are rounded
// to ticks, so where two routes nearly tie it may choose the slower.
//
// As there, each worker has whole-number totals of its own, and a tree depends only on its origin.
import parallel
import ./batches { Batch, times_in }
import ./city { City, Journey }
import ./dead_ends
import ./dealing { own_total, worker_for }
import ./forest { Forest, Tally }
import ./graph { Graph }
import ./hierarchy { Hierarchy }
import ./layout { Layout }
import ./routing { Loading, add_up }
import ./shortcuts { Shortcuts }

// Building a hierarchy may take this many steps for each origin and arc. One that takes more has so
// many shortcuts that timing them would be slower than Dijkstra trees.
const work_per_origin_and_arc = 8

pub type FastRouter { shortcuts: Shortcuts, batches: List<Batch>, worker_count: Int }

// Returns none if a hierarchy wouldn't pay. That never depends on the number of workers.
pub fn FastRouter.build(city: City, graph: Graph, worker_count: Int) -> FastRouter? {
  require worker_count >= 1

  // The batches have each of the city's journeys once, unless no open road leaves its origin.
  claim if result is some(router) {
    every journey: Journey {
      router.times_planned(journey)
        == if graph.tails.has(journey.from) { city.journeys.count_of(journey) } else { 0 }
    }
  }

  // Dead ends count here too. Leaving them out would take some cities' hierarchies away, and so
  // change their volumes.
  by_origin = city.journeys.chunks_by(journey => journey.from)
  proof batches.times_in_all(by_origin)
  max_work = work_per_origin_and_arc * by_origin.size * graph.arc_count()
  layout = Layout.new(try Hierarchy.build(graph, max_work))

  var is_district = List.filled(city.places.size, false)
  for journey in city.journeys {
    is_district[journey.from] = true
    is_district[journey.to] = true
  }

  shortcuts = Shortcuts.new(graph, layout, is_district)
  planned = batches.plan(shortcuts.layout, dead_ends.leave_out(graph, by_origin))
  FastRouter { worker_count: min(worker_count, max(planned.size, 1)), shortcuts, batches: planned }
}

spec fn FastRouter.times_planned(self, journey: Journey) -> Int {
  @batches.sum(batch => times_in(batch.by_origin, journey))
}

// Returns a number for each place, such that neighboring places have close ones.
pub fn FastRouter.ranks(self) -> [u32] { @shortcuts.layout.nodes }

pub fn FastRouter.load_quickest(edit self, arc_minutes: [F64]) -> Loading {
  claim identical(@batches, old @batches)

  @shortcuts.set_times(arc_minutes)
  by_way = add_up(@route_batches().map(tally => tally.totals[..]))
  ups = @shortcuts.ups.count()
  loading = @shortcuts.unpack(by_way[..ups], by_way[ups..])
  @shortcuts.drop_ways()
  loading
}

// Returns each worker's tally.
fn FastRouter.route_batches(self) -> List<Tally> {
  require @worker_count >= 1

  // Every journey is routed exactly once, whatever the number of workers.
  claim every journey: Journey {
    result.sum(tally => tally.routed.count_of(journey)) == @times_planned(journey)
  }

  tallies = parallel.filled_by(@worker_count, worker => @work(worker))
  prove every journey: Journey {
    tallies.sum(tally => tally.routed.count_of(journey)) == @times_planned(journey)
  } by {
    dealing.each_job_once(@batches.size, @worker_count, at => @times_in_batch(at, journey))
    prove tallies.sum(tally => tally.routed.count_of(journey)) == range_list(0, @worker_count).sum(
      worker => own_total(@batches.size, @worker_count, worker, at => @times_in_batch(at, journey))
    )
  }

  tallies
}

fn FastRouter.work(self, worker: Int) -> Tally {
  require @worker_count >= 1
  claim every journey: Journey {
    result.routed.count_of(journey)
      == own_total(@batches.size, @worker_count, worker, at => @times_in_batch(at, journey))
  }

  var forest = Forest.new(@shortcuts), tally = Tally.new(@shortcuts)
  for at, batch in @batches {
    invariant every journey: Journey {
      tally.routed.count_of(journey)
        == own_total(at, @worker_count, worker, done => @times_in_batch(done, journey))
    }

    if worker_for(at, @worker_count) == worker { forest.route(@shortcuts, batch, edit tally) }
  }

  tally
}

spec fn FastRouter.times_in_batch(self, at: Int, journey: Journey) -> Int {
  batch = @batches.get(at) else return 0
  times_in(batch.by_origin, journey)
}
