// Finds the loading of `quickest_routes` on a hierarchy, many times faster. Its times are rounded
// to ticks, so where two routes nearly tie it may choose the slower.
//
// As there, each worker has whole-number totals of its own, and a tree depends only on its origin.
import parallel
import ./batches { Batch }
import ./city { City }
import ./forest { Forest }
import ./graph { Graph }
import ./hierarchy { Hierarchy }
import ./layout { Layout }
import ./routing { Loading, add_up }
import ./shortcuts { Shortcuts }

// Building a hierarchy may take this many steps for each origin and arc. One that takes more has so
// many shortcuts that timing them would be slower than plain trees.
const work_per_origin_and_arc = 8

pub type FastRouter { shortcuts: Shortcuts, batches: List<Batch>, worker_count: Int }

// Returns none if a hierarchy wouldn't pay. That never depends on the number of workers.
pub fn FastRouter.build(city: City, graph: Graph, worker_count: Int) -> FastRouter? {
  require worker_count >= 1

  by_origin = city.journeys.chunks_by(journey => journey.from)
  max_work = work_per_origin_and_arc * by_origin.size * graph.arc_count()
  layout = Layout.new(try Hierarchy.build(graph, max_work))

  var is_district = List.filled(city.places.size, false)
  for journey in city.journeys {
    is_district[journey.from] = true
    is_district[journey.to] = true
  }

  shortcuts = Shortcuts.new(graph, layout, is_district)
  planned = batches.plan(shortcuts.layout, by_origin)
  FastRouter { worker_count: min(worker_count, max(planned.size, 1)), shortcuts, batches: planned }
}

// Returns a number for each place, such that neighboring places have close ones.
pub fn FastRouter.ranks(self) -> [u32] { @shortcuts.layout.nodes }

pub fn FastRouter.load_quickest(edit self, arc_minutes: [F64]) -> Loading {
  @shortcuts.set_times(arc_minutes)
  totals = parallel.filled_by(@worker_count, first => {
    var forest = Forest.new(@shortcuts)
    var own = List.filled(@shortcuts.ups.count() + @shortcuts.downs.count(), i32(0))
    for batch in first..@batches.size by @worker_count {
      forest.route(@shortcuts, @batches[batch], edit own)
    }

    own
  })

  by_way = add_up(totals.map(own => own[..]))
  ups = @shortcuts.ups.count()
  loading = @shortcuts.unpack(by_way[..ups], by_way[ups..])
  @shortcuts.drop_ways()
  loading
}
