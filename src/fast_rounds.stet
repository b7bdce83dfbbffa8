// How a scenario's rounds use the fast router: not at all if the city has none, and with care if a
// road is blocked. The router's ticks are a part of all the arcs' time, so one blocked road would
// make them too coarse for the rest.
import math
import ./city { City }
import ./fast_routing { FastRouter }
import ./graph { Graph }
import ./routing { Loading }

// No empty road takes longer than this, so only fixed vehicles can make one slower before any trip
// is routed. Such a road is blocked.
const blocked_minutes = 1_000_000.0

pub type FastRounds { router: FastRouter?, is_any_blocked: Bool }

// `first_minutes` has each arc's time before any trip is routed.
pub fn FastRounds.new(
  city: City,
  graph: Graph,
  first_minutes: [F64],
  worker_count: Int,
) -> FastRounds {
  FastRounds {
    router: FastRouter.build(city, graph, worker_count),
    is_any_blocked: first_minutes.any(minutes => minutes > blocked_minutes),
  }
}

// Returns none if there's no fast router, or if a road is blocked, since the times can't be capped
// until the trips have routes.
pub fn FastRounds.first_loading(edit self, first_minutes: [F64]) -> Loading? {
  edit router = @router else return none
  if @is_any_blocked { none } else { router.load_quickest(first_minutes) }
}

// `minutes` are the delays of `volumes`. Returns none if there's no fast router.
pub fn FastRounds.next_loading(edit self, minutes: [F64], volumes: [Int]) -> Loading? {
  edit router = @router else return none
  if @is_any_blocked {
    router.load_quickest(capped(minutes, volumes))
  } else {
    router.load_quickest(minutes)
  }
}

// No quickest route takes longer than the arcs that have trips do together, so capping the times
// well above that changes none of those routes.
fn capped(minutes: [F64], volumes: [Int]) -> List<F64> {
  in_use = math.sum_of_pairs(volumes, minutes, (volume, each_vehicle) => {
    if volume > 0 { each_vehicle } else { 0.0 }
  })

  minutes.map(each_vehicle => min(each_vehicle, 2.0 * in_use + 1.0))
}

// Returns the fast router's numbers for the places, which the exact search needs.
pub fn FastRounds.ranks(self) -> [u32]? { @router?.ranks() }
