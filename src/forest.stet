// The route trees of a batch of origins, grown side by side in the lanes of a few vectors.
//
// On a hierarchy a tree needs no queue. One sweep up finds the routes that only climb, and one
// sweep down extends them to every place. The trips then follow the routes backward. A batch's
// origins are neighbors, so they climb to the same nodes, and most lanes reach a node by the same
// way.
import masks
import ./city { Journey }
import ./layout { Layout, Node }
import ./shortcuts { Key, Shortcuts, Way, no_route }

const lanes = 32

// One vector holds this many keys.
const group_lanes = 8
const groups = lanes / group_lanes

// A node that the sweeps visit. Its `demand` is a row of `Forest.demand`, and 0 if it's no
// district.
data Stop { node: Node, slot: u32, demand: u32 }

// A node that the origins in some groups of a batch can climb to.
data Summit { node: Node, first_group: u8, end_group: u8 }

// The journeys of up to `lanes` origins, and all that they can climb to. Both are in node order.
pub data Batch { by_origin: List<[Journey]>, summits: List<Summit> }

// What's the same in every round.
pub type Plan {
  pub readonly batches: List<Batch>,
  stops: List<Stop>,
  demand_rows: List<u32>,  // for each place
  demand_row_count: Int,
}

pub fn Plan.new(
  shortcuts: Shortcuts,
  take by_origin: List<[Journey]>,
  is_district: [Bool],
) -> Plan {
  from by_origin

  layout = shortcuts.layout
  var demand_rows = List.filled(is_district.size, u32(0)), demand_row_count = 1
  var stops = List.filled_by(layout.node_count(), node => {
    Stop { node: Node(node), slot: layout.slots[node], demand: 0 }
  })

  for place, node in layout.nodes {
    if not is_district[place] { continue }
    demand_rows[place] = u32(demand_row_count)
    stops[node].demand = u32(demand_row_count)
    demand_row_count += 1
  }

  stops.retain(stop => shortcuts.is_needed[stop.node])
  by_origin.sort_by_int(journeys => layout.nodes[journeys[0].from])
  var batches = List<Batch>()
  for origins in by_origin.chunks(lanes) {
    batches.push(Batch { by_origin: copy origins, summits: find_summits(layout, origins) })
  }

  Plan { batches, stops, demand_rows, demand_row_count }
}

// A branch's nodes are side by side, so the origins below a summit are too. Each summit is found
// from the last of them, whose climb ends where the next origin's joins it.
fn find_summits(layout: Layout, by_origin: [[Journey]]) -> List<Summit> {
  origins = by_origin.map(journeys => layout.nodes[journeys[0].from])
  var summits = List<Summit>(), joining = List<(Node, Int)>()
  for lane, origin in origins {
    var node = origin, first_lane = lane
    loop {
      while joining.last() is some((joint, earlier)) and joint == node {
        first_lane = earlier
        joining.pop()
      }

      if origins.get(lane + 1) is some(next) and node >= next {
        joining.push((node, first_lane))
        break
      }

      summits.push(Summit {
        node,
        first_group: u8(first_lane / group_lanes),
        end_group: u8(lane / group_lanes + 1),
      })

      node = layout.uppers_of(node).first() else break
    }
  }

  summits
}

type Keys = [Key; lanes]
type Trips = [i32; lanes]

// One worker's scratch space. Between batches, `climbing` is all `no_route`, `summit_numbers` is
// all none, and there are no trips anywhere.
pub type Forest {
  climbing: List<Keys>,    // for each slot
  peaks: List<Keys> = [],  // for each summit, by routes that only climb. It's 0 only at the origin.
  times: List<Keys>,       // for each slot, without tags

  // For each stop, the tag of the way that each lane descends to it by, or 0 if it doesn't descend.
  // It fits, since a node's upper neighbors are all joined, and 2^16 would have too many legs to
  // number.
  choices: List<[u16; lanes]>,

  demand: List<Trips>,         // the trips that end at each district
  passing: List<Trips>,        // for each slot
  turning: List<Trips> = [],   // for each summit, the trips that climb to it
  summit_numbers: List<u32?>,  // for each node
}

pub fn Forest.new(shortcuts: Shortcuts, plan: Plan) -> Forest {
  slot_count = shortcuts.layout.slot_count
  Forest {
    climbing: List<Keys>.filled(slot_count, [no_route; lanes]),
    times: List<Keys>.filled(slot_count, [no_route; lanes]),
    choices: List.filled(plan.stops.size, [u16(0); lanes]),
    demand: List<Trips>.filled(plan.demand_row_count, [0; lanes]),
    passing: List<Trips>.filled(slot_count, [0; lanes]),
    summit_numbers: List<u32?>.filled(shortcuts.layout.node_count(), none),
  }
}

// Routes a batch's journeys, and adds their trips to the totals of the up ways and then the down.
pub fn Forest.route(edit self, shortcuts: Shortcuts, plan: Plan, batch: Batch, edit totals: [i32]) {
  for number, summit in batch.summits { @summit_numbers[summit.node] = u32(number) }
  @peaks.grow_to(batch.summits.size, [no_route; lanes])
  @turning.grow_to(batch.summits.size, [0; lanes])
  for lane, journeys in batch.by_origin {
    for journey in journeys { @demand[plan.demand_rows[journey.to]][lane] = journey.trips }
  }

  ups = shortcuts.ups.count()
  @sweep_up(shortcuts, batch)
  @sweep_down(shortcuts, plan.stops)
  @load_descents(shortcuts, plan.stops, edit totals[ups..])
  @load_climbs(shortcuts, batch.summits, edit totals[..ups])
  for summit in batch.summits { @summit_numbers[summit.node] = none }
}

simd fn Forest.sweep_up(edit self, shortcuts: Shortcuts, batch: Batch) {
  (layout, time_bits) = (shortcuts.layout, ~shortcuts.mask())
  var next_lane = 0
  for number, summit in batch.summits {
    slot = layout.slots[summit.node]
    @peaks[number] = replace(edit @climbing[slot], [no_route; lanes])
    if batch.by_origin.get(next_lane) is some(journeys)
        and layout.nodes[journeys[0].from] == summit.node {
      @peaks[number][next_lane] = 0
      next_lane += 1
    }

    ways = shortcuts.ups.of(summit.node)
    for group in Int(summit.first_group)..min(Int(summit.end_group), groups) {
      var times: [Key; group_lanes] = [0; group_lanes]
      for k in 0..group_lanes {
        times[k] = @peaks[number][group * group_lanes + k] & time_bits
      }

      for way in ways {
        edit known = @climbing[way.slot]
        for k in 0..group_lanes {
          known[group * group_lanes + k] = min(known[group * group_lanes + k], times[k] + way.key)
        }
      }
    }
  }
}

// A route that climbs to a node has the tag 0 here, so it wins a tie. That's why no route descends
// and then climbs again, which the loading relies on.
simd fn Forest.sweep_down(edit self, shortcuts: Shortcuts, stops: [Stop]) {
  mask = shortcuts.mask()
  for at, stop in reverse stops {
    var best: Keys = [no_route; lanes]
    if @summit_numbers[stop.node] is some(number) {
      for lane in 0..lanes { best[lane] = @peaks[number][lane] & ~mask }
    }

    for way in shortcuts.downs.of(stop.node) {
      above = @times[way.slot]
      for lane in 0..lanes { best[lane] = min(best[lane], above[lane] + way.key) }
    }

    edit times = @times[stop.slot]
    edit choices = @choices[at]
    for lane in 0..lanes { times[lane] = best[lane] & ~mask }
    for lane in 0..lanes { choices[lane] = u16.wrap(best[lane] & mask) }
  }
}

// Follows the routes backward from their destinations to their summits. A trip that has no route
// stays at its destination, and is dropped here or by `load_climbs`.
simd fn Forest.load_descents(edit self, shortcuts: Shortcuts, stops: [Stop], edit totals: [i32]) {
  for at, stop in stops {
    var trips = replace(edit @passing[stop.slot], [0; lanes])
    ending = replace(edit @demand[stop.demand], [0; lanes])
    for lane in 0..lanes { trips[lane] += ending[lane] }

    choices = @choices[at]
    var waiting = masks.bitmask_x32(lane => trips[lane] != 0)
    while waiting != 0 {
      choice = choices[waiting.trailing_zeros()]
      waiting &= masks.bitmask_x32(lane => choices[lane] != choice)
      var moving: Trips = [0; lanes]
      for lane in 0..lanes {
        moving[lane] = if choices[lane] == choice { trips[lane] } else { 0 }
      }

      if choice == 0 {
        @turning[@summit_numbers[stop.node] else continue] = moving
        continue
      }

      way = shortcuts.downs.firsts[stop.node] + Int(choice) - 1
      edit above = @passing[shortcuts.downs.items[way].slot]
      var total: i32 = 0
      for lane in 0..lanes { above[lane] += moving[lane] }
      for lane in 0..lanes { total += moving[lane] }
      totals[way] += total
    }
  }
}

// Follows the routes backward from their summits to their origins.
simd fn Forest.load_climbs(edit self, shortcuts: Shortcuts, summits: [Summit], edit totals: [i32]) {
  mask = shortcuts.mask()
  for number in reverse 0..summits.size {
    var waiting = masks.bitmask_x32(lane => @turning[number][lane] != 0)
    while waiting != 0 {
      lane = waiting.trailing_zeros()
      waiting &= waiting - 1
      (trips, key) = (replace(edit @turning[number][lane], 0), @peaks[number][lane])
      if key == 0 or key == no_route { continue }
      below = @summit_numbers[shortcuts.climbers[key & mask]] else panic("a climb is among summits")
      @turning[below][lane] += trips
      totals[key & mask] += trips
    }
  }
}
