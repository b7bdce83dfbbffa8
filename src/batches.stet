// Groups the origins into batches of neighbors, with all that a forest needs for a batch and that's
// the same in every round.
import ./city { Journey }
import ./layout { Layout, Node }

pub const lanes = 64

// One vector holds this many keys.
pub const group_lanes = 8

// A node that the origins in some groups of a batch can climb to.
pub data Summit { node: Node, first_group: u8, end_group: u8 }

// Five digits hold any number of trips, and even the highest can be added to one without overflow.
const digit_bits = 6
type Digit = u8 where it < 1 << digit_bits
type Shift = u32 where it <= 4 * digit_bits

// One digit of each lane's trips to a node: the one that's `shift` bits up. Most journeys have few
// trips, so a destination usually has just one of these.
pub data Demand { node: Node, shift: Shift, digits: [Digit; lanes] }

// Each list is in node order. `by_origin` has the journeys of the origin in each lane.
pub data Batch { by_origin: List<[Journey]>, summits: List<Summit>, demand: List<Demand> }

// How many times a journey is among some origins' journeys.
pub spec fn times_in(by_origin: [[Journey]], journey: Journey) -> Int {
  by_origin.sum(journeys => journeys.count_of(journey))
}

pub proof fn times_in_all(by_origin: [[Journey]]) {
  decreases by_origin.size
  claim every journey: Journey {
    by_origin.flat_map(journeys => journeys).count_of(journey) == times_in(by_origin, journey)
  }

  if by_origin.size > 0 { times_in_all(by_origin[1..]) }
}

pub fn plan(layout: Layout, take by_origin: List<[Journey]>) -> List<Batch> {
  from by_origin

  // No journey is left out or planned twice.
  claim every journey: Journey {
    result.sum(batch => times_in(batch.by_origin, journey)) == times_in(old by_origin, journey)
  }

  by_origin.sort_by_int(journeys => layout.nodes[journeys[0].from])
  var batches = List<Batch>(), done = 0
  while done < by_origin.size {
    invariant 0 <= done <= by_origin.size and every journey: Journey {
      batches.sum(batch => times_in(batch.by_origin, journey))
        == times_in(by_origin[..done], journey)
    }

    origins = by_origin[done..min(done + lanes, by_origin.size)]
    done += origins.size
    summits = find_summits(layout, origins)
    batches.push(Batch { by_origin: copy origins, summits, demand: find_demand(layout, origins) })
  }

  batches
}

// A branch's nodes are side by side, so the origins below a summit are too. Each summit is found
// from the last of them, whose climb ends where the next origin's joins it.
fn find_summits(layout: Layout, by_origin: [[Journey]]) -> List<Summit> {
  origins = by_origin.map(journeys => layout.nodes[journeys[0].from])
  var summits = List<Summit>(), joining = List<(Node, Int)>()
  for lane, origin in origins {
    var node = origin, first_lane = lane
    loop {
      while joining.last() is some((joint, earlier)) and joint == node {
        first_lane = earlier
        joining.pop()
      }

      if origins.get(lane + 1) is some(next) and node >= next {
        joining.push((node, first_lane))
        break
      }

      summits.push(Summit {
        node,
        first_group: u8(first_lane / group_lanes),
        end_group: u8(lane / group_lanes + 1),
      })

      node = layout.uppers_of(node).first() else break
    }
  }

  summits
}

fn find_demand(layout: Layout, by_origin: [[Journey]]) -> List<Demand> {
  var trip_bits = List.filled(layout.node_count(), i32(0))
  for journeys in by_origin {
    for journey in journeys { trip_bits[layout.nodes[journey.to]] |= journey.trips }
  }

  var demand = List<Demand>(), firsts = List.filled(layout.node_count(), u32(0))
  demand.reserve_exact(trip_bits.sum(bits => digit_count(bits)))
  for node, bits in trip_bits {
    firsts[node] = u32(demand.size)
    for digit in 0..digit_count(bits) {
      demand.push(Demand { node: Node(node), shift: Shift(digit_bits * digit), digits: [0; lanes] })
    }
  }

  for lane, journeys in by_origin {
    for journey in journeys {
      first = firsts[layout.nodes[journey.to]]
      for digit in 0..digit_count(journey.trips) {
        demand[first + digit].digits[lane] =
          Digit((journey.trips >> (digit_bits * digit)) % (1 << digit_bits))
      }
    }
  }

  demand
}

fn digit_count(trips: i32) -> Int { trips.bit_width().ceil_div(digit_bits) }
