// The route trees of several origins, grown side by side in the lanes of a vector.
//
// On a hierarchy a tree needs no queue. One sweep up the ranks finds the routes that only climb,
// and one sweep down extends them to every place.
import ../city { Journey }
import ./hierarchy { Hierarchy, Rank }
import ./legs { Legs, down, edge_of, is_down, no_route, up }

pub const lanes = 8

pub type Forest {
  // For each rank and origin: the route's time and its last leg. It's 0 only at the origin.
  keys: List<[Int; lanes]>,
  climbed: List<Rank> = [],     // the ranks that the upward sweep reached
  passing: List<[i32; lanes]>,  // scratch space for `load`, which leaves it all zeros
}

pub fn Forest.new(hierarchy: Hierarchy) -> Forest {
  Forest {
    keys: List.filled(hierarchy.ranks.size, [no_route; lanes]),
    passing: List.filled(hierarchy.ranks.size, [i32(0); lanes]),
  }
}

// Returns the ranks that the journeys' routes can pass through, in order: the districts, and all
// that they can climb to. The sweeps skip the rest.
pub fn needed_ranks(hierarchy: Hierarchy, journeys: [Journey]) -> List<Rank> {
  var is_needed = List.filled(hierarchy.ranks.size, false)
  for journey in journeys {
    is_needed[hierarchy.ranks[journey.from]] = true
    is_needed[hierarchy.ranks[journey.to]] = true
  }

  for edge, lower in hierarchy.lowers {
    if is_needed[lower] { is_needed[hierarchy.uppers[edge]] = true }
  }

  List.filled_by(is_needed.size, rank => Rank(rank)).filter(rank => is_needed[rank])
}

// Routes the journeys of up to `lanes` origins, and adds their trips to each leg's total.
pub fn Forest.route(
  edit self,
  legs: Legs,
  needed: [Rank],
  by_origin: [[Journey]],
  edit totals: [i32],
) {
  require by_origin.size <= lanes

  ranks = legs.hierarchy.ranks[..]
  for rank in needed { @keys[rank] = [no_route; lanes] }
  for lane, journeys in by_origin { @keys[ranks[journeys[0].from]][lane] = 0 }
  @climbed.clear()
  sweep_up(edit @keys, edit @climbed, legs, needed)
  sweep_down(edit @keys, legs, needed)

  for lane, journeys in by_origin {
    for journey in journeys {
      rank = ranks[journey.to]
      if @keys[rank][lane] < no_route { @passing[rank][lane] += journey.trips }
    }
  }

  @load(legs, needed, edit totals)
}

// Both sweeps add two keys of about `no_route` at most, which can't overflow. They write `+%` so
// that an add is one vector instruction.
simd fn sweep_up(edit keys: [[Int; lanes]], edit climbed: List<Rank>, legs: Legs, needed: [Rank]) {
  (first_edges, uppers) = (legs.hierarchy.first_edges[..], legs.hierarchy.uppers[..])
  (leg_keys, time_bits) = (legs.keys[..], ~legs.mask())
  for rank in needed {
    var times = copy keys[rank], earliest = no_route
    for lane in 0..lanes { earliest = min(earliest, times[lane]) }
    if earliest == no_route { continue }

    climbed.push(rank)
    for lane in 0..lanes { times[lane] &= time_bits }
    for edge in first_edges[rank]..first_edges[Int(rank) + 1] {
      leg_key = leg_keys[up(edge)]
      var known = keys[uppers[edge]]
      for lane in 0..lanes { known[lane] = min(known[lane], times[lane] +% leg_key) }
      keys[uppers[edge]] = known
    }
  }
}

// A leg that climbs to a rank has a lower number than any that descends to it, so it wins a tie.
// That's why no route descends and then climbs again, which `load` relies on.
simd fn sweep_down(edit keys: [[Int; lanes]], legs: Legs, needed: [Rank]) {
  (first_edges, uppers) = (legs.hierarchy.first_edges[..], legs.hierarchy.uppers[..])
  (leg_keys, time_bits) = (legs.keys[..], ~legs.mask())
  for rank in reverse needed {
    var best = keys[rank]
    for edge in first_edges[rank]..first_edges[Int(rank) + 1] {
      (above, leg_key) = (keys[uppers[edge]], leg_keys[down(edge)])
      for lane in 0..lanes {
        best[lane] = min(best[lane], (above[lane] & time_bits) +% leg_key)
      }
    }

    keys[rank] = best
  }
}

// Follows all the routes backward at once: up to their highest ranks, and then down to the origins.
fn Forest.load(edit self, legs: Legs, needed: [Rank], edit totals: [i32]) {
  (lowers, uppers, mask) = (legs.hierarchy.lowers[..], legs.hierarchy.uppers[..], legs.mask())
  for rank in needed {
    for lane in 0..lanes {
      (trips, leg) = (@passing[rank][lane], @keys[rank][lane] & mask)
      if trips == 0 or not is_down(leg) { continue }
      @passing[rank][lane] = 0
      @passing[uppers[edge_of(leg)]][lane] += trips
      totals[leg] += trips
    }
  }

  for rank in reverse @climbed {
    for lane in 0..lanes {
      (trips, key) = (replace(edit @passing[rank][lane], 0), @keys[rank][lane])
      if trips == 0 or key == 0 { continue }
      @passing[lowers[edge_of(key & mask)]][lane] += trips
      totals[key & mask] += trips
    }
  }
}
