// One round's times on a hierarchy. A leg is an edge in one direction: leg 2e climbs edge e, and
// leg 2e + 1 descends it. It stands for an arc, or for two legs that meet at a lower rank.
//
// Times here are whole ticks, and every arc takes at least one. So a route that visits a place
// twice is always slower than one that doesn't, which rounded floats or a road of no minutes would
// spoil.
//
// A key holds a time in its high bits and a leg in its low bits. So a single `min` of two keys
// keeps both the quicker time and the way that it came.
import math
import ../city { Place }
import ../graph { Graph }
import ./hierarchy { Hierarchy, Rank }
import ../samples { Terrain, free_arc_minutes, free_link_minutes, random_city, slow_search }

// The keys of all the arcs add up to about 2^60, so no route's key comes near this one, and two
// such keys can still be added.
pub const no_route = 1 << 61

pub type Legs {
  pub readonly hierarchy: Hierarchy,
  arc_legs: List<Int?>,         // none for an arc that leads back to its start
  edges_into: List<List<u32>>,  // for each rank, the edges that it's the upper end of
  leg_bits: Int,

  pub readonly keys: List<Int>,  // each leg's time, with its own number
  vias: List<u32>,  // the half of each leg that touches its upper end, or the leg itself for an arc
  arcs: List<u32>,  // the quickest arc of each leg that has one
}

pub inline fn up(edge: Int) -> Int { 2 * edge }
pub inline fn down(edge: Int) -> Int { 2 * edge + 1 }
pub inline fn is_down(leg: Int) -> Bool { leg & 1 == 1 }
pub inline fn edge_of(leg: Int) -> Int { leg >> 1 }

pub fn Legs.new(graph: Graph, take hierarchy: Hierarchy) -> Legs {
  count = 2 * hierarchy.uppers.size
  var edges_into = List.filled(graph.place_count(), List<u32>())
  for edge, upper in hierarchy.uppers { edges_into[upper].push(u32(edge)) }

  arc_legs = List.filled_by(graph.arc_count(), arc => {
    leg_between(hierarchy, hierarchy.ranks[graph.tails[arc]], hierarchy.ranks[graph.heads[arc]])
  })

  Legs {
    hierarchy,
    arc_legs,
    edges_into,
    leg_bits: u32(count).bit_width(),
    keys: List.filled(count, no_route),
    vias: List.filled(count, u32(0)),
    arcs: List.filled(count, u32(0)),
  }
}

fn leg_between(hierarchy: Hierarchy, from: Rank, to: Rank) -> Int? {
  if from == to { return none }
  if from < to {
    up(hierarchy.edge_between(from, to))
  } else {
    down(hierarchy.edge_between(to, from))
  }
}

// The bits of a key that hold its leg.
pub fn Legs.mask(self) -> Int { (1 << @leg_bits) - 1 }

// Gives each leg the time of the quickest way between its ends that only passes lower ranks.
pub fn Legs.set_times(edit self, arc_minutes: [F64]) {
  @set_arc_times(arc_minutes)

  // While a rank has its turn, this holds the best keys up to and down from each upper neighbor.
  var best = List.filled(@edges_into.size, [no_route; 2])
  (first_edges, uppers, mask) = (@hierarchy.first_edges[..], @hierarchy.uppers[..], @mask())
  for rank, edges_in in @edges_into {
    for edge in first_edges[rank]..first_edges[rank + 1] {
      best[uppers[edge]] = [@keys[up(edge)], @keys[down(edge)]]
    }

    // A lower neighbor's later edges all lead to upper neighbors of this rank.
    for edge in edges_in {
      (first, end) = (Int(edge) + 1, first_edges[Int(@hierarchy.lowers[edge]) + 1])
      (there, back) = (@keys[down(edge)] & ~mask, @keys[up(edge)] & ~mask)
      try_detours(edit best, uppers[first..end], @keys[up(first)..up(end)], there, back)
    }

    for edge in first_edges[rank]..first_edges[rank + 1] {
      for direction, key in best[uppers[edge]] {
        leg = up(edge) + direction
        @vias[leg] = u32(key & mask)
        @keys[leg] = (key & ~mask) | leg
      }
    }
  }
}

fn Legs.set_arc_times(edit self, arc_minutes: [F64]) {
  for leg, edit key in @keys { key = no_route | leg }

  (total_minutes, total_ticks) = (math.sum(arc_minutes), F64(1 << (60 - @leg_bits)))
  for arc, minutes in arc_minutes {
    leg = @arc_legs[arc] else continue
    share = if minutes > 0.0 { minutes / total_minutes } else { 0.0 }
    ticks = 1 + ((share * total_ticks).to_int() else panic("an arc's time is finite"))
    key = (ticks << @leg_bits) | leg
    if key < @keys[leg] {
      @keys[leg] = key
      @arcs[leg] = u32(arc)
    }
  }
}

// Tries going to each of `uppers` and back by way of one lower rank, whose legs to them have
// `keys`.
fn try_detours(edit best: [[Int; 2]], uppers: [Rank], keys: [Int], there: Int, back: Int) {
  require keys.size == 2 * uppers.size

  for edge, upper in uppers {
    edit known = best[upper]
    known[0] = min(known[0], there + keys[up(edge)])
    known[1] = min(known[1], keys[down(edge)] + back)
  }
}

// Passes the trips on each leg down to the arcs that it stands for. A leg's halves have lower
// numbers than it has, so one sweep does it.
pub fn Legs.unpack(self, take trips_by_leg: List<i32>) -> List<i32> {
  var trips_by_arc = List.filled(@arc_legs.size, i32(0))
  for leg in reverse 0..trips_by_leg.size {
    (trips, via) = (trips_by_leg[leg], Int(@vias[leg]))
    if trips == 0 { continue }
    if via == leg {
      trips_by_arc[@arcs[leg]] = trips
      continue
    }

    rest = @hierarchy.edge_between(@hierarchy.lowers[edge_of(via)], @hierarchy.lowers[edge_of(leg)])
    trips_by_leg[via] += trips
    trips_by_leg[if is_down(leg) { up(rest) } else { down(rest) }] += trips
  }

  trips_by_arc
}

test "a leg stands for the quickest way between its ends that only passes lower ranks" (
  seed: u32,
  has_ties: Bool,
) {
  city = random_city(seed, if has_ties { Terrain.even } else { Terrain.varied })
  graph = Graph.new(city, [])
  built = Hierarchy.build(graph, Int.max_value()) else panic("a small city fits")
  link_minutes = free_link_minutes(city)
  arc_minutes = free_arc_minutes(city, graph)
  var legs = Legs.new(graph, built)
  legs.set_times(arc_minutes.reversed())  // An earlier round must leave no trace.
  legs.set_times(arc_minutes)

  for leg, key in legs.keys {
    (lower, upper) = (built.lowers[edge_of(leg)], built.uppers[edge_of(leg)])
    ends = [lower, upper].map(rank => Place(built.ranks.find(rank) else panic("it has a place")))
    (from, to) = if is_down(leg) { (ends[1], ends[0]) } else { (ends[0], ends[1]) }
    too_high = city.links
      .filter(
        link => [link.from, link.to].any(end => built.ranks[end] > lower and not ends.has(end))
      )
      .map(link => link.road)

    quickest = slow_search(city, city.links_of(too_high), link_minutes, from)[to]
    expect (key >= no_route) == (quickest is none)
    expected = quickest else continue

    var surplus = List.filled(city.places.size, 0), minutes = 0.0
    for arc, trips in legs.unpack(List.filled_by(legs.keys.size, other => i32(Int(other == leg)))) {
      minutes += F64(trips) * arc_minutes[arc]
      surplus[graph.tails[arc]] -= trips
      surplus[graph.heads[arc]] += trips
    }

    expect (minutes - expected).abs() < 1e-9
    expect surplus == List.filled_by(surplus.size, place => Int(place == to) - Int(place == from))
  }
}
