// The route trees of a batch of origins, grown side by side in the lanes of a few vectors.
//
// On a hierarchy a tree needs no queue. One sweep up finds the routes that only climb, and one
// sweep down extends them to every place. The trips then follow the routes backward. A batch's
// origins are neighbors, so they climb to the same nodes, and most lanes reach a node by the same
// way.
import masks
import cpu/simd512
import ./batches { Batch, Summit, group_lanes, lanes, times_in }
import ./city { Journey }
import ./layout { Node }
import ./shortcuts { Key, Shortcuts, no_route }

const groups = lanes / group_lanes

type Keys = [Key; lanes]

// No count can be above `max_trips`, which is less than this.
const count_limit = 1 << 30
type Count = u32 where it < count_limit
type Counts = [Count; lanes]

// The lanes of counts that one vector holds.
const width = 16

// A node that the sweeps visit.
data Stop { node: Node, slot: u32 }

// One worker's scratch space. Between batches, `climbing` is all `no_route`, `summit_numbers` is
// all none, and there are no trips anywhere.
pub type Forest {
  stops: List<Stop>,
  climbing: List<[Key; group_lanes]>,  // for each slot
  peaks: List<Keys> = [],  // for each summit, by routes that only climb. It's 0 only at the origin.
  times: List<Keys>,  // for each slot, without tags

  // For each stop, the tag of the way that each lane descends to it by, or 0 if it doesn't descend.
  // A node's upper neighbors are all joined, and 2^16 would have too many legs to number. So a tag
  // fits, which `sweep_down` checks.
  choices: List<[u16; lanes]>,
  chosen: List<u64>,  // for each stop, bit n is set if a lane's choice is n, or n + 64 and so on

  passing: List<Counts>,       // for each slot
  turning: List<Counts> = [],  // for each summit, the trips that climb to it
  summit_numbers: List<u32?>,  // for each node
}

pub fn Forest.new(shortcuts: Shortcuts) -> Forest {
  layout = shortcuts.layout
  stops = shortcuts.needed.map(node => Stop { node, slot: layout.slots[node] })
  Forest {
    climbing: List<[Key; group_lanes]>.filled(layout.slot_count, [no_route; group_lanes]),
    times: List<Keys>.filled(layout.slot_count, [no_route; lanes]),
    choices: List.filled(stops.size, [u16(0); lanes]),
    chosen: List.filled(stops.size, u64(0)),
    passing: List<Counts>.filled(layout.slot_count, [0; lanes]),
    summit_numbers: List<u32?>.filled(layout.node_count(), none),
    stops,
  }
}

// One worker's trips on the up ways and then the down, and the journeys that were routed to get
// them. Only `Forest.route` adds to either.
pub type Tally {
  pub readonly totals: List<i32>,
  pub readonly routed: ProofOnly<List<Journey>> = proof_only([]),
}

pub fn Tally.new(shortcuts: Shortcuts) -> Tally {
  Tally { totals: List.filled(shortcuts.ups.count() + shortcuts.downs.count(), i32(0)) }
}

// Routes a batch's journeys, and adds their trips to the tally.
pub fn Forest.route(edit self, shortcuts: Shortcuts, batch: Batch, edit tally: Tally) {
  claim every journey: Journey {
    tally.routed.count_of(journey)
      == (old tally).routed.count_of(journey) + times_in(batch.by_origin, journey)
  }

  for number, summit in batch.summits { @summit_numbers[summit.node] = u32(number) }
  @peaks.clear()
  @peaks.grow_to(batch.summits.size, [no_route; lanes])
  @turning.grow_to(batch.summits.size, [0; lanes])
  for lane, journeys in batch.by_origin {
    @peaks[@summit_number(shortcuts.layout.nodes[journeys[0].from])][lane] = 0
  }

  ups = shortcuts.ups.count()
  for group in 0..groups { @sweep_up(shortcuts, batch.summits, group) }
  @sweep_down(shortcuts)
  @load_descents(shortcuts, batch, edit tally.totals[ups..])
  @load_climbs(shortcuts, batch.summits, edit tally.totals[..ups])
  proof batches.times_in_all(batch.by_origin)
  tally.routed = proof_only(tally.routed + batch.by_origin.flat_map(journeys => journeys))
  for summit in batch.summits { @summit_numbers[summit.node] = none }
}

inline fn Forest.summit_number(self, node: Node) -> Int {
  @summit_numbers[node] else panic("a climb only passes summits")
}

simd fn Forest.sweep_up(edit self, shortcuts: Shortcuts, summits: [Summit], group: Int) {
  require 0 <= group < groups

  (slots, time_bits) = (shortcuts.layout.slots[..], ~shortcuts.mask())
  edit climbing = @climbing[..]
  for number, summit in summits {
    if not (summit.first_group <= group < summit.end_group) { continue }
    var times = replace(edit climbing[slots[summit.node]], [no_route; group_lanes])
    edit peak = @peaks[number]
    for k in 0..group_lanes { times[k] = min(times[k], peak[group * group_lanes + k]) }
    for k in 0..group_lanes { peak[group * group_lanes + k] = times[k] }
    for k in 0..group_lanes { times[k] &= time_bits }
    for way in shortcuts.ups.of(summit.node) {
      edit known = climbing[way.slot]
      for k in 0..group_lanes { known[k] = min(known[k], times[k] + way.key) }
    }
  }
}

// A route that climbs to a node has the tag 0 here, so it wins a tie. That's why no route descends
// and then climbs again, which the loading relies on.
simd fn Forest.sweep_down(edit self, shortcuts: Shortcuts) {
  stops = @stops[..]
  mask = shortcuts.mask()
  (ways, firsts) = (shortcuts.downs.items[..], shortcuts.downs.firsts[..])
  edit all_times = @times[..]
  edit all_choices = @choices[..stops.size]
  edit all_chosen = @chosen[..stops.size]
  var end = shortcuts.downs.count(), all_bits = [0; group_lanes]
  for at, stop in reverse stops {
    var best: Keys = [no_route; lanes]
    if @summit_numbers[stop.node] is some(number) {
      for lane in 0..lanes { best[lane] = @peaks[number][lane] & ~mask }
    }

    first = Int(firsts[stop.node])
    for way in reverse ways[first..end] {
      above = all_times[way.slot]
      for lane in 0..lanes { best[lane] = min(best[lane], above[lane] + way.key) }
    }

    end = first
    edit times = all_times[stop.slot]
    edit choices = all_choices[at]
    var chosen: u64 = 0
    for lane in 0..lanes { times[lane] = best[lane] & ~mask }
    for lane in 0..lanes { choices[lane] = u16.wrap(best[lane] & mask) }
    for lane in 0..lanes { chosen |= u64(1) << (best[lane] & (mask & 63)) }
    all_chosen[at] = chosen
    for group in 0..groups {
      for k in 0..group_lanes { all_bits[k] |= best[group * group_lanes + k] }
    }
  }

  if all_bits.any(bits => (bits & mask) > u16.max_value()) { panic("a choice fits in 16 bits") }
}

// Follows the routes backward from their destinations to their summits. A trip that has no route
// stays at its destination, and is dropped here or by `load_climbs`.
simd fn Forest.load_descents(edit self, shortcuts: Shortcuts, batch: Batch, edit totals: [i32]) {
  simd512.enable()
  (ways, firsts) = (shortcuts.downs.items[..totals.size], shortcuts.downs.firsts[..])
  (stops, demand) = (@stops[..], batch.demand[..])
  (all_choices, all_chosen) = (@choices[..stops.size], @chosen[..stops.size])
  edit passing = @passing[..]
  var first = 0, next_demand = 0, all_bits = [u32(0); width]
  for at, stop in stops {
    edit own = passing[stop.slot]
    while demand.get(next_demand) is some(ending) and ending.node == stop.node {
      shift = ending.shift
      for part in 0..lanes / width {
        var more: [Count; width] = [0; width]
        for k in 0..width { more[k] = u32(ending.digits[width * part + k]) << shift }
        add(edit own, part, more, edit all_bits)
      }

      next_demand += 1
    }

    var trips: Counts = [0; lanes], choices = [u32(0); lanes]
    for lane in 0..lanes { trips[lane] = own[lane] }
    for lane in 0..lanes { own[lane] = 0 }
    for lane in 0..lanes { choices[lane] = u32(all_choices[at][lane]) }

    end = Int(firsts[Int(stop.node) + 1])
    var chosen = all_chosen[at]
    if chosen & 1 == 1 and @summit_numbers[stop.node] is some(number) {
      edit turning = @turning[number]
      for lane in 0..lanes {
        turning[lane] = if choices[lane] == 0 { trips[lane] } else { 0 }
      }
    }

    if end - first >= 64 {
      for way in first..end {
        choice = u32(way - first + 1)
        if ((chosen >> (choice & 63)) & 1) == 0 { continue }
        totals[way] += i32(
          follow(trips, choices, choice, edit passing[ways[way].slot], edit all_bits)
        )
      }
    } else {
      chosen &= ~u64(1)
      while chosen != 0 {
        choice = masks.first_set_bit(chosen)
        chosen = masks.clear_first_set_bit(chosen)
        way = first + choice - 1
        totals[way] += i32(
          follow(trips, choices, u32(choice), edit passing[ways[way].slot], edit all_bits)
        )
      }
    }

    first = end
  }

  if all_bits.any(bits => bits >= count_limit) { panic("no count is above the city's trips") }
}

// Moves the trips of the lanes that have made `choice`, and returns how many there are.
inline fn follow(
  trips: Counts,
  choices: [u32; lanes],
  choice: u32,
  edit above: Counts,
  edit all_bits: [u32; width],
) -> Int {
  var sums = [u32(0); width], total = 0
  for part in 0..lanes / width {
    var moving: [Count; width] = [0; width]
    for k in 0..width {
      moving[k] = if choices[width * part + k] == choice { trips[width * part + k] } else { 0 }
    }

    add(edit above, part, moving, edit all_bits)
    for k in 0..width { sums[k] += moving[k] }
  }

  for k in 0..width { total += Int(sums[k]) }
  total
}

// Adds to one vector of counts. A guard on each sum would double the time, so the sums' bits are
// gathered in `all_bits`, which the caller has to test.
inline fn add(edit counts: Counts, part: Int, more: [Count; width], edit all_bits: [u32; width]) {
  var sums = [u32(0); width]
  for k in 0..width { sums[k] = counts[width * part + k] + more[k] }
  for k in 0..width { all_bits[k] |= sums[k] }
  for k in 0..width { counts[width * part + k] = sums[k] & (count_limit - 1) }
}

// Follows the routes backward from their summits to their origins.
simd fn Forest.load_climbs(edit self, shortcuts: Shortcuts, summits: [Summit], edit totals: [i32]) {
  simd512.enable()
  mask = shortcuts.mask()
  for number in reverse 0..summits.size {
    var waiting = masks.bitmask_x64(lane => @turning[number][lane] != 0)
    while waiting != 0 {
      lane = waiting.trailing_zeros()
      waiting &= waiting - 1
      (trips, key) = (replace(edit @turning[number][lane], 0), @peaks[number][lane])
      if key == 0 or key == no_route { continue }
      below = @summit_number(shortcuts.climbers[key & mask])
      @turning[below][lane] += trips
      totals[key & mask] += i32(trips)
    }
  }
}
