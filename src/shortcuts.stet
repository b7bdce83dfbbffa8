// One round's times on a hierarchy. A leg is an edge in one direction: leg 2e climbs edge e, and
// leg 2e + 1 descends it. It stands for an arc, or for two legs that meet at a lower node.
//
// Times here are whole ticks, and every arc takes at least one. So a route that visits a place
// twice is always slower than one that doesn't, which rounded floats or a road of no minutes would
// spoil.
//
// A key holds a time in its high bits and a tag in its low bits. So a single `min` of two keys
// keeps both the quicker time and the way that it came, and the tags decide ties.
//
// About half of the legs are slower than some other route between their ends. No quickest route
// has one, so leaving them out changes nothing, and saves most of the work. They're much the same
// from round to round. So each leg remembers a route, and is left out if that one is quicker today.
import math
import ./graph { Graph }
import ./layout { Layout, Node }

// The keys of all the arcs add up to less than this one, which `to_keys` checks. A quickest route
// takes no arc twice, so its key does too.
pub const no_route = 1 << 61

// Any two keys can be added.
pub type Key = Int where 0 <= it < 2 * no_route

// A bound is a time without this many of its low bits, rounded up.
const bound_shift = 31
const no_bound = no_route >> bound_shift
type Bound = u32 where it <= no_bound

// A leg that's kept in this round, with the slot of its upper end.
pub data Way { key: Key, slot: u32, leg: u32 }

// Node n's ways are items[firsts[n]..firsts[n + 1]]. Only the nodes that are needed have any.
pub data Ways { items: List<Way>, firsts: List<u32> }

// What a leg stood for when it was last kept. The parts of a shortcut are legs. An arc's leg has a
// direct's position after all the legs, and then `nothing`.
data Parts { first: u32, second: u32 }

// A node that shortcuts can pass through, and its legs, which are what their parts can be.
data Via { node: Node, first_part: u32, part_count: u32 }

// Two legs that were quicker than `leg` at the last review.
data Detour { leg: u32, first: u32, second: u32 }

// A leg that has arcs, with its place in the table, and its quickest arc in this round.
data Direct { leg: u32, cell: u32, arc: u32 }

// Another arc of the leg that's at a position in `directs`.
data Rival { direct: u32, arc: u32 }

pub type Shortcuts {
  pub readonly layout: Layout,
  is_needed: List<Bool>,  // for each node
  pub readonly needed: List<Node>,
  tag_bits: Int,

  // An up way's tag is its position in `ups`. A down way's counts from 1 at each node.
  pub readonly ups: Ways,
  pub readonly downs: Ways,
  pub readonly climbers: List<Node> = [],  // the lower end of each up way

  directs: List<Direct>,  // sorted by leg
  rivals: List<Rival>,
  arc_count: Int,

  // Of equally quick ways, a leg stands for the one by way of the lowest rank, and an arc is last.
  // So the nodes that have edges are tagged in order of rank.
  tags: List<u32>,
  vias: List<Via>,  // for each tag, and last for the arcs

  kept: List<u32> = [],  // the legs that are kept in this round, by their lower ends
  parts: List<Parts>,
  detours: List<Detour> = [],
  rounds: Int = 0,

  // The best key so far from each slot to each other. It's all `no_route` between rounds.
  table: List<Key>,
}

pub inline fn up(edge: Int) -> Int { 2 * edge }
pub inline fn down(edge: Int) -> Int { 2 * edge + 1 }
pub inline fn is_down(leg: Int) -> Bool { leg & 1 == 1 }

// Routes may start and end at the places for which `is_end` is true.
pub fn Shortcuts.new(graph: Graph, take layout: Layout, is_end: [Bool]) -> Shortcuts {
  var is_needed = List.filled(layout.node_count(), false)
  for place, node in layout.nodes { is_needed[node] = is_end[place] }
  for node in 0..is_needed.size {
    if is_needed[node] and layout.uppers_of(node).first() is some(parent) {
      is_needed[parent] = true
    }
  }

  var tagged = List.filled_by(layout.node_count(), node => Node(node))
  tagged.retain(node => not layout.uppers_of(node).is_empty())
  tagged.sort_by_int(node => layout.ranks[node])
  var tags = List.filled(layout.node_count(), u32(0))
  for tag, node in tagged { tags[node] = u32(tag) }

  (directs, rivals) = find_directs(graph, layout)
  legs = 2 * layout.uppers.size
  var vias = tagged.map(node => {
    (first, end) = (layout.first_edges[node], layout.first_edges[Int(node) + 1])
    Via { node, first_part: u32(up(first)), part_count: u32(up(end - first)) }
  })

  vias.push(Via { node: 0, first_part: u32(legs), part_count: u32(directs.size) })
  no_ways = Ways { items: [], firsts: List.filled(layout.node_count() + 1, u32(0)) }
  Shortcuts {
    tag_bits: u32(legs).bit_width(),
    ups: no_ways,
    downs: no_ways,
    parts: List.filled(legs, Parts { first: u32.max_value(), second: 0 }),
    table: List<Key>.filled(layout.slot_count * layout.slot_count, no_route),
    needed: List.filled_by(is_needed.size, node => Node(node)).filter(node => is_needed[node]),
    layout,
    is_needed,
    directs,
    rivals,
    arc_count: graph.arc_count(),
    tags,
    vias,
  }
}

fn find_directs(graph: Graph, layout: Layout) -> (List<Direct>, List<Rival>) {
  var by_arc = List<Direct>()
  for arc, head in graph.heads {
    (from, to) = (layout.nodes[graph.tails[arc]], layout.nodes[head])
    if from == to { continue }
    cell = u32(layout.slots[from] * layout.slot_count + layout.slots[to])
    by_arc.push(Direct { leg: u32(leg_between(layout, from, to)), cell, arc: u32(arc) })
  }

  by_arc.sort_by_int(direct => direct.leg)
  var directs = List<Direct>(), rivals = List<Rival>()
  directs.reserve_exact(by_arc.size)
  for direct in by_arc {
    if directs.last()?.leg == direct.leg {
      rivals.push(Rival { direct: u32(directs.size - 1), arc: direct.arc })
    } else {
      directs.push(direct)
    }
  }

  (directs, rivals)
}

fn leg_between(layout: Layout, from: Node, to: Node) -> Int {
  if from < to { up(layout.edge_between(from, to)) } else { down(layout.edge_between(to, from)) }
}

// The bits of a key that hold its tag.
pub fn Shortcuts.mask(self) -> Int { (1 << @tag_bits) - 1 }

// The second part of an arc's leg.
fn Shortcuts.nothing(self) -> Int { @parts.size + @directs.size }

// Finds the ways that quickest routes can take at these times.
pub fn Shortcuts.set_times(edit self, arc_minutes: [F64]) {
  direct_keys = @time_directs(arc_minutes)
  @time_legs(direct_keys)

  // The times change less and less, so the detours are reviewed less and less often.
  @rounds += 1
  if @rounds.is_power_of_two() { @review_detours() }
  if @rounds == 1 {
    // With no detours yet, that kept twice as many legs as any later round will.
    @time_legs(direct_keys)
    @kept.shrink_to_fit()
  }
}

// Frees the ways until the next `set_times`, so that the rest of a round can use their memory.
pub fn Shortcuts.drop_ways(edit self) { (@ups.items, @downs.items, @climbers) = ([], [], []) }

// Returns each direct's key. Of equally quick arcs, it takes the first.
fn Shortcuts.time_directs(edit self, arc_minutes: [F64]) -> List<Key> {
  arc_keys = to_keys(arc_minutes, @tag_bits)
  for edit rival in @rivals {
    edit direct = @directs[rival.direct]
    if (arc_keys[rival.arc], rival.arc) < (arc_keys[direct.arc], direct.arc) {
      swap(edit rival.arc, edit direct.arc)
    }
  }

  @directs.map(direct => arc_keys[direct.arc])
}

fn to_keys(arc_minutes: [F64], tag_bits: Int) -> List<Key> {
  require 0 <= tag_bits <= 32
  claim result.sum() < no_route

  (total_minutes, total_ticks) = (math.sum(arc_minutes), F64(1 << (60 - tag_bits)))
  tick = 1 << tag_bits
  keys = arc_minutes.map(minutes => {
    share = if minutes > 0.0 { minutes / total_minutes } else { 0.0 }
    ticks = 1 + ((share * total_ticks).to_int() else panic("an arc's time is finite"))
    Key((ticks * tick) | (tick - 1))
  })

  if keys.sum() >= no_route { panic("the arcs' keys add up to about 2^60") }
  keys
}

// Returns a bound for each leg, above today's time of a route between its ends.
fn Shortcuts.bounds(self, direct_keys: [Key]) -> List<Bound> {
  var bounds = List<Bound>.filled(@nothing() + 1, no_bound)
  bounds[@nothing()] = 0
  for at, key in direct_keys { bounds[@parts.size + at] = Bound((key >> bound_shift) + 1) }
  for leg in @kept {
    parts = @parts[leg]
    bounds[leg] = min(bounds[parts.first] + bounds[parts.second], no_bound)
  }

  for detour in @detours {
    bounds[detour.leg] = min(bounds[detour.leg], bounds[detour.first] + bounds[detour.second])
  }

  bounds
}

// Takes the nodes from the bottom up. At its turn, a node's legs have their final keys in the
// table, and it offers every way down to it and up again to the leg between those two ends.
fn Shortcuts.time_legs(edit self, direct_keys: [Key]) {
  bounds = @bounds(direct_keys)
  (mask, stride) = (@mask(), Int(u32(@layout.slot_count)))
  @kept.clear()
  @drop_ways()

  // There will be about as many as last time.
  (up_room, down_room) = (@ups.count() * 17 / 16, @downs.count() * 17 / 16)
  @ups.items.reserve_exact(up_room)
  @climbers.reserve_exact(up_room)
  @downs.items.reserve_exact(down_room)

  // A node has fewer edges than there are slots.
  var rising = List.filled(stride, Way { key: 0, slot: 0, leg: 0 }), falling = copy rising
  var next_direct = 0
  for node in 0..@layout.node_count() {
    (first, end) = (@layout.first_edges[node], @layout.first_edges[node + 1])
    while @directs.get(next_direct) is some(direct) and direct.leg < up(end) {
      @table[direct.cell] = min(@table[direct.cell], direct_keys[next_direct])
      next_direct += 1
    }

    (up_count, down_count) = take_legs(
      edit @table,
      stride,
      @layout.slots[node],
      @layout.slots,
      @layout.uppers[first..end],
      bounds[up(first)..up(end)],
      u32(up(first)),
      edit rising,
      edit falling,
    )

    for edit way in rising[..up_count] { @keep(Node(node), edit way, mask) }
    for edit way in falling[..down_count] { @keep(Node(node), edit way, mask) }
    offer(edit @table, stride, falling[..down_count], rising[..up_count], @tags[node])

    if @is_needed[node] {
      for way in rising[..up_count] {
        @ups.items.push(Way { ..way, key: way.key | @ups.items.size })
      }

      for at, way in falling[..down_count] {
        @downs.items.push(Way { ..way, key: way.key | (at + 1) })
      }

      @climbers.grow_to(@ups.items.size, Node(node))
    }

    @ups.firsts[node + 1] = u32(@ups.items.size)
    @downs.firsts[node + 1] = u32(@downs.items.size)
  }
}

// Takes a node's keys out of the table, and lists its legs that are within their bounds. Returns
// how many of those climb, and how many descend.
inline fn take_legs(
  edit table: [Key],
  stride: Int,
  slot: u32,
  slots: [u32],
  uppers: [Node],
  bounds: [Bound],
  first_leg: u32,
  edit rising: [Way],
  edit falling: [Way],
) -> (Int, Int) {
  var up_count = 0, down_count = 0
  for edge, upper in uppers {
    other = slots[upper]
    up_key = replace(edit table[slot * stride + other], no_route)
    down_key = replace(edit table[other * stride + slot], no_route)

    // Whether a leg is kept is hard to predict, so each is written, and the next may replace it.
    rising[up_count] = Way { key: up_key, slot: other, leg: u32(first_leg + up(edge)) }
    falling[down_count] = Way { key: down_key, slot: other, leg: u32(first_leg + down(edge)) }
    up_count += Int((up_key >> bound_shift) < bounds[up(edge)])
    down_count += Int((down_key >> bound_shift) < bounds[down(edge)])
  }

  (up_count, down_count)
}

// Notes what a way's leg stands for, and takes the tag off its key.
inline fn Shortcuts.keep(edit self, lower: Node, edit way: Way, mask: Int) {
  tag = way.key & mask
  way.key &= ~mask
  @kept.push(way.leg)
  via = @vias[min(tag, @vias.size - 1)]
  if not (0 <= Int(@parts[way.leg].first) - via.first_part < via.part_count) {
    @parts[way.leg] = @find_parts(way.leg, lower, tag)
  }
}

fn offer(edit table: [Key], stride: Int, falling: [Way], rising: [Way], tag: u32) {
  for way_in in falling {
    edit row = table.chunk(way_in.slot, stride)
    key_in = way_in.key | tag
    for way in rising { row[way.slot] = min(row[way.slot], key_in + way.key) }
  }
}

fn Shortcuts.find_parts(self, leg: Int, lower: Node, tag: Int) -> Parts {
  if tag == @mask() {
    direct = @parts.size + @directs.partition_point(direct => direct.leg < leg)
    return Parts { first: u32(direct), second: u32(@nothing()) }
  }

  (via, upper) = (@vias[tag].node, @layout.uppers[leg / 2])
  (from, to) = if is_down(leg) { (upper, lower) } else { (lower, upper) }
  Parts {
    first: u32(down(@layout.edge_between(via, from))),
    second: u32(up(@layout.edge_between(via, to))),
  }
}

pub fn Ways.count(self) -> Int { @firsts[@firsts.size - 1] }
pub inline fn Ways.of(self, node: Int) -> [Way] { @items[@firsts[node]..@firsts[node + 1]] }

// Takes the needed nodes from the top down, and fills the table with the quickest time between the
// ends of each leg, tagged with that leg. A quickest route from a node starts with one of its ways.
fn Shortcuts.review_detours(edit self) {
  @detours.clear()
  (mask, stride) = (@mask(), @layout.slot_count)
  for node, slot in reverse @layout.slots {
    if not @is_needed[node] { continue }
    @table[slot * stride + slot] = 0
    for edge in Int(@layout.first_edges[node])..Int(@layout.first_edges[node + 1]) {
      other = @layout.slots[@layout.uppers[edge]]
      leaving = quickest(@ups.of(node), up(edge), mask, via => @table[via * stride + other])
      arriving = quickest(@downs.of(node), down(edge), mask, via => @table[other * stride + via])
      @table[slot * stride + other] = leaving.0
      @table[other * stride + slot] = arriving.0
      if leaving.1 is some(detour) { @detours.push(detour) }
      if arriving.1 is some(detour) { @detours.push(detour) }
    }
  }

  @table.fill(no_route)
}

// Returns the table's entry for a leg, and its detour if the quickest route isn't the leg itself.
// `onward` gives the entry for the rest of the route, from the slot of a way's upper end.
inline fn quickest(ways: [Way], leg: Int, mask: Int, onward: fn(u32) -> Key) -> (Key, Detour?) {
  var best = no_route
  for at, way in ways {
    best = min(best, (way.key & ~mask) + (onward(way.slot) & ~mask) + at)
  }

  if best == no_route { return (no_route, none) }
  way = ways[best & mask]
  detour = Detour { leg: u32(leg), first: way.leg, second: u32(onward(way.slot) & mask) }
  ((best & ~mask) | leg, if way.leg == leg { none } else { detour })
}

// Turns the trips on each way into the trips on each arc. A leg's parts have lower numbers than it
// has, so one sweep does it.
pub fn Shortcuts.unpack(self, up_trips: [i32], down_trips: [i32]) -> List<i32> {
  var by_leg = List.filled(@nothing() + 1, i32(0))
  for at, trips in up_trips { by_leg[@ups.items[at].leg] = trips }
  for at, trips in down_trips { by_leg[@downs.items[at].leg] = trips }

  nothing = @nothing()
  for leg in reverse @kept {
    (trips, parts) = (by_leg[leg], @parts[leg])
    by_leg[parts.first] += trips
    by_leg[parts.second] += trips * i32(Int(parts.second != nothing))
  }

  var by_arc = List.filled(@arc_count, i32(0))
  for at, direct in @directs { by_arc[direct.arc] = by_leg[@parts.size + at] }
  by_arc
}
