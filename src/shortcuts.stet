// One round's times on a hierarchy. A leg is an edge in one direction: leg 2e climbs edge e, and
// leg 2e + 1 descends it. It stands for an arc, or for two legs that meet at a lower node.
//
// Times here are whole ticks, and every arc takes at least one. So a route that visits a place
// twice is always slower than one that doesn't, which rounded floats or a road of no minutes would
// spoil.
//
// A key holds a time in its high bits and a tag in its low bits. So a single `min` of two keys
// keeps both the quicker time and the way that it came, and the tags decide ties.
//
// About half of the legs are slower than some other route between their ends. No quickest route
// has one, so leaving them out changes nothing, and saves most of the work. They're much the same
// from round to round. So each leg remembers a route, and is left out if that one is quicker today.
import hint
import math
import ./graph { Graph }
import ./layout { Layout, Node }

// The keys of all the arcs add up to about 2^60, so no route's key comes near this one.
pub const no_route = 1 << 61

// Any two keys can be added.
pub type Key = Int where 0 <= it < 2 * no_route

// A bound is a time without this many of its low bits, rounded up.
const bound_shift = 31
const no_bound = no_route >> bound_shift
type Bound = u32 where it <= no_bound

// A leg that's kept in this round, with the slot of its upper end.
pub data Way { key: Key, slot: u32, leg: u32 }

// Node n's ways are items[firsts[n]..firsts[n + 1]]. Only the nodes that are needed have any.
pub data Ways { items: List<Way>, firsts: List<u32> }

// What a leg stood for when it was last kept, and the tag that its key had. The parts of a shortcut
// are legs. An arc's leg has a direct's position after all the legs, and then `nothing`.
data Parts { tag: u32, first: u32, second: u32 }

// Two legs that were quicker than `leg` at the last review.
data Detour { leg: u32, first: u32, second: u32 }

// A leg that has arcs, with its place in the table, and its quickest arc in this round.
data Direct { leg: u32, cell: u32, arc: u32 = 0, key: Key = no_route }

pub type Shortcuts {
  pub readonly layout: Layout,
  is_needed: List<Bool>,  // for each node
  pub readonly needed: List<Node>,
  tag_bits: Int,

  // An up way's tag is its position in `ups`. A down way's counts from 1 at each node.
  pub readonly ups: Ways,
  pub readonly downs: Ways,
  pub readonly climbers: List<Node> = [],  // the lower end of each up way

  directs: List<Direct>,    // sorted by leg
  arc_directs: List<u32?>,  // none for an arc that leads back to its start

  // Of equally quick ways, a leg stands for the one by way of the lowest rank, and an arc is last.
  // So the nodes that have edges are tagged in order of rank.
  tags: List<u32>,
  tagged: List<Node>,

  parts: List<Parts>,
  detours: List<Detour> = [],
  rounds: Int = 0,

  // The best key so far from each slot to each other. It's all `no_route` between rounds.
  table: List<Key>,
}

pub inline fn up(edge: Int) -> Int { 2 * edge }
pub inline fn down(edge: Int) -> Int { 2 * edge + 1 }
pub inline fn is_down(leg: Int) -> Bool { leg & 1 == 1 }

// Routes may start and end at the places for which `is_end` is true.
pub fn Shortcuts.new(graph: Graph, take layout: Layout, is_end: [Bool]) -> Shortcuts {
  var is_needed = List.filled(layout.node_count(), false)
  for place, node in layout.nodes { is_needed[node] = is_end[place] }
  for node in 0..is_needed.size {
    if is_needed[node] and layout.uppers_of(node).first() is some(parent) {
      is_needed[parent] = true
    }
  }

  var tagged = List.filled_by(layout.node_count(), node => Node(node))
  tagged.retain(node => not layout.uppers_of(node).is_empty())
  tagged.sort_by_int(node => layout.ranks[node])
  var tags = List.filled(layout.node_count(), u32(0))
  for tag, node in tagged { tags[node] = u32(tag) }

  (directs, arc_directs) = find_directs(graph, layout)
  legs = 2 * layout.uppers.size
  unknown = u32(legs + directs.size + 1)
  no_ways = Ways { items: [], firsts: List.filled(layout.node_count() + 1, u32(0)) }
  Shortcuts {
    tag_bits: u32(legs).bit_width(),
    ups: no_ways,
    downs: no_ways,
    parts: List.filled(legs, Parts { tag: u32(tagged.size), first: unknown, second: unknown }),
    table: List<Key>.filled(layout.slot_count * layout.slot_count, no_route),
    needed: List.filled_by(is_needed.size, node => Node(node)).filter(node => is_needed[node]),
    layout,
    is_needed,
    directs,
    arc_directs,
    tags,
    tagged,
  }
}

fn find_directs(graph: Graph, layout: Layout) -> (List<Direct>, List<u32?>) {
  var by_arc = List<Direct>()
  for arc, head in graph.heads {
    (from, to) = (layout.nodes[graph.tails[arc]], layout.nodes[head])
    if from == to { continue }
    cell = u32(layout.slots[from] * layout.slot_count + layout.slots[to])
    by_arc.push(Direct { leg: u32(leg_between(layout, from, to)), cell, arc: u32(arc) })
  }

  by_arc.sort_by_int(direct => direct.leg)
  var directs = List<Direct>(), arc_directs = List<u32?>.filled(graph.arc_count(), none)
  directs.reserve_exact(by_arc.size)
  for direct in by_arc {
    if directs.last()?.leg != direct.leg { directs.push(direct) }
    arc_directs[direct.arc] = u32(directs.size - 1)
  }

  (directs, arc_directs)
}

fn leg_between(layout: Layout, from: Node, to: Node) -> Int {
  if from < to { up(layout.edge_between(from, to)) } else { down(layout.edge_between(to, from)) }
}

// The bits of a key that hold its tag.
pub fn Shortcuts.mask(self) -> Int { (1 << @tag_bits) - 1 }

// The second part of an arc's leg. What follows it is the part of a leg that has never been kept.
fn Shortcuts.nothing(self) -> Int { @parts.size + @directs.size }

// Finds the ways that quickest routes can take at these times.
pub fn Shortcuts.set_times(edit self, arc_minutes: [F64]) {
  @time_directs(arc_minutes)
  @time_legs()

  // The times change less and less, so the detours are reviewed less and less often.
  @rounds += 1
  if @rounds.is_power_of_two() { @review_detours() }
  if @rounds == 1 { @time_legs() }
}

fn Shortcuts.time_directs(edit self, arc_minutes: [F64]) {
  for edit direct in @directs { direct.key = no_route }

  (total_minutes, total_ticks) = (math.sum(arc_minutes), F64(1 << (60 - @tag_bits)))
  mask = @mask()
  for arc, minutes in arc_minutes {
    edit direct = @directs[@arc_directs[arc] else continue]
    share = if minutes > 0.0 { minutes / total_minutes } else { 0.0 }
    ticks = 1 + ((share * total_ticks).to_int() else panic("an arc's time is finite"))
    key = (ticks << @tag_bits) | mask
    if key < direct.key { (direct.key, direct.arc) = (key, u32(arc)) }
  }
}

// Returns a bound for each leg, above today's time of a route between its ends.
fn Shortcuts.bounds(self) -> List<Bound> {
  var bounds = List<Bound>.filled(@nothing() + 2, 0)
  bounds[@nothing() + 1] = no_bound
  for at, direct in @directs {
    bounds[@parts.size + at] = Bound((direct.key >> bound_shift) + 1)
  }

  for leg, parts in @parts {
    bounds[leg] = min(bounds[parts.first] + bounds[parts.second], no_bound)
  }

  for detour in @detours {
    bounds[detour.leg] = min(bounds[detour.leg], bounds[detour.first] + bounds[detour.second])
  }

  bounds
}

// Takes the nodes from the bottom up. At its turn, a node's legs have their final keys in the
// table, and it offers every way down to it and up again to the leg between those two ends.
fn Shortcuts.time_legs(edit self) {
  bounds = @bounds()
  (mask, stride) = (@mask(), @layout.slot_count)
  @climbers.clear()
  var next_direct = 0, up_end = 0, down_end = 0
  for node, slot in @layout.slots {
    (first, end) = (Int(@layout.first_edges[node]), Int(@layout.first_edges[node + 1]))
    while @directs.get(next_direct) is some(direct) and direct.leg < up(end) {
      @table[direct.cell] = min(@table[direct.cell], direct.key)
      next_direct += 1
    }

    (up_first, down_first) = (up_end, down_end)
    @ups.items.grow_to(up_end + end - first, Way { key: 0, slot: 0, leg: 0 })
    @downs.items.grow_to(down_end + end - first, Way { key: 0, slot: 0, leg: 0 })
    for edge in first..end {
      other = @layout.slots[@layout.uppers[edge]]
      up_key = replace(edit @table[slot * stride + other], no_route)
      down_key = replace(edit @table[other * stride + slot], no_route)
      keeps_up = (up_key >> bound_shift) < bounds[up(edge)]
      keeps_down = (down_key >> bound_shift) < bounds[down(edge)]
      if keeps_up & ((up_key & mask) != @parts[up(edge)].tag) {
        @parts[up(edge)] = @find_parts(up(edge), Node(node), up_key & mask)
      }

      if keeps_down & ((down_key & mask) != @parts[down(edge)].tag) {
        @parts[down(edge)] = @find_parts(down(edge), Node(node), down_key & mask)
      }

      // Whether a leg is kept is hard to predict, so each is written, and the next may replace it.
      down_tag = down_end - down_first + 1
      @ups.items[up_end] = Way { key: (up_key & ~mask) | up_end, slot: other, leg: u32(up(edge)) }
      @downs.items[down_end] = Way {
        key: (down_key & ~mask) | down_tag,
        slot: other,
        leg: u32(down(edge)),
      }

      up_end += Int(keeps_up)
      down_end += Int(keeps_down)
    }

    (tag, ups) = (@tags[node], @ups.items[up_first..up_end])
    for way_in in @downs.items[down_first..down_end] {
      offer(edit @table.chunk(way_in.slot, stride), (way_in.key & ~mask) | tag, ups, ~mask)
    }

    if not @is_needed[node] { (up_end, down_end) = (up_first, down_first) }
    @climbers.grow_to(up_end, Node(node))
    @ups.firsts[node + 1] = u32(up_end)
    @downs.firsts[node + 1] = u32(down_end)
  }
}

inline fn offer(edit row: [Key], key_in: Key, ups: [Way], time_bits: Int) {
  for way in ups {
    row[way.slot] = min(row[way.slot], key_in + (way.key & time_bits))
  }
}

fn Shortcuts.find_parts(self, leg: Int, lower: Node, tag: Int) -> Parts {
  hint.no_inline()
  if tag == @mask() {
    direct = @parts.size + @directs.partition_point(direct => direct.leg < leg)
    return Parts { tag: u32(tag), first: u32(direct), second: u32(@nothing()) }
  }

  (via, upper) = (@tagged[tag], @layout.uppers[leg / 2])
  (from, to) = if is_down(leg) { (upper, lower) } else { (lower, upper) }
  Parts {
    tag: u32(tag),
    first: u32(down(@layout.edge_between(via, from))),
    second: u32(up(@layout.edge_between(via, to))),
  }
}

pub fn Ways.count(self) -> Int { @firsts[@firsts.size - 1] }
pub inline fn Ways.of(self, node: Int) -> [Way] { @items[@firsts[node]..@firsts[node + 1]] }

// Takes the needed nodes from the top down, and fills the table with the quickest time between the
// ends of each leg, tagged with that leg. A quickest route from a node starts with one of its ways.
fn Shortcuts.review_detours(edit self) {
  @detours.clear()
  (mask, stride) = (@mask(), @layout.slot_count)
  for node, slot in reverse @layout.slots {
    if not @is_needed[node] { continue }
    @table[slot * stride + slot] = 0
    for edge in Int(@layout.first_edges[node])..Int(@layout.first_edges[node + 1]) {
      other = @layout.slots[@layout.uppers[edge]]
      leaving = quickest(@ups.of(node), up(edge), mask, via => @table[via * stride + other])
      arriving = quickest(@downs.of(node), down(edge), mask, via => @table[other * stride + via])
      @table[slot * stride + other] = leaving.0
      @table[other * stride + slot] = arriving.0
      if leaving.1 is some(detour) { @detours.push(detour) }
      if arriving.1 is some(detour) { @detours.push(detour) }
    }
  }

  @table.fill(no_route)
}

// Returns the table's entry for a leg, and its detour if the quickest route isn't the leg itself.
// `onward` gives the entry for the rest of the route, from the slot of a way's upper end.
inline fn quickest(ways: [Way], leg: Int, mask: Int, onward: fn(u32) -> Key) -> (Key, Detour?) {
  var best = no_route
  for at, way in ways {
    best = min(best, (way.key & ~mask) + (onward(way.slot) & ~mask) + at)
  }

  if best == no_route { return (no_route, none) }
  way = ways[best & mask]
  detour = Detour { leg: u32(leg), first: way.leg, second: u32(onward(way.slot) & mask) }
  ((best & ~mask) | leg, if way.leg == leg { none } else { detour })
}

// Turns the trips on each way into the trips on each arc. A leg's parts have lower numbers than it
// has, so one sweep does it.
pub fn Shortcuts.unpack(self, up_trips: [i32], down_trips: [i32]) -> List<i32> {
  var by_leg = List.filled(@nothing() + 2, i32(0))
  for at, trips in up_trips { by_leg[@ups.items[at].leg] = trips }
  for at, trips in down_trips { by_leg[@downs.items[at].leg] = trips }

  for leg, parts in reverse @parts {
    trips = by_leg[leg]
    if trips == 0 { continue }
    by_leg[parts.first] += trips
    if parts.second < @parts.size { by_leg[parts.second] += trips }
  }

  var by_arc = List.filled(@arc_directs.size, i32(0))
  for at, direct in @directs { by_arc[direct.arc] = by_leg[@parts.size + at] }
  by_arc
}
