import random
import ./city { City }
import ./hierarchy { Hierarchy }
import ./plain/hierarchy as plain_hierarchy
import ./plain/legs { Legs }
import ./samples { Terrain, free_link_minutes, random_city }
import ./towns { one_way_town }

fn Shortcuts.unpack_one(self, is_up: Bool, way: Int) -> List<i32> {
  one = List.filled_by(way + 1, at => i32(Int(at == way)))
  if is_up { @unpack(one, []) } else { @unpack([], one) }
}

// The times are shuffled from round to round, so that the routes that legs remember go stale.
test "a leg that's a quickest route is kept, and stands for the same arcs as a plain leg" (
  seed: u32,
  has_ties: Bool,
) {
  city = random_city(seed, if has_ties { Terrain.even } else { Terrain.varied }, max_places: 16)
  graph = Graph.new(city, [])
  built = plain_hierarchy.Hierarchy.build(graph, Int.max_value()) else panic("a small city fits")
  layout = Layout.new(Hierarchy.build(graph, Int.max_value()) else panic("a small city fits"))
  var shortcuts = Shortcuts.new(graph, layout, city.places.map(_ => true))
  var plain = Legs.new(graph, built), rng = random.new(seed)
  var link_minutes = free_link_minutes(city)
  for _ in 0..3 {
    rng.shuffle(edit link_minutes)
    arc_minutes = graph.links.map(link => link_minutes[link])
    shortcuts.set_times(arc_minutes)
    plain.set_times(arc_minutes)

    link_ticks = graph.by_link(city, ticks_of(arc_minutes, shortcuts.tag_bits), 0)
    for from, from_node in layout.nodes {
      for to, to_node in layout.nodes {
        (lower, upper) = (min(from_node, to_node), max(from_node, to_node))
        if not layout.uppers_of(lower).has(upper) { continue }
        edge = built.edge_between(layout.ranks[lower], layout.ranks[upper])
        is_up = from_node == lower
        plain_leg = if is_up { up(edge) } else { down(edge) }
        ticks = plain.keys[plain_leg] >> shortcuts.tag_bits
        if ticks != fewest_ticks(city, link_ticks, from)[to] { continue }

        ways = if is_up { shortcuts.ups } else { shortcuts.downs }
        leg = leg_between(layout, from_node, to_node)
        at = ways.of(lower).find_where(way => way.leg == leg) else panic("the leg is kept")
        expect ways.of(lower)[at].key >> shortcuts.tag_bits == ticks
        expect shortcuts.unpack_one(is_up, ways.firsts[lower] + at)
          == plain.unpack(List.filled_by(plain.keys.size, other => i32(Int(other == plain_leg))))
      }
    }
  }
}

fn ticks_of(arc_minutes: [F64], tag_bits: Int) -> List<Int> {
  total = math.sum(arc_minutes)
  arc_minutes.map(minutes => {
    share = if minutes > 0.0 { minutes / total } else { 0.0 }
    1 + ((share * F64(1 << (60 - tag_bits))).to_int() else panic("it's finite"))
  })
}

fn fewest_ticks(city: City, link_ticks: [Int], origin: Int) -> List<Int?> {
  var best = List<Int?>.filled(city.places.size, none)
  best[origin] = 0
  for _ in city.places {
    for at, link in city.links {
      ticks = (best[link.from] else continue) + link_ticks[at]
      best[link.to] = min(best[link.to] else ticks, ticks)
    }
  }

  best
}

test "a leg that's slower than a detour is left out, until the detour slows down" {
  town = one_way_town(["ab,a,b,1,1", "bc,b,c,1,1", "ac,a,c,1,1"], trips: [])
  graph = Graph.new(town.city(), [])
  built = Hierarchy.build(graph, Int.max_value()) else panic("a small city fits")
  var shortcuts = Shortcuts.new(graph, Layout.new(built), [true; 3])
  for (direct_minutes, ways_from_a) in [(5.0, 1), (4.0, 1), (1.5, 2)] {
    shortcuts.set_times([1.0, direct_minutes, 1.0])
    expect shortcuts.ups.of(shortcuts.layout.nodes[0]).size == ways_from_a
  }
}
