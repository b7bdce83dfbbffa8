import ./city { Place }
import ./samples { Terrain, plain_minutes, random_city }

test "a leg stands for the quickest way between its ends that only passes lower ranks" (
  seed: u32,
  has_ties: Bool,
) {
  city = random_city(seed, if has_ties { Terrain.even } else { Terrain.varied })
  graph = Graph.new(city, [])
  built = Hierarchy.build(graph, Int.max_value()) else panic("a small city fits")
  link_minutes = city.links.map(link => link.free_minutes)
  arc_minutes = graph.links.map(link => link_minutes[link])
  var legs = Legs.new(graph, built)
  legs.set_times(arc_minutes.reversed())  // An earlier round must leave no trace.
  legs.set_times(arc_minutes)

  for leg, key in legs.keys {
    (lower, upper) = (built.lowers[edge_of(leg)], built.uppers[edge_of(leg)])
    ends = [lower, upper].map(rank => Place(built.ranks.find(rank) else panic("it has a place")))
    (from, to) = if is_down(leg) { (ends[1], ends[0]) } else { (ends[0], ends[1]) }
    too_high = city.links
      .filter(
        link => [link.from, link.to].any(end => built.ranks[end] > lower and not ends.has(end))
      )
      .map(link => link.road)

    quickest = plain_minutes(city, too_high, link_minutes, from)[to]
    expect (key >= no_route) == (quickest is none)
    expected = quickest else continue

    var surplus = List.filled(city.places.size, 0), minutes = 0.0
    for arc, trips in legs.unpack(List.filled_by(legs.keys.size, other => i32(Int(other == leg)))) {
      minutes += F64(trips) * arc_minutes[arc]
      surplus[graph.tails[arc]] -= trips
      surplus[graph.heads[arc]] += trips
    }

    expect (minutes - expected).abs() < 1e-9
    expect surplus == List.filled_by(surplus.size, place => Int(place == to) - Int(place == from))
  }
}
