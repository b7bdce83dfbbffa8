import random
import ./plain/hierarchy as plain
import ./samples { random_city, random_closure }
import ./towns { Town }

fn graph_of(roads: [(Int, Int)]) -> Graph {
  town = Town { roads: roads.map(((from, to)) => "{from}-{to},{from},{to},1,1") }
  Graph.new(town.city(), [])
}

test "every road is an edge, and so is every pair of a place's upper neighbors" (seed: u32) {
  city = random_city(seed, :even, max_places: 30)
  graph = Graph.new(city, random_closure(city, seed))
  built = Hierarchy.build(graph, Int.max_value()) else panic("a small city fits")
  edges = List
    .filled_by(built.ranks.size, rank => built.uppers_of(rank).map(upper => (Rank(rank), upper)))
    .flatten()
  known = Set.of(edges)
  expect built.ranks.sorted() == List.filled_by(city.places.size, rank => Rank(rank))
  expect edges.is_sorted() and known.size == edges.size

  for arc, head in graph.heads {
    (a, b) = (built.ranks[graph.tails[arc]], built.ranks[head])
    expect a == b or known.has((min(a, b), max(a, b)))
  }

  for edge, (lower, upper) in edges {
    expect lower < upper and built.uppers[edge] == upper
    for other in built.uppers[edge + 1..built.first_edges[Int(lower) + 1]] {
      expect known.has((upper, other))
    }
  }
}

test "it's the plain version's hierarchy, and gives up just when that does" (
  seed: u32,
  max_work: u16,
) {
  city = random_city(seed, :even, max_places: 100)
  graph = Graph.new(city, random_closure(city, seed))
  (built, expected) = (Hierarchy.build(graph, max_work), plain.Hierarchy.build(graph, max_work))
  expect built?.ranks == expected?.ranks and built?.first_edges == expected?.first_edges
  expect built?.uppers == expected?.uppers
}

test "a tree needs no shortcuts, and a square needs one" {
  expect Hierarchy.build(graph_of([(0, 1), (0, 2), (0, 3), (3, 4)]), 99)?.uppers.size == 4
  expect Hierarchy.build(graph_of([(0, 1), (1, 2), (2, 3), (3, 0)]), 99)?.uppers.size == 5
}

test "building gives up when it's too much work" {
  expect Hierarchy.build(graph_of([(0, 1), (1, 2), (2, 3), (3, 0)]), 5) is none
}

test "building gives up when a tangle of roads would need too much memory" {
  var rng = random.new(1)
  roads = List.filled_by(15_000, at => (at / 3, (at / 3 + 1 + at % 3 + 3 * rng.below(1000)) % 5000))
  expect Hierarchy.build(graph_of(roads), Int.max_value()) is none
}
