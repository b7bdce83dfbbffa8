// The roads that are open in one scenario, laid out for searching. A closed link has no arc, so the
// code that routes and shifts traffic can't put any on it.
import ./city { City, Place }

// An arc is an open link. Arcs are numbered so that those which leave a place are side by side.
pub type Graph {
  pub readonly first_arcs: List<u32>,  // Place p's arcs are first_arcs[p]..first_arcs[p + 1].
  pub readonly tails: List<Place>,     // where each arc starts
  pub readonly heads: List<Place>,     // where each arc leads
  pub readonly links: List<Int>,       // each arc's position in `City.links`
}
  claim @first_arcs.size >= 1 and @tails.size == @links.size and @heads.size == @links.size
  claim every tail in @tails { tail < @first_arcs.size - 1 }
  claim every head in @heads { head < @first_arcs.size - 1 }
  claim every arc, link in @links {
    every other in 0..arc { @links[other] != link }
  }

  // A place's range has all the arcs that leave it, and no others.
  claim every first in @first_arcs { first <= @tails.size }
  claim every place, first in @first_arcs {
    every arc, tail in @tails { (arc < first) == (tail < place) }
  }

// `closed` has positions in `City.links`.
pub fn Graph.new(city: City, closed: [Int]) -> Graph {
  require city.links.all(link => link.from < city.places.size and link.to < city.places.size)

  // The arcs are the open links, and no others.
  claim every at in 0..city.links.size { result.links.has(at) == not closed.has(at) }
  claim result.is_of(city, closed)

  closed_set = Set.of(closed)
  var links = List<Int>()
  for position in 0..city.links.size {
    if not closed_set.has(position) { links.push(position) }
  }

  links.sort_by_int(link => city.links[link].from)
  first_arcs = List.filled_by(city.places.size + 1, place => {
    u32(links.partition_point(link => city.links[link].from < place))
  })

  tails = links.map(link => city.links[link].from)
  heads = links.map(link => city.links[link].to)
  Graph { first_arcs, tails, heads, links }
}

// Each open link has an arc, and each arc joins the ends of an open link.
pub spec fn Graph.is_of(self, city: City, closed: [Int]) -> Bool {
  (every at in 0..city.links.size { closed.has(at) or @links.has(at) })
    and every arc, at in @links {
      city.links.get(at) is some(link)
        and not closed.has(at)
        and @tails[arc] == link.from
        and @heads[arc] == link.to
    }
}

pub fn Graph.place_count(self) -> Int { @first_arcs.size - 1 }
pub fn Graph.arc_count(self) -> Int { @links.size }

// Turns a value for each arc into one for each of the city's links.
pub fn Graph.by_link<T: Copy>(self, city: City, by_arc: [T], if_closed: T) -> List<T> {
  claim result.size == city.links.size
  claim every at, value in result { @links.has(at) or identical(value, if_closed) }
  claim every arc, link in @links {
    0 <= link < result.size and arc < by_arc.size and identical(result[link], by_arc[arc])
  }

  var values = List.filled(city.links.size, if_closed)
  for arc, link in @links { values[link] = by_arc[arc] }
  values
}
