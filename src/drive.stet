// Routes as the planner sees them, on the city's own links. The claims on `assign` are in these
// terms, and the lemmas carry the searches' results over from a scenario's graph.
part proofs/drive

import ./city { City, Minutes }
import ./graph { Graph }
import ./route { Route }

// Positions in `City.links`, in the order that they're driven.
pub spec data Drive { links: List<Int> }

// Whether it goes from one place to the other, by links that are open.
pub spec fn Drive.leads(self, city: City, closed: [Int], from: Int, to: Int) -> Bool {
  decreases @links.size

  last = @links.last() else return from == to
  link = city.links.get(last) else return false
  not closed.has(last)
    and link.to == to
    and Drive { links: @links[..@links.size - 1] }.leads(city, closed, from, link.from)
}

// The links' times are added in order, as floats.
pub spec fn Drive.minutes(self, link_minutes: [Minutes?]) -> F64 {
  decreases @links.size

  last = @links.last() else return 0.0
  some(some(minutes)) = link_minutes.get(last) else return F64.infinity()
  Drive { links: @links[..@links.size - 1] }.minutes(link_minutes) + minutes
}

// Some drive takes `found`, and none is quicker. If `found` is none, there's no drive at all.
pub spec fn is_quickest(
  city: City,
  closed: [Int],
  link_minutes: [Minutes?],
  from: Int,
  to: Int,
  found: Minutes?,
) -> Bool {
  (if found is some(minutes) {
    any drive: Drive {
      drive.leads(city, closed, from, to) and drive.minutes(link_minutes) == minutes
    }
  })
    and every drive: Drive {
      if drive.leads(city, closed, from, to) {
        found is some(minutes) and minutes <= drive.minutes(link_minutes)
      }
    }
}
