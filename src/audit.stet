// Checks a scenario's result before it's reported, from nothing but the city and that result.
//
// The volumes mostly come from the fast router, which isn't proved, and the journeys' times from
// another search. This is what ties the two together.
import math
import ./assignment { Assignment }
import ./city { City }
import ./gap
import ./mix { vehicles, whole }

// No volume is negative, and what drives into a place or starts there is exactly what drives out or
// ends there. A trip only counts if it's reported as routed.
pub spec fn carries_routed_trips(city: City, assignment: Assignment) -> Bool {
  assignment.volumes.all(volume => volume >= 0) and every place in 0..city.places.size {
    range_list(0, city.links.size).sum(at => volume_brought(city, assignment, at, place))
      == range_list(0, city.journeys.size).sum(at => trips_brought(city, assignment, at, place))
  }
}

spec fn volume_brought(city: City, assignment: Assignment, at: Int, place: Int) -> Int {
  link = city.links.get(at) else return 0
  brought(link.from, link.to, place, assignment.volumes.get(at) else 0)
}

spec fn trips_brought(city: City, assignment: Assignment, at: Int, place: Int) -> Int {
  journey = city.journeys.get(at) else return 0
  if assignment.journey_minutes.get(at) is not some(some(_)) { return 0 }
  brought(journey.from, journey.to, place, whole * journey.trips)
}

// What a flow between two places brings to `place`. That's negative where it starts.
spec fn brought(from: Int, to: Int, place: Int, amount: Int) -> Int {
  (if to == place { amount } else { 0 }) - (if from == place { amount } else { 0 })
}

pub fn is_balanced(city: City, assignment: Assignment) -> Bool {
  claim result == carries_routed_trips(city, assignment)

  var surplus = List.filled(city.places.size, i128(0))
  for at, link in city.links {
    invariant every place, left in surplus {
      left == range_list(0, at).sum(k => volume_brought(city, assignment, k, place))
    }

    surplus[link.from] -= assignment.volumes[at]
    surplus[link.to] += assignment.volumes[at]
  }

  for at, journey in city.journeys {
    invariant every place, left in surplus {
      left
        == range_list(0, city.links.size).sum(k => volume_brought(city, assignment, k, place))
          - range_list(0, at).sum(k => trips_brought(city, assignment, k, place))
    }

    if assignment.journey_minutes[at] is none { continue }
    surplus[journey.from] += whole * Int(journey.trips)
    surplus[journey.to] -= whole * Int(journey.trips)
  }

  assignment.volumes.all(volume => volume >= 0) and surplus.all(left => left == 0)
}

// Whether the reported volumes and times give the reported gap and margin, to within rounding. This
// also catches lost trips that leave every place in balance, such as both halves of a round trip.
pub fn has_true_gap(city: City, assignment: Assignment) -> Bool {
  driven = math.sum_of_pairs(assignment.volumes, assignment.link_minutes, (volume, minutes) => {
    vehicles(volume) * gap.in_units(minutes else 0.0)
  })

  counted = math.sum_of_pairs(assignment.volumes, assignment.link_minutes, (volume, minutes) => {
    vehicles(volume) * gap.in_units(min(minutes else 0.0, gap.most_minutes_counted))
  })

  // A gap above 1 is given as 1.
  saving = min(driven - gap.time_needed(city, assignment.journey_minutes), counted)
  hidden = gap.rounding(city) * driven
  (saving - assignment.verdict.gap * counted).abs() <= hidden
    and (hidden - assignment.verdict.margin * counted).abs() <= gap.rounding(city) * hidden
}
