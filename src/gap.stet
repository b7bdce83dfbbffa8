// The gap is the room for improvement: the part of all driving time that the quickest routes would
// save.
import math
import ./city { City, Minutes }

// Driving time is added up in units so small that the least volume on the shortest road doesn't
// underflow. A power of two changes no digit, and the most driving is still far from overflow.
const units_per_minute = 2.0.powi(200)

pub inline fn in_units(minutes: F64) -> F64 { minutes * units_per_minute }

// How far rounding can set two measures of one gap apart, in whatever order their sums are added.
// Each rounding loses at most half an epsilon of the driving time. A route's time has one for each
// place, the driving time one for each link in either measure, and the saving arc by arc two for
// each link, since its terms can add up to twice the driving. This is twice all of those.
pub fn rounding(city: City) -> F64 {
  F64.epsilon() * F64(city.places.size + 4 * city.links.size + 64)
}

// Returns none if the saving is further below zero than rounding can explain. Then either the
// routes aren't the quickest, or the traffic has lost trips.
pub fn relative(city: City, saving: F64, driven: F64) -> F64? {
  claim (result is not none) == (saving >= -rounding(city) * driven)
  claim if saving > 0.0 and result is some(gap) { identical(gap, saving / driven) }

  if not (saving >= -rounding(city) * driven) { return none }
  if saving <= 0.0 { 0.0 } else { saving / driven }
}

// Returns the time that all the trips would take by their quickest routes, in units.
pub fn time_needed(city: City, journey_minutes: [Minutes?]) -> F64 {
  var needed = math.ExactSum.new()
  for at, journey in city.journeys {
    needed.add(F64(journey.trips) * in_units(journey_minutes[at] else continue))
  }

  needed.value()
}

// Measures the gap from the journeys' quickest times, without their routes. That subtracts two
// large sums, so it's less precise than comparing the routes arc by arc. It returns none if the two
// could differ in what's shown, or be on different sides of the tolerance. `driven` is in units.
pub fn from_journeys(city: City, journey_minutes: [Minutes?], driven: F64, tolerance: F64) -> F64? {
  // Any measure that's within rounding of this one gives the same verdict.
  claim if result is some(gap) {
    every other: F64 {
      if gap - rounding(city) <= other <= gap + rounding(city) {
        (other < tolerance) == (gap < tolerance)
      }
    }
  }

  gap = try relative(city, driven - time_needed(city, journey_minutes), driven)
  (low, high) = (gap - rounding(city), gap + rounding(city))
  is_clear = low > 0.0 and shown(low) == shown(high) and (low < tolerance) == (high < tolerance)
  if is_clear { gap } else { none }
}

// Shows three significant digits of a number from 0 to 1, with no exponent. It rounds down, so that
// a gap just below the tolerance doesn't look equal to it.
pub fn shown(gap: F64) -> Text {
  if gap == 0.0 { return "0" }
  places = (2.0 - gap.log10().floor()).to_int_clamped(2, 80)
  gap.to_fixed(places + 12).first_bytes("0.".size + places)
}
