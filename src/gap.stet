// The gap is the room for improvement: the part of all driving time that the quickest routes would
// save.
import math
import ./city { City, Minutes }

// With less driving than this, products could underflow, and `rounding` wouldn't cover that.
const least_minutes_driven = 1e-100

// A saving is only ever below zero by rounding.
pub fn relative(saving: F64, driven: F64) -> F64 {
  if saving <= 0.0 { 0.0 } else { saving / driven }
}

// Measures the gap from the journeys' quickest times, without their routes. That subtracts two
// large sums, so it's less precise than comparing the routes arc by arc. It returns none if the two
// could differ in what's shown, or be on different sides of the tolerance.
pub fn from_journeys(city: City, journey_minutes: [Minutes?], driven: F64, tolerance: F64) -> F64? {
  if driven < least_minutes_driven { return none }
  var needed = math.ExactSum.new()
  for at, journey in city.journeys {
    needed.add(F64(journey.trips) * (journey_minutes[at] else continue))
  }

  // A route's time is rounded at most once for each place, and each of the three dot products in
  // the two measures about once for every 32 links. This is twice what they can add up to.
  rounding = F64.epsilon() * F64(city.places.size + city.links.size / 10 + 64)
  gap = relative(driven - needed.value(), driven)
  (low, high) = (gap - rounding, gap + rounding)
  is_clear = low > 0.0 and shown(low) == shown(high) and (low < tolerance) == (high < tolerance)
  if is_clear { gap } else { none }
}

// Shows three significant digits of a number from 0 to 1, with no exponent. It rounds down, so that
// a gap just below the tolerance doesn't look equal to it.
pub fn shown(gap: F64) -> Text {
  if gap == 0.0 { return "0" }
  places = (2.0 - gap.log10().floor()).to_int_clamped(2, 80)
  gap.to_fixed(places + 12).first_bytes("0.".size + places)
}
