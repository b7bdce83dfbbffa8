// The gap is the room for improvement: the time that the quickest routes would save, as a part of
// the driving time that's counted.
import math
import ./city { City, Minutes }
import ./mix { vehicles }

// No road counts for more than this a vehicle, or one hopeless jam would hide every other saving.
pub const most_minutes_counted = 60.0

// Driving time is added up in units so small that the least volume on the shortest road doesn't
// underflow. A power of two changes no digit, and the most driving is still far from overflow.
const units_per_minute = 2.0.powi(200)

pub inline fn in_units(minutes: F64) -> F64 { minutes * units_per_minute }

// The time that everyone spends driving, in units.
pub data Driving { full: F64, counted: F64 }

pub fn Driving.new(volumes: [Int], minutes: [F64]) -> Driving {
  Driving {
    full: math.sum_of_pairs(volumes, minutes, (volume, each_vehicle) => {
      vehicles(volume) * in_units(each_vehicle)
    }),
    counted: math.sum_of_pairs(volumes, minutes, (volume, each_vehicle) => {
      vehicles(volume) * in_units(min(each_vehicle, most_minutes_counted))
    }),
  }
}

// How far rounding can set two measures of one saving apart, as a part of the full driving time, in
// whatever order their sums are added. Each rounding loses at most half an epsilon of that time. A
// route's time has one for each place, the driving time one for each link in either measure, and
// the saving arc by arc two for each link, since its terms can add up to twice the driving. This is
// twice all of those.
pub fn rounding(city: City) -> F64 {
  F64.epsilon() * F64(city.places.size + 4 * city.links.size + 64)
}

// The most that rounding could hide in the gap.
pub fn margin(city: City, driving: Driving) -> F64 {
  if driving.full == 0.0 { 0.0 } else { rounding(city) * (driving.full / driving.counted) }
}

// Returns the gap, which can be above 1. It's none if the saving is further below zero than
// rounding can explain. Then either the routes aren't the quickest, or the traffic has lost trips.
pub fn relative(city: City, saving: F64, driving: Driving) -> F64? {
  claim (result is not none) == (saving >= -rounding(city) * driving.full)
  claim if saving > 0.0 and result is some(gap) { identical(gap, saving / driving.counted) }

  if not (saving >= -rounding(city) * driving.full) { return none }
  if saving <= 0.0 { 0.0 } else { saving / driving.counted }
}

// Returns the time that all the trips would take by their quickest routes, in units.
pub fn time_needed(city: City, journey_minutes: [Minutes?]) -> F64 {
  var needed = math.ExactSum.new()
  for at, journey in city.journeys {
    needed.add(F64(journey.trips) * in_units(journey_minutes[at] else continue))
  }

  needed.value()
}

// Measures the gap from the journeys' quickest times, without their routes. That subtracts two
// large sums, so it's less precise than comparing the routes arc by arc. It returns none if the two
// could differ in what's shown, or in the verdict.
pub fn from_journeys(
  city: City,
  journey_minutes: [Minutes?],
  driving: Driving,
  tolerance: F64,
) -> F64? {
  claim if result is some(gap) { decides_verdict(gap, margin(city, driving), tolerance) }

  gap = try relative(city, driving.full - time_needed(city, journey_minutes), driving)
  error = margin(city, driving)
  (low, high) = (gap - error, gap + error)
  is_clear = low > 0.0
    and shown(given(low)) == shown(given(high))
    and (low < tolerance) == (high < tolerance)
    and (low + error < tolerance) == (high + error < tolerance)
  if not is_clear { return none }
  prove every other: F64 {
    if low <= other <= high { (other + error < tolerance) == (high + error < tolerance) }
  } by {
    adding_keeps_order(low, other, error, tolerance)
    adding_keeps_order(other, high, error, tolerance)
  }

  gap
}

// Any measure that's within the margin of this gap gives the same verdict.
spec fn decides_verdict(gap: F64, error: F64, tolerance: F64) -> Bool {
  every other: F64 {
    if gap - error <= other <= gap + error {
      (other < tolerance) == (gap < tolerance)
        and (other + error < tolerance) == (gap + error < tolerance)
    }
  }
}

proof fn adding_keeps_order(less: F64, more: F64, added: F64, limit: F64) {
  claim if 0.0 < less <= more and more + added < limit { less + added < limit }
}

// A gap above 1 is given as 1.
pub fn given(gap: F64) -> F64 { min(gap, 1.0) }

// Shows three significant digits of a number from 0 to 1, with no exponent. It rounds down, so that
// a gap just below the tolerance doesn't look equal to it.
pub fn shown(gap: F64) -> Text {
  if gap == 0.0 { return "0" }
  places = (2.0 - gap.log10().floor()).to_int_clamped(2, 80)
  gap.to_fixed(places + 12).first_bytes("0.".size + places)
}
