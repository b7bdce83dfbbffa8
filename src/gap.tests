import ./mix { whole }
import ./towns { Town }

expect shown(0.000012345) == "0.0000123" and shown(1.0) == "1.00"
expect shown(0.00009999) == "0.0000999"

fn nowhere() -> City { City(places: [], roads: [], links: [], journeys: []) }

// Driving that has no road of over an hour.
fn all_counted(time: F64) -> Driving { Driving { full: time, counted: time } }

test "a road counts for at most an hour a vehicle" {
  expect Driving.new([whole, 2 * whole, 3 * whole, 0], [59.0, 60.0, 61.0, 1e30])
    == Driving { full: in_units(362.0), counted: in_units(359.0) }
}

test "a saving is only taken for zero if rounding can explain it" {
  expect relative(nowhere(), 25.0, all_counted(100.0)) == 0.25
  expect relative(nowhere(), each(0.0, -1e-14), all_counted(100.0)) == 0.0
  expect relative(nowhere(), each(-1e-9, -700.0, 0.0 / 0.0), all_counted(100.0)) is none
  expect relative(nowhere(), 0.0, all_counted(0.0)) == 0.0
  expect relative(nowhere(), -1e-200, all_counted(0.0)) is none

  // What's rounded is the full time.
  expect relative(nowhere(), -1e-9, Driving { full: 1e6, counted: 100.0 }) == 0.0
}

// Ten trips have a route, and five don't.
fn gap_of(quickest: F64, driven: F64, tolerance: F64, counted: F64? = none) -> F64? {
  city = Town { trips: ["a,b,10", "a,c,5"] }.city()
  driving = Driving { full: in_units(driven), counted: in_units(counted else driven) }
  from_journeys(city, [quickest, none], driving, tolerance)
}

test "the journeys' times give the gap, unless rounding could matter" {
  expect gap_of(1.5, 16.0 + 1.0 / 1024.0, 0.1)?.round_to(5) == 0.06256
  expect gap_of(1.5, 16.0, 0.1) is none  // It could show as 0.0624 or 0.0625.
  expect gap_of(2.0, 30.0, 1.0 / 3.0) is none
  expect gap_of(2.0, 20.0, 0.1) is none
  expect gap_of(2.0, 3.0, 0.1) is none  // The traffic has lost trips.
  expect gap_of(2e-320, 3e-319, 0.1)?.round_to(3) == 0.333
}

test "the margin grows by the ratio of the full driving to what's counted" {
  expect margin(nowhere(), all_counted(7.0)) == rounding(nowhere())
  expect margin(nowhere(), Driving { full: 800.0, counted: 100.0 }) == 8.0 * rounding(nowhere())
  expect margin(nowhere(), all_counted(0.0)) == 0.0
}

// The margin is 67 epsilons.
test "the journeys' times give no gap if rounding could decide whether it settles" {
  expect gap_of(2.0, 30.0, 1.0 / 3.0 + 100.0 * F64.epsilon()) is none
  expect gap_of(2.0, 30.0, 1.0 / 3.0 + 140.0 * F64.epsilon()) is not none
}

test "beside a jam, rounding matters sooner" {
  expect gap_of(1e6, 1e7 + 200.0, 0.1, counted: 600.0)?.round_to(3) == 0.333
  expect gap_of(1e13, 1e14 + 200.0, 0.1, counted: 600.0) is none
  expect gap_of(1e6, 1e7 + 1200.0, 0.1, counted: 600.0) == 2.0  // It can only show as 1.00.
}
