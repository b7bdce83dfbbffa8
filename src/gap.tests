import ./input

expect shown(0.000012345) == "0.0000123" and shown(1.0) == "1.00"
expect shown(0.00009999) == "0.0000999"

const nowhere = City { places: [], roads: [], links: [], journeys: [] }

test "a saving is only taken for zero if rounding can explain it" {
  expect relative(nowhere, 25.0, 100.0) == 0.25
  expect relative(nowhere, each(0.0, -1e-14), 100.0) == 0.0
  expect relative(nowhere, each(-1e-9, -700.0, 0.0 / 0.0), 100.0) is none
  expect relative(nowhere, 0.0, 0.0) == 0.0 and relative(nowhere, -1e-200, 0.0) is none
}

// Ten trips have a route, and five don't.
fn gap_of(quickest: F64, driven: F64, tolerance: F64) -> F64? {
  city = input.read_city("road,from,to,minutes,capacity\n", "from,to,trips\na,b,10\na,c,5\n")
  from_journeys(city, [quickest, none], in_units(driven), tolerance)
}

test "the journeys' times give the gap, unless rounding could matter" {
  expect gap_of(1.5, 16.0 + 1.0 / 1024.0, 0.1)?.round_to(5) == 0.06256
  expect gap_of(1.5, 16.0, 0.1) is none  // It could show as 0.0624 or 0.0625.
  expect gap_of(2.0, 30.0, 1.0 / 3.0) is none
  expect gap_of(2.0, 20.0, 0.1) is none
  expect gap_of(2.0, 3.0, 0.1) is none  // The traffic has lost trips.
  expect gap_of(2e-320, 3e-319, 0.1)?.round_to(3) == 0.333
}
