fn curves_of(roads: [(F64, F64)]) -> Curves {
  Curves.new(roads.map(((free_minutes, capacity)) => {
    Link { road: 0, from: 0, to: 1, free_minutes, capacity }
  }))
}

test "a road is 15% slower at its capacity, and 240% at twice that" {
  curves = curves_of([(10.0, 512.0); 3])
  expect curves.minutes([0.0, 512.0, 1024.0]) == [10.0, 11.5, 34.0]
}

test "the added minutes are the curve's slope" {
  curves = curves_of([(10.0, 100.0)])
  rise = curves.minutes([150.001])[0] - curves.minutes([149.999])[0]
  expect (curves.added_minutes([150.0], [0.002])[0] - rise).abs() < 1e-12
}

test "the best step makes two roads equally slow" {
  curves = curves_of([(10.0, 100.0), (15.0, 300.0)])
  step = curves.best_step([500.0, 0.0], [-500.0, 500.0], 1.0)
  minutes = curves.minutes([500.0 * (1.0 - step), 500.0 * step])
  expect (minutes[0] - minutes[1]).abs() < 1e-8
}

test "the best step stops at its limit, and is zero if the change doesn't help" {
  curves = curves_of([(10.0, 100.0), (15.0, 300.0)])
  expect curves.best_step([500.0, 0.0], [-500.0, 500.0], 0.25) == 0.25
  expect curves.best_step([50.0, 0.0], [-50.0, 50.0], 1.0) == 0.0
  expect curves.best_step([50.0, 0.0], [0.0, 0.0], 1.0) == 0.0
}
