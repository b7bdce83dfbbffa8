import random
import ./mix { whole }
import ./plain/delay as plain

fn curves_of(roads: [(F64, F64)]) -> Curves {
  Curves.new(roads.map(((free_minutes, capacity)) => {
    Link { road: 0, from: 0, to: 1, free_minutes, capacity }
  }))
}

fn volumes_of(cars: [F64]) -> List<Int> {
  cars.map(count => (count * F64(whole)).round().to_int() else panic("it's finite"))
}

test "a road is 15% slower at its capacity, and 240% at twice that" {
  curves = curves_of([(10.0, 512.0); 3])
  expect curves.minutes(volumes_of([0.0, 512.0, 1024.0])) == [10.0, 11.5, 34.0]
}

test "fixed vehicles slow a road as trips do" {
  curves = Curves.new([0, 200, 512].map(fixed => {
    Link { road: 0, from: 0, to: 1, free_minutes: 10.0, capacity: 512.0, fixed }
  }))

  expect curves.minutes(volumes_of([512.0, 312.0, 0.0])) == [11.5, 11.5, 11.5]
}

test "the added minutes are the curve's slope" {
  curves = curves_of([(10.0, 100.0)])
  rise = curves.minutes(volumes_of([150.0 + 1.0 / 1024.0]))[0]
    - curves.minutes(volumes_of([150.0 - 1.0 / 1024.0]))[0]
  expect (curves.added_minutes(volumes_of([150.0]), [1.0 / 512.0])[0] - rise).abs() < 1e-12
}

test "the best step makes two roads equally slow" {
  curves = curves_of([(10.0, 100.0), (15.0, 300.0)])
  step = curves.best_step(volumes_of([500.0, 0.0]), [-500.0, 500.0], 1.0)
  minutes = curves.minutes(volumes_of([500.0 * (1.0 - step), 500.0 * step]))
  expect (minutes[0] - minutes[1]).abs() < 1e-8
}

test "the best step stops at its limit, and is zero if the change doesn't help" {
  curves = curves_of([(10.0, 100.0), (15.0, 300.0)])
  expect curves.best_step(volumes_of([500.0, 0.0]), [-500.0, 500.0], 0.25) == 0.25
  expect curves.best_step(volumes_of([50.0, 0.0]), [-50.0, 50.0], 1.0) == 0.0
  expect curves.best_step(volumes_of([50.0, 0.0]), [0.0, 0.0], 1.0) == 0.0
}

test "every float is the plain version's" (seed: u32, count: u8) {
  var rng = random.new(seed)
  links = List.filled_by(count, _ => {
    (free_minutes, capacity) = (rng.float(), 1.0 + 99.0 * rng.float())
    Link { road: 0, from: 0, to: 1, free_minutes, capacity, fixed: rng.below(2) * rng.below(200) }
  })

  volumes = links.map(_ => rng.below(200 * whole))
  cars = volumes.map(vehicles)
  change = cars.map(now => if rng.below(2) == 0 { 0.0 } else { 200.0 * rng.float() - now })
  (curves, expected) = (Curves.new(links), plain.Curves.new(links))
  expect curves.minutes(volumes) == expected.minutes(cars)
  expect curves.added_minutes(volumes, change) == expected.added_minutes(cars, change)
  expect curves.best_step(volumes, change, 1.0) == expected.best_step(cars, change, 1.0)
}
