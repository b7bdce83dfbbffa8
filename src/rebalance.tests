import ./city { Link }
import ./mix { vehicles }

test "a loading that's always slower is dropped, and the others are evened out" {
  roads = [10.0, 10.0, 90.0].map(free_minutes => {
    Link { road: 0, from: 0, to: 1, free_minutes, capacity: 100.0 }
  })

  var traffic = Mix.new([0, 0, 200])
  traffic.add([200, 0, 0])
  traffic.add([0, 200, 0])
  traffic.set_shares([whole / 8 * 3, whole / 2, whole / 8])
  rebalance(edit traffic, Curves.new(roads))
  expect traffic.parts.size == 2
  expect traffic.volumes.map(volume => vehicles(volume).round()) == [100.0, 100.0, 0.0]
}
