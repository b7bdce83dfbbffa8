import ./city { max_trips }

test "shifting moves a share of the traffic, and an unused part is dropped" {
  var mix = Mix.new([8, 0, 2])
  mix.add([0, 8, 2])
  mix.set_shares([whole / 4 * 3, whole / 4])
  expect mix.volumes.map(vehicles) == [6.0, 2.0, 2.0]

  mix.set_shares([0, whole])
  expect mix.parts == [Part { share: whole, loading: :narrow([0, 8, 2]) }]
  expect mix.volumes.map(vehicles) == [0.0, 8.0, 2.0]
}

test "the most trips that a city can have keep their smallest fraction" {
  var mix = Mix.new([max_trips, 0])
  mix.add([0, max_trips])
  moved = each(1, whole / 3, whole)
  mix.set_shares([whole - moved, moved])
  expect mix.volumes[1] > 0 and mix.volumes.sum() == max_trips * whole
}
