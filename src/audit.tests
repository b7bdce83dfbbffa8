import ./assignment { Goal, Verdict, assign }
import ./samples { Terrain, random_city, random_closure }
import ./towns { Town }

// The links are a to b, b to a, b to c and c to b. The journeys are a to c, a to the island, and
// c to a.
fn town() -> (City, Assignment) {
  city = Town {
    roads: ["ab,a,b,10,100", "bc,b,c,10,100"],
    trips: ["a,c,50", "a,island,7", "c,a,50"],
  }.city()

  (city, assign(city, [], Goal { tolerance: 1e-4, max_rounds: 5 }, 1))
}

test "a volume that's off by the least fraction is caught" (seed: u32, terrain: Terrain) {
  city = random_city(seed, terrain)
  right = assign(city, random_closure(city, seed), Goal { tolerance: 1e-5, max_rounds: 4 }, 1)
  expect is_balanced(city, right) and has_true_gap(city, right)
  for at, link in city.links {
    if link.from == link.to { continue }
    var wrong = copy right
    wrong.volumes[at] += 1
    expect not is_balanced(city, wrong)
  }
}

test "a trip that's counted on the wrong side is caught" {
  var (city, wrong) = town()
  at = each(0..3)
  wrong.journey_minutes[at] = if wrong.journey_minutes[at] is none { 20.0 } else { none }
  expect not is_balanced(city, wrong)
}

test "a negative volume is caught, though the places balance" {
  (city, right) = town()
  volumes = right.volumes.map(volume => volume - 51 * whole)
  expect not is_balanced(city, Assignment { ..right, volumes })
}

test "trips that are lost in both directions are caught, though the places balance" {
  (city, right) = town()
  left = each(0, 50 * whole - 1)
  wrong = Assignment { ..right, volumes: List.filled(4, left) }
  expect is_balanced(city, wrong) and not has_true_gap(city, wrong)
}

test "a gap that isn't that of the reported volumes and times is caught" {
  (city, right) = town()
  for wrong in [1e-12, -1e-12, 0.0 / 0.0] {
    verdict = Verdict { ..right.verdict, gap: wrong }
    expect not has_true_gap(city, Assignment { ..right, verdict })
  }

  expect not has_true_gap(city, Assignment { ..right, journey_minutes: [20.0, none, 20.0] })
}

// The road that's taken needs 394 minutes, of which 60 count, and the other needs 364 or 11.
test "the gap must be a share of the time that's counted, and at most 1" {
  (other, right, wrong) = each((364, 0.5, 30.0 / 394.0), (11, 1.0, 383.0 / 60.0))
  city = Town { roads: ["x,a,b,10,300", "y,a,b,{other},100"], trips: ["a,b,1200"] }.city()
  found = assign(city, [], Goal { tolerance: 1e-4, max_rounds: 1 }, 1)
  for claimed in [right, wrong, right - 1e-9] {
    verdict = Verdict { ..found.verdict, gap: claimed }
    expect has_true_gap(city, Assignment { ..found, verdict }) == (claimed == right)
  }
}

test "a margin that isn't that of the reported volumes and times is caught" {
  (city, right) = town()
  verdict = Verdict {
    ..right.verdict,
    margin: right.verdict.margin * each(0.0, 0.999, 1.001, 0.0 / 0.0),
  }

  expect not has_true_gap(city, Assignment { ..right, verdict })
}

test "times so short that their products underflow pass" {
  minutes = each("5e-324", "1e-320", "1e-308", "1e-200")
  city = Town {
    roads: ["x,a,b,{minutes},1", "y,a,b,{minutes},1.5"],
    trips: ["a,b,{each(1, 3, 1000)}"],
  }.city()

  expect has_true_gap(city, assign(city, [], Goal { tolerance: 1e-9, max_rounds: 20 }, 1))
}
