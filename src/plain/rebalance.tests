// The plain version of src/rebalance.stet, which has to take the very same steps.
import math
import ./delay { Curves }
import ./mix { Mix, vehicles, whole }

// More steps than this saved too few rounds to pay for themselves.
const steps_per_round = 10
const lanes = 16

// What a step of 1 adds to each part's fraction of the traffic, and so to each arc's vehicles.
data Direction { by_part: List<F64>, by_arc: List<F64> }

// A direction that has been followed, with what it adds to each arc's minutes, and the dot product
// of the two.
data Followed { direction: Direction, added_minutes: List<F64>, curvature: F64 }

pub fn rebalance(edit traffic: Mix, curves: Curves) {
  var followed = List<Followed>()
  for _ in 0..steps_per_round {
    current = traffic.volumes.map(vehicles)
    var direction = slowest_to_quickest(traffic, curves.minutes(current))
    for earlier in followed { direction.make_conjugate(earlier) }

    step = curves.best_step(current, direction.by_arc, longest_step(traffic, direction))
    if step == 0.0 or not follow(edit traffic, direction, step) { return }

    if traffic.parts.any(part => part.share == 0) {
      // The earlier directions could need the part that has run out.
      traffic.drop_unused()
      followed.clear()
    } else {
      added_minutes = curves.added_minutes(current, direction.by_arc)
      curvature = math.dot(added_minutes, direction.by_arc)
      if curvature > 0.0 {
        followed.push(Followed { direction, added_minutes, curvature })
      }
    }
  }
}

fn slowest_to_quickest(traffic: Mix, minutes: [F64]) -> Direction {
  costs = traffic.parts.map(part => minutes_driven(part.loading, minutes))
  slowest = costs.find_max_by(cost => cost) else panic("a mix has a part")
  quickest = costs.find_min_by(cost => cost) else panic("a mix has a part")
  (from, to) = (traffic.parts[slowest].loading[..], traffic.parts[quickest].loading[..])
  Direction {
    by_part: List.filled_by(costs.size, part => F64(Int(part == quickest) - Int(part == slowest))),
    by_arc: List.filled_by(from.size, arc => F64(to[arc] - from[arc])),
  }
}

fn Direction.make_conjugate(edit self, earlier: Followed) {
  overlap = math.dot(@by_arc, earlier.added_minutes) / earlier.curvature
  for part, weight in earlier.direction.by_part { @by_part[part] -= overlap * weight }
  for arc, change in earlier.direction.by_arc { @by_arc[arc] -= overlap * change }
}

// A step ends where a part runs out. It also ends at 1, so that a direction which has canceled out
// to rounding errors moves nothing.
fn longest_step(traffic: Mix, direction: Direction) -> F64 {
  var longest = 1.0
  for at, part in traffic.parts {
    weight = direction.by_part[at]
    if weight < 0.0 {
      longest = min(longest, F64(part.share) / F64(whole) / -weight)
    }
  }

  longest
}

// Returns whether anything moved. All shares pass through the part that gains most, so that it's
// left with what the rounding of the others leaves over.
fn follow(edit traffic: Mix, direction: Direction, step: F64) -> Bool {
  hub = direction.by_part.find_max_by(weight => weight) else panic("a mix has a part")
  gains = direction.by_part.map(weight => {
    (step * weight * F64(whole)).round().to_int() else panic("a step moves at most every share")
  })

  for part, gain in gains {
    if gain < 0 { traffic.shift(part, hub, -gain) }
  }

  for part, gain in gains {
    if gain > 0 and part != hub {
      traffic.shift(hub, part, min(gain, traffic.parts[hub].share))
    }
  }

  gains.any(gain => gain < 0)
}

// The order of the additions is fixed, so the sum is the same on any thread.
fn minutes_driven(loading: [i32], minutes: [F64]) -> F64 {
  require loading.size == minutes.size

  var sums = [0.0; lanes], at = 0
  while at + lanes <= loading.size {
    for lane in 0..lanes { sums[lane] += F64(loading[at + lane]) * minutes[at + lane] }
    at += lanes
  }

  var total = sums.sum()
  for arc in at..loading.size { total += F64(loading[arc]) * minutes[arc] }
  total
}
