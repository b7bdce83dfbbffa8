// Shifts traffic from the slowest loading in the mix to the quickest: the pairwise steps of
// Frank-Wolfe. Its usual step takes from every loading alike, so a bad one from an early round only
// fades slowly. These steps need no route trees, and a jammed city takes a fraction of the rounds.
//
// Beside a jammed road each step would mostly undo the last, and the traffic would zigzag for
// hundreds of rounds. So each direction is first made conjugate to the ones before it, which means
// that moving along it keeps them balanced.
import math
import parallel
import cpu/simd512
import ./delay { Curves }
import ./mix { Mix, whole }

// More steps than this saved too few rounds to pay for themselves.
const steps_per_round = 10

// Fewer parts than this are quicker to add up on one core, which has the minutes in its cache.
const parts_per_thread = 16

// What a step of 1 adds to each part's fraction of the traffic, and so to each arc's vehicles.
data Direction { by_part: List<F64>, by_arc: List<F64> }

// A direction that has been followed, with what it adds to each arc's minutes, and the dot product
// of the two.
data Followed { direction: Direction, added_minutes: List<F64>, curvature: F64 }

pub fn rebalance(edit traffic: Mix, curves: Curves) {
  var followed = List<Followed>()
  for steps_left in reverse 0..steps_per_round {
    var direction = slowest_to_quickest(traffic, curves.minutes(traffic.volumes))
    for earlier in followed { direction.make_conjugate(earlier) }

    step = curves.best_step(traffic.volumes, direction.by_arc, longest_step(traffic, direction))
    if step == 0.0 { return }

    (shares, has_moved) = shares_after(traffic, direction, step)
    if shares.has(0) {
      // The earlier directions could need the part that has run out.
      followed.clear()
    } else if steps_left > 0 {
      added_minutes = curves.added_minutes(traffic.volumes, direction.by_arc)
      curvature = math.dot(added_minutes, direction.by_arc)
      if curvature > 0.0 {
        followed.push(Followed { direction, added_minutes, curvature })
      }
    }

    traffic.set_shares(shares)
    if not has_moved { return }
  }
}

fn slowest_to_quickest(traffic: Mix, minutes: [F64]) -> Direction {
  costs = parallel
    .map(traffic.parts.chunks(parts_per_thread).list(), parts => {
      parts.map(part => part.loading.minutes_driven(minutes))
    })
    .flatten()

  slowest = costs.find_max_by(cost => cost) else panic("a mix has a part")
  quickest = costs.find_min_by(cost => cost) else panic("a mix has a part")
  Direction {
    by_part: List.filled_by(costs.size, part => F64(Int(part == quickest) - Int(part == slowest))),
    by_arc: traffic.parts[quickest].loading.less(traffic.parts[slowest].loading),
  }
}

fn Direction.make_conjugate(edit self, earlier: Followed) {
  overlap = math.dot(@by_arc, earlier.added_minutes) / earlier.curvature
  subtract_multiple(edit @by_part, overlap, earlier.direction.by_part)
  subtract_multiple(edit @by_arc, overlap, earlier.direction.by_arc)
}

simd fn subtract_multiple(edit values: [F64], factor: F64, others: [F64]) {
  require others.size == values.size

  simd512.enable()
  for at in 0..values.size { values[at] -= factor * others[at] }
}

// A step ends where a part runs out. It also ends at 1, so that a direction which has canceled out
// to rounding errors moves nothing.
fn longest_step(traffic: Mix, direction: Direction) -> F64 {
  var longest = 1.0
  for at, part in traffic.parts {
    weight = direction.by_part[at]
    if weight < 0.0 {
      longest = min(longest, F64(part.share) / F64(whole) / -weight)
    }
  }

  longest
}

// Also returns whether the step takes from any part. All shares pass through the part that gains
// most, so that it's left with what the rounding of the others leaves over.
fn shares_after(traffic: Mix, direction: Direction, step: F64) -> (List<Int>, Bool) {
  hub = direction.by_part.find_max_by(weight => weight) else panic("a mix has a part")
  gains = direction.by_part.map(weight => {
    (step * weight * F64(whole)).round().to_int() else panic("a step moves at most every share")
  })

  var shares = traffic.shares()
  for part, gain in gains {
    if gain < 0 { move_share(edit shares, part, hub, -gain) }
  }

  for part, gain in gains {
    if gain > 0 and part != hub { move_share(edit shares, hub, part, min(gain, shares[hub])) }
  }

  (shares, gains.any(gain => gain < 0))
}

fn move_share(edit shares: [Int], from: Int, to: Int, amount: Int) {
  shares[from] -= amount
  shares[to] += amount
}
