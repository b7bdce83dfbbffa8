// Shifts traffic from the slowest loading in the mix to the quickest: the pairwise steps of
// Frank-Wolfe. Its plain step takes from every loading alike, so a bad one from an early round only
// fades slowly. These steps need no route trees, and a jammed city takes a fifth of the rounds.
import parallel
import ./delay { Curves }
import ./mix { Mix, vehicles, whole }

// More steps than this saved too few rounds to pay for themselves.
const steps_per_round = 10
const lanes = 16

pub fn rebalance(edit traffic: Mix, curves: Curves) {
  for _ in 0..steps_per_round {
    current = traffic.volumes.map(vehicles)
    minutes = curves.minutes(current)
    costs = parallel.map(traffic.parts, part => minutes_driven(part.loading, minutes))
    slowest = costs.find_max_by(cost => cost) else panic("a mix has a part")
    quickest = costs.find_min_by(cost => cost) else panic("a mix has a part")

    (from, to) = (traffic.parts[slowest].loading[..], traffic.parts[quickest].loading[..])
    change = List.filled_by(from.size, arc => F64(to[arc] - from[arc]))
    step = curves.best_step(current, change, F64(traffic.parts[slowest].share) / F64(whole))
    amount = (step * F64(whole)).to_int() else panic("a step is from 0 to 1")
    if amount == 0 { return }
    traffic.shift(slowest, quickest, amount)
    traffic.drop_unused()
  }
}

// The order of the additions is fixed, so the sum is the same on any thread.
simd fn minutes_driven(loading: [i32], minutes: [F64]) -> F64 {
  require loading.size == minutes.size

  var sums = [0.0; lanes], at = 0
  while at + lanes <= loading.size {
    for lane in 0..lanes { sums[lane] += F64(loading[at + lane]) * minutes[at + lane] }
    at += lanes
  }

  var total = sums.sum()
  for arc in at..loading.size { total += F64(loading[arc]) * minutes[arc] }
  total
}
