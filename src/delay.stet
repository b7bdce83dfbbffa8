// How traffic slows a road, by the curve of the US Bureau of Public Roads:
//
//   minutes = free minutes * (1 + 0.15 * (vehicles / capacity)^4)
//
// The volumes that are passed in are those of the trips. Each curve adds its road's fixed vehicles.
import masks
import cpu/simd512
import ./city { Link }
import ./mix { vehicles }

const slowdown_at_capacity = 0.15

// Each halving gives one more bit of a step, and a share has 32.
const halvings = 40

const block = 64

// The curve of each arc, a list to a column so that loops over them are vectorized.
pub type Curves { free_minutes: List<F64>, inverse_capacities: List<F64>, fixed: List<i32> }

// The vehicles on an open link: this volume of trips, and its own fixed ones.
pub spec fn total_with(link: Link, volume: Int) -> F64 {
  F64(volume) / 4_294_967_296.0 + F64(link.fixed)
}

// How long a link takes with this volume of trips, rounded just as the code rounds it.
pub spec fn minutes_with(link: Link, volume: Int) -> F64 {
  load = total_with(link, volume) * (1.0 / link.capacity)
  link.free_minutes * (1.0 + 0.15 * (load * load) * (load * load))
}

pub fn Curves.new(arcs: [Link]) -> Curves {
  Curves {
    free_minutes: arcs.map(arc => arc.free_minutes),
    inverse_capacities: arcs.map(arc => 1.0 / arc.capacity),
    fixed: arcs.map(arc => i32(arc.fixed)),
  }
}

inline fn all_vehicles(volume: Int, fixed: i32) -> F64 { vehicles(volume) + F64(fixed) }

pub simd fn Curves.minutes(self, volumes: [Int]) -> List<F64> {
  simd512.enable()
  (free_minutes, inverses) = (@free_minutes[..volumes.size], @inverse_capacities[..volumes.size])
  fixed = @fixed[..volumes.size]
  List.filled_by(volumes.size, arc => {
    load = all_vehicles(volumes[arc], fixed[arc]) * inverses[arc]
    free_minutes[arc] * (1.0 + slowdown_at_capacity * (load * load) * (load * load))
  })
}

// Returns how fast each arc's minutes rise as its vehicles move along `change`.
pub simd fn Curves.added_minutes(self, volumes: [Int], change: [F64]) -> List<F64> {
  require change.size == volumes.size

  simd512.enable()
  (free_minutes, inverses) = (@free_minutes[..volumes.size], @inverse_capacities[..volumes.size])
  fixed = @fixed[..volumes.size]
  List.filled_by(volumes.size, arc => {
    load = all_vehicles(volumes[arc], fixed[arc]) * inverses[arc]
    added_load = change[arc] * inverses[arc]
    4.0 * slowdown_at_capacity * free_minutes[arc] * (load * load) * (load * added_load)
  })
}

// Returns how much of `change` to make to the vehicles on each arc, from 0 to `limit`: the step at
// which the routes that gain traffic have become as slow as those that lose it.
pub fn Curves.best_step(self, volumes: [Int], change: [F64], limit: F64) -> F64 {
  terms = @loss_terms(volumes, change)
  if evaluate(terms, limit) < 0.0 { return limit }
  var low = 0.0, high = limit
  for _ in 0..halvings {
    middle = (low + high) / 2.0
    if evaluate(terms, middle) < 0.0 { low = middle } else { high = middle }
  }

  low
}

// What the moved drivers lose is the sum of change * minutes over the arcs. That's a rising
// polynomial in the step, so one pass finds its coefficients, and the search needs no more passes.
//
// The arcs are added in order, which is the slow part. So it skips those that don't change.
simd fn Curves.loss_terms(self, volumes: [Int], change: [F64]) -> [F64; 5] {
  require change.size == volumes.size

  simd512.enable()
  (free_minutes, inverses) = (@free_minutes[..volumes.size], @inverse_capacities[..volumes.size])
  fixed = @fixed[..volumes.size]
  var terms = [0.0; 5], by_arc = [[0.0; block]; 5], at = 0
  while at + block <= volumes.size {
    for k in 0..block {
      (by_arc[0][k], by_arc[1][k], by_arc[2][k], by_arc[3][k], by_arc[4][k]) = arc_terms(
        all_vehicles(volumes[at + k], fixed[at + k]),
        change[at + k],
        free_minutes[at + k],
        inverses[at + k],
      )
    }

    var changing = masks.bitmask_x64(k => change[at + k] != 0.0)
    while changing != 0 {
      k = masks.first_set_bit(changing)
      changing = masks.clear_first_set_bit(changing)
      for term in 0..5 { terms[term] += by_arc[term][k] }
    }

    at += block
  }

  for arc in at..volumes.size {
    (a, b, c, d, e) = arc_terms(
      all_vehicles(volumes[arc], fixed[arc]),
      change[arc],
      free_minutes[arc],
      inverses[arc],
    )
    for term, value in [a, b, c, d, e] { terms[term] += value }
  }

  terms
}

// Returns the terms of free + slow * (a + step * b)^4.
inline fn arc_terms(
  on_arc: F64,
  change: F64,
  free_minutes: F64,
  inverse_capacity: F64,
) -> (F64, F64, F64, F64, F64) {
  a = on_arc * inverse_capacity
  b = change * inverse_capacity
  free = change * free_minutes
  slow = slowdown_at_capacity * free
  (
    free + slow * (a * a) * (a * a),
    4.0 * slow * (a * a) * (a * b),
    6.0 * slow * (a * b) * (a * b),
    4.0 * slow * (a * b) * (b * b),
    slow * (b * b) * (b * b),
  )
}

fn evaluate(terms: [F64; 5], x: F64) -> F64 {
  terms[0] + x * (terms[1] + x * (terms[2] + x * (terms[3] + x * terms[4])))
}
