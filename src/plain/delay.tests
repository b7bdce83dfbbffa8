// The plain version of src/delay.stet, whose floats have to be the same to the last bit.
import ../city { Link }

const slowdown_at_capacity = 0.15

// Each halving gives one more bit of a step, and a share has 32.
const halvings = 40

// The curve of each arc, a list to a column so that loops over them are vectorized.
pub type Curves { free_minutes: List<F64>, inverse_capacities: List<F64>, fixed: List<F64> }

pub fn Curves.new(arcs: [Link]) -> Curves {
  Curves {
    free_minutes: arcs.map(arc => arc.free_minutes),
    inverse_capacities: arcs.map(arc => 1.0 / arc.capacity),
    fixed: arcs.map(arc => F64(arc.fixed)),
  }
}

pub fn Curves.minutes(self, vehicles: [F64]) -> List<F64> {
  List.filled_by(vehicles.size, arc => {
    load = (vehicles[arc] + @fixed[arc]) * @inverse_capacities[arc]
    @free_minutes[arc] * (1.0 + slowdown_at_capacity * (load * load) * (load * load))
  })
}

// Returns how fast each arc's minutes rise as its vehicles move along `change`.
pub fn Curves.added_minutes(self, vehicles: [F64], change: [F64]) -> List<F64> {
  List.filled_by(vehicles.size, arc => {
    load = (vehicles[arc] + @fixed[arc]) * @inverse_capacities[arc]
    added_load = change[arc] * @inverse_capacities[arc]
    4.0 * slowdown_at_capacity * @free_minutes[arc] * (load * load) * (load * added_load)
  })
}

// Returns how much of `change` to make to the vehicles on each arc, from 0 to `limit`: the step at
// which the routes that gain traffic have become as slow as those that lose it.
//
// What the moved drivers lose is the sum of change * minutes over the arcs. That's a rising
// polynomial in the step, so one pass finds its coefficients, and the search needs no more passes.
pub fn Curves.best_step(self, vehicles: [F64], change: [F64], limit: F64) -> F64 {
  var terms = [0.0; 5]
  for arc in 0..vehicles.size {
    a = (vehicles[arc] + @fixed[arc]) * @inverse_capacities[arc]
    b = change[arc] * @inverse_capacities[arc]
    free = change[arc] * @free_minutes[arc]
    slow = slowdown_at_capacity * free

    // These are the terms of free + slow * (a + step * b)^4.
    terms[0] += free + slow * (a * a) * (a * a)
    terms[1] += 4.0 * slow * (a * a) * (a * b)
    terms[2] += 6.0 * slow * (a * b) * (a * b)
    terms[3] += 4.0 * slow * (a * b) * (b * b)
    terms[4] += slow * (b * b) * (b * b)
  }

  if evaluate(terms, limit) < 0.0 { return limit }
  var low = 0.0, high = limit
  for _ in 0..halvings {
    middle = (low + high) / 2.0
    if evaluate(terms, middle) < 0.0 { low = middle } else { high = middle }
  }

  low
}

fn evaluate(terms: [F64; 5], x: F64) -> F64 {
  terms[0] + x * (terms[1] + x * (terms[2] + x * (terms[3] + x * terms[4])))
}
