// The plain version of src/mix.stet, which moves one share at a time.
import ../routing { Loading }

// Shares and volumes count in parts of this, so a volume of `whole` is one vehicle.
pub const whole = 1 << 32

pub data Part { share: Int, loading: Loading }

pub type Mix { pub readonly parts: List<Part>, pub readonly volumes: List<Int> }

pub fn Mix.new(take loading: Loading) -> Mix {
  volumes = loading.map(trips => whole * Int(trips))
  Mix { parts: [Part { share: whole, loading }], volumes }
}

// Adds a last part, which has no share yet.
pub fn Mix.add(edit self, take loading: Loading) {
  require loading.size == @volumes.size

  @parts.push(Part { share: 0, loading })
}

// Moves `amount` of one part's share to another.
pub fn Mix.shift(edit self, from: Int, to: Int, amount: Int) {
  require 0 <= from < @parts.size, 0 <= to < @parts.size, 0 <= amount <= @parts[from].share

  add_difference(edit @volumes, amount, @parts[from].loading, @parts[to].loading)
  @parts[from].share -= amount
  @parts[to].share += amount
}

pub fn Mix.drop_unused(edit self) { @parts.retain(part => part.share > 0) }

fn add_difference(edit volumes: [Int], amount: Int, from: [i32], to: [i32]) {
  require from.size == volumes.size, to.size == volumes.size

  for arc in 0..volumes.size { volumes[arc] += amount * (Int(to[arc]) - from[arc]) }
}

pub fn vehicles(volume: Int) -> F64 { F64(volume) / F64(whole) }
