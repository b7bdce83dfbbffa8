// A loading that's kept for many rounds. Reading these takes most of a step's time, and few roads
// ever carry 65,536 trips, so they usually have 16 bits for each arc.
import cpu/simd512
import ./routing { Loading }

const lanes = 16

pub type PackedLoading = narrow(List<u16>) | wide(Loading)

// A change to a share, which has 32 bits after the point.
pub type Gain = Int where -(1 << 32) <= it <= 1 << 32

pub fn PackedLoading.new(take loading: Loading) -> PackedLoading {
  // Packing loses no trip.
  claim result.arc_count() == loading.size
  claim every arc, trips in loading { result.trips(arc) == trips }

  if loading.count(trips => u16.of(trips) is none) > 0 { return :wide(loading) }
  :narrow(loading.map(trips => u16(trips)))
}

pub fn PackedLoading.arc_count(self) -> Int {
  match self {
    :narrow(trips) => trips.size
    :wide(trips) => trips.size
  }
}

pub fn PackedLoading.trips(self, arc: Int) -> Int {
  match self {
    :narrow(trips) => trips.get(arc) else 0
    :wide(trips) => trips.get(arc) else 0
  }
}

// Adds `gain` times its trips to each arc's volume.
pub simd fn PackedLoading.add_to(self, edit volumes: [Int], gain: Gain) {
  require volumes.size == @arc_count()
  claim every arc in 0..volumes.size { volumes[arc] == old volumes[arc] + gain * @trips(arc) }

  simd512.enable()
  match self {
    :narrow(trips) => add_multiple(edit volumes, gain, trips, count => count)
    :wide(trips) => add_multiple(edit volumes, gain, trips, count => count)
  }
}

inline fn add_multiple<T>(edit volumes: [Int], gain: Gain, trips: [T], widen: fn(T) -> Int) {
  require trips.size == volumes.size

  for arc in 0..volumes.size { volumes[arc] += gain * widen(trips[arc]) }
}

// Returns how many more trips than `other` it has on each arc.
pub fn PackedLoading.less(self, other: PackedLoading) -> List<F64> {
  if (self, other) is (:narrow(more), :narrow(fewer)) { return narrow_difference(more, fewer) }
  List.filled_by(@arc_count(), arc => F64(@trips(arc) - other.trips(arc)))
}

simd fn narrow_difference(more: [u16], fewer: [u16]) -> List<F64> {
  require more.size == fewer.size

  simd512.enable()
  List.filled_by(more.size, arc => F64(i32(more[arc]) - i32(fewer[arc])))
}

pub simd fn PackedLoading.minutes_driven(self, minutes: [F64]) -> F64 {
  match self {
    :narrow(trips) => dot(trips, minutes, count => i32(count))
    :wide(trips) => dot(trips, minutes, count => i32(count))
  }
}

// The order of the additions is fixed, so the sum is the same on any machine.
inline fn dot<T>(trips: [T], minutes: [F64], widen: fn(T) -> i32) -> F64 {
  require trips.size == minutes.size

  var sums = [0.0; lanes], at = 0
  while at + lanes <= trips.size {
    var counts = [i32(0); lanes]
    for lane in 0..lanes { counts[lane] = widen(trips[at + lane]) }
    for lane in 0..lanes { sums[lane] += F64(counts[lane]) * minutes[at + lane] }
    at += lanes
  }

  var total = sums.sum()
  for arc in at..trips.size { total += F64(widen(trips[arc])) * minutes[arc] }
  total
}
