// The traffic, kept as an exact mixture of loadings.
//
// Each loading sends every trip by one route, so any mixture of them does too. The usual way to
// shift traffic, v + step * (target - v), has to round each arc's volume by itself, and vehicles
// then appear and vanish at junctions. Here only a loading's share is rounded, and the volumes
// follow from the shares exactly.
import ./packed_loading { PackedLoading }
import ./routing { Loading }

// Shares and volumes count in parts of this, so a volume of `whole` is one vehicle.
pub const whole = 1 << 32

pub data Part { share: Int, loading: PackedLoading }

pub type Mix { pub readonly parts: List<Part>, pub readonly volumes: List<Int> }
  // Every trip is counted once, and each arc carries just what the parts put on it.
  claim @parts.sum(part => part.share) == whole
  claim every part in @parts {
    part.share >= 0 and part.loading.arc_count() == @volumes.size
  }
  claim every arc in 0..@volumes.size { @volumes[arc] == mixed_volume(@parts, arc) }

spec fn mixed_volume(parts: [Part], arc: Int) -> Int {
  parts.sum(part => part.share * part.loading.trips(arc))
}

pub fn Mix.new(take loading: Loading) -> Mix {
  volumes = loading.map(trips => whole * Int(trips))
  Mix { parts: [Part { share: whole, loading: PackedLoading.new(loading) }], volumes }
}

// Adds a last part, which has no share yet.
pub fn Mix.add(edit self, take loading: Loading) {
  require loading.size == @volumes.size

  @parts.push(Part { share: 0, loading: PackedLoading.new(loading) })
}

pub fn Mix.shares(self) -> List<Int> { @parts.map(part => part.share) }

// Gives each part a new share, and drops those that are left with none.
pub fn Mix.set_shares(edit self, shares: [Int]) {
  require shares.size == @parts.size,
    shares.all(share => 0 <= share <= whole),
    shares.sum() == whole

  for at, share in shares {
    invariant @parts.size == shares.size, every k in 0..at { @parts[k].share == shares[k] }
    invariant every part in @parts { part.loading.arc_count() == @volumes.size }
    invariant every arc in 0..@volumes.size { @volumes[arc] == mixed_volume(@parts, arc) }

    edit part = @parts[at]
    if share != part.share { part.loading.add_to(edit @volumes, share - part.share) }
    part.share = share
  }

  @parts.retain(part => part.share > 0)
}

pub inline fn vehicles(volume: Int) -> F64 { F64(volume) / F64(whole) }
