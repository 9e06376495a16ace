// The map of wanted water depths.

import ./field { Patch, Ring, millidegrees_per_sector, patch_count, sector_count }

// At this depth the machine is down to a twentieth of its full speed.
pub const max_depth_mm = 100

pub type DepthMm = Int where 0 <= it <= max_depth_mm
pub type Wanted = depth(DepthMm) | excluded

pub fn Wanted.mm(self) -> DepthMm {
  claim self == :depth(result) or (self == :excluded and result == 0)

  match self {
    :depth(mm) => mm
    :excluded => 0
  }
}

pub type Prescription { patches: List<Wanted> } where patches.size == patch_count

// Asks for no water anywhere.
pub fn Prescription.new() -> Prescription {
  Prescription { patches: List.filled(patch_count, Wanted.depth(0)) }
}

pub fn Prescription.wanted(self, patch: Patch) -> Wanted { @patches[patch.index()] }

pub fn Prescription.set(edit self, patch: Patch, wanted: Wanted) {
  claim every other: Patch {
    @wanted(other) == if other == patch { wanted } else { (old self).wanted(other) }
  }

  @patches[patch.index()] = wanted
}

pub spec fn Prescription.excludes(self, ring: Ring, bearing: Int) -> Bool {
  @wanted(Patch { sector: field.sector_at(bearing), ring }) is :excluded
}

pub spec fn Prescription.excludes_nothing_between(self, ring: Ring, from: Int, to: Int) -> Bool {
  every bearing: Int {
    if from <= bearing <= to or to <= bearing <= from { not @excludes(ring, bearing) }
  }
}

// Whether a sprinkler can go from one bearing to the other and never be over an excluded patch.
pub fn Prescription.is_clear_between(self, ring: Ring, from: Int, to: Int) -> Bool {
  claim result == @excludes_nothing_between(ring, from, to)

  first = min(from, to).floor_div(millidegrees_per_sector)
  last = max(from, to).floor_div(millidegrees_per_sector)
  for crossed in first..last + 1 {
    invariant every bearing: Int {
      if first * millidegrees_per_sector <= bearing < crossed * millidegrees_per_sector {
        not @excludes(ring, bearing)
      }
    }

    patch = Patch { sector: crossed.floor_mod(sector_count), ring }
    if @wanted(patch) is :excluded {
      // This is where the path first touches that patch.
      prove @excludes(ring, max(min(from, to), crossed * millidegrees_per_sector))
      return false
    }
  }

  true
}
