// How wet each patch is, and how well the wheels grip.

import ./field { Patch, Sector, TowerNumber, ml_per_mm, patch_count, ring_count, sector_count }
import ./stated

// What lands on a patch that's this wet runs off.
const saturated_mm = 30

// The ground dries by half a millimeter an hour, in steps.
pub const drying_interval_seconds = 900
const drying_steps_per_mm = 8

// Wheels begin to slip on ground that's wetter than this.
const firm_mm = 20
const slip_percent_per_mm = 6

// The percentage of its motor's speed that a tower makes.
pub type Grip = Int where 0 <= it <= 100
pub const full_grip: Grip = 100

pub type Ground { water_ml: List<Int>, mud_holes: Map<(TowerNumber, Sector), Grip> = Map() }
  where water_ml.size == patch_count
  claim every at, ml in @water_ml { 0 <= ml <= saturated_mm * ml_per_mm(at % ring_count) }

pub fn Ground.new() -> Ground { Ground { water_ml: List.filled(patch_count, 0) } }

pub fn Ground.held_ml(self, patch: Patch) -> Int { @water_ml[patch.index()] }

// How much more a patch can take before any runs off.
pub fn Ground.room_ml(self, patch: Patch) -> Int {
  saturated_mm * ml_per_mm(patch.ring) - @held_ml(patch)
}

// Returns what ran off.
pub fn Ground.soak(edit self, patch: Patch, landed_ml: Int) -> Int {
  proved require landed_ml >= 0
  claim 0 <= result <= landed_ml

  // The rest stays on this patch, and none runs off until the patch holds 30 mm.
  claim every other: Patch {
    @held_ml(other)
      == (old self).held_ml(other) + if other == patch { landed_ml - result } else { 0 }
  }

  claim result == 0 or @held_ml(patch) == stated.saturated_mm * ml_per_mm(patch.ring)

  soaked_ml = min(landed_ml, @room_ml(patch))
  @water_ml[patch.index()] += soaked_ml
  landed_ml - soaked_ml
}

pub fn Ground.dry_one_step(edit self) {
  claim every patch: Patch { @held_ml(patch) <= (old self).held_ml(patch) }
  claim @has_no_mud_holes() == (old self).has_no_mud_holes()

  for sector in 0..sector_count {
    for ring in 0..ring_count {
      edit held_ml = @water_ml[Patch { sector, ring }.index()]
      held_ml = max(held_ml - ml_per_mm(ring) / drying_steps_per_mm, 0)
    }
  }
}

// A hole with full grip is no hole.
pub fn Ground.set_mud_hole(edit self, tower: TowerNumber, sector: Sector, grip: Grip) {
  @mud_holes[(tower, sector)] = grip
}

pub fn Ground.has_mud_hole(self, tower: TowerNumber, sector: Sector) -> Bool {
  @mud_holes.get((tower, sector)) is some(grip) and grip < full_grip
}

pub spec fn Ground.has_no_mud_holes(self) -> Bool {
  every _, grip in @mud_holes { grip == stated.full_grip }
}

// A tower's wheels run on the outermost ring of its span.
pub fn Ground.grip(self, tower: TowerNumber, sector: Sector) -> Grip {
  claim if @has_no_mud_holes() { result >= stated.wettest_grip }

  ring = tower * field.rings_per_span - 1
  excess_ml = max(@held_ml(Patch { sector, ring }) - firm_mm * ml_per_mm(ring), 0)
  slip_percent = excess_ml * slip_percent_per_mm / ml_per_mm(ring)
  min(full_grip - slip_percent, @mud_holes.get((tower, sector)) else full_grip)
}
