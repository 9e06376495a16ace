// How wet each patch is.

import ./field { Patch, ml_per_mm, patch_count, ring_count, sector_count }

// What lands on a patch that's this wet runs off.
const saturated_mm = 30

// The ground dries by half a millimeter an hour, in steps.
pub const drying_interval_seconds = 900
const drying_steps_per_mm = 8

pub type Ground { water_ml: List<Int> } where water_ml.size == patch_count

pub fn Ground.new() -> Ground { Ground { water_ml: List.filled(patch_count, 0) } }

pub fn Ground.held_ml(self, patch: Patch) -> Int { @water_ml[patch.index()] }

// Returns what ran off.
pub fn Ground.soak(edit self, patch: Patch, landed_ml: Int) -> Int {
  room_ml = saturated_mm * ml_per_mm(patch.ring) - @held_ml(patch)
  soaked_ml = min(landed_ml, room_ml)
  @water_ml[patch.index()] += soaked_ml
  landed_ml - soaked_ml
}

pub fn Ground.dry_one_step(edit self) {
  for sector in 0..sector_count {
    for ring in 0..ring_count {
      edit held_ml = @water_ml[Patch { sector, ring }.index()]
      held_ml = max(held_ml - ml_per_mm(ring) / drying_steps_per_mm, 0)
    }
  }
}
