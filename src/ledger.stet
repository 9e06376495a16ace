// Where every milliliter that passed the meter went.

import ./field { Patch, patch_count }

pub type Ledger {
  pub readonly meter_ml: Int = 0,
  pub readonly wind_ml: Int = 0,
  pub readonly runoff_ml: Int = 0,
  pub readonly patches_ml: List<Int> = List.filled(patch_count, 0),
} where patches_ml.size == patch_count

pub fn Ledger.new() -> Ledger { Ledger {} }

pub fn Ledger.applied_ml(self, patch: Patch) -> Int { @patches_ml[patch.index()] }

pub fn Ledger.map_ml(self) -> Int { @patches_ml.sum() }

// The patch is credited with what wasn't lost.
pub fn Ledger.record(edit self, patch: Patch, pumped_ml: Int, wind_ml: Int, runoff_ml: Int) {
  @meter_ml += pumped_ml
  @wind_ml += wind_ml
  @runoff_ml += runoff_ml
  @patches_ml[patch.index()] += pumped_ml - wind_ml - runoff_ml
}
