// Where every milliliter that passed the meter went.

import ./field { Patch, patch_count }

pub type Ledger {
  pub readonly meter_ml: Int = 0,
  pub readonly wind_ml: Int = 0,
  pub readonly runoff_ml: Int = 0,
  pub readonly patches_ml: List<Int> = List.filled(patch_count, 0),
} where patches_ml.size == patch_count
  claim @meter_ml == @patches_ml.sum() + @wind_ml + @runoff_ml

  // The books can't be balanced by a negative entry.
  claim @wind_ml >= 0 and @runoff_ml >= 0 and every ml in @patches_ml { ml >= 0 }

pub fn Ledger.new() -> Ledger { Ledger {} }

pub fn Ledger.applied_ml(self, patch: Patch) -> Int { @patches_ml[patch.index()] }

pub fn Ledger.map_ml(self) -> Int {
  claim result + @wind_ml + @runoff_ml == @meter_ml

  @patches_ml.sum()
}

// The patch is credited with what wasn't lost.
pub fn Ledger.record(edit self, patch: Patch, pumped_ml: Int, wind_ml: Int, runoff_ml: Int) {
  proved require wind_ml >= 0 and runoff_ml >= 0 and wind_ml + runoff_ml <= pumped_ml
  claim @meter_ml == old @meter_ml + pumped_ml
  claim @wind_ml == old @wind_ml + wind_ml and @runoff_ml == old @runoff_ml + runoff_ml
  claim @applied_ml(patch) == (old self).applied_ml(patch) + pumped_ml - wind_ml - runoff_ml
  claim every other: Patch {
    other == patch or @applied_ml(other) == (old self).applied_ml(other)
  }

  @meter_ml += pumped_ml
  @wind_ml += wind_ml
  @runoff_ml += runoff_ml
  @patches_ml[patch.index()] += pumped_ml - wind_ml - runoff_ml
}
