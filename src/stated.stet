// The figures that claims hold the code to. They repeat the code's constants on purpose, so that a
// slip in one of those fails a proof. So only claims use these, and none is worked out from the
// code.

pub const end_tower = 7
pub const sector_count = 72

// Distances along the end tower's track.
pub const stride_mm = 250
pub const degree_mm = 7000
pub const sector_mm = 35_000
pub const turn_mm = 2_520_000

pub const strides_per_sector = 140

// What a ring's sprinkler gives in a second, which is a millimeter on its patch in 140 seconds. The
// innermost patch is 8.96 square meters, and the others are 3, 5, 7 and so on times that.
pub spec fn nozzle_ml(ring: Int) -> Int { 64 * (2 * ring + 1) }

// The most that the ground holds.
pub const saturated_mm = 30

// A tower's grip on firm ground, and on the wettest that has no mud hole.
pub const full_grip = 100
pub const wettest_grip = 40

// How far a tower goes in a second, with each of those grips.
pub const full_step_mm = 50
pub const wettest_step_mm = 20

// How far a tower is behind its line when its motor starts, and the most that it can be before a
// job holds the end tower.
pub const start_lag_mm = 50
pub const hold_lag_mm = 200

// The furthest that a tower can be from its line, either way, without a fault.
pub const max_offset_mm = 500
