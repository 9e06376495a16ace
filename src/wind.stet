// How much of each sprinkler's water the wind carries off.

import ./field { Ring, ring_count }

pub type WindKmh = Int where 0 <= it <= 100

// The wind takes half a percent for each km/h, so its share is counted in 200ths of a milliliter.
const parts_per_ml = 200

type Parts = Int where 0 <= it < parts_per_ml

// A small nozzle can lose under a milliliter in a second, so each carries its fraction to the next.
pub type Wind { pub kmh: WindKmh = 0, carried: [Parts; ring_count] = [0; ring_count] }

pub fn Wind.new() -> Wind { Wind {} }

// Returns the whole milliliters that were lost.
pub fn Wind.carry_off(edit self, ring: Ring, pumped_ml: Int) -> Int {
  proved require pumped_ml > 0
  claim 0 <= result <= pumped_ml

  parts = pumped_ml * @kmh + @carried[ring]
  @carried[ring] = parts % parts_per_ml
  parts / parts_per_ml
}
