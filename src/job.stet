// A job's plan, and how far through it the machine has got. The plan is a series of legs: the walk
// to the arc, and then one for each sector of each pass.

import ./arc { Arc }
import ./field { Direction, Patch, Sector, ml_per_mm, ring_count, sector_count }
import ./prescription { DepthMm, Prescription }
import ./wind { WindKmh }

// Dry ground has room for the deepest pass.
pub type PassMm = Int where 1 <= it <= 30

// What the caller asked for.
pub data Order { arc: Arc, pass_mm: PassMm, max_wind_kmh: WindKmh? = none }

// The machine's clock and totals. A job's own liters are the difference between two of these.
pub data Reading { seconds: Int, meter_ml: Int, map_ml: Int, wind_ml: Int }

pub type Stage = positioning | crossing | done(Reading) | cancelled(Reading)

pub type Job {
  pub readonly order: Order,
  pub readonly passes: Int,
  pub readonly planned_ml: Int,
  pub readonly began: Reading,
  pub readonly stage: Stage = :positioning,
  pub readonly pass: Int = 1,
  pub readonly direction: Direction,  // of this pass
  crossed: Int = 0,                   // sectors that this pass has finished
}
  claim 1 <= @pass <= @passes and 0 <= @crossed < @order.arc.size()

// Returns none if no patch of the arc wants water.
pub fn plan(order: Order, map: Prescription, first_pass: Direction, now: Reading) -> Job? {
  var deepest_mm = 0, planned_ml = 0
  for sector in 0..sector_count {
    if not order.arc.has(sector) { continue }
    for ring in 0..ring_count {
      depth_mm = map.wanted(Patch { sector, ring }).mm()
      deepest_mm = max(deepest_mm, depth_mm)
      planned_ml += depth_mm * ml_per_mm(ring)
    }
  }

  if deepest_mm == 0 { return none }
  passes = deepest_mm.ceil_div(order.pass_mm)
  Job { order, passes, planned_ml, began: now, direction: first_pass }
}

pub fn Job.is_open(self) -> Bool { @stage is :positioning | :crossing }

pub fn Job.ended(self) -> Reading? {
  match @stage {
    :positioning | :crossing => none
    :done(reading) | :cancelled(reading) => reading
  }
}

// The sector that this pass is in, or is about to begin.
pub fn Job.sector(self) -> Sector { @order.arc.sector_after(@crossed, @direction) }

// How much of a patch's depth this pass gives. The first passes get what doesn't divide evenly.
pub fn Job.share_mm(self, depth_mm: DepthMm) -> DepthMm {
  depth_mm / @passes + if @pass <= depth_mm % @passes { 1 } else { 0 }
}

// Goes on to the next leg, if there is one.
pub fn Job.finish_leg(edit self, now: Reading) {
  proved require @is_open()

  if @stage == :positioning {
    @stage = :crossing
  } else if @crossed + 1 < @order.arc.size() {
    @crossed += 1
  } else if @pass < @passes {
    if @order.arc.size() < sector_count { @direction = @direction.reversed() }
    @pass += 1
    @crossed = 0
  } else {
    @stage = :done(now)
  }
}

pub fn Job.cancel(edit self, now: Reading) {
  proved require @is_open()

  @stage = :cancelled(now)
}
