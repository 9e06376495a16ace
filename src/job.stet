// A job's plan, and how far through it the machine has got. The plan is a series of legs: the walk
// to the arc, and then one for each sector of each pass.

import ./arc { Arc, entry_mm, is_same_place }
import ./field { Direction, Patch, Sector, ml_per_mm, ring_count, sector_count }
import ./prescription { DepthMm, Prescription }
import ./stated
import ./wind { WindKmh }

// Dry ground has room for the deepest pass.
pub type PassMm = Int where 1 <= it <= 30

// What the caller asked for.
pub data Order { arc: Arc, pass_mm: PassMm, max_wind_kmh: WindKmh? = none }

// The machine's clock and totals. A job's own liters are the difference between two of these.
pub data Reading { seconds: Int, meter_ml: Int, map_ml: Int, wind_ml: Int }

pub type Stage = positioning | crossing | done(Reading) | cancelled(Reading)

pub type Job {
  pub readonly order: Order,
  pub readonly passes: Int,
  pub readonly planned_ml: Int,
  pub readonly began: Reading,
  pub readonly stage: Stage = :positioning,
  pub readonly pass: Int = 1,
  pub readonly direction: Direction,  // of this pass
  crossed: Int = 0,                   // sectors that this pass has finished
}
  claim 1 <= @pass <= @passes and 0 <= @crossed < @order.arc.size()
  claim if @stage is :positioning { @pass == 1 and @crossed == 0 }

// What a job has to give a patch in all.
pub spec fn arc_depth_mm(within: Arc, map: Prescription, patch: Patch) -> Int {
  if within.has(patch.sector) { map.wanted(patch).mm() } else { 0 }
}

// Returns none if no patch of the arc wants water.
pub fn plan(order: Order, map: Prescription, first_pass: Direction, now: Reading) -> Job? {
  claim (result is none) == every patch: Patch { arc_depth_mm(order.arc, map, patch) == 0 }
  claim if result is some(job) {
    job.order == order
      and job.stage is :positioning
      and job.direction == first_pass
      and every patch: Patch {
        arc_depth_mm(order.arc, map, patch) <= job.passes * order.pass_mm
      }
  }

  var deepest_mm = 0, planned_ml = 0
  for sector in 0..sector_count {
    invariant deepest_mm == 0 or any patch: Patch { arc_depth_mm(order.arc, map, patch) > 0 }

    if not order.arc.has(sector) { continue }
    for ring in 0..ring_count {
      invariant every patch: Patch {
        if patch.sector < sector or (patch.sector == sector and patch.ring < ring) {
          arc_depth_mm(order.arc, map, patch) <= deepest_mm
        }
      }

      depth_mm = map.wanted(Patch { sector, ring }).mm()
      deepest_mm = max(deepest_mm, depth_mm)
      planned_ml += depth_mm * ml_per_mm(ring)
    }
  }

  if deepest_mm == 0 { return none }
  passes = deepest_mm.ceil_div(order.pass_mm)
  Job { order, passes, planned_ml, began: now, direction: first_pass }
}

pub fn Job.is_open(self) -> Bool { @stage is :positioning | :crossing }

pub fn Job.ended(self) -> Reading? {
  match @stage {
    :positioning | :crossing => none
    :done(reading) | :cancelled(reading) => reading
  }
}

// The sector that this pass is in, or is about to begin.
pub fn Job.sector(self) -> Sector { @order.arc.sector_after(@crossed, @direction) }

// How much of a patch's depth this pass gives. The first passes get what doesn't divide evenly.
pub fn Job.share_mm(self, depth_mm: DepthMm) -> DepthMm {
  depth_mm / @passes + if @pass <= depth_mm % @passes { 1 } else { 0 }
}

// How many passes will have crossed a sector when this leg ends.
pub spec fn Job.passes_over(self, sector: Sector) -> Int {
  opaque

  claim 0 <= result <= @passes

  Arc { first, last } = @order.arc
  from_start = if @direction == :forward { sector - first } else { last - sector }
  if @stage is :positioning or not @order.arc.has(sector) {
    0
  } else if from_start.floor_mod(stated.sector_count) <= @crossed {
    @pass
  } else {
    @pass - 1
  }
}

// The shares of a depth that the first few passes give.
pub spec fn Job.shares_mm(self, depth_mm: Int, count: Int) -> Int {
  opaque
  count * (depth_mm / @passes) + min(count, depth_mm % @passes)
}

pub proof fn shares_add_up(job: Job, depth_mm: DepthMm, count: Int) {
  require 0 <= count <= job.passes
  claim job.shares_mm(depth_mm, 0) == 0 and job.shares_mm(depth_mm, job.passes) == depth_mm
  claim job.shares_mm(depth_mm, count) <= depth_mm
  claim job.shares_mm(depth_mm, job.pass)
    == job.shares_mm(depth_mm, job.pass - 1) + job.share_mm(depth_mm)
}

// Where the end tower will be when this leg ends.
pub spec fn Job.leg_end_mm(self) -> Int {
  entry_mm(@sector(), @direction)
    + if @stage is :positioning { 0 } else { stated.sector_mm * @direction.sign }
}

// The next leg begins where the last one ended, and is one more pass over just its own sector. The
// job is done only when every pass has crossed all of the arc.
pub spec fn Job.is_a_leg_on_from(self, was: Job) -> Bool {
  @order == was.order and @passes == was.passes and match @stage {
    :crossing => is_same_place(entry_mm(@sector(), @direction), was.leg_end_mm())
      and @passes_over(@sector()) == @pass
      and every sector: Sector {
        @passes_over(sector) == was.passes_over(sector) + if sector == @sector() { 1 } else { 0 }
      }
    :done(_) => every sector: Sector {
      was.passes_over(sector) == if @order.arc.has(sector) { @passes } else { 0 }
    }
    :positioning | :cancelled(_) => false
  }
}

// Goes on to the next leg, if there is one.
pub fn Job.finish_leg(edit self, now: Reading) {
  proved require @is_open()
  claim @is_a_leg_on_from(old self)

  if @stage == :positioning {
    @stage = :crossing
  } else if @crossed + 1 < @order.arc.size() {
    @crossed += 1
  } else if @pass < @passes {
    if @order.arc.size() < sector_count { @direction = @direction.reversed() }
    @pass += 1
    @crossed = 0
  } else {
    @stage = :done(now)
  }
}

pub fn Job.cancel(edit self, now: Reading) {
  proved require @is_open()

  @stage = :cancelled(now)
}
