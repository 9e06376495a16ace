// The whole irrigator, which advances one simulated second at a time.

part machine_books, machine_cycle, machine_flush, machine_job, machine_job_plan, machine_job_proofs
part machine_rest, machine_stride, machine_tick, machine_travel, machine_water

import ./arc { entry_mm, is_same_place }
import ./arm { Arm, motor_mm_per_second }
import ./backlog { Backlog }
import ./field {
  Direction, Patch, Ring, Sector, TowerNumber, ml_per_mm, ring_count, sector_mm, tower_count,
}
import ./ground { Grip, Ground, full_grip }
import ./job as jobs { Job, Order, Reading }
import ./ledger { Ledger }
import ./prescription { DepthMm, Prescription }
import ./wind { Wind, WindKmh }

// How far a run goes before it parks: up to a hundred turns.
pub type Degrees = Int where 1 <= it <= 36_000

pub type Mode = stopped | running | flushing(left: FlushSeconds) | faulted(Fault)
pub type Refusal = needs_repair | no_fault | job_open | no_job | nothing_to_water

pub type Machine {
  pub readonly seconds: Int = 0,
  pub readonly mode: Mode = :stopped,
  pub readonly direction: Direction = :forward,
  pub readonly arm: Arm = Arm(),
  pub readonly map: Prescription = Prescription(),
  pub readonly ledger: Ledger = Ledger(),
  pub readonly ground: Ground = Ground(),
  pub readonly wind: Wind = Wind(),
  pub readonly is_valve_on: [Bool; ring_count] = every_valve_off,  // each ring's sprinkler
  pub readonly job: Job? = none,  // the latest
  travel_left_mm: Int? = none,  // along the end tower's track, if the run has an end
  has_begun_leg: Bool = false,  // whether a job has worked a second of its current leg
  cycle: Cycle = Cycle {},
  backlog: Backlog = Backlog(),
  piped: ProofOnly<Piped> = proof_only(Piped {}),
}
  claim @arm.is_in_line() or @mode is :faulted(_)
  claim @mode is :running or @arm.is_still()
  claim @mode is :running | :flushing(_) or every is_on in @is_valve_on { not is_on }
  claim @mode is not :flushing(_) or not @has_open_job()
  claim every ring in 0..ring_count {
    if @is_valve_on[ring] { not @map.excludes(ring, @arm.sprinkler_bearing(ring)) }
  }

  // The end tower never overshoots a stride or a run.
  claim 0 <= @cycle.moved_mm <= 250 and (@travel_left_mm else 0) >= 0

  // A patch that's excluded, or wants no water, is never owed any.
  claim every patch: Patch {
    @map.wanted(patch).mm() > 0 or @backlog.owed_seconds(patch) == 0
  }

  // No command begins the cycle again, which would repeat its pulses, or changes what's owed,
  // except that a map can cancel it, and that beginning or cancelling a job drops both.
  claim every method except [
    run_for,
    tick,
    work,
    travel,
    advance_cycle,
    begin_passes,
    begin_job,
    cancel_job,
    drop_owed_water,
  ] { @cycle == old @cycle }
  claim every method except [
    run_for,
    tick,
    work,
    call_for_water,
    water,
    sprinkle,
    load_map,
    begin_job,
    cancel_job,
    drop_owed_water,
  ] { @backlog == old @backlog }

  // Once a stride has been taken, its water stays with the sector that it was taken in.
  claim every method except [
    run_for,
    tick,
    advance_cycle,
    begin_passes,
    begin_job,
    cancel_job,
    drop_owed_water,
  ] {
    if old @cycle.moved_mm == 250 { @stride_sector() == (old self).stride_sector() }
  }

  // The valves tell of the last second. So a command that leaves the machine working, or flushing,
  // changes only one whose sprinkler is now over an excluded patch.
  claim every pub method except [run_for] {
    if ((old self).is_working() and @is_working())
        or (old @mode is :flushing(_) and @mode is :flushing(_)) {
      every ring in 0..ring_count {
        @is_valve_on[ring]
          == ((old @is_valve_on)[ring] and not @map.excludes(ring, @arm.sprinkler_bearing(ring)))
      }
    }
  }

  // Only the passing of time uses water.
  claim every method except [run_for, tick, work, water, sprinkle, flush_for_a_second, pour] {
    @ledger == old @ledger
  }

  // A patch that's excluded is never credited with any water, and one that wants none is only
  // credited in a flush.
  claim every method {
    every patch: Patch {
      spec wanted = (old @map).wanted(patch)
      if wanted is :excluded or (wanted == :depth(0) and old @mode is not :flushing(_)) {
        @ledger.applied_ml(patch) == (old @ledger).applied_ml(patch)
      }
    }
  }

  // All that passes the meter is counted as piped to some patch, and only a new job begins that
  // count again.
  claim every method except [begin_job] {
    @piped.ml.sum() - (old @piped).ml.sum() == @ledger.meter_ml - old @ledger.meter_ml
  }

  // Whatever is done to an open job, it stays on its plan. So it gives just its depths, and none of
  // its water runs off.
  claim every pub method {
    if (old self).is_on_plan() { @is_on_plan() }
  }
  claim every pub method {
    if (old self).has_job_on_plan(old @cycle.seconds) { @has_kept_to_job(old self) }
  }

  // Until a plain run is started or a mud hole is dug, nothing brings on a fault, however wet the
  // ground gets.
  claim every method except [start, set_mud_hole, switch_to] {
    if (old self).is_safe_from_faults() { @is_safe_from_faults() }
  }

  // Only a start, a new job or a resume sets it running, only a flush sets it flushing, and only a
  // repair clears a fault.
  claim every method except [start, begin_job, resume_job, switch_to] {
    old @mode is :running or @mode is not :running
  }
  claim every method except [begin_flush, switch_to] {
    old @mode is :flushing(_) or @mode is not :flushing(_)
  }
  claim every method except [repair] { old @mode is not :faulted(_) or @mode == old @mode }

  // No tower moves during a flush. Only another flush puts off its end, and only a stop, a start or
  // a job ends it early.
  claim every method { old @mode is not :flushing(_) or @arm == old @arm }
  claim every pub method except [begin_flush] {
    if @mode is :flushing(left) {
      old @mode is :flushing(was_left) and @seconds + left == old @seconds + was_left
    }
  }
  claim every pub method except [run_for, begin_flush, stop, start, begin_job] {
    old @mode is not :flushing(_) or @mode == old @mode
  }

  // While a tower is out of line, only a repair moves the arm, and no water passes the meter.
  claim every method except [repair] {
    (old @arm).is_in_line() or (@arm == old @arm and @ledger == old @ledger)
  }

pub fn Machine.new() -> Machine {
  claim result.is_on_plan()

  Machine {}
}

// A sprinkler whose patch it excludes is shut at once. The others follow it from the next second.
pub fn Machine.load_map(edit self, take map: Prescription) fails Refusal {
  claim fails == (old self).has_open_job()
  claim if fails { identical(self, old self) }
  claim if succeeds { @map == old map and @mode == old @mode }
  claim every patch: Patch {
    spec is_kept = @map.wanted(patch) == (old @map).wanted(patch)
    @backlog.owed_seconds(patch) == if is_kept { (old @backlog).owed_seconds(patch) } else { 0 }
  }

  proof none_gets_too_much(self)
  if @has_open_job() { fail :job_open }
  @shut_excluded_valves(map)
  @backlog.cancel_changed(@map, map)
  @map = map
}

pub fn Machine.set_wind(edit self, kmh: WindKmh) {
  @wind.kmh = kmh
  @rest_if_waiting()
  proof resting_follows_plan(old self, self)
}

pub fn Machine.set_mud_hole(edit self, tower: TowerNumber, sector: Sector, grip: Grip) {
  claim if grip == 100 and (old self).is_safe_from_faults() { @is_safe_from_faults() }

  @ground.set_mud_hole(tower, sector, grip)
}

// Without `degrees`, it circles until it's stopped. The cycle carries on from where it was, since
// beginning it again would give extra water for every start.
pub fn Machine.start(edit self, direction: Direction, degrees: Degrees?) fails Refusal {
  claim fails == (old @mode is :faulted(_) or (old self).has_open_job())
  claim if fails { identical(self, old self) }
  claim if succeeds {
    @mode is :running and @direction == direction and match degrees {
      some(turned) => @travel_left_mm is some(left) and left == turned * 7000
      none => @travel_left_mm is none
    }
  }

  proof none_gets_too_much(self)
  if @mode is :faulted(_) { fail :needs_repair }
  if @has_open_job() { fail :job_open }
  @switch_to(:running)
  @direction = direction
  @travel_left_mm = degrees.map(it => it * 1000 * tower_count)
}

// This doesn't clear a fault. An open job is paused whenever the machine isn't running.
pub fn Machine.stop(edit self) {
  claim @mode == if old @mode is :running | :flushing(_) { :stopped } else { old @mode }

  if @mode is not :faulted(_) { @switch_to(:stopped) }
}

// A crew fills the mud holes that the towers stand in, and straightens the arm.
pub fn Machine.repair(edit self) fails Refusal {
  claim succeeds == (old @mode is :faulted(_))
  claim if fails { identical(self, old self) }
  claim if succeeds { @mode is :stopped }

  if @mode is not :faulted(_) { fail :no_fault }
  for number in 1..=tower_count {
    @ground.set_mud_hole(number, @arm.tower_sector(number), full_grip)
  }

  @arm.realign()
  @mode = :stopped
  proof resting_follows_plan(old self, self)
}
