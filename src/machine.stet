// The whole irrigator, which advances one simulated second at a time.
//
// It works in cycles. In each, the end tower takes one stride, and each patch of that stride's
// sector is owed as many seconds of its sprinkler as it wants millimeters. The cycle lasts until
// both are done. So the deepest patch sets the speed, and a patch's depth doesn't depend on how
// long the cycles take.

part machine_books, machine_flush, machine_job, machine_job_plan, machine_job_proofs
part machine_rest, machine_stride, machine_water

import ./arc { entry_mm, is_same_place }
import ./arm { Arm, motor_mm_per_second }
import ./backlog { Backlog }
import ./field {
  Direction, Patch, Ring, Sector, TowerNumber, ml_per_mm, ring_count, sector_mm, tower_count,
}
import ./ground { Grip, Ground, full_grip }
import ./job as jobs { Job, Order, Reading }
import ./ledger { Ledger }
import ./prescription { DepthMm, Prescription }
import ./wind { Wind, WindKmh }

// How far a run goes before it parks: up to a hundred turns.
pub type Degrees = Int where 1 <= it <= 36_000

// A stuck end tower leaves the arm straight, so it needs a fault of its own.
pub type Fault = out_of_line(TowerNumber) | end_tower_stuck

pub type Mode = stopped | running | flushing(left: FlushSeconds) | faulted(Fault)
pub type Refusal = needs_repair | no_fault | job_open | no_job | nothing_to_water

pub type Machine {
  pub readonly seconds: Int = 0,
  pub readonly mode: Mode = :stopped,
  pub readonly direction: Direction = :forward,
  pub readonly arm: Arm = Arm(),
  pub readonly map: Prescription = Prescription(),
  pub readonly ledger: Ledger = Ledger(),
  pub readonly ground: Ground = Ground(),
  pub readonly wind: Wind = Wind(),
  pub readonly is_valve_on: [Bool; ring_count] = every_valve_off,  // each ring's sprinkler
  pub readonly job: Job? = none,  // the latest
  travel_left_mm: Int? = none,  // along the end tower's track, if the run has an end
  has_begun_leg: Bool = false,  // whether a job has worked a second of its current leg
  cycle: Cycle = Cycle {},
  backlog: Backlog = Backlog(),
  piped: ProofOnly<Piped> = proof_only(Piped {}),
}
  claim @arm.is_in_line() or @mode is :faulted(_)
  claim @mode is :running or @arm.is_still()
  claim @mode is :running | :flushing(_) or every is_on in @is_valve_on { not is_on }
  claim @mode is not :flushing(_) or not @has_open_job()
  claim every ring in 0..ring_count {
    if @is_valve_on[ring] { not @map.excludes(ring, @arm.sprinkler_bearing(ring)) }
  }

  // The end tower never overshoots a stride or a run.
  claim 0 <= @cycle.moved_mm <= 250 and (@travel_left_mm else 0) >= 0

  // A patch that's excluded, or wants no water, is never owed any.
  claim every patch: Patch {
    @map.wanted(patch).mm() > 0 or @backlog.owed_seconds(patch) == 0
  }

  // No command begins the cycle again, which would repeat its pulses, or changes what's owed,
  // except that a map can cancel it, and that beginning or cancelling a job drops both.
  claim every method except [
    run_for,
    tick,
    work,
    travel,
    advance_cycle,
    begin_passes,
    begin_job,
    cancel_job,
    drop_owed_water,
  ] { @cycle == old @cycle }
  claim every method except [
    run_for,
    tick,
    work,
    call_for_water,
    water,
    sprinkle,
    load_map,
    begin_job,
    cancel_job,
    drop_owed_water,
  ] { @backlog == old @backlog }

  // Once a stride has been taken, its water stays with the sector that it was taken in.
  claim every method except [
    run_for,
    tick,
    advance_cycle,
    begin_passes,
    begin_job,
    cancel_job,
    drop_owed_water,
  ] {
    if old @cycle.moved_mm == 250 { @stride_sector() == (old self).stride_sector() }
  }

  // The valves tell of the last second. So a command that leaves the machine working, or flushing,
  // changes only one whose sprinkler is now over an excluded patch.
  claim every pub method except [run_for] {
    if ((old self).is_working() and @is_working())
        or (old @mode is :flushing(_) and @mode is :flushing(_)) {
      every ring in 0..ring_count {
        @is_valve_on[ring]
          == ((old @is_valve_on)[ring] and not @map.excludes(ring, @arm.sprinkler_bearing(ring)))
      }
    }
  }

  // Only the passing of time uses water.
  claim every method except [run_for, tick, work, water, sprinkle, flush_for_a_second, pour] {
    @ledger == old @ledger
  }

  // A patch that's excluded is never credited with any water, and one that wants none is only
  // credited in a flush.
  claim every method {
    every patch: Patch {
      spec wanted = (old @map).wanted(patch)
      if wanted is :excluded or (wanted == :depth(0) and old @mode is not :flushing(_)) {
        @ledger.applied_ml(patch) == (old @ledger).applied_ml(patch)
      }
    }
  }

  // All that passes the meter is counted as piped to some patch, and only a new job begins that
  // count again.
  claim every method except [begin_job] {
    @piped.ml.sum() - (old @piped).ml.sum() == @ledger.meter_ml - old @ledger.meter_ml
  }

  // Whatever is done to an open job, it stays on its plan. So it gives just its depths, and none of
  // its water runs off.
  claim every pub method {
    if (old self).is_on_plan() { @is_on_plan() }
  }
  claim every pub method {
    if (old self).has_job_on_plan(old @cycle.seconds) { @has_kept_to_job(old self) }
  }

  // Until a plain run is started or a mud hole is dug, nothing brings on a fault, however wet the
  // ground gets.
  claim every method except [start, set_mud_hole, switch_to] {
    if (old self).is_safe_from_faults() { @is_safe_from_faults() }
  }

  // Only a start, a new job or a resume sets it running, only a flush sets it flushing, and only a
  // repair clears a fault.
  claim every method except [start, begin_job, resume_job, switch_to] {
    old @mode is :running or @mode is not :running
  }
  claim every method except [begin_flush, switch_to] {
    old @mode is :flushing(_) or @mode is not :flushing(_)
  }
  claim every method except [repair] { old @mode is not :faulted(_) or @mode == old @mode }

  // No tower moves during a flush. Only another flush puts off its end, and only a stop, a start or
  // a job ends it early.
  claim every method { old @mode is not :flushing(_) or @arm == old @arm }
  claim every pub method except [begin_flush] {
    if @mode is :flushing(left) {
      old @mode is :flushing(was_left) and @seconds + left == old @seconds + was_left
    }
  }
  claim every pub method except [run_for, begin_flush, stop, start, begin_job] {
    old @mode is not :flushing(_) or @mode == old @mode
  }

  // While a tower is out of line, only a repair moves the arm, and no water passes the meter.
  claim every method except [repair] {
    (old @arm).is_in_line() or (@arm == old @arm and @ledger == old @ledger)
  }

pub fn Machine.new() -> Machine {
  claim result.is_on_plan()

  Machine {}
}

// How long a cycle takes where the arm is now, on firm ground and with nothing to make up.
pub fn Machine.cycle_seconds(self) -> Int {
  claim every ring in 0..ring_count { @dose_mm(Patch { sector: @stride_sector(), ring }) <= result }

  sector = @stride_sector()
  var longest = stride_seconds
  for ring in 0..ring_count { longest = max(longest, @dose_mm(Patch { sector, ring })) }

  longest
}

// A sprinkler whose patch it excludes is shut at once. The others follow it from the next second.
pub fn Machine.load_map(edit self, take map: Prescription) fails Refusal {
  claim fails == (old self).has_open_job()
  claim if fails { identical(self, old self) }
  claim if succeeds { @map == old map and @mode == old @mode }
  claim every patch: Patch {
    spec is_kept = @map.wanted(patch) == (old @map).wanted(patch)
    @backlog.owed_seconds(patch) == if is_kept { (old @backlog).owed_seconds(patch) } else { 0 }
  }

  proof none_gets_too_much(self)
  if @has_open_job() { fail :job_open }
  @shut_excluded_valves(map)
  @backlog.cancel_changed(@map, map)
  @map = map
}

pub fn Machine.set_wind(edit self, kmh: WindKmh) {
  @wind.kmh = kmh
  @rest_if_waiting()
  proof resting_follows_plan(old self, self)
}

pub fn Machine.set_mud_hole(edit self, tower: TowerNumber, sector: Sector, grip: Grip) {
  claim if grip == 100 and (old self).is_safe_from_faults() { @is_safe_from_faults() }

  @ground.set_mud_hole(tower, sector, grip)
}

// Without `degrees`, it circles until it's stopped. The cycle carries on from where it was, since
// beginning it again would give extra water for every start.
pub fn Machine.start(edit self, direction: Direction, degrees: Degrees?) fails Refusal {
  claim fails == (old @mode is :faulted(_) or (old self).has_open_job())
  claim if fails { identical(self, old self) }
  claim if succeeds {
    @mode is :running and @direction == direction and match degrees {
      some(turned) => @travel_left_mm is some(left) and left == turned * 7000
      none => @travel_left_mm is none
    }
  }

  proof none_gets_too_much(self)
  if @mode is :faulted(_) { fail :needs_repair }
  if @has_open_job() { fail :job_open }
  @switch_to(:running)
  @direction = direction
  @travel_left_mm = degrees.map(it => it * 1000 * tower_count)
}

// This doesn't clear a fault. An open job is paused whenever the machine isn't running.
pub fn Machine.stop(edit self) {
  claim @mode == if old @mode is :running | :flushing(_) { :stopped } else { old @mode }

  if @mode is not :faulted(_) { @switch_to(:stopped) }
}

// A crew fills the mud holes that the towers stand in, and straightens the arm.
pub fn Machine.repair(edit self) fails Refusal {
  claim succeeds == (old @mode is :faulted(_))
  claim if fails { identical(self, old self) }
  claim if succeeds { @mode is :stopped }

  if @mode is not :faulted(_) { fail :no_fault }
  for number in 1..=tower_count {
    @ground.set_mud_hole(number, @arm.tower_sector(number), full_grip)
  }

  @arm.realign()
  @mode = :stopped
  proof resting_follows_plan(old self, self)
}

fn find_fault(towers: Arm, terrain: Ground) -> Fault? {
  if towers.tower_out_of_line() is some(number) { return :out_of_line(number) }
  if towers.grip(tower_count, terrain) == 0 { :end_tower_stuck } else { none }
}

// Moves the arm for a second. That leaves the sprinklers shut, until they've been checked for where
// they went.
fn Machine.travel(edit self) {
  proved require @mode is :running
  claim @stride_sector() == (old self).stride_sector() and @cycle.seconds == old @cycle.seconds
  claim @has_moved_on(old self)

  // There are no false alarms.
  claim (@mode is :running) == (@arm.is_in_line() and @arm.grip(7, @ground) > 0)

  @is_valve_on = every_valve_off
  moved_mm = @arm.drive(@direction, @step_limit_mm(), @ground)
  proof arm.keeping_together_keeps_slack(old @arm, @arm, @direction)
  @cycle.moved_mm += moved_mm
  if moved_mm > 0 { @cycle.heading = @direction }
  @travel_left_mm = @travel_left_mm.map(left => left - moved_mm)
  if find_fault(@arm, @ground) is some(fault) {
    @mode = :faulted(fault)
    come_to_rest(edit @arm, edit @is_valve_on)
  }
}

// A sprinkler that's shut doesn't count, since it may have to move before it can run.
fn Machine.is_making_up(self) -> Bool {
  sector = @stride_sector()
  for ring in 0..ring_count {
    if @is_valve_on[ring] and @backlog.owed_seconds(Patch { sector, ring }) > 0 { return true }
  }

  false
}

// A run or a job's leg has gone its distance, but goes on until its last stride's water is given.
fn Machine.is_finishing(self) -> Bool {
  claim if @has_open_job() and @travel_left_mm == 0 and not result {
    @owes_nothing_in(@stride_sector())
  }

  if @travel_left_mm != 0 { return false }
  if @has_open_job() { @must_leg_go_on() } else { @must_plain_run_go_on() }
}

// A job's depths are exact, so its leg lasts until all that's owed has been paid.
fn Machine.must_leg_go_on(self) -> Bool {
  sector = @stride_sector()
  for ring in 0..ring_count {
    if @backlog.owed_seconds(Patch { sector, ring }) > 0 { return true }
  }

  false
}

// A plain run gives up on an owed patch once its sprinkler can't run and can get no nearer.
fn Machine.must_plain_run_go_on(self) -> Bool {
  (sector, can_move) = (@stride_sector(), @arm.can_close_up(@direction, @ground))
  for ring in 0..ring_count {
    is_owed = @backlog.owed_seconds(Patch { sector, ring }) > 0
    if is_owed and (can_move or @pulse_seconds(ring) > 0) { return true }
  }

  false
}

fn Machine.advance_cycle(edit self) {
  // A cycle counts each second once, and lasts for its whole stride and for every patch's pulse.
  claim @cycle == Cycle { ..old @cycle, seconds: old @cycle.seconds + 1 }
    or (@cycle == Cycle {} and old @cycle.moved_mm == 250 and every ring in 0..ring_count {
      spec patch = Patch { sector: (old self).stride_sector(), ring }
      (old self).dose_mm(patch) <= old @cycle.seconds + 1
    })

  claim if (old self).has_job_on_plan(old @cycle.seconds + 1) and not (old self).has_reached_arc() {
    @is_on_plan() and @has_kept_to_job(old self)
  }

  claim (old self).has_open_job() or identical(@job, old @job)

  @cycle.seconds += 1
  spec counted = self
  proof counting_follows_plan(old self, self)
  proof none_gets_too_much(self)
  if not @is_stride_over() or @cycle.seconds < @cycle_seconds() { return }
  if @is_making_up() or @is_finishing() { return }

  // A run can end partway through a stride, whose water mustn't be given again by the next run.
  if @cycle.stride_left_mm() == 0 { @cycle = Cycle {} }
  proof ending_a_cycle_follows_plan(counted, self)
  if @travel_left_mm != 0 { return }
  if @has_open_job() { @finish_leg() } else { @stop() }
}

// One second of travel and water.
fn Machine.work(edit self) {
  proved require @mode is :running

  // No sprinkler runs if any part of its path, either way, is over an excluded patch.
  claim every ring in 0..ring_count { @ran_clear(ring, old @arm) }

  // Water leaves by the valves that are on, and no others.
  claim @ledger.meter_ml == old @ledger.meter_ml + flow_ml(@is_valve_on)

  // A patch is given just the seconds that its own depth calls for, and what it isn't given stays
  // owed. The sector doesn't change as the stride goes on.
  claim @stride_sector() == (old self).stride_sector()
  claim every patch: Patch {
    spec called = if @mode is :running { (old self).called_seconds(patch) } else { 0 }
    @given_seconds(patch) + @backlog.owed_seconds(patch)
      == (old @backlog).owed_seconds(patch) + called
  }

  claim every patch: Patch {
    @given_seconds(patch) == 1 or @ledger.applied_ml(patch) == (old @ledger).applied_ml(patch)
  }

  claim if @mode is :running {
    every ring in 0..ring_count { @ran_if_it_could(ring, old @arm) }
  }

  // A job stays on its plan, once this second has been counted.
  claim if (old self).is_working() and (old self).has_job_on_plan(@cycle.seconds) {
    @has_job_on_plan(@cycle.seconds + if @mode is :running { 1 } else { 0 })
      and @ledger.runoff_ml == old @ledger.runoff_ml
  }

  // The sprinklers begin a job's sector even if the end tower is held at its edge.
  @has_begun_leg = true
  before = @arm
  @travel()
  proof moving_follows_plan(old self, self)
  if @mode is not :running { return }
  spec moved = self
  @call_for_water()
  proof calling_follows_plan(moved, self, moved.stride_sector())
  spec unpaid = self
  @water(before)
  proof paying_follows_plan(unpaid, self, @cycle.seconds + 1)
}

fn Machine.tick(edit self) {
  // The water is off even in the second when a tower goes out of line.
  claim @arm.is_in_line() or @ledger == old @ledger
  claim (old self).is_working() or @arm == old @arm
  claim (old self).is_working() or old @mode is :flushing(_) or @ledger == old @ledger

  // Unless it's waiting, a running machine does each second's work once. It waters in no other way
  // but a flush, and drops no water.
  claim Machine.work.calls.size == if (old self).is_working() { 1 } else { 0 }
  claim never uses Machine.call_for_water except [Machine.work]
  claim never uses Machine.sprinkle except [Machine.work]
  claim never uses Machine.pour except [Machine.sprinkle, Machine.flush_for_a_second]
  claim never uses Machine.drop_owed_water

  // The cycle counts that second, so it isn't called for again.
  claim if (old self).is_working() and @mode is :running {
    @cycle.seconds == old @cycle.seconds + 1 or @cycle == Cycle {}
  }

  claim if (old self).is_on_plan() { @is_on_plan() }
  claim if (old self).has_job_on_plan(old @cycle.seconds) { @has_kept_to_job(old self) }
  claim if old @mode is :flushing(_) { @has_flushed(old self, 1) }
  claim if old @mode is :stopped { @has_same_run(old self) and identical(@piped, old @piped) }

  is_working = @is_working()
  @seconds += 1
  if @seconds % ground.drying_interval_seconds == 0 { @ground.dry_one_step() }
  proof resting_follows_plan(old self, self)
  if not is_working {
    if @mode is :flushing(_) { @flush_for_a_second() }
    return
  }

  // There's no next stride to draw the inner towers on, so one that's too little behind to start
  // by itself would never bring its sprinklers to the patches that they owe.
  if @is_finishing() { @arm.start_inner_motors() }
  proof resting_follows_plan(old self, self)
  @work()

  proof arriving_follows_plan(self, @cycle.seconds + if @mode is :running { 1 } else { 0 })
  if @has_reached_arc() { @begin_passes() } else if @mode is :running { @advance_cycle() }
}

pub fn Machine.run_for(edit self, seconds: Int) {
  claim @seconds == old @seconds + max(seconds, 0)
  claim if old @mode is :flushing(left) { @has_flushed(old self, min(max(seconds, 0), left)) }

  for passed in 0..seconds {
    invariant @seconds == old @seconds + passed
    invariant if old @mode is :flushing(left) { @has_flushed(old self, min(passed, left)) }
    invariant if (old self).is_safe_from_faults() { @is_safe_from_faults() }
    invariant if (old self).is_on_plan() { @is_on_plan() }
    invariant if (old self).has_job_on_plan(old @cycle.seconds) { @has_kept_to_job(old self) }

    @tick()
  }
}
