// The passing of time, one simulated second after another.

part of machine

pub fn Machine.run_for(edit self, seconds: Int) {
  claim @seconds == old @seconds + max(seconds, 0)
  claim if old @mode is :flushing(left) { @has_flushed(old self, min(max(seconds, 0), left)) }

  for passed in 0..seconds {
    invariant @seconds == old @seconds + passed
    invariant if old @mode is :flushing(left) { @has_flushed(old self, min(passed, left)) }
    invariant if (old self).is_safe_from_faults() { @is_safe_from_faults() }
    invariant if (old self).is_on_plan() { @is_on_plan() }
    invariant if (old self).has_job_on_plan(old @cycle.seconds) { @has_kept_to_job(old self) }

    @tick()
  }
}

fn Machine.tick(edit self) {
  // The water is off even in the second when a tower goes out of line.
  claim @arm.is_in_line() or @ledger == old @ledger
  claim (old self).is_working() or @arm == old @arm
  claim (old self).is_working() or old @mode is :flushing(_) or @ledger == old @ledger

  // Unless it's waiting, a running machine does each second's work once. It waters in no other way
  // but a flush, and drops no water.
  claim Machine.work.calls.size == if (old self).is_working() { 1 } else { 0 }
  claim never uses Machine.call_for_water except [Machine.work]
  claim never uses Machine.sprinkle except [Machine.work]
  claim never uses Machine.pour except [Machine.sprinkle, Machine.flush_for_a_second]
  claim never uses Machine.drop_owed_water

  // The cycle counts that second, so it isn't called for again.
  claim if (old self).is_working() and @mode is :running {
    @cycle.seconds == old @cycle.seconds + 1 or @cycle == Cycle {}
  }

  claim if (old self).is_on_plan() { @is_on_plan() }
  claim if (old self).has_job_on_plan(old @cycle.seconds) { @has_kept_to_job(old self) }
  claim if old @mode is :flushing(_) { @has_flushed(old self, 1) }
  claim if old @mode is :stopped { @has_same_run(old self) and identical(@piped, old @piped) }

  is_working = @is_working()
  @seconds += 1
  if @seconds % ground.drying_interval_seconds == 0 { @ground.dry_one_step() }
  proof resting_follows_plan(old self, self)
  if not is_working {
    if @mode is :flushing(_) { @flush_for_a_second() }
    return
  }

  // There's no next stride to draw the inner towers on, so one that's too little behind to start
  // by itself would never bring its sprinklers to the patches that they owe.
  if @is_finishing() { @arm.start_inner_motors() }
  proof resting_follows_plan(old self, self)
  @work()

  proof arriving_follows_plan(self, @cycle.seconds + if @mode is :running { 1 } else { 0 })
  if @has_reached_arc() { @begin_passes() } else if @mode is :running { @advance_cycle() }
}

// One second of travel and water.
fn Machine.work(edit self) {
  proved require @mode is :running

  // No sprinkler runs if any part of its path, either way, is over an excluded patch.
  claim every ring in 0..ring_count { @ran_clear(ring, old @arm) }

  // Water leaves by the valves that are on, and no others.
  claim @ledger.meter_ml == old @ledger.meter_ml + flow_ml(@is_valve_on)

  // A patch is given just the seconds that its own depth calls for, and what it isn't given stays
  // owed. The sector doesn't change as the stride goes on.
  claim @stride_sector() == (old self).stride_sector()
  claim every patch: Patch {
    spec called = if @mode is :running { (old self).called_seconds(patch) } else { 0 }
    @given_seconds(patch) + @backlog.owed_seconds(patch)
      == (old @backlog).owed_seconds(patch) + called
  }

  claim every patch: Patch {
    @given_seconds(patch) == 1 or @ledger.applied_ml(patch) == (old @ledger).applied_ml(patch)
  }

  claim if @mode is :running {
    every ring in 0..ring_count { @ran_if_it_could(ring, old @arm) }
  }

  // A job stays on its plan, once this second has been counted.
  claim if (old self).is_working() and (old self).has_job_on_plan(@cycle.seconds) {
    @has_job_on_plan(@cycle.seconds + if @mode is :running { 1 } else { 0 })
      and @ledger.runoff_ml == old @ledger.runoff_ml
  }

  // The sprinklers begin a job's sector even if the end tower is held at its edge.
  @has_begun_leg = true
  before = @arm
  @travel()
  proof moving_follows_plan(old self, self)
  if @mode is not :running { return }
  spec moved = self
  @call_for_water()
  proof calling_follows_plan(moved, self, moved.stride_sector())
  spec unpaid = self
  @water(before)
  proof paying_follows_plan(unpaid, self, @cycle.seconds + 1)
}
