// What the machine holds, and the rules that all of its methods keep, by subject.
//
// A rule for `every method` binds the private ones too. So one that excepts a step of a second also
// has to except what calls that step, up to `run_for`:
//
//     run_for > tick > work > travel
//                           > call_for_water
//                           > water > sprinkle > pour
//                    > advance_cycle
//                    > begin_passes
//                    > flush_for_a_second > pour

part of machine

pub type Mode = stopped | running | flushing(left: FlushSeconds) | faulted(Fault)

pub type Machine {
  pub readonly seconds: Int = 0,
  pub readonly mode: Mode = :stopped,
  pub readonly direction: Direction = :forward,
  pub readonly arm: Arm = Arm(),
  pub readonly map: Prescription = Prescription(),
  pub readonly ledger: Ledger = Ledger(),
  pub readonly ground: Ground = Ground(),
  pub readonly wind: Wind = Wind(),
  pub readonly is_valve_on: [Bool; ring_count] = every_valve_off,  // each ring's sprinkler
  pub readonly job: Job? = none,  // the latest
  travel_left_mm: Int? = none,  // along the end tower's track, if the run has an end
  has_begun_leg: Bool = false,  // whether a job has worked a second of its current leg
  cycle: Cycle = Cycle {},
  backlog: Backlog = Backlog(),
  piped: ProofOnly<Piped> = proof_only(Piped {}),
}
  // ---- Modes ----
  //
  // Only a start, a new job or a resume sets it running, only a flush sets it flushing, and only a
  // repair clears a fault. `switch_to` sets any mode that it's given, so its callers answer for it.
  claim every method except [start, begin_job, resume_job, switch_to] {
    old @mode is :running or @mode is not :running
  }
  claim every method except [begin_flush, switch_to] {
    old @mode is :flushing(_) or @mode is not :flushing(_)
  }
  claim every method except [repair] { old @mode is not :faulted(_) or @mode == old @mode }

  // ---- Faults ----

  // While a tower is out of line, only a repair moves the arm, and no water passes the meter.
  claim @arm.is_in_line() or @mode is :faulted(_)
  claim every method except [repair] {
    (old @arm).is_in_line() or (@arm == old @arm and @ledger == old @ledger)
  }

  // Until a plain run is started or a mud hole is dug, nothing brings on a fault, however wet the
  // ground gets. `start` begins its run through `switch_to`.
  claim every method except [start, set_mud_hole, switch_to] {
    if (old self).is_safe_from_faults() { @is_safe_from_faults() }
  }

  // ---- Motors and valves ----

  // The motors are on only in a run, and the valves only in a run or a flush.
  claim @mode is :running or @arm.is_still()
  claim @mode is :running | :flushing(_) or every is_on in @is_valve_on { not is_on }

  // No valve is on over an excluded patch.
  claim every ring in 0..ring_count {
    if @is_valve_on[ring] { not @map.excludes(ring, @arm.sprinkler_bearing(ring)) }
  }

  // The valves tell of the last second, and only `run_for` brings a new one. So any other command
  // that leaves the machine working, or flushing, changes only one that's over an excluded patch.
  claim every pub method except [run_for] {
    if ((old self).is_working() and @is_working())
        or (old @mode is :flushing(_) and @mode is :flushing(_)) {
      every ring in 0..ring_count {
        @is_valve_on[ring]
          == ((old @is_valve_on)[ring] and not @map.excludes(ring, @arm.sprinkler_bearing(ring)))
      }
    }
  }

  // ---- Strides ----

  // The end tower never overshoots a stride or a run.
  claim 0 <= @cycle.moved_mm <= stated.stride_mm and (@travel_left_mm else 0) >= 0

  // No other command begins the cycle again, which would repeat its pulses.
  claim every method except [
    // Time takes the stride, and counts the cycle's seconds.
    run_for,
    tick,
    work,
    travel,
    advance_cycle,
    // A job drops the stride that's under way as it begins, reaches its arc or is cancelled.
    begin_job,
    begin_passes,
    cancel_job,
    drop_owed_water,
  ] { @cycle == old @cycle }

  // Once a stride has been taken, its water stays with the sector that it was taken in.
  claim every method except [
    // Time ends the cycle, and the next has a stride of its own.
    run_for,
    tick,
    advance_cycle,
    // A job drops the stride, as above.
    begin_job,
    begin_passes,
    cancel_job,
    drop_owed_water,
  ] {
    if old @cycle.moved_mm == stated.stride_mm { @stride_sector() == (old self).stride_sector() }
  }

  // ---- Water that's owed ----

  // A patch that's excluded, or wants no water, is never owed any.
  claim every patch: Patch {
    @map.wanted(patch).mm() > 0 or @backlog.owed_seconds(patch) == 0
  }

  // No other command changes what's owed.
  claim every method except [
    // Time calls for water, and pays it.
    run_for,
    tick,
    work,
    call_for_water,
    water,
    sprinkle,
    // A new map cancels it on the patches that it changes.
    load_map,
    // A job drops it all as it begins or is cancelled.
    begin_job,
    cancel_job,
    drop_owed_water,
  ] { @backlog == old @backlog }

  // ---- Water that's given ----

  // Only the passing of time uses water. The exceptions are `pour` and the calls that lead to it.
  claim every method except [run_for, tick, work, water, sprinkle, flush_for_a_second, pour] {
    @ledger == old @ledger
  }

  // A patch that's excluded is never credited with any water, and one that wants none is only
  // credited in a flush.
  claim every method {
    every patch: Patch {
      spec wanted = (old @map).wanted(patch)
      if wanted is :excluded or (wanted == :depth(0) and old @mode is not :flushing(_)) {
        @ledger.applied_ml(patch) == (old @ledger).applied_ml(patch)
      }
    }
  }

  // All that passes the meter is counted as piped to some patch, and only a new job begins that
  // count again.
  claim every method except [begin_job] {
    @piped.ml.sum() - (old @piped).ml.sum() == @ledger.meter_ml - old @ledger.meter_ml
  }

  // ---- Jobs ----

  // Whatever is done to an open job, it stays on its plan. So it gives just its depths, and none of
  // its water runs off.
  claim every pub method {
    if (old self).is_on_plan() { @is_on_plan() }
  }
  claim every pub method {
    if (old self).has_job_on_plan(old @cycle.seconds) { @has_kept_to_job(old self) }
  }

  // ---- Flushes ----

  // No job is open during a flush, and no tower moves.
  claim @mode is not :flushing(_) or not @has_open_job()
  claim every method { old @mode is not :flushing(_) or @arm == old @arm }

  // Only another flush puts off its end.
  claim every pub method except [begin_flush] {
    if @mode is :flushing(left) {
      old @mode is :flushing(was_left) and @seconds + left == old @seconds + was_left
    }
  }

  // Time counts it down, and another flush replaces it. Only a stop, a start or a job ends it
  // early.
  claim every pub method except [run_for, begin_flush, stop, start, begin_job] {
    old @mode is not :flushing(_) or @mode == old @mode
  }
