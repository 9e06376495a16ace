// A flush, in which the arm stands still and the sprinklers run flat out. Its water is extra, so it
// leaves alone the cycle and what the patches are owed.

part of machine

pub type FlushSeconds = Int where 1 <= it <= 3600

pub fn Machine.begin_flush(edit self, seconds: FlushSeconds) fails Refusal {
  claim if old @mode is :faulted(_) {
    fails :needs_repair
  } else if (old self).has_open_job() {
    fails :job_open
  } else {
    succeeds and @mode == :flushing(seconds)
  }

  claim if fails { identical(self, old self) }
  claim @has_same_run(old self) and @seconds == old @seconds

  proof none_gets_too_much(self)
  if @mode is :faulted(_) { fail :needs_repair }
  if @has_open_job() { fail :job_open }
  @switch_to(:flushing(seconds))
}

// Not even a flush runs a sprinkler over an excluded patch.
pub fn Machine.flush_runs_sprinkler(self, ring: Ring) -> Bool {
  @mode is :flushing(_) and @map.wanted(@arm.patch_under(ring)) is not :excluded
}

// All that a later run goes on from is as it was: the towers' places, the map, the stride that's
// under way and what's owed.
spec fn Machine.has_same_run(self, before: Machine) -> Bool {
  @has_same_travel(before)
    and @cycle == before.cycle
    and identical(@backlog, before.backlog)
    and every number: TowerNumber {
      @arm.tower(number).position_mm == before.arm.tower(number).position_mm
    }
}

// What a second of a flush pipes to a patch.
spec fn Machine.flush_ml(self, patch: Patch) -> Int {
  is_under = patch.sector == field.sector_at(@arm.sprinkler_bearing(patch.ring))
  if is_under and @map.wanted(patch) is not :excluded { stated.nozzle_ml(patch.ring) } else { 0 }
}

// Just this many seconds of the flush that `before` was in have been given, as extra water. If that
// was all of them, the machine has stopped.
spec fn Machine.has_flushed(self, before: Machine, seconds: Int) -> Bool {
  before.mode is :flushing(was_left)
    and (if seconds < was_left {
      @mode is :flushing(left) and left == was_left - seconds
    } else {
      @mode is :stopped
    })
    and @arm == before.arm
    and @has_same_run(before)
    and every patch: Patch {
      @piped_ml(patch) == before.piped_ml(patch) + seconds * before.flush_ml(patch)
    }
}

fn Machine.flush_for_a_second(edit self) {
  proved require @mode is :flushing(_)
  claim @has_flushed(old self, 1)

  // Water leaves by the valves that are on, and no others. The last second shuts them again.
  claim @mode is :stopped or @ledger.meter_ml == old @ledger.meter_ml + flow_ml(@is_valve_on)

  for ring in 0..ring_count {
    invariant @ledger.meter_ml == old @ledger.meter_ml + flow_ml(@is_valve_on[..ring])
    invariant every patch: Patch {
      spec added_ml = if patch.ring < ring { (old self).flush_ml(patch) } else { 0 }
      @piped_ml(patch) == (old self).piped_ml(patch) + added_ml
    }

    @is_valve_on[ring] = @flush_runs_sprinkler(ring)
    if @is_valve_on[ring] { @pour(@arm.patch_under(ring)) }
  }

  if @mode is :flushing(left) and left > 1 { @mode = :flushing(left - 1) } else { @stop() }
}
