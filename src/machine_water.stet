// Watering. A stride calls for water on the patches of its sector, and each patch is owed that
// until its sprinkler has paid.
//
// The inner towers trail by a few strides, and by more at some times than at others. So a sprinkler
// may reach a sector late, and then makes up what its patch is owed.

part of machine

// Each nozzle is sized for its ring, so that a second in every cycle comes to a millimeter.
fn nozzle_ml_per_second(ring: Ring) -> Int { ml_per_mm(ring) / strides_per_sector }

// The depth that the arm gives a patch as it crosses it now.
fn Machine.dose_mm(self, patch: Patch) -> DepthMm {
  claim result <= @map.wanted(patch).mm()
  claim @has_open_job() or result == @map.wanted(patch).mm()

  depth_mm = @map.wanted(patch).mm()
  job = @job else return depth_mm
  match job.stage {
    :positioning => 0
    :crossing => job.share_mm(depth_mm)
    :done(_) | :cancelled(_) => depth_mm
  }
}

// Where a sprinkler's water lands. On the very edge of the stride's sector it's still over that
// one, so that it can finish its pulse there.
fn landing_patch(ring: Ring, bearing: Int, stride_sector: Sector) -> Patch {
  claim result.ring == ring
  claim result.sector == field.sector_at(bearing) or result.sector == field.sector_at(bearing - 1)

  is_over_stride = field.sector_at(bearing - 1) == stride_sector
  Patch { sector: if is_over_stride { stride_sector } else { field.sector_at(bearing) }, ring }
}

fn Machine.watered_patch(self, ring: Ring) -> Patch {
  landing_patch(ring, @arm.sprinkler_bearing(ring), @stride_sector())
}

// For how much of each cycle a sprinkler runs, where it is now.
pub fn Machine.pulse_seconds(self, ring: Ring) -> DepthMm {
  patch = @watered_patch(ring)
  is_over_stride = patch.sector == @stride_sector()
  is_excluded = @map.wanted(@arm.patch_under(ring)) is :excluded
  if is_over_stride and not is_excluded { @dose_mm(patch) } else { 0 }
}

// Each patch of the stride's sector is owed a second for each of the cycle's first seconds, up to
// its own depth.
spec fn Machine.called_seconds(self, patch: Patch) -> Int {
  if patch.sector == @stride_sector() and @cycle.seconds < @dose_mm(patch) { 1 } else { 0 }
}

fn Machine.call_for_water(edit self) {
  claim every patch: Patch {
    @backlog.owed_seconds(patch) == (old @backlog).owed_seconds(patch) + @called_seconds(patch)
  }

  sector = @stride_sector()
  for ring in 0..ring_count {
    invariant every patch: Patch {
      spec added = if patch.ring < ring { (old self).called_seconds(patch) } else { 0 }
      @backlog.owed_seconds(patch) == (old @backlog).owed_seconds(patch) + added
    }

    patch = Patch { sector, ring }
    if @cycle.seconds < @dose_mm(patch) { @backlog.add_second(patch) }
  }
}

// Runs a patch's sprinkler for a second, and accounts for where the water goes.
fn Machine.pour(edit self, patch: Patch) {
  proved require @map.wanted(patch) is not :excluded
  proved require @mode is :flushing(_) or (@mode is :running and @map.wanted(patch).mm() > 0)
  claim every other: Patch {
    @piped_ml(other)
      == (old self).piped_ml(other) + if other == patch { stated.nozzle_ml(patch.ring) } else { 0 }
  }

  pumped_ml = nozzle_ml_per_second(patch.ring)
  wind_ml = @wind.carry_off(patch.ring, pumped_ml)
  runoff_ml = @ground.soak(patch, pumped_ml - wind_ml)
  @ledger.record(patch, pumped_ml, wind_ml, runoff_ml)
  @piped = proof_only(@piped.plus(patch, pumped_ml))
}

// Gives a patch one of the seconds that it's owed.
fn Machine.sprinkle(edit self, patch: Patch) {
  proved require @mode is :running and @backlog.owed_seconds(patch) > 0
  claim @ledger.meter_ml == old @ledger.meter_ml + stated.nozzle_ml(patch.ring)
  claim @piped_ml(patch) == (old self).piped_ml(patch) + stated.nozzle_ml(patch.ring)
  claim every other: Patch {
    @backlog.owed_seconds(other)
      == (old @backlog).owed_seconds(other) - if other == patch { 1 } else { 0 }
  }

  claim every other: Patch {
    other == patch or @ledger.applied_ml(other) == (old @ledger).applied_ml(other)
  }

  claim has_only_paid(@books(), (old self).books())

  @pour(patch)
  @backlog.pay_second(patch)
}

// A sprinkler is shut, or else no part of its path since `before` was excluded.
spec fn Machine.ran_clear(self, ring: Ring, before: Arm) -> Bool {
  (from, to) = (before.sprinkler_bearing(ring), @arm.sprinkler_bearing(ring))
  not @is_valve_on[ring] or @map.excludes_nothing_between(ring, from, to)
}

spec fn Machine.given_seconds(self, patch: Patch) -> Int {
  if @is_valve_on[patch.ring] and @watered_patch(patch.ring) == patch { 1 } else { 0 }
}

// A sprinkler has run, unless its patch is owed nothing or its path since `before` wasn't clear.
spec fn Machine.ran_if_it_could(self, ring: Ring, before: Arm) -> Bool {
  (from, to) = (before.sprinkler_bearing(ring), @arm.sprinkler_bearing(ring))
  @is_valve_on[ring]
    or @backlog.owed_seconds(@watered_patch(ring)) == 0
    or not @map.excludes_nothing_between(ring, from, to)
}

// Waters for the second in which the arm came from `before` to where it is.
fn Machine.water(edit self, before: Arm) {
  proved require @mode is :running
  claim @ledger.meter_ml == old @ledger.meter_ml + flow_ml(@is_valve_on)
  claim every ring in 0..ring_count { @ran_clear(ring, before) }
  claim every ring in 0..ring_count { @ran_if_it_could(ring, before) }
  claim every patch: Patch {
    @backlog.owed_seconds(patch) == (old @backlog).owed_seconds(patch) - @given_seconds(patch)
  }

  claim every patch: Patch {
    @given_seconds(patch) == 1 or @ledger.applied_ml(patch) == (old @ledger).applied_ml(patch)
  }

  claim has_only_paid(@books(), (old self).books())

  sector = @stride_sector()
  for ring in 0..ring_count {
    invariant every done in 0..ring { @ran_clear(done, before) }
    invariant @ledger.meter_ml == old @ledger.meter_ml + flow_ml(@is_valve_on[..ring])
    invariant every done in 0..ring { @ran_if_it_could(done, before) }
    invariant every patch: Patch {
      spec given = if patch.ring < ring { @given_seconds(patch) } else { 0 }
      @backlog.owed_seconds(patch) == (old @backlog).owed_seconds(patch) - given
        and (given == 1 or @ledger.applied_ml(patch) == (old @ledger).applied_ml(patch))
    }

    invariant has_only_paid(@books(), (old self).books())

    (from, to) = (before.sprinkler_bearing(ring), @arm.sprinkler_bearing(ring))
    patch = landing_patch(ring, to, sector)
    is_owed = @backlog.owed_seconds(patch) > 0
    @is_valve_on[ring] = is_owed and @map.is_clear_between(ring, from, to)
    spec earlier = @books()
    if @is_valve_on[ring] { @sprinkle(patch) }
    proof payments_chain((old self).books(), earlier, @books())
  }
}
