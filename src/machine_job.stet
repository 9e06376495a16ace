// How the machine carries out a job. Each leg is a run like any other, and when it has gone its
// distance the next begins.

part of machine

pub type Wait = wind | ground

fn Machine.has_open_job(self) -> Bool { @job is some(job) and job.is_open() }

pub fn Machine.reading(self) -> Reading {
  Reading {
    seconds: @seconds,
    meter_ml: @ledger.meter_ml,
    map_ml: @ledger.map_ml(),
    wind_ml: @ledger.wind_ml,
  }
}

// The wind isn't counted on to take any of it, since it may drop.
fn Machine.has_room_for_pass(self, sector: Sector) -> Bool {
  claim result == every ring in 0..ring_count {
    spec patch = Patch { sector, ring }
    @ground.room_ml(patch) >= @dose_mm(patch) * ml_per_mm(ring)
  }

  for ring in 0..ring_count {
    patch = Patch { sector, ring }
    if @ground.room_ml(patch) < @dose_mm(patch) * ml_per_mm(ring) { return false }
  }

  true
}

// What a job has to wait for. It's worked out afresh each time, so a wait ends by itself.
pub fn Machine.wait(self) -> Wait? {
  job = try @job
  if job.stage is not :crossing { return none }
  if job.order.max_wind_kmh is some(limit) and @wind.kmh > limit { return :wind }

  if @has_begun_leg or @has_room_for_pass(job.sector()) { none } else { :ground }
}

// Forgets the water that's owed, and the rest of the current stride.
fn Machine.drop_owed_water(edit self) {
  @backlog = Backlog()
  @cycle = Cycle {}
}

pub fn Machine.begin_job(edit self, order: Order) fails Refusal {
  claim if old @mode is :faulted(_) {
    fails :needs_repair
  } else if (old self).has_open_job() {
    fails :job_open
  } else if every patch: Patch { jobs.arc_depth_mm(order.arc, old @map, patch) == 0 } {
    fails :nothing_to_water
  } else {
    succeeds and @mode is :running and @has_open_job() and @job?.order == order
  }

  claim if fails { identical(self, old self) }
  claim if succeeds {
    identical(@map, old @map) and every patch: Patch { @piped_ml(patch) == 0 }
  }

  proof none_gets_too_much(self)
  if @mode is :faulted(_) { fail :needs_repair }
  if @has_open_job() { fail :job_open }
  approach = order.arc.approach(@arm.tower(tower_count).position_mm)
  planned = jobs.plan(order, @map, approach.first_pass, @reading()) else fail :nothing_to_water

  @switch_to(:running)
  @drop_owed_water()
  @job = planned
  @piped = proof_only(Piped {})
  @direction = approach.walk.direction
  @travel_left_mm = approach.walk.distance_mm
  proof a_new_job_follows_plan(self)
  proof arriving_follows_plan(self, 0)  // The arm may be at the arc already.
  if @has_reached_arc() { @begin_passes() }
}

pub fn Machine.resume_job(edit self) fails Refusal {
  claim fails == (old @mode is :faulted(_) or not (old self).has_open_job())
  claim if fails { identical(self, old self) }
  claim if succeeds { identical(self, Machine { ..old self, mode: :running }) }

  if @mode is :faulted(_) { fail :needs_repair }
  if not @has_open_job() { fail :no_job }
  @mode = :running
}

// This doesn't clear a fault.
pub fn Machine.cancel_job(edit self) fails Refusal {
  claim succeeds == (old self).has_open_job()
  claim if fails { identical(self, old self) }
  claim if succeeds {
    @job?.stage is some(:cancelled(_))
      and @mode is not :running
      and every patch: Patch { @backlog.owed_seconds(patch) == 0 }
  }

  if not @has_open_job() { fail :no_job }
  @stop()
  @drop_owed_water()
  now = @reading()
  edit job = @job else panic("a job is open")
  job.cancel(now)
}

fn Machine.has_reached_arc(self) -> Bool {
  @travel_left_mm == 0 and @job is some(job) and job.stage is :positioning
}

// The walk is dry, so the rest of its last stride is dropped. Strides then fit the sectors exactly.
fn Machine.begin_passes(edit self) {
  proved require @has_open_job()
  claim if (old self).has_finished_leg() { @is_on_plan() and @has_kept_to_job(old self) }

  @cycle = Cycle {}
  @finish_leg()
}

fn Machine.finish_leg(edit self) {
  proved require @has_open_job()
  claim if (old self).has_finished_leg() and @cycle == Cycle {} {
    @is_on_plan() and @has_kept_to_job(old self)
  }

  now = @reading()
  edit job = @job else panic("a job is open")
  job.finish_leg(now)
  @direction = job.direction
  if job.is_open() {
    @travel_left_mm = sector_mm
    @has_begun_leg = false
    @rest_if_waiting()
  } else {
    @stop()
  }

  proof next_leg_follows_plan(old self, self)
}
