// What has to stay true, from one second to the next, for a job to give just its depths with no
// runoff. Only claims use this. In short, what a patch has had, what it's owed and what this leg
// has yet to call for there always add up to its shares so far, and the ground has room for the
// last two.

part of machine

// No patch has had more than the job's depth for it, or once the job is done, any less.
spec fn Machine.has_given_its_depths(self) -> Bool {
  @job is some(job) and every patch: Patch {
    spec depth_ml = jobs.arc_depth_mm(job.order.arc, @map, patch) * ml_per_mm(patch.ring)
    @piped_ml(patch) == depth_ml or (@piped_ml(patch) < depth_ml and job.stage is not :done(_))
  }
}

// It's the job and the map that `before` had, nothing has run off since, and if the job has ended
// the machine has stopped.
spec fn Machine.has_kept_to_job(self, before: Machine) -> Bool {
  @job is some(job)
    and before.job?.order == job.order
    and identical(@map, before.map)
    and @has_given_its_depths()
    and @ledger.runoff_ml == before.ledger.runoff_ml
    and (job.is_open() or @mode is :stopped | :faulted(_))
}

// What a patch should have had when this leg ends.
spec fn due_ml(job: Job, map: Prescription, patch: Patch) -> Int {
  opaque
  job.shares_mm(map.wanted(patch).mm(), job.passes_over(patch.sector)) * ml_per_mm(patch.ring)
}

spec fn is_crossing(job: Job, patch: Patch) -> Bool {
  job.stage is :crossing and patch.sector == job.sector()
}

// How far this leg had to go when the current stride began.
spec fn Machine.unfinished_strides_mm(self) -> Int { (@travel_left_mm else 0) + @cycle.moved_mm }
spec fn Machine.unfinished_strides(self) -> Int { @unfinished_strides_mm() / stated.stride_mm }

// The leg will end on its edge, and a pass has a whole number of strides to take.
spec fn Machine.is_on_course(self, job: Job) -> Bool {
  opaque
  @travel_left_mm is some(left_mm)
    and is_same_place(@end_tower_mm() + left_mm * @direction.sign, job.leg_end_mm())
    and (job.stage is :positioning
      or (@direction == job.direction
        and @unfinished_strides_mm() % stated.stride_mm == 0
        and stated.stride_mm <= @unfinished_strides_mm() <= stated.sector_mm
        and (@cycle.moved_mm == 0 or @cycle.heading == @direction)))
}

// What this leg has yet to call for on a patch, after `counted` seconds of the cycle.
spec fn Machine.uncalled_ml(self, job: Job, patch: Patch, counted: Int) -> Int {
  if is_crossing(job, patch) {
    pulses_ml(patch, job.share_mm(@map.wanted(patch).mm()), @unfinished_strides(), counted)
  } else {
    0
  }
}

// What some strides call for on a patch, less the first `counted` seconds of the first.
spec fn pulses_ml(patch: Patch, share: Int, strides: Int, counted: Int) -> Int {
  opaque
  (strides * share - min(counted, share)) * stated.nozzle_ml(patch.ring)
}

// The rest of the leg will give a patch just what it's due. The ground has room for that, unless
// the leg hasn't begun, and then the arm waits at the edge until there is.
spec fn Machine.will_get_its_due(self, job: Job, patch: Patch, counted: Int) -> Bool {
  opaque
  (owed, uncalled_ml) = (@backlog.owed_seconds(patch), @uncalled_ml(job, patch, counted))
  @books().promised_ml(patch) + uncalled_ml == due_ml(job, @map, patch)
    and (owed == 0 or is_crossing(job, patch))
    and (@books().spare_ml(patch) >= uncalled_ml
      or (not @has_begun_leg
        and @travel_left_mm == stated.sector_mm
        and counted == 0
        and owed == 0))
}

// A job is open, and is on its plan after `counted` seconds of the cycle.
spec fn Machine.has_job_on_plan(self, counted: Int) -> Bool {
  opaque

  claim if result { @has_open_job() }

  @job is some(job)
    and job.is_open()
    and @is_on_course(job)
    and every patch: Patch { @will_get_its_due(job, patch, counted) }
}

pub spec fn Machine.is_on_plan(self) -> Bool {
  not @has_open_job() or @has_job_on_plan(@cycle.seconds)
}

spec fn Machine.has_room_for_leg(self) -> Bool {
  opaque
  @job is some(job) and every patch: Patch {
    @books().spare_ml(patch) >= @uncalled_ml(job, patch, @cycle.seconds)
  }
}

// The arm is on the leg's last edge, and every patch has had all that it's due.
spec fn Machine.has_finished_leg(self) -> Bool {
  opaque
  @job is some(job) and is_same_place(@end_tower_mm(), job.leg_end_mm()) and every patch: Patch {
    @backlog.owed_seconds(patch) == 0 and @piped_ml(patch) == due_ml(job, @map, patch)
  }
}
