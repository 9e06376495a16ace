// The lemmas which show that each part of a second keeps a job on its plan. Each requires what that
// part does to the machine.

part of machine

proof fn pulses_add_up(patch: Patch, share: Int, strides: Int, counted: Int) {
  require share >= 0 and counted >= 0

  spec left_ml = pulses_ml(patch, share, strides, counted)
  claim pulses_ml(patch, share, stated.strides_per_sector, 0) == share * ml_per_mm(patch.ring)
  claim pulses_ml(patch, share, 0, 0) == 0
  claim if strides >= 1 { left_ml >= 0 }
  claim pulses_ml(patch, share, strides, counted + 1)
    == left_ml - if counted < share { stated.nozzle_ml(patch.ring) } else { 0 }
  claim if counted >= share { left_ml == pulses_ml(patch, share, strides - 1, 0) }
}

proof fn strides_keep_to_the_leg(machine: Machine, job: Job) {
  require machine.is_on_course(job) and job.stage is :crossing
  claim machine.stride_sector() == job.sector()
}

proof fn none_gets_too_much(machine: Machine) {
  claim if machine.has_job_on_plan(machine.cycle.seconds) { machine.has_given_its_depths() }

  if machine.job is some(job) and machine.has_job_on_plan(machine.cycle.seconds) {
    prove every patch: Patch {
      machine.piped_ml(patch)
        <= jobs.arc_depth_mm(job.order.arc, machine.map, patch) * ml_per_mm(patch.ring)
    } by {
      depth = machine.map.wanted(patch).mm()
      pulses_add_up(patch, job.share_mm(depth), machine.unfinished_strides(), machine.cycle.seconds)
      prove machine.piped_ml(patch) <= due_ml(job, machine.map, patch)
      jobs.shares_add_up(job, depth, job.passes_over(patch.sector))
      prove job.shares_mm(depth, job.passes_over(patch.sector))
        <= jobs.arc_depth_mm(job.order.arc, machine.map, patch)
    }
  }
}

// A machine that isn't waiting has room in the ground for the rest of the leg.
proof fn work_has_room(machine: Machine, job: Job, patch: Patch) {
  require machine.job == job and job.is_open() and machine.is_working()
  require machine.is_on_course(job) and machine.will_get_its_due(job, patch, machine.cycle.seconds)
  claim machine.books().spare_ml(patch) >= machine.uncalled_ml(job, patch, machine.cycle.seconds)

  pulses_add_up(patch, job.share_mm(machine.map.wanted(patch).mm()), stated.strides_per_sector, 0)
}

// Drying, the wind and the inner towers' moves don't matter to the plan.
proof fn resting_follows_plan(before: Machine, after: Machine) {
  require after.has_same_travel(before) and after.cycle == before.cycle
  require identical(after.piped, before.piped) and identical(after.backlog, before.backlog)
  require every patch: Patch { after.ground.held_ml(patch) <= before.ground.held_ml(patch) }
  claim if before.has_job_on_plan(before.cycle.seconds) {
    after.has_job_on_plan(before.cycle.seconds) and after.has_given_its_depths()
  }

  claim if before.is_working() and after.mode is :running and after.wind.kmh == before.wind.kmh {
    after.is_working()
  }

  if before.job is some(job) and before.has_job_on_plan(before.cycle.seconds) {
    none_gets_too_much(after)
  }
}

// Once a leg has begun, the room in the ground is for the whole leg.
proof fn moving_follows_plan(before: Machine, after: Machine) {
  require after.has_same_settings(before) and after.has_moved_on(before)
  require identical(after.books(), before.books()) and after.cycle.seconds == before.cycle.seconds
  claim if before.is_working() and before.has_job_on_plan(before.cycle.seconds) {
    after.has_job_on_plan(before.cycle.seconds) and after.has_room_for_leg()
  }

  if before.job is some(job)
      and before.is_working()
      and before.has_job_on_plan(before.cycle.seconds) {
    prove every patch: Patch {
      after.will_get_its_due(job, patch, before.cycle.seconds)
        and after.books().spare_ml(patch) >= after.uncalled_ml(job, patch, before.cycle.seconds)
    } by {
      work_has_room(before, job, patch)
    }
  }
}

proof fn calling_follows_plan(before: Machine, after: Machine, sector: Sector) {
  require sector == before.stride_sector()
  require after.has_same_travel(before) and after.cycle == before.cycle
  require identical(after.piped, before.piped) and identical(after.ground, before.ground)
  require every patch: Patch {
    after.backlog.owed_seconds(patch)
      == before.backlog.owed_seconds(patch) + before.called_seconds(patch)
  }

  claim if before.has_job_on_plan(before.cycle.seconds) and before.has_room_for_leg() {
    after.has_job_on_plan(before.cycle.seconds + 1)
      and every patch: Patch { after.books().spare_ml(patch) >= 0 }
  }

  counted = before.cycle.seconds
  if before.job is some(job) and before.has_job_on_plan(counted) and before.has_room_for_leg() {
    prove before.is_on_course(job)
    prove after.is_on_course(job)
    if job.stage is :crossing { strides_keep_to_the_leg(before, job) }
    prove every patch: Patch {
      after.will_get_its_due(job, patch, counted + 1) and after.books().spare_ml(patch) >= 0
    } by {
      share = job.share_mm(before.map.wanted(patch).mm())
      pulses_add_up(patch, share, before.unfinished_strides(), counted)
      pulses_add_up(patch, share, before.unfinished_strides(), counted + 1)
      added_ml = if is_crossing(job, patch) and counted < share {
        stated.nozzle_ml(patch.ring)
      } else {
        0
      }

      prove before.called_seconds(patch)
        == if is_crossing(job, patch) and counted < share { 1 } else { 0 }
      prove after.books().owed_ml(patch) == before.books().owed_ml(patch) + added_ml
      prove after.uncalled_ml(job, patch, counted + 1)
        == before.uncalled_ml(job, patch, counted) - added_ml
      prove before.will_get_its_due(job, patch, counted)
    }
  }
}

proof fn paying_follows_plan(before: Machine, after: Machine, counted: Int) {
  require after.has_same_travel(before) and after.cycle == before.cycle
  require has_only_paid(after.books(), before.books())
  claim if before.has_job_on_plan(counted) { after.has_job_on_plan(counted) }
  claim if every patch: Patch { before.books().spare_ml(patch) >= 0 } {
    after.ledger.runoff_ml == before.ledger.runoff_ml
  }
}

proof fn counting_follows_plan(before: Machine, after: Machine) {
  require after.has_same_travel(before) and identical(after.books(), before.books())
  require after.cycle.moved_mm == before.cycle.moved_mm
    and after.cycle.heading == before.cycle.heading
  claim if before.has_job_on_plan(after.cycle.seconds) {
    after.has_job_on_plan(after.cycle.seconds)
  }
}

// A cycle that ends has called for its whole stride's water, and a leg's last leaves nothing owed.
proof fn ending_a_cycle_follows_plan(before: Machine, after: Machine) {
  require after.has_same_travel(before) and identical(after.books(), before.books())
  require before.is_stride_over() and before.cycle.seconds >= before.cycle_seconds()
  require not before.is_finishing()
  require after.cycle
    == if before.cycle.moved_mm == stated.stride_mm { Cycle {} } else { before.cycle }
  claim if before.has_job_on_plan(before.cycle.seconds) and not before.has_reached_arc() {
    after.cycle == Cycle {}
      and if after.travel_left_mm == 0 {
        after.has_finished_leg()
      } else {
        after.has_job_on_plan(0)
      }
  }

  counted = before.cycle.seconds
  if before.job is some(job) and before.has_job_on_plan(counted) and not before.has_reached_arc() {
    prove before.is_on_course(job)
    prove before.cycle.moved_mm == stated.stride_mm
    if job.stage is :crossing { strides_keep_to_the_leg(before, job) }
    prove every patch: Patch {
      after.uncalled_ml(job, patch, 0) == before.uncalled_ml(job, patch, counted)
    } by {
      share = job.share_mm(before.map.wanted(patch).mm())
      prove if is_crossing(job, patch) {
        before.dose_mm(Patch { sector: before.stride_sector(), ring: patch.ring }) <= counted
      }

      pulses_add_up(patch, share, before.unfinished_strides(), counted)
    }

    if after.travel_left_mm == 0 {
      prove every patch: Patch {
        after.backlog.owed_seconds(patch) == 0
          and after.piped_ml(patch) == due_ml(job, after.map, patch)
      } by {
        prove before.will_get_its_due(job, patch, counted)
        pulses_add_up(patch, job.share_mm(before.map.wanted(patch).mm()), 0, 0)
        prove after.backlog.owed_seconds(patch) == 0
        prove after.uncalled_ml(job, patch, 0) == 0
      }
    } else {
      prove after.is_on_course(job)
      prove every patch: Patch { after.will_get_its_due(job, patch, 0) } by {
        prove before.will_get_its_due(job, patch, counted)
      }
    }
  }
}

// The walk calls for no water, so it's finished at any point of a cycle.
proof fn arriving_follows_plan(machine: Machine, counted: Int) {
  claim if machine.has_job_on_plan(counted) and machine.has_reached_arc() {
    machine.has_finished_leg()
  }
}

proof fn a_new_job_follows_plan(machine: Machine) {
  require machine.job is some(job) and job.stage is :positioning and machine.is_on_course(job)
  require every patch: Patch {
    machine.piped_ml(patch) == 0 and machine.backlog.owed_seconds(patch) == 0
  }

  claim machine.has_job_on_plan(0)
}

// The next leg has one more share to give in its sector. After the last, the shares are the depth.
proof fn next_leg_follows_plan(before: Machine, after: Machine) {
  require before.job is some(was)
    and after.job is some(job)
    and job.is_a_leg_on_from(was)
    and after.direction == job.direction
    and (job.stage is :done(_)
      or (after.travel_left_mm == stated.sector_mm and not after.has_begun_leg))
  require identical(after.map, before.map) and identical(after.books(), before.books())
  require after.end_tower_mm() == before.end_tower_mm()
  claim if before.has_finished_leg() and after.cycle == Cycle {} {
    after.is_on_plan() and after.has_given_its_depths()
  }

  if before.job is some(was)
      and after.job is some(job)
      and before.has_finished_leg()
      and after.cycle == Cycle {} {
    if job.stage is :crossing {
      prove after.is_on_course(job)
      prove every patch: Patch { after.will_get_its_due(job, patch, 0) } by {
        depth = after.map.wanted(patch).mm()
        count = was.passes_over(patch.sector)
        jobs.shares_add_up(job, depth, 0)
        pulses_add_up(patch, job.share_mm(depth), stated.strides_per_sector, 0)
        prove was.shares_mm(depth, count) == job.shares_mm(depth, count)
        prove due_ml(job, after.map, patch)
          == due_ml(was, after.map, patch) + after.uncalled_ml(job, patch, 0)
      }

      none_gets_too_much(after)
    } else {
      // Every pass has crossed the whole arc, so what each patch was due is its depth.
      prove every patch: Patch {
        after.piped_ml(patch)
          == jobs.arc_depth_mm(job.order.arc, after.map, patch) * ml_per_mm(patch.ring)
      }
    }
  }
}
