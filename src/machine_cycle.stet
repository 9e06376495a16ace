// How long a cycle lasts, and when a run or a job's leg ends.
//
// In each cycle, the end tower takes one stride, and each patch of that stride's sector is owed as
// many seconds of its sprinkler as it wants millimeters. The cycle lasts until both are done. So
// the deepest patch sets the speed, and a patch's depth doesn't depend on how long the cycles take.

part of machine

// How much of the current cycle is done, and which way the end tower last moved in it.
data Cycle { seconds: Size = 0, moved_mm: Int = 0, heading: Direction = :forward }

// How long a cycle takes where the arm is now, on firm ground and with nothing to make up.
pub fn Machine.cycle_seconds(self) -> Int {
  claim every ring in 0..ring_count { @dose_mm(Patch { sector: @stride_sector(), ring }) <= result }

  sector = @stride_sector()
  var longest = stride_seconds
  for ring in 0..ring_count { longest = max(longest, @dose_mm(Patch { sector, ring })) }

  longest
}

fn Machine.advance_cycle(edit self) {
  // A cycle counts each second once, and lasts for its whole stride and for every patch's pulse.
  claim @cycle == Cycle { ..old @cycle, seconds: old @cycle.seconds + 1 }
    or (@cycle == Cycle {}
      and old @cycle.moved_mm == stated.stride_mm
      and every ring in 0..ring_count {
        spec patch = Patch { sector: (old self).stride_sector(), ring }
        (old self).dose_mm(patch) <= old @cycle.seconds + 1
      })

  claim if (old self).has_job_on_plan(old @cycle.seconds + 1) and not (old self).has_reached_arc() {
    @is_on_plan() and @has_kept_to_job(old self)
  }

  claim (old self).has_open_job() or identical(@job, old @job)

  @cycle.seconds += 1
  spec counted = self
  proof counting_follows_plan(old self, self)
  proof none_gets_too_much(self)
  if not @is_stride_over() or @cycle.seconds < @cycle_seconds() { return }
  if @is_making_up() or @is_finishing() { return }

  // A run can end partway through a stride, whose water mustn't be given again by the next run.
  if @cycle.stride_left_mm() == 0 { @cycle = Cycle {} }
  proof ending_a_cycle_follows_plan(counted, self)
  if @travel_left_mm != 0 { return }
  if @has_open_job() { @finish_leg() } else { @stop() }
}

// A sprinkler that's shut doesn't count, since it may have to move before it can run.
fn Machine.is_making_up(self) -> Bool {
  sector = @stride_sector()
  for ring in 0..ring_count {
    if @is_valve_on[ring] and @backlog.owed_seconds(Patch { sector, ring }) > 0 { return true }
  }

  false
}

// A run or a job's leg has gone its distance, but goes on until its last stride's water is given.
fn Machine.is_finishing(self) -> Bool {
  claim if @has_open_job() and @travel_left_mm == 0 and not result {
    @owes_nothing_in(@stride_sector())
  }

  if @travel_left_mm != 0 { return false }
  if @has_open_job() { @must_leg_go_on() } else { @must_plain_run_go_on() }
}

// A job's depths are exact, so its leg lasts until all that's owed has been paid.
fn Machine.must_leg_go_on(self) -> Bool {
  sector = @stride_sector()
  for ring in 0..ring_count {
    if @backlog.owed_seconds(Patch { sector, ring }) > 0 { return true }
  }

  false
}

// A plain run gives up on an owed patch once its sprinkler can't run and can get no nearer.
fn Machine.must_plain_run_go_on(self) -> Bool {
  (sector, can_move) = (@stride_sector(), @arm.can_close_up(@direction, @ground))
  for ring in 0..ring_count {
    is_owed = @backlog.owed_seconds(Patch { sector, ring }) > 0
    if is_owed and (can_move or @pulse_seconds(ring) > 0) { return true }
  }

  false
}
