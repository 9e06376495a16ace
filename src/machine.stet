// The whole irrigator, which advances one simulated second at a time. This file has its commands,
// except those of a job or a flush, and each other subject has a part.

part machine_state       // its fields, and the rules that every method keeps
part machine_tick        // what happens in each second
part machine_cycle       // how long a cycle lasts, and when a run ends
part machine_stride      // which sector a stride is for, and what limits it
part machine_travel      // moving the arm, and faults
part machine_water       // calling for water, and giving it
part machine_rest        // when the motors and the valves go off
part machine_flush       // a flush
part machine_job         // a job's commands, its waits and its legs
part machine_books       // for claims: how water is counted
part machine_job_plan    // for claims: what keeps a job's water exact
part machine_job_proofs  // for claims: why a job keeps to that

import ./arc { entry_mm, is_same_place }
import ./arm { Arm, motor_mm_per_second }
import ./backlog { Backlog }
import ./field {
  Direction, Patch, Ring, Sector, TowerNumber, ml_per_mm, ring_count, sector_mm, tower_count,
}
import ./ground { Grip, Ground, full_grip }
import ./job as jobs { Job, Order, Reading }
import ./ledger { Ledger }
import ./prescription { DepthMm, Prescription }
import ./stated
import ./wind { Wind, WindKmh }

// How far a run goes before it parks: up to a hundred turns.
pub type Degrees = Int where 1 <= it <= 36_000

pub type Refusal = needs_repair | no_fault | job_open | no_job | nothing_to_water

pub fn Machine.new() -> Machine {
  claim result.is_on_plan()

  Machine {}
}

// A sprinkler whose patch it excludes is shut at once. The others follow it from the next second.
pub fn Machine.load_map(edit self, take map: Prescription) fails Refusal {
  claim fails == (old self).has_open_job()
  claim if fails { identical(self, old self) }
  claim if succeeds { @map == old map and @mode == old @mode }
  claim every patch: Patch {
    spec is_kept = @map.wanted(patch) == (old @map).wanted(patch)
    @backlog.owed_seconds(patch) == if is_kept { (old @backlog).owed_seconds(patch) } else { 0 }
  }

  proof none_gets_too_much(self)
  if @has_open_job() { fail :job_open }
  @shut_excluded_valves(map)
  @backlog.cancel_changed(@map, map)
  @map = map
}

pub fn Machine.set_wind(edit self, kmh: WindKmh) {
  @wind.kmh = kmh
  @rest_if_waiting()
  proof resting_follows_plan(old self, self)
}

pub fn Machine.set_mud_hole(edit self, tower: TowerNumber, sector: Sector, grip: Grip) {
  claim if grip == stated.full_grip and (old self).is_safe_from_faults() { @is_safe_from_faults() }

  @ground.set_mud_hole(tower, sector, grip)
  proof resting_follows_plan(old self, self)
}

// Without `degrees`, it circles until it's stopped. The cycle carries on from where it was, since
// beginning it again would give extra water for every start.
pub fn Machine.start(edit self, direction: Direction, degrees: Degrees?) fails Refusal {
  claim fails == (old @mode is :faulted(_) or (old self).has_open_job())
  claim if fails { identical(self, old self) }
  claim if succeeds {
    @mode is :running and @direction == direction and match degrees {
      some(turned) => @travel_left_mm is some(left) and left == turned * stated.degree_mm
      none => @travel_left_mm is none
    }
  }

  proof none_gets_too_much(self)
  if @mode is :faulted(_) { fail :needs_repair }
  if @has_open_job() { fail :job_open }
  @switch_to(:running)
  @direction = direction
  @travel_left_mm = degrees.map(it => it * 1000 * tower_count)
}

// This doesn't clear a fault. An open job is paused whenever the machine isn't running.
pub fn Machine.stop(edit self) {
  claim @mode == if old @mode is :running | :flushing(_) { :stopped } else { old @mode }

  if @mode is not :faulted(_) { @switch_to(:stopped) }
  proof resting_follows_plan(old self, self)
}

// A crew fills the mud holes that the towers stand in, and straightens the arm.
pub fn Machine.repair(edit self) fails Refusal {
  claim succeeds == (old @mode is :faulted(_))
  claim if fails { identical(self, old self) }
  claim if succeeds { @mode is :stopped }

  if @mode is not :faulted(_) { fail :no_fault }
  for number in 1..=tower_count {
    @ground.set_mud_hole(number, @arm.tower_sector(number), full_grip)
  }

  @arm.realign()
  @mode = :stopped
  proof resting_follows_plan(old self, self)
}
