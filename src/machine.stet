// The whole irrigator, which advances one simulated second at a time.

import ./arm { Arm, motor_mm_per_second }
import ./field { Direction, tower_count }
import ./prescription { Prescription }

// How far a run goes before it parks: up to a hundred turns.
pub type Degrees = Int where 1 <= it <= 36_000

pub type Mode = stopped | running

pub type Machine {
  pub readonly seconds: Int = 0,
  pub readonly mode: Mode = :stopped,
  pub readonly direction: Direction = :forward,
  pub readonly arm: Arm = Arm(),
  pub readonly map: Prescription = Prescription(),
  travel_left_mm: Int? = none,  // along the end tower's track, if the run has an end
}

pub fn Machine.new() -> Machine { Machine {} }

pub fn Machine.load_map(edit self, take map: Prescription) { @map = map }

// Without `degrees`, it circles until it's stopped.
pub fn Machine.start(edit self, direction: Direction, degrees: Degrees?) {
  @mode = :running
  @direction = direction
  @travel_left_mm = degrees.map(it => it * 1000 * tower_count)
}

pub fn Machine.stop(edit self) {
  @mode = :stopped
  @arm.stop_motors()
}

fn Machine.tick(edit self) {
  @seconds += 1
  if @mode is not :running { return }

  moved_mm = @arm.drive(@direction, @travel_left_mm else motor_mm_per_second)
  @travel_left_mm = @travel_left_mm.map(left => left - moved_mm)
  if @travel_left_mm == 0 { @stop() }
}

pub fn Machine.run_for(edit self, seconds: Int) {
  for _ in 0..seconds { @tick() }
}
