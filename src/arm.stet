// The pipe and its towers. The end tower sets the pace, and each inner tower starts and stops to
// stay on the line from the pivot to its outer neighbor.

part arm_slack

import ./field {
  Direction, InnerTowerNumber, Patch, Ring, Sector, TowerNumber, rings_per_span, tower_count,
}
import ./ground { Grip, Ground, full_grip }
import ./stated

pub const motor_mm_per_second = 50

// An inner tower's motor starts when it's this far behind, and runs until it has caught up.
const start_lag_mm = 50

// A job holds its end tower still while another tower is any further behind than this.
const hold_lag_mm = 200

// A tower any further than this from its line trips the safety circuit.
const max_offset_mm = 500

// Positions and bearings don't wrap at a full turn, so they compare simply across north.
pub data Tower { position_mm: Int = 0, is_driving: Bool = false }

pub type Arm { towers: [Tower; tower_count] = [Tower {}; tower_count] }

pub fn Arm.new() -> Arm { Arm {} }

pub fn Arm.tower(self, number: TowerNumber) -> Tower { @towers[number - 1] }

// In thousandths of a degree.
pub fn Arm.tower_bearing(self, number: TowerNumber) -> Int {
  @tower(number).position_mm.floor_div(number)
}

pub fn Arm.tower_sector(self, number: TowerNumber) -> Sector {
  field.sector_at(@tower_bearing(number))
}

pub fn Arm.grip(self, number: TowerNumber, terrain: Ground) -> Grip {
  terrain.grip(number, @tower_sector(number))
}

// Rounded up, so that only a tower with no grip at all stays put.
fn Arm.mm_per_second(self, number: TowerNumber, terrain: Ground) -> Int {
  (motor_mm_per_second * @grip(number, terrain)).ceil_div(full_grip)
}

// A sprinkler hangs over the middle of each ring. Its span is straight but the arm may be bent, so
// each has a bearing of its own.
pub fn Arm.sprinkler_bearing(self, ring: Ring) -> Int {
  span = ring / rings_per_span
  inner_mm = if span == 0 { 0 } else { @tower(span).position_mm }
  outer_mm = @tower(span + 1).position_mm

  // These count half rings.
  from_inner = 2 * (ring % rings_per_span) + 1
  from_outer = 2 * rings_per_span - from_inner
  from_pivot = 2 * ring + 1
  (inner_mm * from_outer + outer_mm * from_inner).floor_div(from_pivot)
}

// These are kept out of `sprinkler_bearing`, where they would slow down its callers' proofs.
pub proof fn sprinkler_is_on_its_span(arm: Arm, ring: Ring) {
  // It's within a thousandth of a degree of the line between its towers. In the first span, that
  // line is from the pivot.
  claim {
    spec (inner, bearing) = (ring / 4, arm.sprinkler_bearing(ring))
    spec inner_mm = if inner == 0 { 0 } else { arm.tower(inner).position_mm }
    spec eighths = 2 * ring + 1 - 8 * inner
    spec scaled = 8 * inner_mm + (arm.tower(inner + 1).position_mm - inner_mm) * eighths
    bearing * (2 * ring + 1) <= scaled < (bearing + 1) * (2 * ring + 1)
  }

  // It's never ahead of both of its towers, or behind both.
  claim {
    spec (inner, outer) = (arm.tower_bearing(max(ring / 4, 1)), arm.tower_bearing(ring / 4 + 1))
    min(inner, outer) <= arm.sprinkler_bearing(ring) <= max(inner, outer)
  }
}

pub fn Arm.patch_under(self, ring: Ring) -> Patch {
  Patch { sector: field.sector_at(@sprinkler_bearing(ring)), ring }
}

fn Arm.aligned_position_mm(self, number: InnerTowerNumber) -> Int {
  (@tower(number + 1).position_mm * number).floor_div(number + 1)
}

// How far a tower is clockwise of its line. The end tower defines its own.
pub fn Arm.offset_mm(self, number: TowerNumber) -> Int {
  // It's within a millimeter of the exact distance.
  claim if number < tower_count {
    spec scaled =
      @tower(number).position_mm * (number + 1) - @tower(number + 1).position_mm * number
    (result - 1) * (number + 1) < scaled <= result * (number + 1)
  }

  if number == tower_count { 0 } else { @tower(number).position_mm - @aligned_position_mm(number) }
}

fn Arm.lag_mm(self, number: TowerNumber, direction: Direction) -> Int {
  -@offset_mm(number) * direction.sign
}

// Whether a tower is behind its line, and has the grip to get nearer.
pub fn Arm.can_close_up(self, direction: Direction, terrain: Ground) -> Bool {
  for number in 1..tower_count {
    if @lag_mm(number, direction) > 0 and @grip(number, terrain) > 0 { return true }
  }

  false
}

// Whether a tower is well behind its line, and isn't in a mud hole.
pub fn Arm.has_straggler(self, direction: Direction, terrain: Ground) -> Bool {
  claim if terrain.has_no_mud_holes() { result != @lags_at_most(stated.hold_lag_mm, direction) }

  for number in 1..tower_count {
    is_behind = @lag_mm(number, direction) > hold_lag_mm
    if is_behind and not terrain.has_mud_hole(number, @tower_sector(number)) { return true }
  }

  false
}

pub spec fn Arm.is_in_line(self) -> Bool {
  every number in 1..tower_count {
    -stated.max_offset_mm <= @offset_mm(number) <= stated.max_offset_mm
  }
}

pub spec fn Arm.is_still(self) -> Bool {
  every tower in @towers { not tower.is_driving }
}

// The innermost tower that's too far out of line, if there is one.
pub fn Arm.tower_out_of_line(self) -> TowerNumber? {
  claim (result is none) == @is_in_line()
  claim if @has_slack() { result is none }

  for number in 1..tower_count {
    if @offset_mm(number).abs() > max_offset_mm { return number }
  }

  none
}

// Runs the motors for a second, in which the end tower goes at most `limit_mm`. Returns how far
// it went.
pub fn Arm.drive(edit self, direction: Direction, limit_mm: Int, terrain: Ground) -> Int {
  claim @tower(tower_count).position_mm
    == (old self).tower(tower_count).position_mm + result * direction.sign
  claim result <= limit_mm and result <= stated.full_step_mm
  claim if limit_mm >= 0 { result >= 0 }
  claim if terrain.has_no_mud_holes() {
    every number in 1..tower_count { @has_followed(old self, number, direction) }
  }

  end_step_mm = min(limit_mm, @mm_per_second(tower_count, terrain))
  @towers[tower_count - 1].is_driving = limit_mm > 0
  @towers[tower_count - 1].position_mm += end_step_mm * direction.sign

  for number in reverse 1..tower_count {
    invariant every inner in 1..number { @tower(inner) == (old self).tower(inner) }
    invariant if terrain.has_no_mud_holes() {
      every done in number..tower_count { @has_followed(old self, done, direction) }
    }

    lag_mm = @lag_mm(number, direction)
    step_mm = min(lag_mm, @mm_per_second(number, terrain))
    edit tower = @towers[number - 1]
    tower.is_driving = lag_mm >= start_lag_mm or (tower.is_driving and lag_mm > 0)
    if tower.is_driving { tower.position_mm += step_mm * direction.sign }
  }

  end_step_mm
}

// In the next second, each inner tower then makes for its line, however little it's behind.
pub fn Arm.start_inner_motors(edit self) {
  claim every number: TowerNumber {
    @tower(number).position_mm == (old self).tower(number).position_mm
  }

  claim if (old self).has_slack() { @has_slack() }

  for number in 1..tower_count { @towers[number - 1].is_driving = true }
}

pub fn Arm.stop_motors(edit self) {
  claim if (old self).has_slack() { @has_slack() }

  for edit tower in @towers { tower.is_driving = false }
}

// Tows the inner towers into line with the end tower.
pub fn Arm.realign(edit self) {
  claim @is_in_line()

  for number in reverse 1..tower_count {
    @towers[number - 1].position_mm = @aligned_position_mm(number)
  }
}
