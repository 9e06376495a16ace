// Moving the arm, and the faults that stop it.

part of machine

// A stuck end tower leaves the arm straight, so it needs a fault of its own.
pub type Fault = out_of_line(TowerNumber) | end_tower_stuck

fn find_fault(towers: Arm, terrain: Ground) -> Fault? {
  if towers.tower_out_of_line() is some(number) { return :out_of_line(number) }
  if towers.grip(tower_count, terrain) == 0 { :end_tower_stuck } else { none }
}

// Moves the arm for a second. That leaves the sprinklers shut, until they've been checked for where
// they went.
fn Machine.travel(edit self) {
  proved require @mode is :running
  claim @stride_sector() == (old self).stride_sector() and @cycle.seconds == old @cycle.seconds
  claim @has_moved_on(old self)

  // There are no false alarms.
  claim (@mode is :running) == (@arm.is_in_line() and @arm.grip(stated.end_tower, @ground) > 0)

  @is_valve_on = every_valve_off
  moved_mm = @arm.drive(@direction, @step_limit_mm(), @ground)
  prove if (old self).is_safe_from_faults() { @arm.has_kept_together(old @arm, @direction) }
  proof arm.keeping_together_keeps_slack(old @arm, @arm, @direction)
  @cycle.moved_mm += moved_mm
  if moved_mm > 0 { @cycle.heading = @direction }
  @travel_left_mm = @travel_left_mm.map(left => left - moved_mm)
  if find_fault(@arm, @ground) is some(fault) {
    @mode = :faulted(fault)
    come_to_rest(edit @arm, edit @is_valve_on)
  }
}

// There's no fault, no plain run and no mud hole, and the arm has slack, as any does whose towers
// are within 100 mm of their lines.
spec fn Machine.is_safe_from_faults(self) -> Bool {
  @mode is not :faulted(_)
    and (@mode is not :running or @has_open_job())
    and @ground.has_no_mud_holes()
    and @arm.has_slack()
}

spec fn Machine.end_tower_mm(self) -> Int { @arm.tower(stated.end_tower).position_mm }

// What the end tower has gone since `before` is counted in both its stride and its run.
spec fn Machine.has_moved_on(self, before: Machine) -> Bool {
  moved_mm = @cycle.moved_mm - before.cycle.moved_mm
  @end_tower_mm() == before.end_tower_mm() + moved_mm * @direction.sign
    and (if before.travel_left_mm is some(left_mm) {
      @travel_left_mm is some(now_mm) and now_mm == left_mm - moved_mm
    })
    and @cycle.heading == if moved_mm == 0 { before.cycle.heading } else { @direction }
}

// The job, the map and the direction are as they were.
spec fn Machine.has_same_settings(self, before: Machine) -> Bool {
  identical(@job, before.job) and identical(@map, before.map) and @direction == before.direction
}

// The end tower is where it was, and has as far to go, under the same settings.
spec fn Machine.has_same_travel(self, before: Machine) -> Bool {
  @has_same_settings(before)
    and @travel_left_mm == before.travel_left_mm
    and @has_begun_leg == before.has_begun_leg
    and @end_tower_mm() == before.end_tower_mm()
}
