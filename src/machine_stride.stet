// The end tower's stride: which sector it's for, and what limits it.

part of machine

const stride_mm = 250
pub const stride_seconds = stride_mm / motor_mm_per_second
const strides_per_sector = sector_mm / stride_mm

fn Cycle.stride_left_mm(self) -> Int { stride_mm - @moved_mm }

// The sector that this cycle waters. Each gets the same number of strides, since one that crosses
// an edge counts for the sector that it enters, and one that only reaches an edge doesn't.
fn Machine.stride_sector(self) -> Sector {
  position_mm = @arm.tower(tower_count).position_mm
  left_mm = @cycle.stride_left_mm()
  heading = if left_mm == 0 { @cycle.heading } else { @direction }
  last_mm = match heading {
    :forward => position_mm + left_mm - 1
    :backward => position_mm - left_mm
  }

  field.sector_at(last_mm.floor_div(tower_count))
}

// How far the end tower may go in this second.
fn Machine.step_limit_mm(self) -> Int {
  if @must_hold_end_tower() { return 0 }
  in_stride_mm = @cycle.stride_left_mm() - if @must_stop_short() { 1 } else { 0 }
  match @travel_left_mm {
    some(in_run_mm) => min(in_stride_mm, in_run_mm)
    none => in_stride_mm
  }
}

// In a job the end tower stands still while wet ground keeps a tower behind. That isn't one of the
// job's waits, since the other towers and the sprinklers go on.
fn Machine.must_hold_end_tower(self) -> Bool {
  @has_open_job() and @arm.has_straggler(@direction, @ground)
}

// An edge is part of the sector that's clockwise of it, so a sprinkler that gets there is shut if
// its next patch is excluded. The stride's last millimeter comes after such a pulse has ended.
fn Machine.must_stop_short(self) -> Bool {
  left_mm = @cycle.stride_left_mm()
  ends_on_edge = (@arm.tower(tower_count).position_mm + left_mm) % sector_mm == 0
  if @direction != :forward or left_mm == 0 or not ends_on_edge { return false }

  sector = @stride_sector()
  next = (sector + 1) % field.sector_count
  for ring in 0..ring_count {
    is_pulsing = @cycle.seconds < @dose_mm(Patch { sector, ring })
    if is_pulsing and @map.wanted(Patch { sector: next, ring }) is :excluded { return true }
  }

  false
}

// The end of a run, or of a job's leg, can cut a stride short.
fn Machine.is_stride_over(self) -> Bool { @cycle.stride_left_mm() == 0 or @travel_left_mm == 0 }
