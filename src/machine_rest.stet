// When the motors and the valves go off.
//
// They tell of the last second, and each second of work or of a flush sets them afresh. Between
// seconds they stay as they ran, for as long as the machine carries on working or carries on
// flushing. It comes to rest, with all of them off, when:
// - it changes from one mode to another (`switch_to`)
// - a job begins to wait (`rest_if_waiting`)
// - it faults (`come_to_rest`, from `travel`)
//
// Otherwise only a new map shuts a valve (`shut_excluded_valves`).

part of machine

const every_valve_off = [false; ring_count]

// A machine that's working is moving and watering, in a plain run or in a job.
pub fn Machine.is_working(self) -> Bool {
  claim @has_open_job() or result == (@mode is :running)
  claim if @job is some(job) and job.stage is :crossing and job.order.max_wind_kmh is some(limit) {
    @wind.kmh <= limit or not result
  }

  @mode is :running and @wait() is none
}

// This takes the machine's parts, since at a fault the whole breaks its claims until it's at rest.
fn come_to_rest(edit towers: Arm, edit is_valve_on: [Bool; ring_count]) {
  towers.stop_motors()
  is_valve_on = every_valve_off
}

// A run or a job that replaces a run carries on from it, and so does a flush that replaces a flush.
fn Machine.switch_to(edit self, mode: Mode) {
  proved require @mode is not :faulted(_)
  proved require mode is not :flushing(_) or not @has_open_job()
  claim @mode == mode

  carries_on = (@mode, mode) is (:running, :running) | (:flushing(_), :flushing(_))
  if not carries_on { come_to_rest(edit @arm, edit @is_valve_on) }
  @mode = mode
}

// A wait can begin with a change in the wind, or with a job's next leg.
fn Machine.rest_if_waiting(edit self) {
  if @wait() is not none { come_to_rest(edit @arm, edit @is_valve_on) }
}

fn Machine.shut_excluded_valves(edit self, map: Prescription) {
  for ring in 0..ring_count {
    if map.wanted(@arm.patch_under(ring)) is :excluded { @is_valve_on[ring] = false }
  }
}
