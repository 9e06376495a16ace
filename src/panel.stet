// The control panel: what each poll shows, and what each change does to the machine.

import ./field { Patch, Ring, Sector, TowerNumber, millidegrees_per_turn, ring_count, tower_count }
import ./ground { full_grip }
import ./job { Job }
import ./machine { Machine, Mode, Refusal, stride_seconds }
import ./map_text
import ./request { Change, Poll }

type Tenths = Decimal(1)
type Thousandths = Decimal(3)

fn degrees(millidegrees: Int) -> Thousandths {
  Thousandths.units(millidegrees.floor_mod(millidegrees_per_turn))
}

// Liters are shown to the milliliter, so that the figures in a reply add up exactly.
fn liters(ml: Int) -> Thousandths { Thousandths.units(ml) }

fn nearest_tenth(numerator: Int, denominator: Int) -> Tenths {
  Tenths.units((numerator * 10 + denominator / 2) / denominator)
}

fn depth_mm(ml: Int, ring: Ring) -> Tenths { nearest_tenth(ml, field.ml_per_mm(ring)) }

// A machine that's stopped, waiting or flushing has no cycle under way.
fn percent_of_cycle(machine: Machine, seconds: Int) -> Tenths {
  if machine.is_working() { nearest_tenth(100 * seconds, machine.cycle_seconds()) } else { 0 }
}

fn share_percent(machine: Machine, ring: Ring) -> Tenths {
  if machine.flush_runs_sprinkler(ring) {
    100
  } else {
    percent_of_cycle(machine, machine.pulse_seconds(ring))
  }
}

fn on_or_off(is_on: Bool) -> Str {
  if is_on { "on" } else { "off" }
}

fn describe(mode: Mode) -> Text {
  match mode {
    :stopped => "stopped"
    :running => "running"
    :flushing(_) => "flushing"
    :faulted(:out_of_line(number)) => "faulted out_of_line {number}"
    :faulted(:end_tower_stuck) => "faulted stuck {tower_count}"
  }
}

fn slipping_towers(machine: Machine) -> Text {
  var numbers = List<Text>()
  for number in 1..=tower_count {
    if machine.arm.grip(number, machine.ground) < full_grip { numbers.push("{number}") }
  }

  if numbers.is_empty() { "none" } else { numbers.join(" ") }
}

fn status_lines(machine: Machine) -> List<Text> {
  [
    "time {machine.seconds}",
    "mode {describe(machine.mode)}",
    "direction {machine.direction.name}",
    "bearing {degrees(machine.arm.tower_bearing(tower_count))}",
    "speed_percent {percent_of_cycle(machine, stride_seconds)}",
    "mud {slipping_towers(machine)}",
    "wind_kmh {machine.wind.kmh}",
    "meter_l {liters(machine.ledger.meter_ml)}",
    "map_l {liters(machine.ledger.map_ml())}",
    "wind_l {liters(machine.ledger.wind_ml)}",
    "runoff_l {liters(machine.ledger.runoff_ml)}",
  ]
}

fn tower_line(machine: Machine, number: TowerNumber) -> Text {
  bearing = degrees(machine.arm.tower_bearing(number))
  motor = on_or_off(machine.arm.tower(number).is_driving)
  offset_mm = machine.arm.offset_mm(number)
  grip = machine.arm.grip(number, machine.ground)
  "tower {number} bearing {bearing} offset_mm {offset_mm} motor {motor} grip {grip}"
}

// A line with a value for each ring, outward from the pivot.
fn ring_line(name: Str, value: fn(Ring) -> Text) -> Text {
  var line: Text = name
  for ring in 0..ring_count { line.add(" {value(ring)}") }
  line
}

fn sprinkler_lines(machine: Machine) -> List<Text> {
  [
    ring_line("sector", ring => "{machine.arm.patch_under(ring).sector}"),
    ring_line("share_percent", ring => "{share_percent(machine, ring)}"),
    ring_line("valve", ring => on_or_off(machine.is_valve_on[ring])),
  ]
}

fn sector_lines(machine: Machine, sector: Sector) -> List<Text> {
  patches = List.filled_by(ring_count, ring => Patch { sector, ring })
  applied_ml = patches.map(patch => machine.ledger.applied_ml(patch))
  [
    "time {machine.seconds}",
    ring_line("wanted_mm", ring => map_text.format_wanted(machine.map.wanted(patches[ring]))),
    ring_line("applied_mm", ring => "{depth_mm(applied_ml[ring], ring)}"),
    ring_line("applied_l", ring => "{liters(applied_ml[ring])}"),
    ring_line("soil_mm", ring => "{depth_mm(machine.ground.held_ml(patches[ring]), ring)}"),
  ]
}

fn job_state(machine: Machine, job: Job) -> Str {
  match job.stage {
    :done(_) => "done"
    :cancelled(_) => "cancelled"
    :positioning | :crossing if machine.mode is not :running => "paused"
    :positioning => "positioning"
    :crossing => match machine.wait() {
      some(:wind) => "waiting_wind"
      some(:ground) => "waiting_ground"
      none => "watering"
    }
  }
}

fn progress_lines(machine: Machine) -> List<Text> {
  job = machine.job else return ["state none"]
  latest = job.ended() else machine.reading()
  [
    "state {job_state(machine, job)}",
    "pass {job.pass} of {job.passes}",
    "began {job.began.seconds}",
    if job.is_open() { "ended none" } else { "ended {latest.seconds}" },
    "planned_l {liters(job.planned_ml)}",
    "meter_l {liters(latest.meter_ml - job.began.meter_ml)}",
    "map_l {liters(latest.map_ml - job.began.map_ml)}",
    "wind_l {liters(latest.wind_ml - job.began.wind_ml)}",
  ]
}

pub fn show(machine: Machine, poll: Poll) -> List<Text> {
  match poll {
    :status => status_lines(machine)
    :towers => List.filled_by(tower_count, index => tower_line(machine, index + 1))
    :sprinklers => sprinkler_lines(machine)
    :sector(sector) => sector_lines(machine, sector)
    :progress => progress_lines(machine)
  }
}

pub fn apply(edit machine: Machine, change: Change) fails Refusal {
  match change {
    :map(map) => machine.load_map(map)
    :start(direction, travel) => machine.start(direction, travel)
    :stop => machine.stop()
    :repair => machine.repair()
    :wind(kmh) => machine.set_wind(kmh)
    :mud(tower, sector, grip) => machine.set_mud_hole(tower, sector, grip)
    :skip(seconds) => machine.run_for(seconds)
    :job(order) => machine.begin_job(order)
    :resume => machine.resume_job()
    :cancel => machine.cancel_job()
    :flush(seconds) => machine.begin_flush(seconds)
  }
}
