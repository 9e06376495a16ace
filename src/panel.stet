// The control panel: what each poll shows, and what each change does to the machine.

import ./field { Patch, Ring, Sector, TowerNumber, millidegrees_per_turn, ring_count, tower_count }
import ./machine { Machine }
import ./map_text
import ./request { Change, Poll }

type Thousandths = Decimal(3)

fn degrees(millidegrees: Int) -> Thousandths {
  Thousandths.units(millidegrees.floor_mod(millidegrees_per_turn))
}

fn on_or_off(is_on: Bool) -> Str {
  if is_on { "on" } else { "off" }
}

fn status_lines(machine: Machine) -> List<Text> {
  [
    "time {machine.seconds}",
    "mode {machine.mode.name}",
    "direction {machine.direction.name}",
    "bearing {degrees(machine.arm.tower_bearing(tower_count))}",
  ]
}

fn tower_line(machine: Machine, number: TowerNumber) -> Text {
  bearing = degrees(machine.arm.tower_bearing(number))
  motor = on_or_off(machine.arm.tower(number).is_driving)
  "tower {number} bearing {bearing} offset_mm {machine.arm.offset_mm(number)} motor {motor}"
}

// A line with a value for each ring, outward from the pivot.
fn ring_line(name: Str, value: fn(Ring) -> Text) -> Text {
  var line: Text = name
  for ring in 0..ring_count { line.add(" {value(ring)}") }
  line
}

fn sector_lines(machine: Machine, sector: Sector) -> List<Text> {
  [
    ring_line("wanted_mm", ring => map_text.format_wanted(machine.map.wanted(Patch {
      sector,
      ring,
    }))),
  ]
}

pub fn show(machine: Machine, poll: Poll) -> List<Text> {
  match poll {
    :status => status_lines(machine)
    :towers => List.filled_by(tower_count, index => tower_line(machine, index + 1))
    :sector(sector) => sector_lines(machine, sector)
  }
}

pub fn apply(edit machine: Machine, change: Change) {
  match change {
    :map(map) => machine.load_map(map)
    :start(direction, travel) => machine.start(direction, travel)
    :stop => machine.stop()
    :skip(seconds) => machine.run_for(seconds)
  }
}
