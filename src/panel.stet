// The control panel: what each poll shows, and what each change does to the machine.

import ./field { TowerNumber, millidegrees_per_turn, tower_count }
import ./machine { Machine }
import ./request { Change, Poll }

type Thousandths = Decimal(3)

fn degrees(millidegrees: Int) -> Thousandths {
  Thousandths.units(millidegrees.floor_mod(millidegrees_per_turn))
}

fn on_or_off(is_on: Bool) -> Str {
  if is_on { "on" } else { "off" }
}

fn status_lines(machine: Machine) -> List<Text> {
  [
    "time {machine.seconds}",
    "mode {machine.mode.name}",
    "direction {machine.direction.name}",
    "bearing {degrees(machine.arm.tower_bearing(tower_count))}",
  ]
}

fn tower_line(machine: Machine, number: TowerNumber) -> Text {
  bearing = degrees(machine.arm.tower_bearing(number))
  motor = on_or_off(machine.arm.tower(number).is_driving)
  "tower {number} bearing {bearing} offset_mm {machine.arm.offset_mm(number)} motor {motor}"
}

pub fn show(machine: Machine, poll: Poll) -> List<Text> {
  match poll {
    :status => status_lines(machine)
    :towers => List.filled_by(tower_count, index => tower_line(machine, index + 1))
  }
}

pub fn apply(edit machine: Machine, change: Change) {
  match change {
    :start(direction, travel) => machine.start(direction, travel)
    :stop => machine.stop()
    :skip(seconds) => machine.run_for(seconds)
  }
}
