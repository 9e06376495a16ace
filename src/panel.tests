import ./field { Direction }
import ./ground { Grip }
import ./helpers { NearNorth, request_from }
import ./machine { Degrees, FlushSeconds }
import ./prescription { Prescription, Wanted }
import ./wind { WindKmh }

fn change_from(text: Str) -> Change {
  received = request_from("1 {text}")
  :change(change) = (received.command() catch _ { panic("{text} is malformed") })
    else panic("{text} isn't a change")
  change
}

fn machine_after(commands: [Str]) -> Machine {
  var machine = Machine()
  for text in commands {
    apply(edit machine, change_from(text)) catch _ { panic("{text} was refused") }
  }

  machine
}

test "a sector tells apart what's wanted, what was applied and what the soil still holds" {
  // Two degrees are two fifths of the sector, the wind takes an eighth, and four hours dry 2 mm.
  machine = machine_after(["map 0/0-2=20,x,5", "wind 25", "start forward 2", "skip 14400"])
  expect show(machine, :sector(0)) == [
    "time 14400",
    "wanted_mm 20 x 5{" 0".repeat(25)}",
    "applied_mm 7.0 0.0 1.8{" 0.0".repeat(25)}",
    "applied_l 62.720 0.000 78.400{" 0.000".repeat(25)}",
    "soil_mm 5.0 0.0 0.0{" 0.0".repeat(25)}",
  ]
}

test "the towers of a bent arm each show their own bearing, offset, motor and grip" {
  // Tower 7 goes 560 mm. Tower 5 starts after 2 s, and makes 180 of the 400 mm to its line.
  machine = machine_after(["mud 1 0 80", "mud 5 0 20", "mud 7 0 60", "start forward", "skip 20"])
  expect show(machine, :towers) == [
    "tower 1 bearing 0.000 offset_mm -36 motor off grip 80",
    "tower 2 bearing 0.036 offset_mm 0 motor on grip 100",
    "tower 3 bearing 0.036 offset_mm 0 motor on grip 100",
    "tower 4 bearing 0.036 offset_mm 0 motor on grip 100",
    "tower 5 bearing 0.036 offset_mm -220 motor on grip 20",
    "tower 6 bearing 0.080 offset_mm 0 motor on grip 100",
    "tower 7 bearing 0.080 offset_mm 0 motor on grip 60",
  ]
}

test "any tower that has lost grip is listed as in mud" {
  tower = each(1..tower_count + 1)
  expect show(machine_after(["mud {tower} 0 99"]), :status).has("mud {tower}")
}

test "a job that's waiting shows no speed and no shares" {
  machine = machine_after(["map 0/0-27=10", "job 0 0 5 0", "skip 3", "wind 1"])
  expect show(machine, :status).has("mode running")
  expect show(machine, :status).has("speed_percent 0.0")
  expect show(machine, :sprinklers)[1..]
    == ["share_percent{" 0.0".repeat(28)}", "valve{" off".repeat(28)}"]
}

test "a job that takes over from a plain run shows the valves that ran in the last second" {
  machine = machine_after(["map 0-71/0-27=5", "start forward", "skip 100", "job 0 0 5"])
  expect show(machine, :sprinklers).has("valve{" on".repeat(28)}")
}

test "a flush shows no speed, and a full share for each sprinkler that isn't excluded" {
  machine = machine_after(["map 0/0-2=20,x,5", "start forward", "flush 10", "skip 1"])
  expect show(machine, :status).has("mode flushing")
  expect show(machine, :status).has("speed_percent 0.0")
  expect show(machine, :sprinklers)[1..]
    == ["share_percent 100.0 0.0{" 100.0".repeat(26)}", "valve on off{" on".repeat(26)}"]
}

test "a stuck end tower shows as a fault of its own" {
  machine = machine_after(["mud 7 0 0", "start forward", "skip 1"])
  expect show(machine, :status).has("mode faulted stuck 7")
}

test "shares and speeds are rounded to the nearest tenth" {
  machine = machine_after(["map 0/0-2=9,6,3", "start forward"])
  expect show(machine, :status).has("speed_percent 55.6")
  expect show(machine, :sprinklers) == [
    "sector{" 0".repeat(28)}",
    "share_percent 100.0 66.7 33.3{" 0.0".repeat(25)}",
    "valve{" off".repeat(28)}",
  ]
}

test "progress has only a job's own liters, and stays as it ended" {
  // A plain run comes first. The job has 700 s to walk, and then two passes of 700 s.
  before = ["map 0-2/0=10", "wind 50", "start forward 5", "skip 2000", "wind 20", "job 2 2 5"]
  after = ["wind 40", "map 0-71/0=3", "start forward", "skip 500"]
  expect show(machine_after(before + ["skip 3000"] + after), :progress) == [
    "state done",
    "pass 2 of 2",
    "began 2000",
    "ended 4100",
    "planned_l 89.600",
    "meter_l 89.600",
    "map_l 80.640",
    "wind_l 8.960",
  ]
}

fn state_after(commands: Str) -> Text {
  machine = machine_after(["map 0/0=60"] + commands.split(',').list())
  show(machine, :progress)[..2].join(", ")
}

test state_after {
  "job 70 0 30 5,wind 6"               => "state positioning, pass 1 of 2"
  "job 70 0 30 5,stop"                 => "state paused, pass 1 of 2"
  "job 70 0 30 5,cancel"               => "state cancelled, pass 1 of 2"
  "job 0 0 30 5"                       => "state watering, pass 1 of 2"
  "job 0 0 30 5,skip 4200"             => "state waiting_ground, pass 2 of 2"
  "job 0 0 30 5,skip 4200,wind 6"      => "state waiting_wind, pass 2 of 2"
  "job 0 0 30 5,skip 4200,wind 6,stop" => "state paused, pass 2 of 2"
  "job 0 0 30 5,skip 4200,cancel"      => "state cancelled, pass 2 of 2"
}

// Returns the answers to `job` on a dry arc, `job` on a wet one, `start`, `map`, `resume`,
// `cancel` and `flush`, each of which is tried after the same commands.
fn answers_after(commands: Str) -> Text {
  before = machine_after(["map 0/0=5"] + commands.split(',').list())
  tried = ["job 5 5 5", "job 0 0 5", "start forward", "map 1/0=1", "resume", "cancel", "flush 5"]
  var answers = List<Text>()
  for text in tried {
    var machine = copy before
    answer: Text = {
      apply(edit machine, change_from(text))
      "ok"
    } catch reason {
      expect machine.map == before.map
      for poll in [Poll.status, :towers, :sprinklers, :progress] {
        expect show(machine, poll) == show(before, poll)
      }

      reason.name
    }

    answers.push(answer)
  }

  answers.join(" ")
}

test "a change gets the first refusal that applies, which changes nothing" {
  fault = "mud 7 0 0,skip 1"
  for commands in [
    "stop", "start forward", "flush 9,skip 1", "job 0 0 5,skip 700", "job 0 0 5,cancel",
  ] {
    expect answers_after(commands) == "nothing_to_water ok ok ok no_job no_job ok"
  }

  for commands in ["job 0 0 5", "job 0 0 5,stop", "job 0 0 5,{fault},repair"] {
    expect answers_after(commands) == "job_open job_open job_open job_open ok ok job_open"
  }

  expect answers_after("job 0 0 5,{fault}")
    == "needs_repair needs_repair needs_repair job_open needs_repair ok needs_repair"
  for commands in ["start forward,{fault}", "job 0 0 5,{fault},cancel"] {
    expect answers_after(commands)
      == "needs_repair needs_repair needs_repair ok needs_repair no_job needs_repair"
  }
}

type Step =
  | load(everywhere: Wanted, NearNorth, there: Wanted)
  | start(Direction, Degrees?)
  | stop
  | repair
  | wind(WindKmh)
  | mud(TowerNumber, NearNorth, Grip)
  | flush(FlushSeconds)
  | skip(seconds: u8)

fn map_of(everywhere: Wanted, place: NearNorth, there: Wanted) -> Prescription {
  var map = Prescription()
  for near in NearNorth.all {
    for ring in 0..ring_count {
      map.set(Patch { sector: near.sector, ring }, if near == place { there } else { everywhere })
    }
  }

  map
}

fn Step.change(self) -> Change {
  match self {
    :load(everywhere, place, there) => :map(map_of(everywhere, place, there))
    :start(direction, travel) => :start(direction, travel)
    :stop => :stop
    :repair => :repair
    :wind(kmh) => :wind(kmh)
    :mud(tower, place, grip) => :mud(tower, place.sector, grip)
    :flush(seconds) => :flush(seconds)
    :skip(seconds) => :skip(Int(seconds) * 2)
  }
}

test "after any changes, every poll is answered and no tower is far past the limit" (
  steps: List<Step>,
) {
  var machine = Machine()
  machine.start(:forward, none)
  for step in steps {
    was_faulted = machine.mode is :faulted(_)
    apply(edit machine, step.change()) catch reason {
      expect reason == if was_faulted { Refusal.needs_repair } else { Refusal.no_fault }
    }

    for poll in [Poll.status, :towers, :sprinklers, :sector(0), :sector(71)] {
      expect not show(machine, poll).is_empty()
    }

    for number in 1..=tower_count { expect machine.arm.offset_mm(number).abs() <= 550 }
  }
}
