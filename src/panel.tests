import ./field { Direction }
import ./ground { Grip }
import ./machine { Degrees, WindKmh }
import ./prescription { Prescription, Wanted }

// The arm stays close to north in these runs, so the maps and the mud are put there.
table NearNorth | sector: Sector {
  just_before   | 71
  just_after    | 0
  further_on    | 1
}

type Step =
  | load(everywhere: Wanted, NearNorth, there: Wanted)
  | start(Direction, Degrees?)
  | stop
  | repair
  | wind(WindKmh)
  | mud(TowerNumber, NearNorth, Grip)
  | wait(seconds: u8)

fn map_of(everywhere: Wanted, place: NearNorth, there: Wanted) -> Prescription {
  var map = Prescription()
  for near in NearNorth.all {
    for ring in 0..ring_count {
      map.set(Patch { sector: near.sector, ring }, if near == place { there } else { everywhere })
    }
  }

  map
}

fn Step.change(self) -> Change {
  match self {
    :load(everywhere, place, there) => :map(map_of(everywhere, place, there))
    :start(direction, travel) => :start(direction, travel)
    :stop => :stop
    :repair => :repair
    :wind(kmh) => :wind(kmh)
    :mud(tower, place, grip) => :mud(tower, place.sector, grip)
    :wait(seconds) => :skip(Int(seconds) * 2)
  }
}

test "after any changes, every poll is answered and no tower is far past the limit" (
  steps: List<Step>,
) {
  var machine = Machine()
  machine.start(:forward, none)
  for step in steps {
    was_faulted = machine.mode is :faulted(_)
    apply(edit machine, step.change()) catch reason {
      expect reason == if was_faulted { Refusal.needs_repair } else { Refusal.no_fault }
    }

    for poll in [Poll.status, :towers, :sprinklers, :sector(0), :sector(71)] {
      expect not show(machine, poll).is_empty()
    }

    for number in 1..=tower_count { expect machine.arm.offset_mm(number).abs() <= 550 }
  }
}
