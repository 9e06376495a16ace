// What the tests of several files share.

import random
import ./arc { Arc }
import ./field { Direction, Patch, Ring, Sector, patch_count, ring_count, sector_count }
import ./job { Order, PassMm }
import ./ledger { Ledger }
import ./machine { Machine }
import ./map_text
import ./prescription { DepthMm, Prescription }
import ./request { Request }
import ./wind { WindKmh }

pub fn request_from(datagram: Str) -> Request {
  request.read(datagram) else panic("{datagram} isn't a request")
}

pub fn map_from(blocks: Str) -> Prescription {
  map_text.parse(blocks.words().list()) else panic("the map is malformed")
}

// Gives each patch its own depth, and excludes about one in ten.
pub fn patchwork(seed: u64, deepest: DepthMm) -> Prescription {
  var map = Prescription(), rng = random.new(seed)
  for sector in 0..sector_count {
    for ring in 0..ring_count {
      depth = rng.below(deepest + 1)
      map.set(Patch { sector, ring }, if rng.below(10) == 0 { :excluded } else { :depth(depth) })
    }
  }

  map
}

pub fn order_for(
  first: Sector,
  last: Sector,
  pass_mm: PassMm,
  max_wind_kmh: WindKmh? = none,
) -> Order {
  Order { arc: Arc { first, last }, pass_mm, max_wind_kmh }
}

pub fn machine_with(blocks: Str) -> Machine {
  var machine = Machine()
  machine.load_map(map_from(blocks))
  machine
}

// Tower 1 bogs down just short of sector 1, and the end tower goes on into it.
pub fn machine_with_a_trailing_span() -> Machine {
  var machine = machine_with("0/0=5 1/0=10")
  machine.start(:forward, none)
  machine.run_for(680)
  machine.set_mud_hole(1, 0, 0)
  machine.run_for(60)
  machine
}

// A few seconds.
pub type Brief = Int where 0 <= it <= 40

// Short moves leave the arm near a sector's edge, bent either way and partway through a stride.
pub type Moves = List<(Direction, Brief)> where it.size <= 4

pub fn dry_machine_after(moves: Moves) -> Machine {
  var machine = Machine()
  for (way, seconds) in moves {
    machine.start(way, none)
    machine.run_for(seconds)
  }

  machine
}

// A depth in millimeters that doesn't take long to give.
pub type Shallow = Int where 1 <= it <= 8

// The arm stays close to north in generated runs, so their jobs, maps and mud are put there.
pub table NearNorth | sector: Sector {
  well_before       | 70
  just_before       | 71
  just_after        | 0
  well_after        | 1
}

// The sectors from one place to the other, in clockwise order.
pub fn sectors_between(ends: (NearNorth, NearNorth)) -> List<Sector> {
  (one, other) = (Int(ends.0), Int(ends.1))
  NearNorth.all[min(one, other)..max(one, other) + 1].map(near => near.sector)
}

// What a ring's sprinkler gives in a second. It's spelled out so that a slip in the code is caught.
pub fn one_second_ml(ring: Ring) -> Int { 64 * (2 * ring + 1) }

// Follows a machine from outside, and works out what each patch has had from the pipe.
pub data Witness { machine: Machine, piped_ml: List<Int> = List.filled(patch_count, 0) }

// This doesn't follow a flush.
pub fn Witness.run_for(edit self, seconds: Int) {
  for _ in 0..seconds {
    if not @machine.is_working() {
      (arm_then, meter_then) = (@machine.arm, @machine.ledger.meter_ml)
      @machine.run_for(1)
      expect @machine.arm == arm_then and @machine.ledger.meter_ml == meter_then
      continue
    }

    ledger_then = @machine.ledger
    @machine.run_for(1)
    for ring in 0..ring_count {
      patch = @sprinkled_patch(ring, ledger_then) else continue
      @piped_ml[patch.index()] += one_second_ml(ring)
    }
  }
}

// Where a sprinkler's water went in the last second, which on a sector's edge may be either side.
// The wind never takes all of it, so it shows as a credit, unless it ran off a soaked patch.
fn Witness.sprinkled_patch(self, ring: Ring, ledger_then: Ledger) -> Patch? {
  bearing = @machine.arm.sprinkler_bearing(ring)
  in_reach = [
    Patch { sector: field.sector_at(bearing), ring },
    Patch { sector: field.sector_at(bearing - 1), ring },
  ]

  for patch in in_reach {
    if @machine.ledger.applied_ml(patch) > ledger_then.applied_ml(patch) { return patch }
  }

  if not @machine.is_valve_on[ring] { return none }
  in_reach.first_where(patch => @machine.ground.room_ml(patch) == 0)
}
