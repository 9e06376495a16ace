// What the tests of several files share.

import random
import ./arc { Arc }
import ./field { Direction, Patch, Sector, ring_count, sector_count }
import ./job { Order, PassMm }
import ./machine { Machine }
import ./map_text
import ./prescription { DepthMm, Prescription }
import ./request { Request }
import ./wind { WindKmh }

pub fn request_from(datagram: Str) -> Request {
  request.read(datagram) else panic("{datagram} isn't a request")
}

pub fn map_from(blocks: Str) -> Prescription {
  map_text.parse(blocks.words().list()) else panic("the map is malformed")
}

// Gives each patch its own depth, and excludes about one in ten.
pub fn patchwork(seed: u64, deepest: DepthMm) -> Prescription {
  var map = Prescription(), rng = random.new(seed)
  for sector in 0..sector_count {
    for ring in 0..ring_count {
      depth = rng.below(deepest + 1)
      map.set(Patch { sector, ring }, if rng.below(10) == 0 { :excluded } else { :depth(depth) })
    }
  }

  map
}

pub fn order_for(
  first: Sector,
  last: Sector,
  pass_mm: PassMm,
  max_wind_kmh: WindKmh? = none,
) -> Order {
  Order { arc: Arc { first, last }, pass_mm, max_wind_kmh }
}

pub fn machine_with(blocks: Str) -> Machine {
  var machine = Machine()
  machine.load_map(map_from(blocks))
  machine
}

// Tower 1 bogs down just short of sector 1, and the end tower goes on into it.
pub fn machine_with_a_trailing_span() -> Machine {
  var machine = machine_with("0/0=5 1/0=10")
  machine.start(:forward, none)
  machine.run_for(680)
  machine.set_mud_hole(1, 0, 0)
  machine.run_for(60)
  machine
}

// A few seconds.
pub type Brief = Int where 0 <= it <= 40

// Short moves leave the arm near a sector's edge, bent either way and partway through a stride.
pub type Moves = List<(Direction, Brief)> where it.size <= 4

pub fn dry_machine_after(moves: Moves) -> Machine {
  var machine = Machine()
  for (way, seconds) in moves {
    machine.start(way, none)
    machine.run_for(seconds)
  }

  machine
}

// A depth in millimeters that doesn't take long to give.
pub type Shallow = Int where 1 <= it <= 8
