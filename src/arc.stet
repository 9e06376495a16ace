// A run of neighboring sectors, and the arm's way to it.

import ./field { Direction, Sector, sector_count, sector_mm }

const turn_mm = sector_count * sector_mm

// From `first` clockwise to `last`. It may cross north, or be the whole circle.
pub data Arc { first: Sector, last: Sector }

pub fn Arc.size(self) -> Int { (@last - @first).floor_mod(sector_count) + 1 }

pub fn Arc.has(self, sector: Sector) -> Bool { (sector - @first).floor_mod(sector_count) < @size() }

// The sector that a pass is in, once it has crossed some.
pub fn Arc.sector_after(self, crossed: Int, direction: Direction) -> Sector {
  match direction {
    :forward => (@first + crossed).floor_mod(sector_count)
    :backward => (@last - crossed).floor_mod(sector_count)
  }
}

// A move of the end tower along its track.
pub data Walk { direction: Direction, distance_mm: Int }

// The walk to an end of an arc, and the way that a pass goes from that end.
pub data Approach { walk: Walk, first_pass: Direction }

// Half a turn is walked forward.
fn shorter_walk(from_mm: Int, to_mm: Int) -> Walk {
  forward_mm = (to_mm - from_mm).floor_mod(turn_mm)
  if 2 * forward_mm <= turn_mm {
    Walk { direction: :forward, distance_mm: forward_mm }
  } else {
    Walk { direction: :backward, distance_mm: turn_mm - forward_mm }
  }
}

// Goes to the nearer end. A tie goes to the first sector's, so a whole circle is begun forward.
pub fn Arc.approach(self, from_mm: Int) -> Approach {
  to_first = shorter_walk(from_mm, @first * sector_mm)
  to_last = shorter_walk(from_mm, (@last + 1) * sector_mm)
  if to_first.distance_mm <= to_last.distance_mm {
    Approach { walk: to_first, first_pass: :forward }
  } else {
    Approach { walk: to_last, first_pass: :backward }
  }
}
