// A run of neighboring sectors, and the arm's way to it.

import ./field { Direction, Sector, sector_count, sector_mm }
import ./stated

const turn_mm = sector_count * sector_mm

// From `first` clockwise to `last`. It may cross north, or be the whole circle.
pub data Arc { first: Sector, last: Sector }

pub fn Arc.size(self) -> Int { (@last - @first).floor_mod(sector_count) + 1 }

pub fn Arc.has(self, sector: Sector) -> Bool {
  claim result
    == if @first <= @last { @first <= sector <= @last } else { not (@last < sector < @first) }

  (sector - @first).floor_mod(sector_count) < @size()
}

// The sector that a pass is in, once it has crossed some.
pub fn Arc.sector_after(self, crossed: Int, direction: Direction) -> Sector {
  match direction {
    :forward => (@first + crossed).floor_mod(sector_count)
    :backward => (@last - crossed).floor_mod(sector_count)
  }
}

// The edge at which the end tower enters a sector.
pub spec fn entry_mm(sector: Sector, direction: Direction) -> Int {
  stated.sector_mm * if direction == :forward { sector } else { sector + 1 }
}

// Two positions on the end tower's track that are a whole number of turns apart.
pub spec fn is_same_place(one_mm: Int, other_mm: Int) -> Bool {
  (one_mm - other_mm).floor_mod(stated.turn_mm) == 0
}

// A move of the end tower along its track.
pub data Walk { direction: Direction, distance_mm: Int }

// The walk to an end of an arc, and the way that a pass goes from that end.
pub data Approach { walk: Walk, first_pass: Direction }

// Half a turn is walked forward.
fn shorter_walk(from_mm: Int, to_mm: Int) -> Walk {
  forward_mm = (to_mm - from_mm).floor_mod(turn_mm)
  if 2 * forward_mm <= turn_mm {
    Walk { direction: :forward, distance_mm: forward_mm }
  } else {
    Walk { direction: :backward, distance_mm: turn_mm - forward_mm }
  }
}

// Goes to the nearer end. A tie goes to the first sector's, so a whole circle is begun forward.
pub fn Arc.approach(self, from_mm: Int) -> Approach {
  // The walk ends where the first pass begins.
  claim result.walk.distance_mm >= 0
    and is_same_place(
      from_mm + result.walk.distance_mm * result.walk.direction.sign,
      entry_mm(@sector_after(0, result.first_pass), result.first_pass),
    )

  // No shorter walk, either way, reaches either end.
  claim every walk_mm: Int {
    spec to_mm = from_mm + walk_mm
    if is_same_place(to_mm, stated.sector_mm * @first)
        or is_same_place(to_mm, stated.sector_mm * (@last + 1)) {
      max(walk_mm, -walk_mm) >= result.walk.distance_mm
    }
  }

  to_first = shorter_walk(from_mm, @first * sector_mm)
  to_last = shorter_walk(from_mm, (@last + 1) * sector_mm)
  if to_first.distance_mm <= to_last.distance_mm {
    Approach { walk: to_first, first_pass: :forward }
  } else {
    Approach { walk: to_last, first_pass: :backward }
  }
}
