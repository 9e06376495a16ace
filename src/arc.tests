test "an arc has the sectors from its first clockwise to its last, and no others" {
  for first in 0..sector_count {
    var sectors = List<Sector>()
    for step in 0..sector_count {
      last = (first + step) % sector_count
      sectors.push(last)
      arc = Arc { first, last }
      expect arc.size() == sectors.size
      for sector in 0..sector_count { expect arc.has(sector) == sectors.has(sector) }
      for crossed, sector in sectors {
        expect arc.sector_after(crossed, :forward) == sector
        expect arc.sector_after(step - crossed, :backward) == sector
      }
    }
  }
}

// A degree is 7,000 mm of the end tower's track.
fn way_to(first: Sector, last: Sector, from_mm: Int) -> (Direction, Int, Direction) {
  approach = Arc { first, last }.approach(from_mm)
  (approach.walk.direction, approach.walk.distance_mm, approach.first_pass)
}

test way_to {
  // The nearer end, the shorter way, from any number of turns.
  2, 3, 0           => (:forward, 70_000, :forward)
  70, 0, 70_000     => (:backward, 35_000, :backward)
  60, 69, 7_560_001 => (:backward, 70_001, :backward)
  1, 5, -2_527_000  => (:forward, 42_000, :forward)

  // From inside the arc, where its middle is a tie.
  2, 3, 105_000     => (:backward, 35_000, :forward)
  2, 3, 105_001     => (:forward, 34_999, :backward)

  // From opposite its middle.
  35, 36, 0         => (:forward, 1_225_000, :forward)
  35, 36, -1        => (:backward, 1_224_999, :backward)

  // The ends of a whole circle are the same.
  36, 35, 0         => (:forward, 1_260_000, :forward)
  36, 35, -1        => (:backward, 1_259_999, :forward)
  70, 69, -70_000   => (:forward, 0, :forward)
}
