// Reads an uploaded map. It's a list of blocks, each of which is painted over the ones before it.
//
//     0-71/0-27=10    ten millimeters everywhere
//     18-20/8-11=x    an excluded area
//     5/0-3=4,6,x,0   a value for each ring

import ./field { Patch, ring_count, sector_count }
import ./prescription { DepthMm, Prescription, Wanted }

const excluded_mark = "x"

// Returns none if any block is malformed.
pub fn parse(blocks: [Str]) -> Prescription? {
  var map = Prescription()
  for block in blocks {
    (area, values_text) = block.cut('=')
    (sectors_text, rings_text) = area.cut('/')
    (first_sector, last_sector) = try parse_range(sectors_text, sector_count)
    (first_ring, last_ring) = try parse_range(try rings_text, ring_count)
    values = try parse_values(try values_text, last_ring - first_ring + 1)
    for sector in first_sector..=last_sector {
      for at, wanted in values { map.set(Patch { sector, ring: first_ring + at }, wanted) }
    }
  }

  map
}

// Reads "3" or "3-7", whose ends have to be in order and below `count`.
fn parse_range(text: Str, count: Int) -> (Int, Int)? {
  (first_text, last_text) = text.cut('-')
  first = try first_text.parse_digits(10)
  last = try (last_text else first_text).parse_digits(10)
  if first <= last < count { (first, last) } else { none }
}

// Returns a value for each of `count` rings. One value stands for all of them.
fn parse_values(text: Str, count: Size) -> List<Wanted>? {
  var values = List<Wanted>()
  for value in text.split(',') { values.push(try parse_wanted(value)) }
  if values.size == 1 { return List.filled(count, values[0]) }
  if values.size == count { values } else { none }
}

fn parse_wanted(text: Str) -> Wanted? {
  if text == excluded_mark { return :excluded }
  :depth(try DepthMm.of(try text.parse_digits(10)))
}

pub fn format_wanted(wanted: Wanted) -> Text {
  match wanted {
    :depth(mm) => "{mm}"
    :excluded => excluded_mark
  }
}
