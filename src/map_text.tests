import ./field { Ring, Sector }
import ./helpers { map_from }

fn wanted_at(text: Str, sector: Sector, ring: Ring) -> Wanted {
  map_from(text).wanted(Patch { sector, ring })
}

test "later blocks are painted over earlier ones, and the rest gets no water" {
  text = "0-70/0-27=10 18-20/8-11=x 5/1-4=4,100,x,0"
  expect wanted_at(text, 0, 0) == :depth(10) and wanted_at(text, 70, 27) == :depth(10)
  expect wanted_at(text, 71, 0) == :depth(0)
  expect wanted_at(text, 18, 8) == :excluded and wanted_at(text, 20, 11) == :excluded
  expect wanted_at(text, 17, 8) == :depth(10) and wanted_at(text, 20, 12) == :depth(10)
  expect wanted_at(text, 5, 1) == :depth(4) and wanted_at(text, 5, 2) == :depth(100)
  expect wanted_at(text, 5, 3) == :excluded and wanted_at(text, 5, 4) == :depth(0)
}

test "one malformed block spoils the map" {
  block = each(
    "72/0=1",
    "0/28=1",
    "3-2/0=1",
    "0/0=101",
    "0/0=-1",
    "0/0=1.5",
    "0/0-2=1,2",
    "0/0=1,2",
    "0/0=",
    "0/0",
    "0=1",
    "0-/0=1",
    "0/0=1,",
    "99999999999999999999/0=1",
  )
  expect parse(["0-71/0-27=10", block]) is none
}

test "a block changes its own patch and no other" (patch: Patch, wanted: Wanted, other: Patch) {
  text = "0-71/0-27=7 {patch.sector}/{patch.ring}={format_wanted(wanted)}"
  expect wanted_at(text, patch.sector, patch.ring) == wanted
  if other != patch {
    expect wanted_at(text, other.sector, other.ring) == :depth(7)
  }
}

// A rectangle between two corners, with one value or a value for each ring.
data Block { corner: Patch, opposite: Patch, even_rings: Wanted, odd_rings: Wanted }

fn Block.sectors(self) -> (Int, Int) {
  (min(@corner.sector, @opposite.sector), max(@corner.sector, @opposite.sector))
}

fn Block.rings(self) -> (Int, Int) {
  (min(@corner.ring, @opposite.ring), max(@corner.ring, @opposite.ring))
}

fn Block.wanted(self, ring: Int) -> Wanted {
  if ring % 2 == 0 { @even_rings } else { @odd_rings }
}

fn Block.written(self) -> Text {
  ((first_sector, last_sector), (first_ring, last_ring)) = (@sectors(), @rings())
  count = if @even_rings == @odd_rings { 1 } else { last_ring - first_ring + 1 }
  values = List.filled_by(count, at => format_wanted(@wanted(first_ring + at)))
  "{first_sector}-{last_sector}/{first_ring}-{last_ring}={values.join(",")}"
}

fn Block.covers(self, sector: Int, ring: Int) -> Bool {
  @sectors().0 <= sector <= @sectors().1 and @rings().0 <= ring <= @rings().1
}

test "every patch gets what the last block that covers it says" (blocks: List<Block>) {
  text = blocks.map(block => block.written()).join(" ")
  map = map_from(text)
  for sector in 0..72 {
    for ring in 0..28 {
      last = blocks.last_where(block => block.covers(sector, ring))
      expect map.wanted(Patch { sector, ring }) == (last?.wanted(ring) else :depth(0))
    }
  }
}
