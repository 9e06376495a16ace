import ./field { Ring, Sector }

fn wanted_at(text: Str, sector: Sector, ring: Ring) -> Wanted {
  map = parse(text.words().list()) else panic("the map is malformed")
  map.wanted(Patch { sector, ring })
}

test "later blocks are painted over earlier ones, and the rest gets no water" {
  text = "0-70/0-27=10 18-20/8-11=x 5/1-4=4,100,x,0"
  expect wanted_at(text, 0, 0) == :depth(10) and wanted_at(text, 70, 27) == :depth(10)
  expect wanted_at(text, 71, 0) == :depth(0)
  expect wanted_at(text, 18, 8) == :excluded and wanted_at(text, 20, 11) == :excluded
  expect wanted_at(text, 17, 8) == :depth(10) and wanted_at(text, 20, 12) == :depth(10)
  expect wanted_at(text, 5, 1) == :depth(4) and wanted_at(text, 5, 2) == :depth(100)
  expect wanted_at(text, 5, 3) == :excluded and wanted_at(text, 5, 4) == :depth(0)
}

test "one malformed block spoils the map" {
  block = each(
    "72/0=1",
    "0/28=1",
    "3-2/0=1",
    "0/0=101",
    "0/0=-1",
    "0/0=1.5",
    "0/0-2=1,2",
    "0/0=1,2",
    "0/0=",
    "0/0",
    "0=1",
    "0-/0=1",
    "0/0=1,",
    "99999999999999999999/0=1",
  )
  expect parse(["0-71/0-27=10", block]) is none
}

test "a block changes its own patch and no other" (patch: Patch, wanted: Wanted, other: Patch) {
  text = "0-71/0-27=7 {patch.sector}/{patch.ring}={format_wanted(wanted)}"
  expect wanted_at(text, patch.sector, patch.ring) == wanted
  if other != patch {
    expect wanted_at(text, other.sector, other.ring) == :depth(7)
  }
}
