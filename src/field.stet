// The layout of the field and of the arm above it.
//
// Each span is 57.3 m long, so one degree is n meters of tower n's track. That keeps the geometry
// in whole numbers: a distance along track n in millimeters, divided by n, is a bearing in
// thousandths of a degree.

pub const tower_count = 7
pub const millidegrees_per_turn = 360_000

// Towers are numbered outward from the pivot, and the last is the end tower.
pub type TowerNumber = Int where 1 <= it <= tower_count
pub type InnerTowerNumber = Int where 1 <= it < tower_count

// Forward is clockwise from north, in which bearings grow.
pub table Direction | sign: Int {
  forward           | 1
  backward          | -1
}

pub fn Direction.reversed(self) -> Direction {
  if self == :forward { :backward } else { :forward }
}

// The field is cut into sectors clockwise from north, and into rings outward from the pivot.
pub const sector_count = 72
pub const millidegrees_per_sector = millidegrees_per_turn / sector_count
pub const rings_per_span = 4
pub const ring_count = tower_count * rings_per_span
pub const patch_count = sector_count * ring_count

// How far the end tower goes to cross a sector.
pub const sector_mm = millidegrees_per_sector * tower_count

pub type Sector = Int where 0 <= it < sector_count
pub type Ring = Int where 0 <= it < ring_count
pub data Patch { sector: Sector, ring: Ring }

// Where a patch is in a list that has an item for each.
pub fn Patch.index(self) -> Int { @sector * ring_count + @ring }

// A bearing can be any number of turns from north, either way.
pub fn sector_at(bearing: Int) -> Sector {
  claim result == bearing.floor_mod(360_000) / 5000

  bearing.floor_div(millidegrees_per_sector).floor_mod(sector_count)
}

// How much water covers one patch of a ring to a millimeter. The innermost are 8.96 square meters.
pub fn ml_per_mm(ring: Ring) -> Int { 8960 * (2 * ring + 1) }
