// The layout of the field and of the arm above it.
//
// Each span is 57.3 m long, so one degree is n meters of tower n's track. That keeps the geometry
// in whole numbers: a distance along track n in millimeters, divided by n, is a bearing in
// thousandths of a degree.

pub const tower_count = 7
pub const millidegrees_per_turn = 360_000

// Towers are numbered outward from the pivot, and the last is the end tower.
pub type TowerNumber = Int where 1 <= it <= tower_count
pub type InnerTowerNumber = Int where 1 <= it < tower_count

// Forward is clockwise from north, in which bearings grow.
pub table Direction | sign: Int {
  forward           | 1
  backward          | -1
}
