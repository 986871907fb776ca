// The measurements of the pillow, in the units of its drawing.
import ./point { Point }

pub const width = 780.0
pub const height = 800.0

// Every thread starts at the top, and is tied off at the hem.
pub const top = 58.0
pub const hem: F64 = top + 12.0 * spacing

// A bobbin may rest anywhere along the hem, so buttons and hints begin this far down.
pub const below_bobbins: F64 = hem + 68.0

pub const spacing = 54.0
pub const pin_radius = 9.0

// A point of the grid that patterns are pricked on. Columns run from -6 to 6, and rows from 0
// to 12.
pub fn spot(column: F64, row: F64) -> Point {
  Point(width / 2.0 + column * spacing, top + row * spacing)
}
