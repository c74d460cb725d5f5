// The grid of sheets. Lengths are whole numbers in a unit of the office's choosing, so that whether
// a point is on an edge is never a matter of rounding.
import json { Json }

pub type SheetCount = Int where 1 <= it <= 10_000
pub type SheetSide = Int where 1 <= it <= 1_000_000_000
pub type Tolerance = Int where 0 <= it <= 1_000_000_000

pub data Grid {
  columns: SheetCount,
  rows: SheetCount,
  sheet_width: SheetSide,
  sheet_height: SheetSide,
  tolerance: Tolerance,  // How far apart two lines may end, and still meet.
}

pub Grid is Json
