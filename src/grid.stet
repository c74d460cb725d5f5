// The grid of sheets. Lengths are whole numbers in a unit of the office's choosing, so that whether
// a point is on an edge is never a matter of rounding.
import error
import json { Json }
import ./matching_spec { comes_near, is_beyond, is_neighbor, lies_on, meet, touch }

pub type SheetCount = Int where 1 <= it <= 10_000
pub type SheetSide = Int where 1 <= it <= 1_000_000_000
pub type Tolerance = Int where 0 <= it <= 1_000_000_000

pub data Grid {
  columns: SheetCount,
  rows: SheetCount,
  sheet_width: SheetSide,
  sheet_height: SheetSide,
  tolerance: Tolerance,  // How far apart two lines may end, and still meet.
}

pub Grid is Json

pub type SheetIndex = Int where 0 <= it < 10_000

// It's written as in "3-0", for the fourth sheet from the west in the southernmost row.
pub data SheetId { column: SheetIndex, row: SheetIndex }
pub SheetId is Ordered

pub SheetId is Shown {
  fn text(self) -> Text { "{@column}-{@row}" }
}

// Spells it for a refusal's message, which can't take `text()`. Messages are logged, so they may
// hold numbers and the program's own words, but no Text.
pub fn SheetId.in_words(self) -> error.Sentence { "{@column}-{@row}" }

pub SheetId is FromText {
  misfit = "must be a column and a row, as in 3-0"

  fn read(text: Str) -> SheetId? {
    (before, after) = text.cut('-')
    column = try SheetIndex.of(try before.to_int())
    row = try SheetIndex.of(try (try after).to_int())
    sheet = SheetId { column, row }
    if "{sheet}" == text { sheet } else { none }
  }
}

// A sheet includes its edges, so neighbors share theirs.
pub data Bounds { west: Int, south: Int, east: Int, north: Int }
pub Bounds is Json

pub fn Grid.has_sheet(self, sheet: SheetId) -> Bool {
  sheet.column < @columns and sheet.row < @rows
}

pub fn Grid.bounds(self, sheet: SheetId) -> Bounds {
  (west, south) = (sheet.column * @sheet_width, sheet.row * @sheet_height)
  Bounds { west, south, east: west + @sheet_width, north: south + @sheet_height }
}

pub type Coordinate = Int where 0 <= it <= 10_000_000_000_000

// x runs east and y runs north, from the grid's south-west corner.
pub data Point { x: Coordinate, y: Coordinate }
pub Point is Json

pub fn Grid.covers(self, sheet: SheetId, point: Point) -> Bool {
  claim result == lies_on(self, sheet, point)

  Bounds { west, south, east, north } = @bounds(sheet)
  @has_sheet(sheet) and west <= point.x <= east and south <= point.y <= north
}

pub fn Grid.has_point(self, point: Point) -> Bool {
  point.x <= @columns * @sheet_width and point.y <= @rows * @sheet_height
}

// Returns whether the two put every sheet in the same place.
pub fn Grid.has_same_sheets(self, other: Grid) -> Bool {
  Grid { ..self, tolerance: other.tolerance } == other
}

// Returns the sheets that a line would cross to if it ended at this point of `sheet`. Those are the
// ones around `sheet` that are near it and, if it's on a shared edge, beyond that edge.
pub fn Grid.neighbors_at(self, sheet: SheetId, point: Point) -> List<SheetId> {
  require @covers(sheet, point)
  claim every other: SheetId { result.has(other) == is_neighbor(self, sheet, point, other) }

  // A line may go on in any sheet that it has reached. Unless the tolerance spans a whole sheet, it
  // may also go on across a corner that it's near, whether or not it has reached an edge.
  claim every other: SheetId {
    if other != sheet and lies_on(self, other, point) { result.has(other) }
  }

  claim every other: SheetId {
    is_across_corner =
      touch(sheet, other) and other.column != sheet.column and other.row != sheet.row
    if is_across_corner
        and comes_near(self, other, point)
        and @tolerance < min(@sheet_width, @sheet_height) {
      result.has(other)
    }
  }

  near = @sheets_near(sheet, point)
  beyond = near.filter(other => @is_beyond_edge(sheet, point, other))

  // An edge that has a sheet beyond it is shared with the next one in the same row or column.
  prove every other in beyond {
    in_row = SheetId { column: other.column, row: sheet.row }
    in_column = SheetId { column: sheet.column, row: other.row }
    (in_row != sheet and lies_on(self, in_row, point))
      or (in_column != sheet and lies_on(self, in_column, point))
  }

  // A near sheet is no further than the tolerance in either direction.
  prove every there: Point {
    if meet(self, point, there) {
      (point.x - there.x).abs() <= @tolerance and (point.y - there.y).abs() <= @tolerance
    }
  }

  if beyond.is_empty() { near } else { beyond }
}

// Returns whether the point is on an edge of `sheet` that has the other sheet beyond it.
fn Grid.is_beyond_edge(self, sheet: SheetId, point: Point, other: SheetId) -> Bool {
  claim if touch(sheet, other) { result == is_beyond(self, sheet, point, other) }

  Bounds { west, south, east, north } = @bounds(sheet)
  (point.x == west and other.column < sheet.column)
    or (point.x == east and other.column > sheet.column)
    or (point.y == south and other.row < sheet.row)
    or (point.y == north and other.row > sheet.row)
}

fn Grid.sheets_near(self, sheet: SheetId, point: Point) -> List<SheetId> {
  claim every other: SheetId {
    result.has(other) == (touch(sheet, other) and comes_near(self, other, point))
  }

  @touching_sheets(sheet, nearby => @is_near_sheet(nearby, point))
}

// Returns the wanted sheets that share an edge or a corner with this one, by column and then row.
pub fn Grid.touching_sheets(self, sheet: SheetId, is_wanted: fn(SheetId) -> Bool) -> List<SheetId> {
  claim every other: SheetId {
    result.has(other) == (touch(sheet, other) and @has_sheet(other) and is_wanted(other))
  }

  var found = List<SheetId>()
  for column in max(sheet.column - 1, 0)..min(sheet.column + 2, @columns) {
    for row in max(sheet.row - 1, 0)..min(sheet.row + 2, @rows) {
      invariant every other: SheetId {
        is_done = other.column < column or (other.column == column and other.row < row)
        found.has(other)
          == (touch(sheet, other) and @has_sheet(other) and is_wanted(other) and is_done)
      }

      nearby = SheetId { column, row }
      if nearby != sheet and is_wanted(nearby) { found.push(nearby) }
    }
  }

  found
}

// Returns whether the sheet's nearest point is within the tolerance.
fn Grid.is_near_sheet(self, sheet: SheetId, point: Point) -> Bool {
  require @has_sheet(sheet)
  claim result == comes_near(self, sheet, point)

  Bounds { west, south, east, north } = @bounds(sheet)
  nearest = Point { x: point.x.clamp(west, east), y: point.y.clamp(south, north) }
  prove lies_on(self, sheet, nearest)
  @is_within_tolerance(point, nearest)
}

// Returns whether a point of `sheet` is within the tolerance of one of its sides.
pub fn Grid.is_near_edge(self, sheet: SheetId, point: Point) -> Bool {
  Bounds { west, south, east, north } = @bounds(sheet)
  min(min(point.x - west, east - point.x), min(point.y - south, north - point.y)) <= @tolerance
}

pub type Side = west | east | south | north

// Returns a side of this sheet that has all of the other sheet beyond it.
pub fn SheetId.side_facing(self, other: SheetId) -> Side {
  if other.column < @column { return :west }
  if other.column > @column { return :east }
  if other.row < @row { :south } else { :north }
}

// Returns where a point is along this side, or any that's parallel to it.
pub fn Side.position_of(self, point: Point) -> Coordinate {
  if self is :west | :east { point.y } else { point.x }
}

// Returns how far inside one side of the sheet a point is, which is 0 if it's on that side.
pub fn Grid.inset(self, sheet: SheetId, side: Side, point: Point) -> Int {
  Bounds { west, south, east, north } = @bounds(sheet)
  match side {
    :west => point.x - west
    :east => east - point.x
    :south => point.y - south
    :north => north - point.y
  }
}

pub fn Point.squared_distance(self, other: Point) -> i128 {
  (across, up) = (i128(@x - other.x), i128(@y - other.y))
  across * across + up * up
}

pub fn Grid.is_within_tolerance(self, first: Point, second: Point) -> Bool {
  claim result == meet(self, first, second)

  first.squared_distance(second) <= @tolerance * @tolerance
}
