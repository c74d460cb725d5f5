// Cuts a line into pieces that each stay on one sheet. The line is followed in exact fractions, and
// a cut is rounded only as it's written into a piece, so rounding never moves the next one.
import ./drawing { Drawing, End, Line }
import ./grid { Bounds, Coordinate, Grid, Point, SheetCount, SheetId, SheetIndex, SheetSide }

pub data Piece { sheet: SheetId, points: Line }
pub type Refusal = leaves_grid | too_many_pieces

// Returns the line's pieces in order. It gives up as soon as there are too many.
pub fn cut(layout: Grid, line: Line, max_pieces: Size) -> List<Piece> {
  if not line.all(point => layout.has_point(point)) { fail Refusal.leaves_grid }

  var pieces = List<Piece>(), start = Place { index: 0 }
  while start.index < line.size - 1 {
    (sheet, end) = longest_run(layout, line, start)

    // A piece that rounds to a single point isn't a Line. Only a few in a row can do that.
    if Line.of(points_between(line, start, end)) is some(points) {
      if pieces.size == max_pieces { fail Refusal.too_many_pieces }
      pieces.push(Piece { sheet, points })
    }

    start = end
  }

  pieces
}

// Returns the drawing for one of the pieces that `whole` was cut into.
pub fn drawing_of(whole: Drawing, pieces: [Piece], index: Int) -> Drawing {
  is_ring = whole.geometry is :line(line) and line.first() == line.last()
  marks_both = is_ring and (whole.marks(:first) or whole.marks(:last))
  var true_ends = List<End>()
  if index == 0 and (marks_both or whole.marks(:first)) { true_ends.push(:first) }
  if index == pieces.size - 1 and (marks_both or whole.marks(:last)) { true_ends.push(:last) }
  Drawing { kind: whole.kind, name: whole.name, geometry: :line(pieces[index].points), true_ends }
}

// A fraction of the way from one sent point to the next.
data Share { done: Coordinate, whole: Coordinate } where done <= whole and whole > 0

fn Share.is_less(self, other: Share) -> Bool {
  i128(@done) * other.whole < i128(other.done) * @whole
}

// Returns the coordinate that's this far from one to the other, times `whole` to keep it exact.
fn Share.scaled(self, from: Coordinate, to: Coordinate) -> i128 {
  i128(from) * @whole + i128(to - from) * @done
}

// Halves go up.
fn Share.rounded(self, from: Coordinate, to: Coordinate) -> Coordinate {
  Int((2 * @scaled(from, to) + @whole) / (2 * @whole))
}

// A place on a line, which is at the sent point `index` or partway from there to the next.
data Place { index: Size, share: Share = Share { done: 0, whole: 1 } }

fn Place.is_before(self, other: Place) -> Bool {
  @index < other.index or (@index == other.index and @share.is_less(other.share))
}

fn Place.point_on(self, line: Line) -> Point {
  from = line[@index]
  if @share.done == 0 { return from }
  to = line[@index + 1]
  Point { x: @share.rounded(from.x, to.x), y: @share.rounded(from.y, to.y) }
}

fn points_between(line: Line, start: Place, end: Place) -> List<Point> {
  var points: List<Point> = [start.point_on(line)]
  points.extend(line[start.index + 1..end.index + 1])
  if end.share.done > 0 { points.push(end.point_on(line)) }
  points
}

// Returns the sheet that holds the line furthest from `start`, and how far that is.
fn longest_run(layout: Grid, line: Line, start: Place) -> (SheetId, Place) {
  (from, to, share) = (line[start.index], line[start.index + 1], start.share)
  columns = strips_at(share.scaled(from.x, to.x), share.whole, layout.sheet_width, layout.columns)
  rows = strips_at(share.scaled(from.y, to.y), share.whole, layout.sheet_height, layout.rows)
  var best: SheetId? = none, furthest = start
  for column in columns.0..=columns.1 {
    for row in rows.0..=rows.1 {
      sheet = SheetId { column, row }
      end = end_of_run(layout, line, sheet, start)
      if furthest.is_before(end) { (best, furthest) = (sheet, end) }
    }
  }

  (best else panic("a line within the grid runs on over some sheet"), furthest)
}

// Returns the first and last of the columns or rows that have the coordinate `scaled / scale`. They
// differ only on an edge.
fn strips_at(
  scaled: i128,
  scale: Coordinate,
  side: SheetSide,
  count: SheetCount,
) -> (SheetIndex, SheetIndex) {
  step = i128(side) * scale
  (Int(max(scaled - 1, 0) / step), Int(min(scaled / step, count - 1)))
}

// Returns where the line first leaves a sheet that it's on at `start`, or else where it ends.
fn end_of_run(layout: Grid, line: Line, sheet: SheetId, start: Place) -> Place {
  for index in start.index..line.size - 1 {
    (from, to) = (line[index], line[index + 1])
    if layout.covers(sheet, to) { continue }

    Bounds { west, south, east, north } = layout.bounds(sheet)
    (across, up) = (share_until(from.x, to.x, west, east), share_until(from.y, to.y, south, north))
    return Place { index, share: if up.is_less(across) { up } else { across } }
  }

  Place { index: line.size - 1 }
}

// Returns how far a coordinate gets on its way before it passes out of `low..=high`.
fn share_until(from: Coordinate, to: Coordinate, low: Int, high: Int) -> Share {
  if to > high { return Share { done: high - from, whole: to - from } }
  if to < low { return Share { done: from - low, whole: from - to } }
  Share { done: 1, whole: 1 }
}
