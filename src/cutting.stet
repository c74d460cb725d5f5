// Cuts a line into pieces that each stay on one sheet. The line is followed in exact fractions, and
// a cut is rounded only as it's written into a piece, so rounding never moves the next one.
part cutting_spec

import ./drawing { Drawing, End, Line }
import ./grid { Bounds, Coordinate, Grid, Point, SheetCount, SheetId, SheetIndex, SheetSide }
import ./matching_spec { is_marked, lies_on }

pub data Piece { sheet: SheetId, points: Line }
pub type Refusal = leaves_grid | too_many_pieces

// Returns the line's pieces in order. It gives up as soon as there are too many.
pub fn cut(layout: Grid, line: Line, max_pieces: Size) -> List<Piece> {
  claim if succeeds {
    result.size >= 1
      and result[0].points.first() == line.first()
      and result[result.size - 1].points.last() == line.last()
      and appear_in_order(line[1..], later_points(result))
  }

  claim if succeeds { stay_on_sheets(layout, result) and join_up(result) }

  if not line.all(point => layout.has_point(point)) { fail Refusal.leaves_grid }

  var pieces = List<Piece>(), start = Place { index: 0 }
  spec var last_cut = start
  while start.index < line.size - 1 {
    invariant is_place(line, start) and is_place(line, last_cut)

    // Dropped pieces don't move the rounded start, so a run on the last piece's sheet would end at
    // the same point, and be dropped too.
    invariant last_cut.index == start.index and last_cut.point_on(line) == start.point_on(line)

    // The pieces so far are right for the line up to `start`.
    invariant stay_on_sheets(layout, pieces)
      and join_up(pieces)
      and appear_in_order(line[1..start.index + 1], later_points(pieces))
    invariant if pieces.last() is some(last) {
      pieces[0].points.first() == line.first()
        and last.points.last() == start.point_on(line)
        and leaves_at(layout, line, last.sheet, last_cut)
    } else {
      start.index == 0 and start.point_on(line) == line[0]
    }

    (sheet, end) = longest_run(layout, line, start)

    // A piece that rounds to a single point is dropped. Only one that passes no sent point can do
    // that, and only a few in a row.
    if end.index > start.index or end.point_on(line) != start.point_on(line) {
      if pieces.size == max_pieces { fail Refusal.too_many_pieces }
      piece = Piece { sheet, points: points_between(line, start, end) }
      proof piece_keeps_order(line, pieces, piece, start, end)
      pieces.push(piece)
      spec last_cut = end
    }

    start = end
  }

  pieces
}

// Returns the drawing for one of the pieces that `whole` was cut into.
pub fn drawing_of(whole: Drawing, pieces: [Piece], index: Int) -> Drawing {
  claim result.kind == whole.kind and result.name == whole.name
  claim result.geometry is :line(points) and points == pieces[index].points

  // A cut is never marked as a true end.
  claim index == 0 or not is_marked(result, :first)
  claim index == pieces.size - 1 or not is_marked(result, :last)

  is_ring = whole.geometry is :line(line) and line.first() == line.last()
  marks_both = is_ring and (whole.marks(:first) or whole.marks(:last))
  var true_ends = List<End>()
  if index == 0 and (marks_both or whole.marks(:first)) { true_ends.push(:first) }
  if index == pieces.size - 1 and (marks_both or whole.marks(:last)) { true_ends.push(:last) }
  Drawing { kind: whole.kind, name: whole.name, geometry: :line(pieces[index].points), true_ends }
}

// A fraction of the way from one sent point to the next.
data Share { done: Coordinate, whole: Coordinate } where done <= whole and whole > 0

fn Share.is_less(self, other: Share) -> Bool {
  i128(@done) * other.whole < i128(other.done) * @whole
}

// Returns the coordinate that's this far from one to the other, times `whole` to keep it exact.
fn Share.scaled(self, from: Coordinate, to: Coordinate) -> i128 {
  i128(from) * @whole + i128(to - from) * @done
}

// Halves go up.
fn Share.rounded(self, from: Coordinate, to: Coordinate) -> Coordinate {
  Int((2 * @scaled(from, to) + @whole) / (2 * @whole))
}

// A place on a line, which is at the sent point `index` or partway from there to the next.
data Place { index: Size, share: Share = Share { done: 0, whole: 1 } }

fn Place.is_before(self, other: Place) -> Bool {
  @index < other.index or (@index == other.index and @share.is_less(other.share))
}

fn Place.point_on(self, line: Line) -> Point {
  from = line[@index]
  if @share.done == 0 { return from }
  to = line[@index + 1]
  Point { x: @share.rounded(from.x, to.x), y: @share.rounded(from.y, to.y) }
}

fn points_between(line: Line, start: Place, end: Place) -> List<Point> {
  require is_place(line, start), is_place(line, end), start.index <= end.index
  claim is_stretch(line, start, end, result)

  var points: List<Point> = [start.point_on(line)]
  points.extend(line[start.index + 1..end.index + 1])
  if end.share.done > 0 { points.push(end.point_on(line)) }
  points
}

// Returns the sheet that holds the line furthest from `start`, and how far that is.
fn longest_run(layout: Grid, line: Line, start: Place) -> (SheetId, Place) {
  require is_place(line, start), start.index < line.size - 1
  claim is_run(layout, line, result.0, start, result.1)

  (from, to, share) = (line[start.index], line[start.index + 1], start.share)
  columns = strips_at(share.scaled(from.x, to.x), share.whole, layout.sheet_width, layout.columns)
  rows = strips_at(share.scaled(from.y, to.y), share.whole, layout.sheet_height, layout.rows)
  var best: SheetId? = none, furthest = start
  for column in columns.0..=columns.1 {
    invariant if best is some(found) { is_run(layout, line, found, start, furthest) }

    for row in rows.0..=rows.1 {
      sheet = SheetId { column, row }
      end = end_of_run(layout, line, sheet, start)
      if furthest.is_before(end) { (best, furthest) = (sheet, end) }
    }
  }

  (best else panic("a line within the grid runs on over some sheet"), furthest)
}

// Returns the first and last of the columns or rows that have the coordinate `scaled / scale`. They
// differ only on an edge.
fn strips_at(
  scaled: i128,
  scale: Coordinate,
  side: SheetSide,
  count: SheetCount,
) -> (SheetIndex, SheetIndex) {
  require scaled >= 0, scale > 0
  claim every strip in result.0..=result.1 {
    strip < count and strip * side * scale <= scaled <= (strip * side + side) * scale
  }

  step = i128(side) * scale
  (Int(max(scaled - 1, 0) / step), Int(min(scaled / step, count - 1)))
}

// Returns where the line first leaves a sheet that it's on at `start`, or else where it ends.
fn end_of_run(layout: Grid, line: Line, sheet: SheetId, start: Place) -> Place {
  require is_place(line, start), start.index < line.size - 1, layout.has_sheet(sheet)
  proved require is_inside(
    layout.bounds(sheet),
    line[start.index],
    line[start.index + 1],
    start.share,
  )
  claim is_run(layout, line, sheet, start, result)

  proof cut_is_on_sheet(layout, line, sheet, start)
  for index in start.index..line.size - 1 {
    (from, to) = (line[index], line[index + 1])
    if layout.covers(sheet, to) { continue }

    end = Place { index, share: share_inside(layout.bounds(sheet), from, to) }
    spec entry = if index == start.index { start.share } else { Share { done: 0, whole: 1 } }
    proof exit_is_inside(layout.bounds(sheet), from, to, entry, end.share)
    return end
  }

  Place { index: line.size - 1 }
}

// Returns how far the line gets from one point to the next before it passes out of the box.
fn share_inside(box: Bounds, from: Point, to: Point) -> Share {
  across = share_until(from.x, to.x, box.west, box.east)
  up = share_until(from.y, to.y, box.south, box.north)
  if up.is_less(across) { up } else { across }
}

// Returns how far a coordinate gets on its way before it passes out of `low..=high`.
fn share_until(from: Coordinate, to: Coordinate, low: Int, high: Int) -> Share {
  if to > high { return Share { done: high - from, whole: to - from } }
  if to < low { return Share { done: from - low, whole: from - to } }
  Share { done: 1, whole: 1 }
}
