// What's claimed of a line's pieces, and the lemmas that prove it.
part of cutting

spec fn stay_on_sheets(layout: Grid, pieces: [Piece]) -> Bool {
  every piece in pieces {
    every point in piece.points { lies_on(layout, piece.sheet, point) }
  }
}

// Each piece begins exactly where the last ended, and on another sheet.
spec fn join_up(pieces: [Piece]) -> Bool {
  every i in 1..pieces.size {
    pieces[i].points.first() == pieces[i - 1].points.last()
      and pieces[i].sheet != pieces[i - 1].sheet
  }
}

// The pieces as one line, without its first point.
spec fn later_points(pieces: [Piece]) -> [Point] {
  last = pieces.last() else return []
  later_points(pieces[..pieces.size - 1]) + last.points[1..]
}

// Whether `kept` is `sent` with any number of other points put in.
spec fn appear_in_order(sent: [Point], kept: [Point]) -> Bool {
  if kept.is_empty() { return sent.is_empty() }
  earlier = kept[..kept.size - 1]
  appear_in_order(sent, earlier)
    or (sent.last() == kept.last() and appear_in_order(sent[..sent.size - 1], earlier))
}

fn is_place(line: Line, place: Place) -> Bool {
  place.index < line.size - 1 or (place.index == line.size - 1 and place.share.done == 0)
}

spec fn is_stretch(line: Line, start: Place, end: Place, points: [Point]) -> Bool {
  passed = end.index - start.index
  is_place(line, start)
    and is_place(line, end)
    and passed >= 0
    and points.size == passed + (if end.share.done > 0 { 2 } else { 1 })
    and points[0] == start.point_on(line)
    and (every i in 1..=passed { points[i] == line[start.index + i] })
    and (end.share.done == 0 or points[passed + 1] == end.point_on(line))
}

// Whether the line ends here, or passes out of the sheet.
spec fn leaves_at(layout: Grid, line: Line, sheet: SheetId, end: Place) -> Bool {
  if end.index >= line.size - 1 { return true }
  (from, to) = (line[end.index], line[end.index + 1])
  not lies_on(layout, sheet, to) and end.share == share_inside(layout.bounds(sheet), from, to)
}

// Whether the sheet holds the line from `start` until `end`, and no further.
spec fn is_run(layout: Grid, line: Line, sheet: SheetId, start: Place, end: Place) -> Bool {
  is_place(line, start)
    and is_place(line, end)
    and start.index <= end.index
    and lies_on(layout, sheet, start.point_on(line))
    and (every i in start.index + 1..=end.index { lies_on(layout, sheet, line[i]) })
    and lies_on(layout, sheet, end.point_on(line))
    and leaves_at(layout, line, sheet, end)
}

spec fn is_between(low: Int, high: Int, from: Int, to: Int, share: Share) -> Bool {
  low * share.whole <= from * share.whole + (to - from) * share.done <= high * share.whole
}

// Whether the box has the exact point that's this far from one point to the other.
spec fn is_inside(box: Bounds, from: Point, to: Point, share: Share) -> Bool {
  is_between(box.west, box.east, from.x, to.x, share)
    and is_between(box.south, box.north, from.y, to.y, share)
}

proof fn rounding_stays_between(
  low: Int,
  high: Int,
  from: Coordinate,
  to: Coordinate,
  share: Share,
) {
  require is_between(low, high, from, to, share)
  claim low <= share.rounded(from, to) <= high
}

proof fn cut_is_on_sheet(layout: Grid, line: Line, sheet: SheetId, place: Place) {
  require place.index < line.size - 1, layout.has_sheet(sheet)
  require is_inside(layout.bounds(sheet), line[place.index], line[place.index + 1], place.share)
  claim lies_on(layout, sheet, place.point_on(line))

  (box, from, to) = (layout.bounds(sheet), line[place.index], line[place.index + 1])
  rounding_stays_between(box.west, box.east, from.x, to.x, place.share)
  rounding_stays_between(box.south, box.north, from.y, to.y, place.share)
}

// A coordinate that's in range at `entry` stays in range until it passes out.
proof fn stays_between(
  low: Int,
  high: Int,
  from: Coordinate,
  to: Coordinate,
  entry: Share,
  later: Share,
) {
  require 0 <= low <= high <= 20_000_000_000_000
  require is_between(low, high, from, to, entry)
  claim not share_until(from, to, low, high).is_less(entry)
  claim if not later.is_less(entry) and not share_until(from, to, low, high).is_less(later) {
    is_between(low, high, from, to, later)
  }
}

proof fn exit_is_inside(box: Bounds, from: Point, to: Point, entry: Share, exit: Share) {
  require 0 <= box.west <= box.east <= 20_000_000_000_000,
    0 <= box.south <= box.north <= 20_000_000_000_000
  require is_inside(box, from, to, entry), exit == share_inside(box, from, to)
  claim is_inside(box, from, to, exit)

  stays_between(box.west, box.east, from.x, to.x, entry, exit)
  stays_between(box.south, box.north, from.y, to.y, entry, exit)
}

proof fn order_carries_on(sent: [Point], kept: [Point], more: [Point]) {
  require appear_in_order(sent, kept)
  claim appear_in_order(sent + more, kept + more)

  if not more.is_empty() { order_carries_on(sent, kept, more[..more.size - 1]) }
}

proof fn piece_keeps_order(line: Line, pieces: [Piece], next: Piece, start: Place, end: Place) {
  require is_stretch(line, start, end, next.points)
  require appear_in_order(line[1..start.index + 1], later_points(pieces))
  claim appear_in_order(line[1..end.index + 1], later_points(pieces + [next]))

  passed = line[start.index + 1..end.index + 1]
  order_carries_on(line[1..start.index + 1], later_points(pieces), passed)
}
