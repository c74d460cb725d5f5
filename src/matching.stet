// Edge matching. A line crosses an edge where it ends at a point that another sheet shares, and
// its partner is a line on such a sheet that ends within the tolerance, with the same type and
// name.
import server/store
import ./drawing { Drawing }
import ./grid { Grid, Point, SheetId }
import ./matching_spec { crosses_to, is_end_of, is_mismatch, is_on_map, is_partner, lies_on, meet }
import ./state { Feature }

pub data LineEnd { sheet: SheetId, feature_id: Text, kind: Text, name: Text, at: Point }

// Returns the crossings that have no partner, once each, in order of their sheets and features.
pub fn unmatched_crossings(
  layout: Grid,
  features: store.Table<(SheetId, Text), Feature>,
) -> List<LineEnd> {
  claim every end: LineEnd { result.has(end) == is_mismatch(layout, features, end) }
  claim every end: LineEnd { result.count_of(end) <= 1 }

  prove every end: LineEnd {
    every other: LineEnd {
      if is_partner(layout, end, other) { layout.is_near_edge(other.sheet, other.at) }
    }
  } by {
    partner_is_close(layout, end, other)
  }

  without_partners(layout, ends_near_edges(layout, features))
}

// No other end can be a crossing or a partner.
fn ends_near_edges(layout: Grid, features: store.Table<(SheetId, Text), Feature>) -> List<LineEnd> {
  claim every end: LineEnd {
    result.has(end) == (is_on_map(features, end) and layout.is_near_edge(end.sheet, end.at))
  }

  claim every end: LineEnd { result.count_of(end) <= 1 }

  var ends = List<LineEnd>()
  for row in features.all() {
    invariant every end: LineEnd {
      is_done = not _rest.rows_left().has((end.sheet, end.feature_id))
      ends.has(end)
        == (is_done and is_on_map(features, end) and layout.is_near_edge(end.sheet, end.at))
    }

    (sheet, feature_id) = row.key()
    ends.append(
      ends_of(sheet, feature_id, row.value()).filter(end => layout.is_near_edge(sheet, end.at))
    )
  }

  ends
}

fn ends_of(sheet: SheetId, feature_id: Str, feature: Feature) -> List<LineEnd> {
  claim every end: LineEnd {
    result.has(end)
      == (end.sheet == sheet and end.feature_id == feature_id and is_end_of(feature, end))
  }

  claim every end: LineEnd { result.count_of(end) <= 1 }

  Drawing { kind, name, geometry } = feature.drawing else return []
  :line(points) = geometry else return []
  first = LineEnd { sheet, feature_id, kind, name, at: points[0] }
  last = LineEnd { ..first, at: points[points.size - 1] }
  if last.at == first.at { [first] } else { [first, last] }  // A ring's two ends are one.
}

// Ends are grouped in squares that are wider than the tolerance, so a partner is in the crossing's
// own square or one of the eight around it.
data Square { sheet: SheetId, column: Int, row: Int }

fn square_of(layout: Grid, sheet: SheetId, at: Point) -> Square {
  side = layout.tolerance + 1
  Square { sheet, column: at.x / side, row: at.y / side }
}

spec fn is_beside(a: Square, b: Square) -> Bool {
  -1 <= a.column - b.column <= 1 and -1 <= a.row - b.row <= 1
}

fn without_partners(layout: Grid, ends: [LineEnd]) -> List<LineEnd> {
  claim every end: LineEnd {
    result.has(end) == (ends.has(end) and lacks_partner(layout, ends, end))
  }

  claim every end: LineEnd { result.count_of(end) <= ends.count_of(end) }

  squares = ends.group_by(end => square_of(layout, end.sheet, end.at))
  prove every end: LineEnd {
    every square: Square {
      is_in(squares, square, end)
        == (ends.has(end) and square == square_of(layout, end.sheet, end.at))
    }
  }

  var unmatched = List<LineEnd>()
  for done, end in ends {
    // It has the ends so far that lack a partner.
    invariant every seen: LineEnd {
      unmatched.has(seen) == (ends[..done].has(seen) and lacks_partner(layout, ends, seen))
    }

    // It has none more often than they came.
    invariant every seen: LineEnd { unmatched.count_of(seen) <= ends[..done].count_of(seen) }

    neighbors = layout.neighbors_at(end.sheet, end.at)
    is_unmatched = not neighbors.is_empty()
      and not neighbors.any(sheet => has_partner_on(layout, squares, end, sheet))
    prove every other: LineEnd {
      if is_partner(layout, end, other) {
        is_beside(square_of(layout, other.sheet, other.at), square_of(layout, other.sheet, end.at))
      }
    } by {
      partner_is_close(layout, end, other)
    }

    prove every other in ends {
      if is_partner(layout, end, other) { not is_unmatched }
    } by {
      prove neighbors.has(other.sheet)
      prove is_in(squares, square_of(layout, other.sheet, other.at), other)
      prove continues(layout, end, other)
    }

    prove is_unmatched == lacks_partner(layout, ends, end)
    if is_unmatched { unmatched.push(end) }
  }

  unmatched
}

spec fn is_in(squares: Map<Square, List<LineEnd>>, square: Square, end: LineEnd) -> Bool {
  squares.get(square) is some(group) and group.has(end)
}

spec fn lacks_partner(layout: Grid, ends: [LineEnd], end: LineEnd) -> Bool {
  (any neighbor: SheetId { crosses_to(layout, end, neighbor) })
    and not ends.any(other => is_partner(layout, end, other))
}

proof fn partner_is_close(layout: Grid, end: LineEnd, other: LineEnd) {
  claim if is_partner(layout, end, other) {
    layout.is_near_edge(other.sheet, other.at)
      and is_beside(
        square_of(layout, other.sheet, other.at),
        square_of(layout, other.sheet, end.at),
      )
  }

  if is_partner(layout, end, other) {
    prove -layout.tolerance <= end.at.x - other.at.x <= layout.tolerance
    prove -layout.tolerance <= end.at.y - other.at.y <= layout.tolerance
  }
}

fn has_partner_on(
  layout: Grid,
  squares: Map<Square, List<LineEnd>>,
  crossing: LineEnd,
  sheet: SheetId,
) -> Bool {
  claim result == any square: Square {
    any other: LineEnd {
      square.sheet == sheet
        and is_beside(square, square_of(layout, sheet, crossing.at))
        and is_in(squares, square, other)
        and continues(layout, crossing, other)
    }
  }

  center = square_of(layout, sheet, crossing.at)
  for column in center.column - 1..center.column + 2 {
    for row in center.row - 1..center.row + 2 {
      nearby = squares.get(Square { sheet, column, row }) else continue
      if nearby.any(other => continues(layout, crossing, other)) { return true }
    }
  }

  false
}

fn continues(layout: Grid, crossing: LineEnd, other: LineEnd) -> Bool {
  layout.is_within_tolerance(crossing.at, other.at)
    and other.kind == crossing.kind
    and other.name == crossing.name
}
