// What a mismatch is, in the spec's words. Only claims use this, and it calls none of the code that
// they judge.
import server/store
import ./drawing { Drawing, End }
import ./grid { Grid, Point, SheetId }
import ./matching { LineEnd }
import ./state { Feature }

pub spec fn lies_on(layout: Grid, sheet: SheetId, at: Point) -> Bool {
  sheet.column < layout.columns
    and sheet.row < layout.rows
    and 0 <= at.x - sheet.column * layout.sheet_width <= layout.sheet_width
    and 0 <= at.y - sheet.row * layout.sheet_height <= layout.sheet_height
}

pub spec fn stays_on(layout: Grid, sheet: SheetId, drawn: Drawing) -> Bool {
  match drawn.geometry {
    :point(at) => lies_on(layout, sheet, at)
    :line(points) => every at in points { lies_on(layout, sheet, at) }
  }
}

pub spec fn meet(layout: Grid, a: Point, b: Point) -> Bool {
  (a.x - b.x) * (a.x - b.x) + (a.y - b.y) * (a.y - b.y) <= layout.tolerance * layout.tolerance
}

pub spec fn is_marked(drawn: Drawing, end: End) -> Bool {
  drawn.true_ends is some(words) and any word in words { word == end }
}

pub spec fn is_end_of(feature: Feature, end: LineEnd) -> Bool {
  feature.drawing is some(drawing)
    and drawing.geometry is :line(points)
    and (points.first() == end.at or points.last() == end.at)
    and drawing.kind == end.kind
    and drawing.name == end.name
    and end.is_marked
      == ((points.first() == end.at and is_marked(drawing, :first))
        or (points.last() == end.at and is_marked(drawing, :last)))
}

pub spec fn is_on_map(features: store.Table<(SheetId, Text), Feature>, end: LineEnd) -> Bool {
  features.row((end.sheet, end.feature_id)) is some(feature) and is_end_of(feature, end)
}

pub spec fn is_on_shared_edge(layout: Grid, sheet: SheetId, at: Point) -> Bool {
  any other: SheetId { other != sheet and lies_on(layout, other, at) }
}

// They share an edge or a corner.
pub spec fn touch(a: SheetId, b: SheetId) -> Bool {
  a != b and -1 <= a.column - b.column <= 1 and -1 <= a.row - b.row <= 1
}

pub spec fn comes_near(layout: Grid, sheet: SheetId, at: Point) -> Bool {
  any there: Point { lies_on(layout, sheet, there) and meet(layout, at, there) }
}

// A sheet is beyond an edge if it's in the column or the row that begins there.
pub spec fn is_beyond(layout: Grid, sheet: SheetId, at: Point, other: SheetId) -> Bool {
  (other.column != sheet.column and at.x == max(sheet.column, other.column) * layout.sheet_width)
    or (other.row != sheet.row and at.y == max(sheet.row, other.row) * layout.sheet_height)
}

pub spec fn is_neighbor(layout: Grid, sheet: SheetId, at: Point, other: SheetId) -> Bool {
  touch(sheet, other)
    and comes_near(layout, other, at)
    and (not is_on_shared_edge(layout, sheet, at) or is_beyond(layout, sheet, at, other))
}

pub spec fn crosses_to(layout: Grid, end: LineEnd, neighbor: SheetId) -> Bool {
  not end.is_marked
    and lies_on(layout, end.sheet, end.at)
    and is_neighbor(layout, end.sheet, end.at, neighbor)
}

pub spec fn is_partner(layout: Grid, end: LineEnd, other: LineEnd) -> Bool {
  crosses_to(layout, end, other.sheet)
    and meet(layout, end.at, other.at)
    and other.kind == end.kind
    and other.name == end.name
}

pub spec fn is_mismatch(
  layout: Grid,
  features: store.Table<(SheetId, Text), Feature>,
  end: LineEnd,
) -> Bool {
  is_on_map(features, end)
    and (any neighbor: SheetId { crosses_to(layout, end, neighbor) })
    and not (any other: LineEnd {
      is_on_map(features, other) and is_partner(layout, end, other)
    })
}
