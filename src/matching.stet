// Edge matching. A line crosses an edge where it ends at a point that another sheet shares, and
// its partner is a line on such a sheet that ends within the tolerance, with the same type and
// name.
import server/store
import ./grid { Grid, Point, SheetId }
import ./state { Feature }

pub data LineEnd { sheet: SheetId, feature_id: Text, kind: Text, name: Text, at: Point }

// Returns the crossings that have no partner, in order of their sheets and features.
pub fn unmatched_crossings(
  layout: Grid,
  features: store.Table<(SheetId, Text), Feature>,
) -> List<LineEnd> {
  without_partners(layout, ends_near_edges(layout, features))
}

// No other end can be a crossing or a partner.
fn ends_near_edges(layout: Grid, features: store.Table<(SheetId, Text), Feature>) -> List<LineEnd> {
  var ends = List<LineEnd>()
  for row in features.all() {
    (sheet, feature_id) = row.key()
    drawing = row.value().drawing else continue
    :line(points) = drawing.geometry else continue
    for at in [points[0], points[points.size - 1]] {
      if layout.is_near_edge(sheet, at) {
        ends.push(LineEnd { sheet, feature_id, kind: drawing.kind, name: drawing.name, at })
      }
    }
  }

  ends
}

// Ends are grouped in squares that are wider than the tolerance, so a partner is in the crossing's
// own square or one of the eight around it.
data Square { sheet: SheetId, column: Int, row: Int }

fn square_of(layout: Grid, sheet: SheetId, at: Point) -> Square {
  side = layout.tolerance + 1
  Square { sheet, column: at.x / side, row: at.y / side }
}

fn without_partners(layout: Grid, ends: [LineEnd]) -> List<LineEnd> {
  squares = ends.group_by(end => square_of(layout, end.sheet, end.at))
  ends.filter(end => {
    neighbors = layout.neighbors_at(end.sheet, end.at)
    not neighbors.is_empty()
      and not neighbors.any(sheet => has_partner_on(layout, squares, end, sheet))
  })
}

fn has_partner_on(
  layout: Grid,
  squares: Map<Square, List<LineEnd>>,
  crossing: LineEnd,
  sheet: SheetId,
) -> Bool {
  center = square_of(layout, sheet, crossing.at)
  for column in center.column - 1..center.column + 2 {
    for row in center.row - 1..center.row + 2 {
      nearby = squares.get(Square { sheet, column, row }) else continue
      if nearby.any(other => continues(layout, crossing, other)) { return true }
    }
  }

  false
}

fn continues(layout: Grid, crossing: LineEnd, other: LineEnd) -> Bool {
  layout.is_within_tolerance(crossing.at, other.at)
    and other.kind == crossing.kind
    and other.name == crossing.name
}
