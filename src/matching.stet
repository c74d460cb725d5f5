// Edge matching. A line crosses an edge where it ends at a point that another sheet shares, and
// its partner is a line on such a sheet that ends within the tolerance, with the same type and
// name. An end that's marked as a true end crosses nothing, but can still be a partner.
import server/store
import ./drawing { Drawing }
import ./grid { Grid, Point, SheetId, Side }
import ./matching_spec { crosses_to, is_end_of, is_mismatch, is_on_map, is_partner, lies_on, meet }
import ./spans { Span, are_tidy, is_covered }
import ./state { Feature }

pub data LineEnd {
  sheet: SheetId,
  feature_id: Text,
  kind: Text,
  name: Text,
  at: Point,
  is_marked: Bool,
}

// Returns the sheets that this end crosses to, so it's a crossing if there are any.
pub fn LineEnd.neighbors(self, layout: Grid) -> List<SheetId> {
  claim every other: SheetId { result.has(other) == crosses_to(layout, self, other) }

  if @is_marked { [] } else { layout.neighbors_at(@sheet, @at) }
}

// Returns the crossings that have no partner, once each, in order of their sheets and features.
pub fn unmatched_crossings(
  layout: Grid,
  features: store.Table<(SheetId, Text), Feature>,
) -> List<LineEnd> {
  claim every end: LineEnd { result.has(end) == is_mismatch(layout, features, end) }
  claim every end: LineEnd { result.count_of(end) <= 1 }

  prove every end: LineEnd {
    every other: LineEnd {
      if is_partner(layout, end, other) { layout.is_near_edge(other.sheet, other.at) }
    }
  } by {
    partner_is_close(layout, end, other)
  }

  without_partners(layout, ends_near_edges(layout, features))
}

// No other end can be a crossing or a partner.
fn ends_near_edges(layout: Grid, features: store.Table<(SheetId, Text), Feature>) -> List<LineEnd> {
  claim every end: LineEnd {
    result.has(end) == (is_on_map(features, end) and layout.is_near_edge(end.sheet, end.at))
  }

  claim every end: LineEnd { result.count_of(end) <= 1 }

  var ends = List<LineEnd>()
  for row in features.all() {
    invariant every end: LineEnd {
      is_done = not _rest.rows_left().has((end.sheet, end.feature_id))
      ends.has(end)
        == (is_done and is_on_map(features, end) and layout.is_near_edge(end.sheet, end.at))
    }

    (sheet, feature_id) = row.key()
    ends.append(
      ends_of(sheet, feature_id, row.value()).filter(end => layout.is_near_edge(sheet, end.at))
    )
  }

  ends
}

fn ends_of(sheet: SheetId, feature_id: Str, feature: Feature) -> List<LineEnd> {
  claim every end: LineEnd {
    result.has(end)
      == (end.sheet == sheet and end.feature_id == feature_id and is_end_of(feature, end))
  }

  claim every end: LineEnd { result.count_of(end) <= 1 }

  drawn = feature.drawing else return []
  Drawing { kind, name, geometry, .. } = drawn
  :line(points) = geometry else return []
  first = LineEnd { sheet, feature_id, kind, name, at: points[0], is_marked: drawn.marks(:first) }
  last = LineEnd { ..first, at: points[points.size - 1], is_marked: drawn.marks(:last) }
  if last.at != first.at { return [first, last] }
  [LineEnd { ..first, is_marked: first.is_marked or last.is_marked }]  // A ring's two ends are one.
}

// One side of a sheet, for the lines of one type and name.
data Lane { sheet: SheetId, side: Side, kind: Text, name: Text }

fn LineEnd.lane_on(self, sheet: SheetId, side: Side) -> Lane {
  Lane { sheet, side, kind: @kind, name: @name }
}

// For each lane, the positions along it where a crossing would find a partner on its sheet. Looking
// one up takes a binary search, however many lines end nearby.
type Reaches = Map<Lane, List<Span>>

fn without_partners(layout: Grid, ends: [LineEnd]) -> List<LineEnd> {
  claim every end: LineEnd {
    result.has(end) == (ends.has(end) and lacks_partner(layout, ends, end))
  }

  claim every end: LineEnd { result.count_of(end) <= ends.count_of(end) }

  reaches = reaches_of(layout, ends)
  var unmatched = List<LineEnd>()
  for done, end in ends {
    // It has the ends so far that lack a partner.
    invariant every seen: LineEnd {
      unmatched.has(seen) == (ends[..done].has(seen) and lacks_partner(layout, ends, seen))
    }

    // It has none more often than they came.
    invariant every seen: LineEnd { unmatched.count_of(seen) <= ends[..done].count_of(seen) }

    neighbors = end.neighbors(layout)
    is_unmatched = not neighbors.is_empty()
      and not neighbors.any(sheet => has_partner_on(layout, reaches, end, sheet))
    prove every other in ends {
      if is_partner(layout, end, other) { not is_unmatched }
    } by {
      side = side_of_crossing(layout, end, other.sheet)
      lane = end.lane_on(other.sheet, side)
      prove neighbors.has(other.sheet)
      prove gets_to(layout, other, lane, side.position_of(end.at))
    }

    prove is_unmatched == lacks_partner(layout, ends, end)
    if is_unmatched { unmatched.push(end) }
  }

  unmatched
}

spec fn lacks_partner(layout: Grid, ends: [LineEnd], end: LineEnd) -> Bool {
  (any neighbor: SheetId { crosses_to(layout, end, neighbor) })
    and not ends.any(other => is_partner(layout, end, other))
}

// A point that two sheets share is on a side of each.
spec fn side_of_crossing(layout: Grid, end: LineEnd, neighbor: SheetId) -> Side {
  claim if crosses_to(layout, end, neighbor) { layout.inset(neighbor, result, end.at) == 0 }

  if end.sheet.column < neighbor.column { return :west }
  if end.sheet.column > neighbor.column { return :east }
  if end.sheet.row < neighbor.row { :south } else { :north }
}

proof fn partner_is_close(layout: Grid, end: LineEnd, other: LineEnd) {
  claim if is_partner(layout, end, other) { layout.is_near_edge(other.sheet, other.at) }

  if is_partner(layout, end, other) {
    prove -layout.tolerance <= end.at.x - other.at.x <= layout.tolerance
    prove -layout.tolerance <= end.at.y - other.at.y <= layout.tolerance
  }
}

fn reaches_of(layout: Grid, ends: [LineEnd]) -> Reaches {
  claim every _, found in result { are_tidy(found) }
  claim every lane: Lane {
    every at: Int {
      holds(result, lane, at) == any end in ends { gets_to(layout, end, lane, at) }
    }
  }

  var reaches = Reaches()
  for done, end in ends {
    invariant every lane: Lane {
      every at: Int {
        holds(reaches, lane, at) == any seen in ends[..done] { gets_to(layout, seen, lane, at) }
      }
    }

    add_reaches(edit reaches, layout, end)
  }

  for _, edit found in reaches { spans.tidy(edit found) }
  reaches
}

fn add_reaches(edit reaches: Reaches, layout: Grid, end: LineEnd) {
  claim every lane: Lane {
    every at: Int {
      holds(reaches, lane, at) == (holds(old reaches, lane, at) or gets_to(layout, end, lane, at))
    }
  }

  for side in Side.all {
    span = layout.reach(end.sheet, side, end.at) else continue
    reaches.get_or_insert(end.lane_on(end.sheet, side), []).push(span)
  }
}

spec fn holds(reaches: Reaches, lane: Lane, at: Int) -> Bool {
  reaches.get(lane) is some(found) and is_covered(found, at)
}

spec fn gets_to(layout: Grid, end: LineEnd, lane: Lane, at: Int) -> Bool {
  lane.sheet == end.sheet
    and lane.kind == end.kind
    and lane.name == end.name
    and layout.reach(end.sheet, lane.side, end.at) is some(span)
    and span.low <= at <= span.high
}

fn has_partner_on(layout: Grid, reaches: Reaches, crossing: LineEnd, sheet: SheetId) -> Bool {
  claim if (every _, found in reaches { are_tidy(found) }) {
    result == any side: Side {
      layout.inset(sheet, side, crossing.at) == 0
        and holds(reaches, crossing.lane_on(sheet, side), side.position_of(crossing.at))
    }
  }

  Side.all.any(side => {
    layout.inset(sheet, side, crossing.at) == 0
      and reaches.get(crossing.lane_on(sheet, side)) is some(found)
      and spans.covers(found, side.position_of(crossing.at))
  })
}

// Returns the ends that come within the tolerance of an edge without crossing it, and that no
// crossing has as its partner. They stand in no edition's way, but may have been meant as partners.
pub fn spare_ends(layout: Grid, features: store.Table<(SheetId, Text), Feature>) -> List<LineEnd> {
  var arrivals = Map<Lane, List<Span>>(), spare = List<LineEnd>()
  for end in take ends_near_edges(layout, features) {
    neighbors = end.neighbors(layout)
    for sheet in neighbors {
      for side in Side.all.filter(side => layout.inset(sheet, side, end.at) == 0) {
        at = side.position_of(end.at)
        arrivals.get_or_insert(end.lane_on(sheet, side), []).push(Span { low: at, high: at })
      }
    }

    if neighbors.is_empty() { spare.push(end) }
  }

  for _, edit found in arrivals { spans.tidy(edit found) }
  spare.retain(end => not Side.all.any(side => {
    layout.reach(end.sheet, side, end.at) is some(span)
      and arrivals.get(end.lane_on(end.sheet, side)) is some(found)
      and spans.overlaps(found, span)
  }))

  spare
}
