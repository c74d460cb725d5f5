// Edge matching. A line crosses an edge where it ends on or near another sheet, and its partner is
// a line on such a sheet that ends within the tolerance, with the same type and name. An end that's
// marked as a true end crosses nothing, but can still be a partner.
import server/store
import ./drawing { Drawing }
import ./fronts { Spot, Turn, is_covered, is_tidy, meet_across }
import ./grid { Grid, Point, SheetId, Side }
import ./matching_spec { crosses_to, is_end_of, is_mismatch, is_on_map, is_partner, lies_on, meet }
import ./state { Feature }

pub data LineEnd {
  sheet: SheetId,
  feature_id: Text,
  kind: Text,
  name: Text,
  at: Point,
  is_marked: Bool,
}

// Returns the sheets that this end crosses to, so it's a crossing if there are any.
pub fn LineEnd.neighbors(self, layout: Grid) -> List<SheetId> {
  claim every other: SheetId { result.has(other) == crosses_to(layout, self, other) }

  if @is_marked { [] } else { layout.neighbors_at(@sheet, @at) }
}

// Returns the crossings that have no partner, once each, in order of their sheets and features.
pub fn unmatched_crossings(
  layout: Grid,
  features: store.Table<(SheetId, Text), Feature>,
) -> List<LineEnd> {
  claim every end: LineEnd { result.has(end) == is_mismatch(layout, features, end) }
  claim every end: LineEnd { result.count_of(end) <= 1 }

  prove every end: LineEnd {
    every other: LineEnd {
      if is_partner(layout, end, other) { layout.is_near_edge(other.sheet, other.at) }
    }
  } by {
    partner_is_close(layout, end, other)
  }

  prove every end: LineEnd {
    every neighbor: SheetId {
      if crosses_to(layout, end, neighbor) { layout.is_near_edge(end.sheet, end.at) }
    }
  } by {
    crossing_is_close(layout, end, neighbor)
  }

  without_partners(layout, ends_near_edges(layout, features))
}

// No other end can be a crossing or a partner.
fn ends_near_edges(layout: Grid, features: store.Table<(SheetId, Text), Feature>) -> List<LineEnd> {
  claim every end: LineEnd {
    result.has(end) == (is_on_map(features, end) and layout.is_near_edge(end.sheet, end.at))
  }

  claim every end: LineEnd { result.count_of(end) <= 1 }

  var ends = List<LineEnd>()
  for row in features.all() {
    invariant every end: LineEnd {
      is_done = not _rest.rows_left().has((end.sheet, end.feature_id))
      ends.has(end)
        == (is_done and is_on_map(features, end) and layout.is_near_edge(end.sheet, end.at))
    }

    (sheet, feature_id) = row.key()
    ends.append(
      ends_of(sheet, feature_id, row.value()).filter(end => layout.is_near_edge(sheet, end.at))
    )
  }

  ends
}

fn ends_of(sheet: SheetId, feature_id: Str, feature: Feature) -> List<LineEnd> {
  claim every end: LineEnd {
    result.has(end)
      == (end.sheet == sheet and end.feature_id == feature_id and is_end_of(feature, end))
  }

  claim every end: LineEnd { result.count_of(end) <= 1 }

  drawn = feature.drawing else return []
  Drawing { kind, name, geometry, .. } = drawn
  :line(points) = geometry else return []
  first = LineEnd { sheet, feature_id, kind, name, at: points[0], is_marked: drawn.marks(:first) }
  last = LineEnd { ..first, at: points[points.size - 1], is_marked: drawn.marks(:last) }
  if last.at != first.at { return [first, last] }
  [LineEnd { ..first, is_marked: first.is_marked or last.is_marked }]  // A ring's two ends are one.
}

// One side of a sheet, for the lines of one type and name.
data Lane { sheet: SheetId, side: Side, kind: Text, name: Text }

fn LineEnd.lane_on(self, sheet: SheetId, side: Side) -> Lane {
  Lane { sheet, side, kind: @kind, name: @name }
}

// Returns where the end is in relation to one side of a sheet, whether it's inside or outside.
fn LineEnd.spot_by(self, layout: Grid, sheet: SheetId, side: Side) -> Spot {
  Spot { along: side.position_of(@at), away: layout.inset(sheet, side, @at).abs() }
}

// For each lane, the ends on its sheet that could be partners across that side. Looking for one
// takes a binary search, however many lines end nearby.
type Reaches = Map<Lane, List<Turn>>

fn without_partners(layout: Grid, ends: [LineEnd]) -> List<LineEnd> {
  require ends.all(end => layout.covers(end.sheet, end.at))
  claim every end: LineEnd {
    result.has(end) == (ends.has(end) and lacks_partner(layout, ends, end))
  }

  claim every end: LineEnd { result.count_of(end) <= ends.count_of(end) }

  reaches = reaches_of(layout, ends)
  var unmatched = List<LineEnd>()
  for done, end in ends {
    // It has the ends so far that lack a partner.
    invariant every seen: LineEnd {
      unmatched.has(seen) == (ends[..done].has(seen) and lacks_partner(layout, ends, seen))
    }

    // It has none more often than they came.
    invariant every seen: LineEnd { unmatched.count_of(seen) <= ends[..done].count_of(seen) }

    neighbors = end.neighbors(layout)
    is_unmatched = not neighbors.is_empty()
      and not neighbors.any(sheet => has_partner_on(layout, reaches, end, sheet))
    prove every other in ends {
      side = other.sheet.side_facing(end.sheet)
      is_partner(layout, end, other)
        == (neighbors.has(other.sheet)
          and gets_to(
            layout,
            other,
            end.lane_on(other.sheet, side),
            end.spot_by(layout, other.sheet, side),
          ))
    } by {
      meeting_is_across_side(layout, end, other)
    }

    prove is_unmatched == lacks_partner(layout, ends, end)
    if is_unmatched { unmatched.push(end) }
  }

  unmatched
}

spec fn lacks_partner(layout: Grid, ends: [LineEnd], end: LineEnd) -> Bool {
  (any neighbor: SheetId { crosses_to(layout, end, neighbor) })
    and not ends.any(other => is_partner(layout, end, other))
}

// Ends on different sheets have a side between them, and can be measured from that.
proof fn meeting_is_across_side(layout: Grid, end: LineEnd, other: LineEnd) {
  claim if end.sheet != other.sheet
      and lies_on(layout, end.sheet, end.at)
      and lies_on(layout, other.sheet, other.at) {
    side = other.sheet.side_facing(end.sheet)
    (outside, inside) =
      (end.spot_by(layout, other.sheet, side), other.spot_by(layout, other.sheet, side))
    meet(layout, end.at, other.at) == meet_across(layout.tolerance, inside, outside)
  }

  if end.sheet != other.sheet
      and lies_on(layout, end.sheet, end.at)
      and lies_on(layout, other.sheet, other.at) {
    side = other.sheet.side_facing(end.sheet)
    prove layout.inset(other.sheet, side, end.at) <= 0 <= layout.inset(other.sheet, side, other.at)
    (outside, inside) =
      (end.spot_by(layout, other.sheet, side), other.spot_by(layout, other.sheet, side))
    prove meet(layout, end.at, other.at) == meet_across(layout.tolerance, inside, outside) by {
      cases side
    }
  }
}

proof fn crossing_is_close(layout: Grid, end: LineEnd, neighbor: SheetId) {
  claim if crosses_to(layout, end, neighbor) { layout.is_near_edge(end.sheet, end.at) }

  prove every there: Point {
    if meet(layout, end.at, there) {
      -layout.tolerance <= end.at.x - there.x <= layout.tolerance
        and -layout.tolerance <= end.at.y - there.y <= layout.tolerance
    }
  }
}

proof fn partner_is_close(layout: Grid, end: LineEnd, other: LineEnd) {
  claim if is_partner(layout, end, other) { layout.is_near_edge(other.sheet, other.at) }

  if is_partner(layout, end, other) {
    prove -layout.tolerance <= end.at.x - other.at.x <= layout.tolerance
    prove -layout.tolerance <= end.at.y - other.at.y <= layout.tolerance
  }
}

fn reaches_of(layout: Grid, ends: [LineEnd]) -> Reaches {
  claim every _, front in result { is_tidy(layout.tolerance, front) }
  claim every lane: Lane {
    every at: Spot {
      holds(layout, result, lane, at) == any end in ends { gets_to(layout, end, lane, at) }
    }
  }

  var reaches = Reaches()
  for done, end in ends {
    invariant every lane: Lane {
      every at: Spot {
        holds(layout, reaches, lane, at)
          == any seen in ends[..done] { gets_to(layout, seen, lane, at) }
      }
    }

    add_reaches(edit reaches, layout, end)
  }

  for _, edit front in reaches { fronts.tidy(layout.tolerance, edit front) }
  reaches
}

fn add_reaches(edit reaches: Reaches, layout: Grid, end: LineEnd) {
  claim every lane: Lane {
    every at: Spot {
      holds(layout, reaches, lane, at)
        == (holds(layout, old reaches, lane, at) or gets_to(layout, end, lane, at))
    }
  }

  for side in Side.all {
    spot = end.spot_by(layout, end.sheet, side)
    if spot.away > layout.tolerance { continue }
    reaches.get_or_insert(end.lane_on(end.sheet, side), []).push(Turn { end: spot })
  }
}

spec fn holds(layout: Grid, reaches: Reaches, lane: Lane, at: Spot) -> Bool {
  reaches.get(lane) is some(front) and is_covered(layout.tolerance, front, at)
}

spec fn gets_to(layout: Grid, end: LineEnd, lane: Lane, at: Spot) -> Bool {
  lane.sheet == end.sheet
    and lane.kind == end.kind
    and lane.name == end.name
    and meet_across(layout.tolerance, end.spot_by(layout, end.sheet, lane.side), at)
}

fn has_partner_on(layout: Grid, reaches: Reaches, crossing: LineEnd, sheet: SheetId) -> Bool {
  claim if (every _, front in reaches { is_tidy(layout.tolerance, front) }) {
    facing = sheet.side_facing(crossing.sheet)
    result == holds(
      layout,
      reaches,
      crossing.lane_on(sheet, facing),
      crossing.spot_by(layout, sheet, facing),
    )
  }

  side = sheet.side_facing(crossing.sheet)
  reaches.get(crossing.lane_on(sheet, side)) is some(front)
    and fronts.covers(layout.tolerance, front, crossing.spot_by(layout, sheet, side))
}

// Returns the ends that come within the tolerance of an edge without crossing it, and that no
// crossing has as its partner. They stand in no edition's way, but may have been meant as partners.
pub fn spare_ends(layout: Grid, features: store.Table<(SheetId, Text), Feature>) -> List<LineEnd> {
  var arrivals = Map<Lane, List<Turn>>(), spare = List<LineEnd>()
  for end in take ends_near_edges(layout, features) {
    neighbors = end.neighbors(layout)
    for sheet in neighbors {
      side = sheet.side_facing(end.sheet)
      turn = Turn { end: end.spot_by(layout, sheet, side) }
      arrivals.get_or_insert(end.lane_on(sheet, side), []).push(turn)
    }

    if neighbors.is_empty() { spare.push(end) }
  }

  for _, edit front in arrivals { fronts.tidy(layout.tolerance, edit front) }
  spare.retain(end => not Side.all.any(side => {
    arrivals.get(end.lane_on(end.sheet, side)) is some(front)
      and fronts.covers(layout.tolerance, front, end.spot_by(layout, end.sheet, side))
  }))

  spare
}
