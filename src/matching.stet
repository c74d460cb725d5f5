// Edge matching. A line crosses an edge where it ends on or near another sheet, and its partner is
// a line on such a sheet that ends within the tolerance, with the same type and name. An end that's
// marked as a true end crosses nothing, but can still be a partner.
//
// The check has to fit in memory beside the map, so it never lists the map's ends. It goes through
// them a sheet at a time, and remembers only what faces that sheet from its neighbors.
//
// This file is the proved check. Its part has the report's search, which is only tested.
part matching_candidates

import server/store
import ./drawing { Drawing }
import ./fronts { Spot, Turn, is_covered, is_tidy, meet_across }
import ./grid { Grid, Point, SheetId, Side }
import ./matching_spec { crosses_to, is_end_of, is_mismatch, is_on_map, is_partner, lies_on, meet }
import ./state { Feature }

pub type FeatureTable = store.Table<(SheetId, Text), Feature>

pub data LineEnd {
  sheet: SheetId,
  feature_id: Text,
  kind: Text,
  name: Text,
  at: Point,
  is_marked: Bool,
}

// Returns the sheets that this end crosses to, so it's a crossing if there are any.
pub fn LineEnd.neighbors(self, layout: Grid) -> List<SheetId> {
  claim every other: SheetId { result.has(other) == crosses_to(layout, self, other) }

  if @is_marked { [] } else { layout.neighbors_at(@sheet, @at) }
}

// How many crossings have no partner, and the ones that were asked for. Only proofs have them all.
pub data Unmatched { total: Size, shown: List<LineEnd>, all: ProofOnly<List<LineEnd>> }

// Counts the crossings that have no partner, once each, in order of their sheets and features. It
// shows up to `limit` of them, after the first `skip`.
pub fn unmatched_crossings(
  layout: Grid,
  features: FeatureTable,
  skip: Size = 0,
  limit: Size = 0,
) -> Unmatched {
  claim every end: LineEnd { result.all.has(end) == is_mismatch(layout, features, end) }
  claim every end: LineEnd { result.all.count_of(end) <= 1 }
  claim result.is_window(skip, limit)

  prove every end: LineEnd {
    every neighbor: SheetId {
      if crosses_to(layout, end, neighbor) { layout.is_near_edge(end.sheet, end.at) }
    }
  } by {
    crossing_is_close(layout, end, neighbor)
  }

  var unmatched = Unmatched { total: 0, shown: [], all: proof_only([]) }
  var around = Surroundings {}
  for row in features.all() {
    invariant around.is_true_to(layout, features) and unmatched.is_window(skip, limit)
    invariant every end: LineEnd {
      is_done = not _rest.rows_left().has((end.sheet, end.feature_id))
      unmatched.all.has(end) == (is_done and is_mismatch(layout, features, end))
    }

    (sheet, feature_id) = row.key()
    ends = row.read(feature => ends_near_edges(layout, sheet, feature_id, feature))
    spec earlier = unmatched.all
    for done, end in ends {
      invariant every seen: LineEnd { unmatched.all.count_of(seen) <= 1 }
      invariant every seen: LineEnd {
        unmatched.all.has(seen)
          == (earlier.has(seen) or (ends[..done].has(seen) and is_mismatch(layout, features, seen)))
      }

      if around.lacks_partner(layout, features, end) { unmatched.add(end, skip, limit) }
    }
  }

  unmatched
}

spec fn Unmatched.is_window(self, skip: Size, limit: Size) -> Bool {
  @total == @all.size and @shown == @all[min(skip, @total)..min(skip + limit, @total)]
}

fn Unmatched.add(edit self, end: LineEnd, skip: Size, limit: Size) {
  claim @all == old @all + [end]
  claim if (old self).is_window(skip, limit) { @is_window(skip, limit) }

  if skip <= @total < skip + limit { @shown.push(end) }
  @total += 1
  @all = proof_only(@all + [end])
}

// No other end can be a crossing or a partner.
fn ends_near_edges(
  layout: Grid,
  sheet: SheetId,
  feature_id: Str,
  feature: Feature,
) -> List<LineEnd> {
  claim every end: LineEnd {
    result.has(end)
      == (end.sheet == sheet
        and end.feature_id == feature_id
        and is_end_of(feature, end)
        and layout.is_near_edge(sheet, end.at))
  }

  claim every end: LineEnd { result.count_of(end) <= 1 }

  drawn = feature.drawing else return []
  Drawing { kind, name, geometry, .. } = drawn
  :line(points) = geometry else return []
  (first, last) = (points[0], points[points.size - 1])
  var ends = List<LineEnd>()
  if layout.is_near_edge(sheet, first) {
    is_marked = drawn.marks(:first) or (last == first and drawn.marks(:last))
    ends.push(LineEnd { sheet, feature_id, kind, name, at: first, is_marked })
  }

  // A ring's two ends are one.
  if last != first and layout.is_near_edge(sheet, last) {
    ends.push(LineEnd { sheet, feature_id, kind, name, at: last, is_marked: drawn.marks(:last) })
  }

  ends
}

// Returns where the end is in relation to one side of a sheet, whether it's inside or outside.
fn LineEnd.spot_by(self, layout: Grid, sheet: SheetId, side: Side) -> Spot {
  Spot { along: side.position_of(@at), away: layout.inset(sheet, side, @at).abs() }
}

type Label = (Text, Text)  // A line's type and name.

// For each label, the ends that reach over one side of a sheet. Looking for one that meets a spot
// takes a binary search, however many lines end nearby.
type Reaches = Map<Label, List<Turn>>

// The reaches that the crossings of one sheet have needed so far, by neighbor and side.
type Surroundings { sheet: SheetId? = none, reaches: Map<(SheetId, Side), Reaches> = Map() }

spec fn Surroundings.is_true_to(self, layout: Grid, features: FeatureTable) -> Bool {
  every key, reaches in @reaches { are_reaches_over(layout, features, key.0, key.1, reaches) }
}

// Returns whether the end is a crossing that has no partner.
fn Surroundings.lacks_partner(
  edit self,
  layout: Grid,
  features: FeatureTable,
  end: LineEnd,
) -> Bool {
  proved require @is_true_to(layout, features)
  claim @is_true_to(layout, features)
  claim if is_on_map(features, end) { result == is_mismatch(layout, features, end) }

  if @sheet != end.sheet { self = Surroundings { sheet: end.sheet } }

  neighbors = end.neighbors(layout)
  for done, sheet in neighbors {
    invariant every other: LineEnd {
      if neighbors[..done].has(other.sheet) {
        not (is_on_map(features, other) and is_partner(layout, end, other))
      }
    }

    if @has_partner_on(layout, features, end, sheet) { return false }
  }

  not neighbors.is_empty()
}

fn Surroundings.has_partner_on(
  edit self,
  layout: Grid,
  features: FeatureTable,
  crossing: LineEnd,
  sheet: SheetId,
) -> Bool {
  proved require @is_true_to(layout, features) and crosses_to(layout, crossing, sheet)
  claim @is_true_to(layout, features)
  claim result == any other: LineEnd {
    other.sheet == sheet and is_on_map(features, other) and is_partner(layout, crossing, other)
  }

  side = sheet.side_facing(crossing.sheet)
  spot = crossing.spot_by(layout, sheet, side)
  reaches =
    @reaches.get_or_insert_by((sheet, side), () => reaches_over(layout, features, sheet, side))
  prove every other: LineEnd {
    if other.sheet == sheet and is_on_map(features, other) {
      is_partner(layout, crossing, other)
        == gets_to(layout, other, side, (crossing.kind, crossing.name), spot)
    }
  } by {
    meeting_is_across_side(layout, crossing, other)
  }

  is_met(layout, reaches, crossing, spot)
}

// Ends on different sheets have a side between them, and can be measured from that.
proof fn meeting_is_across_side(layout: Grid, end: LineEnd, other: LineEnd) {
  claim if end.sheet != other.sheet
      and lies_on(layout, end.sheet, end.at)
      and lies_on(layout, other.sheet, other.at) {
    side = other.sheet.side_facing(end.sheet)
    (outside, inside) =
      (end.spot_by(layout, other.sheet, side), other.spot_by(layout, other.sheet, side))
    meet(layout, end.at, other.at) == meet_across(layout.tolerance, inside, outside)
  }

  if end.sheet != other.sheet
      and lies_on(layout, end.sheet, end.at)
      and lies_on(layout, other.sheet, other.at) {
    side = other.sheet.side_facing(end.sheet)
    prove layout.inset(other.sheet, side, end.at) <= 0 <= layout.inset(other.sheet, side, other.at)
    (outside, inside) =
      (end.spot_by(layout, other.sheet, side), other.spot_by(layout, other.sheet, side))
    prove meet(layout, end.at, other.at) == meet_across(layout.tolerance, inside, outside) by {
      cases side
    }
  }
}

proof fn crossing_is_close(layout: Grid, end: LineEnd, neighbor: SheetId) {
  claim if crosses_to(layout, end, neighbor) { layout.is_near_edge(end.sheet, end.at) }

  prove every there: Point {
    if meet(layout, end.at, there) {
      -layout.tolerance <= end.at.x - there.x <= layout.tolerance
        and -layout.tolerance <= end.at.y - there.y <= layout.tolerance
    }
  }
}

fn reaches_over(layout: Grid, features: FeatureTable, sheet: SheetId, side: Side) -> Reaches {
  require layout.has_sheet(sheet)
  claim are_reaches_over(layout, features, sheet, side, result)

  rows = features.all().under(sheet)
  prove every key: (SheetId, Text) {
    rows.plan.rows.get(key) == if key.0 == sheet { features.row(key) } else { none }
  }

  var reaches = Reaches()
  for row in rows {
    invariant every end: LineEnd {
      is_done = end.sheet == sheet and not _rest.rows_left().has((sheet, end.feature_id))
      if is_done and is_on_map(features, end) { lies_on(layout, sheet, end.at) }
    }

    invariant every label: Label {
      every at: Spot {
        holds(layout, reaches, label, at) == any end: LineEnd {
          end.sheet == sheet
            and not _rest.rows_left().has((sheet, end.feature_id))
            and is_on_map(features, end)
            and gets_to(layout, end, side, label, at)
        }
      }
    }

    (_, feature_id) = row.key()
    ends = row.read(feature => ends_near_edges(layout, sheet, feature_id, feature))
    add_reaches(edit reaches, layout, side, ends)

    // An end that was left out is within the sheet, and reaches nothing.
    prove every end: LineEnd {
      if end.sheet == sheet and end.feature_id == feature_id and is_on_map(features, end) {
        lies_on(layout, sheet, end.at)
          and (ends.has(end) or end.spot_by(layout, sheet, side).away > layout.tolerance)
      }
    }
  }

  tidy(layout, edit reaches)
  reaches
}

fn add_reaches(edit reaches: Reaches, layout: Grid, side: Side, ends: [LineEnd]) {
  require ends.all(end => layout.covers(end.sheet, end.at))
  claim every label: Label {
    every at: Spot {
      holds(layout, reaches, label, at)
        == (holds(layout, old reaches, label, at)
          or any end in ends { gets_to(layout, end, side, label, at) })
    }
  }

  for end in ends {
    add_reach(edit reaches, layout, end, end.spot_by(layout, end.sheet, side))
  }
}

fn add_reach(edit reaches: Reaches, layout: Grid, end: LineEnd, spot: Spot) {
  claim every label: Label {
    every at: Spot {
      holds(layout, reaches, label, at)
        == (holds(layout, old reaches, label, at)
          or (label == (end.kind, end.name) and meet_across(layout.tolerance, spot, at)))
    }
  }

  if spot.away > layout.tolerance { return }
  reaches.get_or_insert((end.kind, end.name), []).push(Turn { end: spot })
}

fn tidy(layout: Grid, edit reaches: Reaches) {
  claim every _, front in reaches { is_tidy(layout.tolerance, front) }
  claim every label: Label {
    every at: Spot {
      holds(layout, reaches, label, at) == holds(layout, old reaches, label, at)
    }
  }

  for _, edit front in reaches { fronts.tidy(layout.tolerance, edit front) }
}

// Returns whether an end with the same type and name as this one reaches the spot.
fn is_met(layout: Grid, reaches: Reaches, end: LineEnd, spot: Spot) -> Bool {
  claim if (every _, front in reaches { is_tidy(layout.tolerance, front) }) {
    result == holds(layout, reaches, (end.kind, end.name), spot)
  }

  reaches.get((end.kind, end.name)) is some(front) and fronts.covers(layout.tolerance, front, spot)
}

// Whether they're ready to search, and reach just what the sheet's ends do over this side.
spec fn are_reaches_over(
  layout: Grid,
  features: FeatureTable,
  sheet: SheetId,
  side: Side,
  reaches: Reaches,
) -> Bool {
  (every _, front in reaches { is_tidy(layout.tolerance, front) })
    and (every end: LineEnd {
      if end.sheet == sheet and is_on_map(features, end) { lies_on(layout, sheet, end.at) }
    })
    and every label: Label {
      every at: Spot {
        holds(layout, reaches, label, at) == any end: LineEnd {
          end.sheet == sheet and is_on_map(features, end) and gets_to(layout, end, side, label, at)
        }
      }
    }
}

spec fn holds(layout: Grid, reaches: Reaches, label: Label, at: Spot) -> Bool {
  reaches.get(label) is some(front) and is_covered(layout.tolerance, front, at)
}

spec fn gets_to(layout: Grid, end: LineEnd, side: Side, label: Label, at: Spot) -> Bool {
  label == (end.kind, end.name)
    and meet_across(layout.tolerance, end.spot_by(layout, end.sheet, side), at)
}
