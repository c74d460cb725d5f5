// The report of what stands in the way of an edition.
import json { Json }
import server/http { Request, Staff }
import server/store
import server/verbs { Verbs }
import ./grid { Grid, Point, SheetId, Side }
import ./matching { LineEnd }
import ./paging { PageSize }
import ./state { Feature, database }

// The limits for a route that reads the whole map.
pub const whole_map: http.Options = http.Options { time_limit: 5m, memory: 4 << 30 }

pub fn add_routes(edit router: http.Router<Text>) {
  router.with(whole_map, group => group.read("GET /mismatches", list))
}

type Problem = no_partner | too_far | type_differs | name_differs

data EndView { sheet: SheetId, feature_id: Text, kind: Text, name: Text, at: Point }
EndView is Json { kind as "type" }

data Mismatch { crossing: EndView, neighbors: List<SheetId>, problem: Problem, candidate: EndView? }
data Report is Json { total: Int, items: List<Mismatch> }
data Window is http.Query { skip: Size = 0, limit: PageSize = 100 }

fn list(_: Staff<Text>, request: Request, window: Window) -> Report {
  database.read(request, state => report_on(state.required_grid(), state.features, window))
}

fn report_on(
  layout: Grid,
  features: store.Table<(SheetId, Text), Feature>,
  window: Window,
) -> Report {
  unmatched = matching.unmatched_crossings(layout, features)
  shown = unmatched[min(window.skip, unmatched.size)..].first_items(window.limit)
  if shown.is_empty() { return Report { total: unmatched.size, items: [] } }

  var loose = unmatched.group_by(end => end.sheet)
  for end in matching.spare_ends(layout, features) { loose.get_or_insert(end.sheet, []).push(end) }

  Report { total: unmatched.size, items: shown.map(end => explain(layout, loose, end)) }
}

// The candidate is a guess at the line that was meant to be the partner. It's the nearest loose end
// on the other side that's either in the right place, or of the right type and name and within the
// tolerance of the crossing's sheet.
fn explain(layout: Grid, loose: Map<SheetId, List<LineEnd>>, crossing: LineEnd) -> Mismatch {
  neighbors = crossing.neighbors(layout)
  var candidates = List<read LineEnd>()
  for sheet in neighbors {
    for other in loose.get(sheet) else continue {
      is_alike = other.kind == crossing.kind and other.name == crossing.name
      if layout.is_within_tolerance(crossing.at, other.at)
          or (is_alike and is_beside(layout, crossing.sheet, other.at)) {
        candidates.push(other)
      }
    }
  }

  nearest = candidates.min_by(other => crossing.at.squared_distance(other.at))
  problem: Problem = match nearest {
    none => :no_partner
    some(other) if other.kind != crossing.kind => :type_differs
    some(other) if other.name != crossing.name => :name_differs
    some(_) => :too_far
  }

  Mismatch {
    crossing: view_of(crossing),
    neighbors,
    problem,
    candidate: nearest.map(end => view_of(end)),
  }
}

fn is_beside(layout: Grid, sheet: SheetId, at: Point) -> Bool {
  Side.all.all(side => layout.inset(sheet, side, at) >= -layout.tolerance)
}

fn view_of(end: LineEnd) -> EndView {
  LineEnd { sheet, feature_id, kind, name, at, .. } = end
  EndView { sheet, feature_id, kind, name, at }
}
