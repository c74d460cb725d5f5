// The report of what stands in the way of an edition.
import json { Json }
import server/http { Request, Staff }
import server/verbs { Verbs }
import ./grid { Grid, Point, SheetId, Side }
import ./matching { FeatureTable, LineEnd }
import ./paging { PageSize }
import ./state { database }
import ./whole_map

pub fn add_routes(edit router: http.Router<Text>) {
  whole_map.without_limits(edit router, group => group.read("GET /mismatches", list))
}

type Problem = no_partner | too_far | type_differs | name_differs

data EndView { sheet: SheetId, feature_id: Text, kind: Text, name: Text, at: Point }
EndView is Json { kind as "type" }

data Mismatch { crossing: EndView, neighbors: List<SheetId>, problem: Problem, candidate: EndView? }
data Report is Json { total: Int, items: List<Mismatch> }
data Window is http.Query { skip: Size = 0, limit: PageSize = 100 }

fn list(_: Staff<Text>, request: Request, window: Window) -> Report {
  whole_map.in_turn(() => {
    database.read(request, state => report_on(state.required_grid(), state.features, window))
  })
}

fn report_on(layout: Grid, features: FeatureTable, window: Window) -> Report {
  unmatched = matching.unmatched_crossings(layout, features, window.skip, window.limit)
  var searches =
    unmatched.shown.map(crossing => Search { crossing, neighbors: crossing.neighbors(layout) })

  // Each neighbor's candidates go past the searches that look there, so none has to be kept.
  for sheet in Set.of(searches.flat_map(search => search.neighbors)).keys().sorted() {
    places = List.filled_by(searches.size, i => i).filter(i => searches[i].neighbors.has(sheet))
    matching.each_candidate(layout, features, sheet, end => {
      for i in places { searches[i].consider(layout, end) }
    })
  }

  Report { total: unmatched.total, items: searches.map(explain) }
}

// The candidate is a guess at the line that was meant to be the partner. It's the nearest free end
// on the other side that's either in the right place, or of the right type and name and within the
// tolerance of the crossing's sheet.
data Search { crossing: LineEnd, neighbors: List<SheetId>, nearest: LineEnd? = none }

// Of two that are as near, it keeps the first.
fn Search.consider(edit self, layout: Grid, other: LineEnd) {
  at = @crossing.at
  if @nearest is some(best) and at.squared_distance(best.at) <= at.squared_distance(other.at) {
    return
  }

  if layout.is_within_tolerance(at, other.at)
      or (other.kind == @crossing.kind
        and other.name == @crossing.name
        and is_beside(layout, @crossing.sheet, other.at)) {
    @nearest = other
  }
}

fn explain(search: Search) -> Mismatch {
  Search { crossing, neighbors, nearest } = search
  problem: Problem = match nearest {
    none => :no_partner
    some(other) if other.kind != crossing.kind => :type_differs
    some(other) if other.name != crossing.name => :name_differs
    some(_) => :too_far
  }

  Mismatch {
    crossing: view_of(crossing),
    neighbors,
    problem,
    candidate: nearest.map(end => view_of(end)),
  }
}

fn is_beside(layout: Grid, sheet: SheetId, at: Point) -> Bool {
  Side.all.all(side => layout.inset(sheet, side, at) >= -layout.tolerance)
}

fn view_of(end: LineEnd) -> EndView {
  LineEnd { sheet, feature_id, kind, name, at, .. } = end
  EndView { sheet, feature_id, kind, name, at }
}
