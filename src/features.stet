// The routes that read the working map.
import error
import json { Json }
import server/http { Request, SignedIn }
import server/verbs { Verbs }
import ./drawing { Drawing }
import ./grid { SheetId }
import ./paging { Cursor, Listing }
import ./state { Feature, database }

pub fn add_routes(edit router: http.Router<Text>) {
  router.read("GET /sheets/:sheet/features", list)
  router.read("GET /sheets/:sheet/features/:id", show)
}

pub data FeatureView is Json {
  id: Text,
  sheet: SheetId,
  version: Int,
  drawing: Drawing,
  proposal_id: Text,
}

// Returns none if the feature has been removed.
pub fn view_of(sheet: SheetId, id: Str, feature: Feature) -> FeatureView? {
  FeatureView {
    id,
    sheet,
    version: feature.version,
    drawing: try feature.drawing,
    proposal_id: feature.proposal_id,
  }
}

fn list(
  _: SignedIn<Text>,
  request: Request,
  sheet: SheetId,
  cursor: Cursor,
) -> Listing<FeatureView> {
  database.read(request, state => {
    _ = state.grid_with(sheet)
    rows = state.features.all().under(sheet)
    paging.listing(
      rows.page(cursor.from, cursor.limit, ((_, id), feature) => view_of(sheet, id, feature))
    )
  })
}

fn show(_: SignedIn<Text>, sheet: SheetId, id: Str) -> FeatureView {
  feature = error.found(database.state().features.get((sheet, id)))
  error.found(view_of(sheet, id, feature))
}
