// The routes that close editions and read them.
import error
import json { Json }
import server/http { Request, Response, SignedIn, Staff }
import server/verbs { Verbs }
import ./clearance
import ./features { FeatureView }
import ./grid { Grid, SheetId }
import ./mismatches
import ./paging { Cursor, Listing, PageSize }
import ./state { Edition, Title, database }

pub fn add_routes(edit router: http.Router<Text>) {
  router.with(mismatches.whole_map, group => group.write("POST /editions", close))
  router.read("GET /editions", list)
  router.read("GET /editions/:number", show)
  router.read("GET /editions/:number/features", list_features)
}

data EditionView is Json {
  number: Int,
  title: Text,
  grid: Grid,
  closed_by: Text,
  closed_at: Moment,
}

fn view_of(number: Int, edition: Edition) -> EditionView {
  Edition { title, grid: layout, closed_by, closed_at, .. } = edition
  EditionView { number, title, grid: layout, closed_by, closed_at }
}

data NewEdition is Json { title: Title }

// A large map takes too long to inspect inside a change, where every other writer would wait. The
// edition is the map that was inspected, so a merge that lands meanwhile belongs to the next one.
fn close(caller: Staff<Text>, request: Request, new: NewEdition) -> Response {
  verdict = database.read(request, state => clearance.inspect(state))

  // Refusing inside the write lets a repeat of a request that succeeded get its first reply.
  database.write(request, caller, (state, tx) => match verdict {
    :cleared(cleared) => {
      edition = state.close_edition(tx, cleared, new.title)
      http.json_of(201, view_of(cleared.edition, edition))
    }
    :blocked(count) => fail error.conflict(
      "crossings without a partner: {count}. GET /mismatches lists them",
      code: "mismatches",
    )
  })
}

fn list(_: SignedIn<Text>, request: Request, cursor: Cursor) -> Listing<EditionView> {
  database.read(request, state => {
    rows = state.editions.all()
    paging.listing(
      rows.page(cursor.from, cursor.limit, (number, edition) => view_of(number, edition))
    )
  })
}

fn show(_: SignedIn<Text>, number: Int) -> EditionView {
  view_of(number, error.found(database.state().editions.get(number)))
}

data Filter is http.Query { sheet: SheetId?, from: Text = "", limit: PageSize = 100 }

fn list_features(
  _: SignedIn<Text>,
  request: Request,
  number: Int,
  filter: Filter,
) -> Listing<FeatureView> {
  database.read(request, state => {
    edition = error.found(state.editions.get(number))
    rows = match filter.sheet {
      none => state.history.all()
      some(sheet) if edition.grid.has_sheet(sheet) => state.history.all().under(sheet)
      some(_) => fail error.not_found()
    }

    paging.listing(rows.page(filter.from, filter.limit, ((sheet, id, merge), feature) => {
      if state.is_in_edition(edition, sheet, id, merge) {
        features.view_of(sheet, id, feature)
      } else {
        none
      }
    }))
  })
}
