// The routes that close editions and read them.
part editions_spec

import error
import json { Json }
import server/http { Request, Response, SignedIn, Staff }
import server/verbs { Verbs }
import ./clearance { Clearance, Edition, Title }
import ./drawing { Drawing, Geometry }
import ./features { FeatureView }
import ./grid { Grid, SheetId }
import ./matching { LineEnd }
import ./matching_spec {
  is_end_of, is_partner, is_on_map, is_mismatch, crosses_to, lies_on, stays_on, touch, comes_near,
}
import ./paging { Cursor, Listing, PageSize }
import ./state { Feature, State, database }
import ./whole_map

pub fn add_routes(edit router: http.Router<Text>) {
  whole_map.without_limits(edit router, group => group.write("POST /editions", close))
  router.read("GET /editions", list)
  router.read("GET /editions/:number", show)
  router.read("GET /editions/:number/features", list_features)
}

data EditionView is Json {
  number: Int,
  title: Text,
  grid: Grid,
  closed_by: Text,
  closed_at: Moment,
}

fn view_of(number: Int, edition: Edition) -> EditionView {
  Edition { title, grid: layout, closed_by, closed_at, .. } = edition
  EditionView { number, title, grid: layout, closed_by, closed_at }
}

data NewEdition is Json { title: Title }

// A large map takes too long to inspect inside a change, where every other writer would wait. The
// edition is the map that was inspected, so a merge that lands meanwhile belongs to the next one.
fn close(caller: Staff<Text>, request: Request, new: NewEdition) -> Response {
  claim before State.close_edition(_, _, _, title) { title == new.title }

  // The turn lasts until the edition is saved, so that the next close starts from it.
  whole_map.in_turn(() => {
    verdict = database.read(request, state => clearance.inspect(state))

    // Refusing inside the write lets a repeat of a request that succeeded get its first reply.
    database.write(request, caller, (state, tx) => match verdict {
      :cleared(cleared) => {
        edition = state.close_edition(tx, cleared, new.title)
        http.json_of(201, view_of(cleared.edition, edition))
      }
      :blocked(count) => fail error.conflict(
        "crossings without a partner: {count}. GET /mismatches lists them",
        code: "mismatches",
      )
    })
  })
}

fn list(_: SignedIn<Text>, request: Request, cursor: Cursor) -> Listing<EditionView> {
  database.read(request, state => {
    rows = state.editions.all()
    paging.listing(
      rows.page(cursor.from, cursor.limit, (number, edition) => view_of(number, edition))
    )
  })
}

fn show(_: SignedIn<Text>, number: Int) -> EditionView {
  view_of(number, error.found(database.state().editions.get(number)))
}

data Filter is http.Query { sheet: SheetId?, from: Text = "", limit: PageSize = 100 }

fn list_features(
  _: SignedIn<Text>,
  request: Request,
  number: Int,
  filter: Filter,
) -> Listing<FeatureView> {
  database.read(request, state => page_of(state, number, filter))
}

// The store ends a page once its items take a certain amount of memory, so a new field in them
// would move the page breaks of editions that are already closed. Pages are therefore measured in
// these, which are the size that a FeatureView was in the first release. Never add or remove a
// field.
data PageEntry {
  id: Text,
  sheet: SheetId,
  merge: Int,
  kind: Text,
  name: Text,
  geometry: Geometry,
  proposal_id: Text,
}

fn entry_of(merge: Int, take item: FeatureView) -> PageEntry {
  FeatureView { id, sheet, drawing: drawn, proposal_id, .. } = take item
  Drawing { kind, name, geometry, .. } = take drawn
  PageEntry { id, sheet, merge, kind, name, geometry, proposal_id }
}

// The store says that each row is on exactly one page, but a proof can't tell which.
fn page_of(state: State, number: Int, filter: Filter) -> Listing<FeatureView> {
  claim succeeds
    == (state.editions.row(number) is some(edition)
      and (if filter.sheet is some(sheet) { edition.grid.has_sheet(sheet) } else { true }))
  claim if succeeds and state.editions.row(number) is some(edition) {
    every item in result.items {
      gives(state, edition, item) and (filter.sheet is none or filter.sheet == item.sheet)
    }
  }

  edition = error.found(state.editions.get(number))
  rows = match filter.sheet {
    none => state.history.all()
    some(sheet) if edition.grid.has_sheet(sheet) => state.history.all().under(sheet)
    some(_) => fail error.not_found()
  }

  // No row that was asked for is left out of the walk.
  prove rows.plan.is_exact and not rows.plan.is_limited and every key: (SheetId, Text, Int) {
    if filter.sheet is none or filter.sheet == key.0 {
      rows.plan.rows.has(key) == (state.history.row(key) is not none)
    }
  }

  spec walked = rows.plan.rows
  prove every key: (SheetId, Text, Int) {
    if walked.get(key) is some(feature) {
      state.history.row(key) == feature and (filter.sheet is none or filter.sheet == key.0)
    }
  }

  page = rows.page(filter.from, filter.limit, ((sheet, id, merge), feature) => {
    some(entry_of(merge, try item_for(state, edition, sheet, id, merge, feature)))
  })

  // Each entry comes from a row of the walk, which was its feature's latest as the edition closed.
  prove every entry in page.items {
    walked.has((entry.sheet, entry.id, entry.merge))
      and state.is_latest(edition.merge_count, entry.sheet, entry.id, entry.merge)
  }

  items = page.items.filter_map(PageEntry { sheet, id, merge, .. } => {
    features.view_of(
      sheet,
      id,
      state.history.get((sheet, id, merge)) else panic("it was just read"),
    )
  })

  Listing { items, next: page.next }
}

// Returns what the edition shows for a row of the history, if anything.
fn item_for(
  state: State,
  edition: Edition,
  sheet: SheetId,
  id: Str,
  merge: Int,
  feature: Feature,
) -> FeatureView? {
  claim (result is not none)
    == (state.is_latest(edition.merge_count, sheet, id, merge) and feature.drawing is not none)
  claim if result is some(item) {
    item.sheet == sheet and item.id == id and feature_of(item) == feature
  }

  if state.is_in_edition(edition, sheet, id, merge) {
    features.view_of(sheet, id, feature)
  } else {
    none
  }
}
