// The routes for corrections, which are groups of proposals that are decided or withdrawn together.
import error
import json { Json }
import server/http { Request, Response, SignedIn }
import server/verbs { Verbs }
import ./access
import ./drafts { NewCorrection }
import ./grid { SheetId }
import ./paging { Listing, PageSize }
import ./proposals { DecisionView, Rejection }
import ./state { Correction, Remark, State, Status, database }

pub fn add_routes(edit router: http.Router<Text>) {
  router.read("GET /corrections", list)
  router.read("GET /corrections/:id", show)
  router.write("PUT /corrections/:id/lock", lock_sheets)
  router.write("POST /corrections/:id/merge", merge)
  router.write("POST /corrections/:id/reject", reject)
  router.write("POST /corrections/:id/withdraw", withdraw)
  router.with(proposals.large_body, group => group.write("POST /corrections", propose))
}

data CorrectionView is Json {
  id: Text,
  note: Text,
  author: Text,
  proposed_at: Moment,
  status: Status,
  is_stale: Bool,  // It's pending, but can't be merged.
  sheets: List<SheetId>,
  proposal_ids: List<Text>,
  decision: DecisionView?,
  withdrawn_at: Moment?,
}

fn view_of(state: State, id: Str, correction: Correction) -> CorrectionView {
  Correction { proposal_ids, note, author, proposed_at, decision, withdrawn_at } = correction
  CorrectionView {
    id,
    note,
    author,
    proposed_at,
    status: correction.status(),
    is_stale: correction.status() is :pending and state.has_stale_part(correction),
    sheets: state.sheets_of(correction),
    proposal_ids,
    decision: decision.map(made => DecisionView(made)),
    withdrawn_at,
  }
}

data Filter is http.Query { status: Status = :pending, from: Text = "", limit: PageSize = 100 }

fn list(_: SignedIn<Text>, request: Request, filter: Filter) -> Listing<CorrectionView> {
  database.read(request, state => {
    rows = state.corrections.all_with_key(it => it.status, filter.status.name)
    paging.listing(
      rows.page(filter.from, filter.limit, (id, correction) => view_of(state, id, correction))
    )
  })
}

fn show(_: SignedIn<Text>, id: Str) -> CorrectionView {
  saved = database.state()
  view_of(saved, id, error.found(saved.corrections.get(id)))
}

fn propose(caller: SignedIn<Text>, request: Request, new: NewCorrection) -> Response {
  database.write(request, caller, (state, tx) => {
    (id, correction) = state.submit_correction(edit tx, new)
    http.json_of(201, view_of(state, id, correction))
  })
}

// A change that fails saves nothing, so this takes all of the locks or none.
fn lock_sheets(caller: SignedIn<Text>, request: Request, id: Str) -> Response {
  database.write(request, caller, (state, tx) => {
    access.permit(tx.role, :editor)
    correction = state.pending_correction(id)
    for sheet in state.sheets_of(correction) {
      if state.take_lock(tx, sheet) is none {
        fail error.conflict(
          "another editor holds the lock on sheet {sheet.in_words()}",
          code: "locked",
        )
      }
    }

    http.json_of(200, view_of(state, id, correction))
  })
}

fn merge(caller: SignedIn<Text>, request: Request, id: Str) -> Response {
  claim before State.decide_correction(_, _, decided, is_merged, _) { decided == id and is_merged }

  database.write(request, caller, (state, tx) => {
    merged = state.decide_correction(tx, id, is_merged: true, reason: "")
    http.json_of(200, view_of(state, id, merged))
  })
}

fn reject(caller: SignedIn<Text>, request: Request, id: Str, sent: Rejection) -> Response {
  claim before State.decide_correction(_, _, decided, is_merged, reason) {
    decided == id and not is_merged and reason == sent.reason
  }

  database.write(request, caller, (state, tx) => {
    rejected = state.decide_correction(tx, id, is_merged: false, reason: sent.reason)
    http.json_of(200, view_of(state, id, rejected))
  })
}

fn withdraw(caller: SignedIn<Text>, request: Request, id: Str) -> Response {
  claim before State.withdraw_correction(_, _, named) { named == id }

  database.write(request, caller, (state, tx) => {
    withdrawn = state.withdraw_correction(tx, id)
    http.json_of(200, view_of(state, id, withdrawn))
  })
}
