// The routes for corrections, which are groups of proposals that are decided or withdrawn together.
import error
import json { Json }
import server/http { Request, Response, SignedIn }
import server/saved_state { Tx }
import server/verbs { Verbs }
import ./access
import ./cutting
import ./drawing { Drawing }
import ./grid { SheetId }
import ./paging { Listing, PageSize }
import ./proposals { Action, DecisionView, NewProposal, Rejection, Version }
import ./state { Correction, Remark, State, Status, database }

const max_parts = 200

pub fn add_routes(edit router: http.Router<Text>) {
  router.read("GET /corrections", list)
  router.read("GET /corrections/:id", show)
  router.write("PUT /corrections/:id/lock", lock_sheets)
  router.write("POST /corrections/:id/merge", merge)
  router.write("POST /corrections/:id/reject", reject)
  router.write("POST /corrections/:id/withdraw", withdraw)
  router.with(proposals.large_body, group => group.write("POST /corrections", propose))
}

data CorrectionView is Json {
  id: Text,
  note: Text,
  author: Text,
  proposed_at: Moment,
  status: Status,
  is_stale: Bool,  // It's pending, but can't be merged.
  sheets: List<SheetId>,
  proposal_ids: List<Text>,
  decision: DecisionView?,
  withdrawn_at: Moment?,
}

fn view_of(state: State, id: Str, correction: Correction) -> CorrectionView {
  Correction { proposal_ids, note, author, proposed_at, decision, withdrawn_at } = correction
  CorrectionView {
    id,
    note,
    author,
    proposed_at,
    status: correction.status(),
    is_stale: correction.status() is :pending and state.has_stale_part(correction),
    sheets: state.sheets_of(correction),
    proposal_ids,
    decision: decision.map(made => DecisionView(made)),
    withdrawn_at,
  }
}

data Filter is http.Query { status: Status = :pending, from: Text = "", limit: PageSize = 100 }

fn list(_: SignedIn<Text>, request: Request, filter: Filter) -> Listing<CorrectionView> {
  database.read(request, state => {
    rows = state.corrections.all_with_key(it => it.status, filter.status.name)
    paging.listing(
      rows.page(filter.from, filter.limit, (id, correction) => view_of(state, id, correction))
    )
  })
}

fn show(_: SignedIn<Text>, id: Str) -> CorrectionView {
  saved = database.state()
  view_of(saved, id, error.found(saved.corrections.get(id)))
}

data NewPart {
  sheet: SheetId?,
  action: Action,
  feature_id: Text?,
  base_version: Version?,
  drawing: Drawing?,
}

data NewCorrection is Json { parts: List<NewPart>, note: Remark = "" }

fn propose(caller: SignedIn<Text>, request: Request, new: NewCorrection) -> Response {
  database.write(request, caller, (state, tx) => {
    (id, correction) = submit(edit state, edit tx, new)
    http.json_of(201, view_of(state, id, correction))
  })
}

// Adds a correction and its parts to the queue, and returns it with its id.
fn submit(edit state: State, edit tx: Tx, new: NewCorrection) -> (Text, Correction) {
  access.permit(tx.role, :surveyor)
  drafts = drafts_of(state, new)
  id = tx.new_id()
  var proposal_ids = List<Text>()
  for done, draft in drafts {
    invariant proposal_ids.size == done
    invariant every i in 0..done {
      state.proposals.row(proposal_ids[i]) is some(saved)
        and saved.correction_id == id
        and saved.status() is :pending
        and (saved.drawing is none) == (drafts[i].body.drawing is none)
    }

    invariant every other: Text {
      proposal_ids.has(other) or state.proposals.row(other) == (old state).proposals.row(other)
    }

    (part_id, _) = proposals.submit(edit state, edit tx, draft.sheet, draft.body, id) catch e {
      fail in_part(draft.place, e)
    }

    proposal_ids.push(part_id)
  }

  // Each drawing has passed this check, but a proof can't tell that a later removal adds nothing.
  if drafts.any(draft => draft.body.drawing is not none) {
    proposals.refuse_if_over_points(state, tx.user_id)
  }

  correction = Correction { proposal_ids, note: new.note, author: tx.user_id, proposed_at: tx.now }
  state.corrections.insert(id, correction)
  (id, correction)
}

// A proposal that's still to be checked, and the place in `parts` that it came from.
data Draft { place: Int, sheet: SheetId, body: NewProposal }

fn drafts_of(state: State, new: NewCorrection) -> List<Draft> {
  claim if succeeds { 1 <= result.size <= 200 }

  if not (1 <= new.parts.size <= max_parts) { fail wrong_part_count() }

  var drafts = List<Draft>()
  for place, sent in new.parts {
    NewPart { sheet, action, feature_id, base_version, drawing } = sent
    if feature_id is not none and new.parts[..place].any(other => other.feature_id == feature_id) {
      fail in_part(place, error.bad_request("an earlier part is about the same feature"))
    }

    body = NewProposal { action, feature_id, base_version, drawing, note: new.note }
    match sheet {
      some(named) => drafts.push(Draft { place, sheet: named, body })
      none => drafts.append(cut_up(state, place, body) catch e { fail in_part(place, e) })
    }

    if drafts.size > max_parts { fail wrong_part_count() }
  }

  drafts
}

// Returns a draft for each piece of a part that was sent without a sheet.
fn cut_up(state: State, place: Int, body: NewProposal) -> List<Draft> {
  claim if succeeds { result.size >= 1 }

  if body.target() is none and body.drawing is some(whole) and whole.geometry is :line(line) {
    layout = state.required_grid()
    pieces = cutting.cut(layout, line, max_parts) catch e {
      fail match e {
        :leaves_grid => error.new(422, "the line leaves the grid", code: "off_sheet")
        :too_many_pieces => wrong_part_count()
      }
    }

    return List.filled_by(pieces.size, i => Draft {
      place,
      sheet: pieces[i].sheet,
      body: NewProposal {
        action: :add,
        feature_id: none,
        base_version: none,
        drawing: cutting.drawing_of(whole, pieces, i),
        note: body.note,
      },
    })
  }

  fail error.bad_request("only a part that adds a line may leave out its sheet")
}

fn wrong_part_count() -> error.Error {
  error.bad_request("a correction must have 1 to {max_parts} parts, once its lines are cut")
}

// Names the part in a refusal, as the JSON reader does for one that's malformed.
fn in_part(place: Int, take refusal: error.Error) -> error.Error {
  field = error.field_of(refusal)
  path = if field.is_empty() { "parts[{place}]" } else { "parts[{place}].{field}" }
  error.with_field(refusal, path)
}

// A change that fails saves nothing, so this takes all of the locks or none.
fn lock_sheets(caller: SignedIn<Text>, request: Request, id: Str) -> Response {
  database.write(request, caller, (state, tx) => {
    access.permit(tx.role, :editor)
    correction = state.pending_correction(id)
    for sheet in state.sheets_of(correction) {
      if state.take_lock(tx, sheet) is none {
        fail error.conflict(
          "another editor holds the lock on sheet {sheet.column}-{sheet.row}",
          code: "locked",
        )
      }
    }

    http.json_of(200, view_of(state, id, correction))
  })
}

fn merge(caller: SignedIn<Text>, request: Request, id: Str) -> Response {
  claim before State.decide_correction(_, _, decided, is_merged, _) { decided == id and is_merged }

  database.write(request, caller, (state, tx) => {
    merged = state.decide_correction(tx, id, is_merged: true, reason: "")
    http.json_of(200, view_of(state, id, merged))
  })
}

fn reject(caller: SignedIn<Text>, request: Request, id: Str, sent: Rejection) -> Response {
  claim before State.decide_correction(_, _, decided, is_merged, reason) {
    decided == id and not is_merged and reason == sent.reason
  }

  database.write(request, caller, (state, tx) => {
    rejected = state.decide_correction(tx, id, is_merged: false, reason: sent.reason)
    http.json_of(200, view_of(state, id, rejected))
  })
}

fn withdraw(caller: SignedIn<Text>, request: Request, id: Str) -> Response {
  claim before State.withdraw_correction(_, _, named) { named == id }

  database.write(request, caller, (state, tx) => {
    withdrawn = state.withdraw_correction(tx, id)
    http.json_of(200, view_of(state, id, withdrawn))
  })
}
