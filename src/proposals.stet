// The routes for the review queue.
import error
import json { Json }
import server/http { Request, Response, SignedIn }
import server/verbs { Verbs }
import ./access
import ./drawing { Drawing }
import ./grid { SheetId }
import ./paging { Listing, PageSize }
import ./state { Proposal, Remark, Status, database }

const max_pending_per_surveyor = 10_000

pub fn add_routes(edit router: http.Router<Text>) {
  router.read("GET /proposals", list)
  router.read("GET /proposals/:id", show)
  router.write("POST /proposals/:id/merge", merge)
  router.write("POST /proposals/:id/reject", reject)

  // This leaves room for the longest line, even if it's indented.
  router.with(http.Options { max_body: 2 << 20 }, group => {
    group.write("POST /sheets/:sheet/proposals", propose)
  })
}

type Action = add

data DecisionView { editor: Text, decided_at: Moment, reason: Text }

data ProposalView {
  id: Text,
  sheet: SheetId,
  action: Action,
  feature_id: Text,
  drawing: Drawing,
  note: Text,
  author: Text,
  proposed_at: Moment,
  status: Status,
  decision: DecisionView?,
}

ProposalView is Json

fn view_of(id: Str, proposal: Proposal) -> ProposalView {
  Proposal { sheet, feature_id, drawing, note, author, proposed_at, .. } = proposal
  decision = proposal.decision.map(made => DecisionView {
    editor: made.editor,
    decided_at: made.decided_at,
    reason: made.reason,
  })

  ProposalView {
    id,
    sheet,
    action: :add,
    feature_id,
    drawing,
    note,
    author,
    proposed_at,
    status: proposal.status(),
    decision,
  }
}

data Filter { status: Status = :pending, sheet: SheetId?, from: Text = "", limit: PageSize = 100 }
Filter is http.Query

fn list(_: SignedIn<Text>, request: Request, filter: Filter) -> Listing<ProposalView> {
  database.read(request, state => {
    status = filter.status.name
    rows = if filter.sheet is some(sheet) {
      _ = state.grid_with(sheet)
      state.proposals.all_with_key(it => it.sheet_and_status, (sheet, status))
    } else {
      state.proposals.all_with_key(it => it.status, status)
    }

    paging.listing(rows.page(filter.from, filter.limit, (id, proposal) => view_of(id, proposal)))
  })
}

fn show(_: SignedIn<Text>, id: Str) -> ProposalView {
  view_of(id, error.found(database.state().proposals.get(id)))
}

data NewProposal is Json { action: Action, drawing: Drawing, note: Remark = "" }

fn propose(caller: SignedIn<Text>, request: Request, sheet: SheetId, new: NewProposal) -> Response {
  database.write(request, caller, (state, tx) => {
    access.permit(tx.role, :surveyor)
    layout = state.grid_with(sheet)
    if not new.drawing.fits(layout, sheet) {
      fail error.new(
        422,
        "the drawing leaves its sheet, so split it at the edge",
        code: "off_sheet",
      )
    }

    if state.proposals.count_by(it => it.pending_author, tx.user_id) >= max_pending_per_surveyor {
      fail error.conflict("too many of your proposals are waiting for review", code: "queue_full")
    }

    id = tx.new_id()
    proposal = Proposal {
      sheet,
      feature_id: tx.new_id(),
      drawing: error.check_field("drawing.name", new.drawing.with_normalized_name(), "is too long"),
      note: new.note,
      author: tx.user_id,
      proposed_at: tx.now,
    }

    state.proposals.insert(id, proposal)
    http.json_of(201, view_of(id, proposal))
  })
}

fn merge(caller: SignedIn<Text>, request: Request, id: Str) -> Response {
  database.write(request, caller, (state, tx) => {
    merged = state.decide(tx, id, is_merged: true, reason: "")
    http.json_of(200, view_of(id, merged))
  })
}

data Rejection is Json { reason: Remark }

fn reject(caller: SignedIn<Text>, request: Request, id: Str, sent: Rejection) -> Response {
  database.write(request, caller, (state, tx) => {
    rejected = state.decide(tx, id, is_merged: false, reason: sent.reason)
    http.json_of(200, view_of(id, rejected))
  })
}
