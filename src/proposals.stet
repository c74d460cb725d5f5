// The routes for the review queue.
import error
import json { Json }
import server/http { Request, Response, SignedIn }
import server/verbs { Verbs }
import ./drafts { Action, NewProposal }
import ./drawing { Drawing }
import ./grid { SheetId }
import ./paging { Listing, PageSize }
import ./state { Decision, Proposal, Remark, State, Status, database }

// This leaves room for the longest line, even if it's indented.
pub const large_body: http.Options = http.Options { max_body: 2 << 20 }

pub fn add_routes(edit router: http.Router<Text>) {
  router.read("GET /proposals", list)
  router.read("GET /proposals/:id", show)
  router.write("POST /proposals/:id/merge", merge)
  router.write("POST /proposals/:id/reject", reject)
  router.write("POST /proposals/:id/withdraw", withdraw)
  router.with(large_body, group => group.write("POST /sheets/:sheet/proposals", propose))
}

fn action_of(proposal: Proposal) -> Action {
  if proposal.drawing is none {
    :remove
  } else if proposal.base_version == 0 {
    :add
  } else {
    :change
  }
}

pub data DecisionView is Json { editor: Text, decided_at: Moment, reason: Text }

pub fn DecisionView.new(made: Decision) -> DecisionView {
  DecisionView { editor: made.editor, decided_at: made.decided_at, reason: made.reason }
}

data ProposalView {
  id: Text,
  sheet: SheetId,
  action: Action,
  feature_id: Text,
  base_version: Int?,
  drawing: Drawing?,
  note: Text,
  author: Text,
  proposed_at: Moment,
  status: Status,
  is_stale: Bool,  // It's pending, but can't be merged.
  decision: DecisionView?,
  correction_id: Text?,
  withdrawn_at: Moment?,
}

ProposalView is Json

fn view_of(state: State, id: Str, proposal: Proposal) -> ProposalView {
  Proposal { sheet, feature_id, base_version, drawing, note, author, proposed_at, .. } = proposal
  decision = proposal.decision.map(made => DecisionView(made))
  ProposalView {
    id,
    sheet,
    action: action_of(proposal),
    feature_id,
    base_version: if base_version > 0 { base_version } else { none },
    drawing,
    note,
    author,
    proposed_at,
    status: proposal.status(),
    is_stale: proposal.status() is :pending and state.is_stale(proposal),
    decision,
    correction_id: proposal.correction_id,
    withdrawn_at: proposal.withdrawn_at,
  }
}

data Filter { status: Status = :pending, sheet: SheetId?, from: Text = "", limit: PageSize = 100 }
Filter is http.Query

fn list(_: SignedIn<Text>, request: Request, filter: Filter) -> Listing<ProposalView> {
  database.read(request, state => {
    status = filter.status.name
    rows = if filter.sheet is some(sheet) {
      _ = state.grid_with(sheet)
      state.proposals.all_with_key(it => it.sheet_and_status, (sheet, status))
    } else {
      state.proposals.all_with_key(it => it.status, status)
    }

    paging.listing(
      rows.page(filter.from, filter.limit, (id, proposal) => view_of(state, id, proposal))
    )
  })
}

fn show(_: SignedIn<Text>, id: Str) -> ProposalView {
  saved = database.state()
  view_of(saved, id, error.found(saved.proposals.get(id)))
}

fn propose(caller: SignedIn<Text>, request: Request, sheet: SheetId, new: NewProposal) -> Response {
  claim before State.submit(_, _, to, sent, correction_id) {
    to == sheet and sent == new and correction_id is none
  }

  database.write(request, caller, (state, tx) => {
    (id, proposal) = state.submit(edit tx, sheet, new)
    http.json_of(201, view_of(state, id, proposal))
  })
}

fn merge(caller: SignedIn<Text>, request: Request, id: Str) -> Response {
  claim before State.decide(_, _, decided, is_merged, _) { decided == id and is_merged }

  database.write(request, caller, (state, tx) => {
    merged = state.decide(tx, id, is_merged: true, reason: "")
    http.json_of(200, view_of(state, id, merged))
  })
}

pub data Rejection is Json { reason: Remark }

fn reject(caller: SignedIn<Text>, request: Request, id: Str, sent: Rejection) -> Response {
  claim before State.decide(_, _, decided, is_merged, reason) {
    decided == id and not is_merged and reason == sent.reason
  }

  database.write(request, caller, (state, tx) => {
    rejected = state.decide(tx, id, is_merged: false, reason: sent.reason)
    http.json_of(200, view_of(state, id, rejected))
  })
}

fn withdraw(caller: SignedIn<Text>, request: Request, id: Str) -> Response {
  claim before State.withdraw(_, _, named) { named == id }

  database.write(request, caller, (state, tx) => {
    withdrawn = state.withdraw(tx, id)
    http.json_of(200, view_of(state, id, withdrawn))
  })
}
