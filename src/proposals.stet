// The routes for the review queue.
import error
import json { Json }
import unicode
import server/http { Request, Response, SignedIn }
import server/saved_state { Tx }
import server/verbs { Verbs }
import ./access
import ./drawing { Drawing, End }
import ./grid { Grid, SheetId }
import ./matching_spec { is_marked }
import ./paging { Listing, PageSize }
import ./state { Decision, Proposal, Remark, State, Status, database }

const max_pending_per_surveyor = 10_000
const max_pending_points = 1_000_000

// This leaves room for the longest line, even if it's indented.
pub const large_body: http.Options = http.Options { max_body: 2 << 20 }

pub fn add_routes(edit router: http.Router<Text>) {
  router.read("GET /proposals", list)
  router.read("GET /proposals/:id", show)
  router.write("POST /proposals/:id/merge", merge)
  router.write("POST /proposals/:id/reject", reject)
  router.write("POST /proposals/:id/withdraw", withdraw)
  router.with(large_body, group => group.write("POST /sheets/:sheet/proposals", propose))
}

pub type Action = add | change | remove

fn action_of(proposal: Proposal) -> Action {
  if proposal.drawing is none {
    :remove
  } else if proposal.base_version == 0 {
    :add
  } else {
    :change
  }
}

pub data DecisionView is Json { editor: Text, decided_at: Moment, reason: Text }

pub fn DecisionView.new(made: Decision) -> DecisionView {
  DecisionView { editor: made.editor, decided_at: made.decided_at, reason: made.reason }
}

data ProposalView {
  id: Text,
  sheet: SheetId,
  action: Action,
  feature_id: Text,
  base_version: Int?,
  drawing: Drawing?,
  note: Text,
  author: Text,
  proposed_at: Moment,
  status: Status,
  is_stale: Bool,  // It's pending, but can't be merged.
  decision: DecisionView?,
  correction_id: Text?,
  withdrawn_at: Moment?,
}

ProposalView is Json

fn view_of(state: State, id: Str, proposal: Proposal) -> ProposalView {
  Proposal { sheet, feature_id, base_version, drawing, note, author, proposed_at, .. } = proposal
  decision = proposal.decision.map(made => DecisionView(made))
  ProposalView {
    id,
    sheet,
    action: action_of(proposal),
    feature_id,
    base_version: if base_version > 0 { base_version } else { none },
    drawing,
    note,
    author,
    proposed_at,
    status: proposal.status(),
    is_stale: proposal.status() is :pending and state.is_stale(proposal),
    decision,
    correction_id: proposal.correction_id,
    withdrawn_at: proposal.withdrawn_at,
  }
}

data Filter { status: Status = :pending, sheet: SheetId?, from: Text = "", limit: PageSize = 100 }
Filter is http.Query

fn list(_: SignedIn<Text>, request: Request, filter: Filter) -> Listing<ProposalView> {
  database.read(request, state => {
    status = filter.status.name
    rows = if filter.sheet is some(sheet) {
      _ = state.grid_with(sheet)
      state.proposals.all_with_key(it => it.sheet_and_status, (sheet, status))
    } else {
      state.proposals.all_with_key(it => it.status, status)
    }

    paging.listing(
      rows.page(filter.from, filter.limit, (id, proposal) => view_of(state, id, proposal))
    )
  })
}

fn show(_: SignedIn<Text>, id: Str) -> ProposalView {
  saved = database.state()
  view_of(saved, id, error.found(saved.proposals.get(id)))
}

pub type Version = Size where it >= 1

pub data NewProposal is Json {
  action: Action,
  feature_id: Text?,
  base_version: Version?,
  drawing: Drawing?,
  note: Remark = "",
}

// Returns the feature that's to be changed or removed, and its version, or none for an addition.
pub fn NewProposal.target(self) -> (Text, Size)? {
  match (@action, @feature_id, @base_version, @drawing is not none) {
    (:add, none, none, true) => none
    (:change, some(id), some(version), true) | (:remove, some(id), some(version), false) =>
      (id, version)
    (:add, _, _, _) =>
      fail error.bad_request("add takes a drawing, and no feature_id or base_version")
    (:change, _, _, _) =>
      fail error.bad_request("change takes a feature_id, a base_version and a drawing")
    (:remove, _, _, _) =>
      fail error.bad_request("remove takes a feature_id and a base_version, and no drawing")
  }
}

fn checked_drawing(sent: Drawing, layout: Grid, sheet: SheetId) -> Drawing {
  if not sent.fits(layout, sheet) {
    fail error.new(422, "the drawing leaves its sheet, so split it at the edge", code: "off_sheet")
  }

  error.check_field("drawing.name", sent.normalized(), "is too long")
}

fn propose(caller: SignedIn<Text>, request: Request, sheet: SheetId, new: NewProposal) -> Response {
  claim before submit(_, _, to, sent, correction_id) {
    to == sheet and sent == new and correction_id is none
  }

  database.write(request, caller, (state, tx) => {
    (id, proposal) = submit(edit state, edit tx, sheet, new)
    http.json_of(201, view_of(state, id, proposal))
  })
}

// Adds a proposal to the queue, and returns it with its id.
pub fn submit(
  edit state: State,
  edit tx: Tx,
  sheet: SheetId,
  new: NewProposal,
  correction_id: Text? = none,
) -> (Text, Proposal) {
  claim if succeeds {
    (id, saved) = result
    state.proposals.row(id) == saved
      and saved.sheet == sheet
      and is_as_sent(saved, new)
      and saved.proposed_at == tx.now
      and saved.correction_id == correction_id
      and (old state).proposals.row(id) is none
      and state.proposals.differs_only_at(old state.proposals, id)
  }

  // It's based on the feature's current version, which is 0 for a new one. Only an addition may be
  // about a feature that isn't on the map.
  claim if succeeds {
    target = state.features.row((sheet, result.1.feature_id))
    if new.action is :add {
      (target?.version else 0) == 0
    } else {
      target?.drawing is not none and target?.version == result.1.base_version
    }
  }

  claim if succeeds and new.drawing is not none {
    state.pending_points(result.1.author) <= 1_000_000
  }

  access.permit(tx.role, :surveyor)
  layout = state.grid_with(sheet)
  target = new.target()
  if target is some((target_id, _)) and state.features.get((sheet, target_id))?.drawing is none {
    fail error.new(404, "this sheet has no such feature", code: "no_such_feature")
  }

  if state.proposals.count_by(it => it.pending_author, tx.user_id) >= max_pending_per_surveyor {
    fail error.conflict("too many of your proposals are waiting for review", code: "queue_full")
  }

  (feature_id, base_version) = target else (tx.new_id(), 0)
  proposal = Proposal {
    sheet,
    feature_id,
    base_version,
    drawing: if new.drawing is some(sent) { checked_drawing(sent, layout, sheet) } else { none },
    note: new.note,
    author: tx.user_id,
    proposed_at: tx.now,
    correction_id,
  }

  state.refuse_if_stale(proposal)
  id = tx.new_id()
  state.proposals.insert(id, proposal)

  // The total now includes this proposal, which isn't saved if the change fails.
  if new.drawing is not none { refuse_if_over_points(state, proposal.author) }
  (id, proposal)
}

pub fn refuse_if_over_points(state: State, surveyor: Str) {
  if state.pending_points(surveyor) > max_pending_points {
    fail error.conflict(
      "your pending proposals may hold {max_pending_points} points in all",
      code: "queue_full",
    )
  }
}

spec fn is_as_sent(saved: Proposal, new: NewProposal) -> Bool {
  has_same_target = match new.action {
    :add => saved.base_version == 0
    :change | :remove =>
      new.feature_id == saved.feature_id and new.base_version == saved.base_version
  }

  has_same_drawing = match (saved.drawing, new.drawing) {
    (none, none) => new.action is :remove
    (some(kept), some(sent)) => new.action is not :remove
      and kept.kind == sent.kind
      and kept.geometry == sent.geometry
      and kept.name == unicode.nfc(unicode.trim(sent.name))
      and every end: End { is_marked(kept, end) == is_marked(sent, end) }
    else => false
  }

  has_same_target and has_same_drawing and saved.note == new.note
}

fn merge(caller: SignedIn<Text>, request: Request, id: Str) -> Response {
  claim before State.decide(_, _, decided, is_merged, _) { decided == id and is_merged }

  database.write(request, caller, (state, tx) => {
    merged = state.decide(tx, id, is_merged: true, reason: "")
    http.json_of(200, view_of(state, id, merged))
  })
}

pub data Rejection is Json { reason: Remark }

fn reject(caller: SignedIn<Text>, request: Request, id: Str, sent: Rejection) -> Response {
  claim before State.decide(_, _, decided, is_merged, reason) {
    decided == id and not is_merged and reason == sent.reason
  }

  database.write(request, caller, (state, tx) => {
    rejected = state.decide(tx, id, is_merged: false, reason: sent.reason)
    http.json_of(200, view_of(state, id, rejected))
  })
}

fn withdraw(caller: SignedIn<Text>, request: Request, id: Str) -> Response {
  claim before State.withdraw(_, _, named) { named == id }

  database.write(request, caller, (state, tx) => {
    withdrawn = state.withdraw(tx, id)
    http.json_of(200, view_of(state, id, withdrawn))
  })
}
