// The stored data. The steps of the review process are in these parts, by subject.
part state_locks, state_proposals, state_corrections, state_limits, state_editions

// These check the steps: the rules that every change has to follow, what those keep true of all the
// rows, and the terms that the steps' own claims use.
part state_rules, state_spec, state_steps_spec

import error
import json { Json }
import time { Date }
import unicode
import server/saved_state { Tx }
import server/store
import ./access { Role }
import ./clearance { Clearance, Edition, Title }
import ./drafts { NewCorrection, NewProposal, checked_drawing, drafts_of, in_part }
import ./drawing { Drawing, End }
import ./grid { Grid, SheetId }
import ./matching_spec { is_marked, stays_on }

pub data Lock { holder: Text, expires_at: Moment }
pub Lock is Json

pub type Remark = Text where it.size <= 2_000
pub type Status = pending | merged | rejected | withdrawn

pub data Decision { is_merged: Bool, editor: Text, decided_at: Moment, reason: Remark = "" }

pub data Proposal {
  sheet: SheetId,
  feature_id: Text,
  base_version: Size,  // The version that the surveyor worked from, or 0 for a new feature.
  drawing: Drawing?,   // This is none for a removal.
  note: Remark,
  author: Text,
  proposed_at: Moment,
  decision: Decision? = none,
  correction_id: Text? = none,
  withdrawn_at: Moment? = none,  // A withdrawn proposal never has a decision.
}

fn status_of(decision: Decision?, withdrawn_at: Moment?) -> Status {
  match decision {
    none => if withdrawn_at is none { :pending } else { :withdrawn }
    some(made) => if made.is_merged { :merged } else { :rejected }
  }
}

pub fn Proposal.status(self) -> Status { status_of(@decision, @withdrawn_at) }

fn Proposal.point_count(self) -> Size { @drawing?.point_count() else 0 }

pub data ProposalIndexes {
  status: store.Index<Text>,
  sheet_and_status: store.Index<(SheetId, Text)>,
  pending_author: store.Index<Text>,  // Its amounts are the points that are drawn.
}

pub ProposalIndexes is store.Indexes<Text, Proposal> {
  fn add_keys(edit self, _id: Text, proposal: Proposal) {
    @status.add(proposal.status().name)
    @sheet_and_status.add((proposal.sheet, proposal.status().name))
    if proposal.status() is :pending {
      @pending_author.add_amount(proposal.author, proposal.point_count())
    }
  }
}

// A group of proposals, its parts, that are decided or withdrawn together.
pub data Correction {
  proposal_ids: List<Text>,
  note: Remark,
  author: Text,
  proposed_at: Moment,
  decision: Decision? = none,
  withdrawn_at: Moment? = none,  // A withdrawn correction never has a decision.
}

pub fn Correction.status(self) -> Status { status_of(@decision, @withdrawn_at) }

pub data CorrectionIndexes { status: store.Index<Text> }

pub CorrectionIndexes is store.Indexes<Text, Correction> {
  fn add_keys(edit self, _id: Text, correction: Correction) {
    @status.add(correction.status().name)
  }
}

// How much one surveyor has withdrawn in one day.
pub data WithdrawalTotals { proposals: Size = 0, points: Size = 0 }

// A removed feature keeps its row, with no drawing, so that its version never starts again.
pub data Feature { version: Int, drawing: Drawing?, proposal_id: Text }

pub type State {
  pub grid: Grid? = none,

  // A lock that has run out stays here until someone replaces it.
  pub locks: store.Table<SheetId, Lock> = store.Table(),

  // Their ids are in the order that they were proposed.
  pub proposals: store.Table<Text, Proposal, store.InMemory, ProposalIndexes> = store.Table(),

  // Their ids are in that order too.
  pub corrections: store.Table<Text, Correction, store.InMemory, CorrectionIndexes> = store.Table(),

  // By surveyor and UTC day. It leaves out what was withdrawn before there were daily limits.
  pub readonly withdrawal_totals: store.Table<(Text, Date), WithdrawalTotals> = store.Table(),

  // The working map, by sheet and feature id.
  pub readonly features: store.Table<(SheetId, Text), Feature> = store.Table(),

  // Every version that a feature has had, by sheet, feature id and the merge that made it. Merges
  // are numbered from 1, and a correction's parts share one.
  pub readonly history: store.Table<(SheetId, Text, Int), Feature> = store.Table(),
  pub readonly merge_count: Size = 0,

  // They're numbered from 1.
  pub readonly editions: store.Table<Int, Edition> = store.Table(),
}

pub State is store.Tables { withdrawal_totals as "withdrawn" }

pub const database = saved_state.Database<State>.new()

pub fn State.required_grid(self) -> Grid {
  @grid else fail error.conflict("the grid hasn't been set", code: "no_grid")
}

// Returns the grid, or fails with 404 unless it has this sheet.
pub fn State.grid_with(self, sheet: SheetId) -> Grid {
  if @grid is some(layout) and layout.has_sheet(sheet) { return layout }
  fail error.not_found()
}

// Once anything has been drawn on the sheets, they can't move. Only the tolerance can change.
pub fn State.allows_grid(self, wanted: Grid) -> Bool {
  @proposals.size() == 0 or (@grid is some(layout) and layout.has_same_sheets(wanted))
}
