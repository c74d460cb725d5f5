// The stored data. state_rules.stet has the rules that every change to it has to follow, and
// state_spec.stet has what they keep true.
part state_rules, state_spec

import error
import json { Json }
import time { Date }
import server/saved_state { Tx }
import server/store
import ./access { Role }
import ./clearance { Clearance, Edition, Title }
import ./drawing { Drawing }
import ./grid { Grid, SheetId }
import ./matching_spec { stays_on }

// How long a lock lasts unless its holder renews it.
const lock_lifetime = 30m

// What one surveyor may withdraw in one UTC day.
const max_daily_proposals = 10_000
const max_daily_points = 1_000_000

pub data Lock { holder: Text, expires_at: Moment }
pub Lock is Json

pub type Remark = Text where it.size <= 2_000
pub type Status = pending | merged | rejected | withdrawn

pub data Decision { is_merged: Bool, editor: Text, decided_at: Moment, reason: Remark = "" }

pub data Proposal {
  sheet: SheetId,
  feature_id: Text,
  base_version: Size,  // The version that the surveyor worked from, or 0 for a new feature.
  drawing: Drawing?,   // This is none for a removal.
  note: Remark,
  author: Text,
  proposed_at: Moment,
  decision: Decision? = none,
  correction_id: Text? = none,
  withdrawn_at: Moment? = none,  // A withdrawn proposal never has a decision.
}

fn status_of(decision: Decision?, withdrawn_at: Moment?) -> Status {
  match decision {
    none => if withdrawn_at is none { :pending } else { :withdrawn }
    some(made) => if made.is_merged { :merged } else { :rejected }
  }
}

pub fn Proposal.status(self) -> Status { status_of(@decision, @withdrawn_at) }

fn Proposal.point_count(self) -> Size { @drawing?.point_count() else 0 }

// Fails with 409 unless it can be merged, rejected or withdrawn by itself.
fn Proposal.refuse_unless_pending_alone(self) {
  if @status() is not :pending {
    fail error.conflict("this proposal is already {@status()}", code: "already_decided")
  }

  if @correction_id is not none {
    fail error.conflict("this proposal is decided with its correction", code: "part_of_correction")
  }
}

pub data ProposalIndexes {
  status: store.Index<Text>,
  sheet_and_status: store.Index<(SheetId, Text)>,
  pending_author: store.Index<Text>,  // Its amounts are the points that are drawn.
}

pub ProposalIndexes is store.Indexes<Text, Proposal> {
  fn add_keys(edit self, _id: Text, proposal: Proposal) {
    @status.add(proposal.status().name)
    @sheet_and_status.add((proposal.sheet, proposal.status().name))
    if proposal.status() is :pending {
      @pending_author.add_amount(proposal.author, proposal.point_count())
    }
  }
}

// A group of proposals, its parts, that are decided or withdrawn together.
pub data Correction {
  proposal_ids: List<Text>,
  note: Remark,
  author: Text,
  proposed_at: Moment,
  decision: Decision? = none,
  withdrawn_at: Moment? = none,  // A withdrawn correction never has a decision.
}

pub fn Correction.status(self) -> Status { status_of(@decision, @withdrawn_at) }

fn Correction.refuse_unless_pending(self) {
  if @status() is not :pending {
    fail error.conflict("this correction is already {@status()}", code: "already_decided")
  }
}

pub data CorrectionIndexes { status: store.Index<Text> }

pub CorrectionIndexes is store.Indexes<Text, Correction> {
  fn add_keys(edit self, _id: Text, correction: Correction) {
    @status.add(correction.status().name)
  }
}

// How much one surveyor has withdrawn in one day.
pub data Withdrawn { proposals: Size = 0, points: Size = 0 }

// A removed feature keeps its row, with no drawing, so that its version never starts again.
pub data Feature { version: Int, drawing: Drawing?, proposal_id: Text }

pub type State {
  pub grid: Grid? = none,

  // A lock that has run out stays here until someone replaces it.
  pub locks: store.Table<SheetId, Lock> = store.Table(),

  // Their ids are in the order that they were proposed.
  pub proposals: store.Table<Text, Proposal, store.InMemory, ProposalIndexes> = store.Table(),

  // Their ids are in that order too.
  pub corrections: store.Table<Text, Correction, store.InMemory, CorrectionIndexes> = store.Table(),

  // By surveyor and UTC day. It leaves out what was withdrawn before there were daily limits.
  pub readonly withdrawn: store.Table<(Text, Date), Withdrawn> = store.Table(),

  // The working map, by sheet and feature id.
  pub readonly features: store.Table<(SheetId, Text), Feature> = store.Table(),

  // Every version that a feature has had, by sheet, feature id and the merge that made it. Merges
  // are numbered from 1, and a correction's parts share one.
  pub readonly history: store.Table<(SheetId, Text, Int), Feature> = store.Table(),
  pub readonly merge_count: Size = 0,

  // They're numbered from 1.
  pub readonly editions: store.Table<Int, Edition> = store.Table(),
}

pub State is store.Tables

pub const database = saved_state.Database<State>.new()

pub fn State.required_grid(self) -> Grid {
  @grid else fail error.conflict("the grid hasn't been set", code: "no_grid")
}

// Returns the grid, or fails with 404 unless it has this sheet.
pub fn State.grid_with(self, sheet: SheetId) -> Grid {
  if @grid is some(layout) and layout.has_sheet(sheet) { return layout }
  fail error.not_found()
}

// Once anything has been drawn on the sheets, they can't move. Only the tolerance can change.
pub fn State.allows_grid(self, wanted: Grid) -> Bool {
  @proposals.size() == 0 or (@grid is some(layout) and layout.has_same_sheets(wanted))
}

pub fn State.current_lock(self, sheet: SheetId, now: Moment) -> Lock? {
  lock = try @locks.get(sheet)
  if now < lock.expires_at { lock } else { none }
}

// Takes or renews the lock for the user of `tx`, or returns none if another editor holds it.
pub fn State.take_lock(edit self, tx: Tx, sheet: SheetId) -> Lock? {
  if @current_lock(sheet, tx.now) is some(held) and held.holder != tx.user_id { return none }
  lock = Lock { holder: tx.user_id, expires_at: tx.now + lock_lifetime }
  @locks.put(sheet, lock)
  lock
}

pub fn State.pending_points(self, surveyor: Str) -> Size {
  @proposals.sum_by(it => it.pending_author, surveyor)
}

// Returns whether the feature has been changed or removed since the version that the proposal is
// based on.
pub fn State.is_stale(self, proposal: Proposal) -> Bool {
  version = @features.read((proposal.sheet, proposal.feature_id), feature => feature.version)
  (version else 0) != proposal.base_version
}

pub fn State.refuse_if_stale(self, proposal: Proposal) {
  if @is_stale(proposal) {
    fail error.conflict("the feature isn't at version {proposal.base_version}", code: "stale")
  }
}

// Fails with 404 if there's no such correction, and with 409 if it's been decided or withdrawn.
pub fn State.pending_correction(self, id: Str) -> Correction {
  correction = error.found(@corrections.get(id))
  correction.refuse_unless_pending()
  correction
}

// Reads a part of a correction without copying its drawing.
fn State.read_part<Result: Owned>(self, id: Str, look: fn(Proposal) -> Result) -> Result {
  @proposals.read(id, look) else panic("a correction's parts are never removed")
}

fn State.pending_part(self, correction_id: Str, id: Str) -> Proposal {
  proposal = @proposals.get(id) else panic("a correction's parts are never removed")
  if proposal.status() is not :pending or proposal.correction_id != correction_id {
    panic("a pending correction's parts are its own, and pending")
  }

  proposal
}

pub fn State.has_stale_part(self, correction: Correction) -> Bool {
  correction.proposal_ids.any(id => @read_part(id, proposal => @is_stale(proposal)))
}

// Returns the sheets that its parts are on, once each, by column and then row.
pub fn State.sheets_of(self, correction: Correction) -> List<SheetId> {
  claim every sheet: SheetId {
    result.has(sheet) == any id in correction.proposal_ids { @proposals.row(id)?.sheet == sheet }
  }

  var sheets = correction.proposal_ids.map(id => @read_part(id, proposal => proposal.sheet))
  sheets.sort()
  sheets.dedup()
  sheets
}

// Merges or rejects a proposal as the user of `tx`, and returns it.
pub fn State.decide(edit self, tx: Tx, id: Str, is_merged: Bool, take reason: Remark) -> Proposal {
  claim succeeds == (old self).may_decide(tx, id, is_merged)
  claim if succeeds {
    @proposals.row(id) == result
      and result.decision
        == Decision { is_merged, editor: tx.user_id, decided_at: tx.now, reason: old reason }
      and @proposals.differs_only_at(old @proposals, id)
  }

  access.permit(tx.role, :editor)
  var proposal = error.found(@proposals.get(id))
  proposal.refuse_unless_pending_alone()
  if @current_lock(proposal.sheet, tx.now)?.holder != tx.user_id {
    fail error.conflict("you don't hold this sheet's lock", code: "lock_not_held")
  }

  if is_merged {
    @refuse_if_stale(proposal)
    @merge_count += 1
    @put_on_map(id, proposal)
  }

  proposal.decision = Decision { is_merged, editor: tx.user_id, decided_at: tx.now, reason }
  @proposals.put(id, proposal)
  proposal
}

spec fn State.may_decide(self, tx: Tx, id: Text, is_merged: Bool) -> Bool {
  @proposals.row(id) is some(proposal)
    and tx.role == Role.editor.level
    and proposal.decision is none
    and proposal.withdrawn_at is none
    and proposal.correction_id is none
    and @is_ready(tx, proposal, is_merged)
}

// Whether the user of `tx` holds the proposal's sheet and, for a merge, its base is still current.
spec fn State.is_ready(self, tx: Tx, proposal: Proposal, is_merged: Bool) -> Bool {
  lock = @locks.row(proposal.sheet) else return false
  version = @features.row((proposal.sheet, proposal.feature_id))?.version else 0
  lock.holder == tx.user_id
    and tx.now < lock.expires_at
    and (not is_merged or proposal.base_version == version)
}

// Withdraws a proposal as the user of `tx`, and returns it.
pub fn State.withdraw(edit self, tx: Tx, id: Str) -> Proposal {
  claim succeeds == (old self).may_withdraw(tx, id)
  claim if succeeds {
    (old @proposals).row(id) is some(was)
      and result == Proposal { ..was, withdrawn_at: tx.now }
      and @proposals.row(id) == result
      and @proposals.differs_only_at(old @proposals, id)
  }

  access.permit(tx.role, :surveyor)
  var proposal = error.found(@proposals.get(id))
  if proposal.author != tx.user_id {
    fail error.forbidden("only its author can withdraw a proposal", code: "not_author")
  }

  proposal.refuse_unless_pending_alone()
  @count_withdrawal(tx, 1, proposal.point_count())
  proposal.withdrawn_at = tx.now
  @proposals.put(id, proposal)
  proposal
}

spec fn State.may_withdraw(self, tx: Tx, id: Text) -> Bool {
  @proposals.row(id) is some(proposal)
    and tx.role == Role.surveyor.level
    and proposal.author == tx.user_id
    and proposal.decision is none
    and proposal.withdrawn_at is none
    and proposal.correction_id is none
    and @has_room_today(tx, 1, @points_of(id))
}

// Adds to the totals of the user of `tx`, or fails with 409 if that would pass a limit.
fn State.count_withdrawal(edit self, tx: Tx, proposals: Size, points: Size) {
  today = (tx.user_id, time.date(tx.now))
  was = @withdrawn.get(today) else Withdrawn {}
  totals = Withdrawn { proposals: was.proposals + proposals, points: was.points + points }
  if totals.proposals > max_daily_proposals or totals.points > max_daily_points {
    fail error.conflict(
      "in one UTC day you may withdraw {max_daily_proposals} proposals, holding {max_daily_points} points in all",
      code: "withdrawal_limit",
    )
  }

  @withdrawn.put(today, totals)
}

spec fn State.has_room_today(self, tx: Tx, proposals: Int, points: Int) -> Bool {
  was = @withdrawn.row((tx.user_id, time.date(tx.now))) else Withdrawn {}
  was.proposals + proposals <= 10_000 and was.points + points <= 1_000_000
}

spec fn State.points_of(self, id: Text) -> Int { @proposals.row(id)?.point_count() else 0 }

// Saves the feature's next version as part of the latest merge.
fn State.put_on_map(edit self, id: Str, proposal: Proposal) {
  feature = Feature {
    version: proposal.base_version + 1,
    drawing: proposal.drawing,
    proposal_id: id,
  }

  @features.put((proposal.sheet, proposal.feature_id), feature)
  @history.insert((proposal.sheet, proposal.feature_id, @merge_count), feature)
}

// Merges or rejects all of a correction's parts as the user of `tx`, and returns it.
pub fn State.decide_correction(
  edit self,
  tx: Tx,
  id: Str,
  is_merged: Bool,
  reason: Remark,
) -> Correction {
  claim succeeds == (old self).may_decide_correction(tx, id, is_merged)
  claim if succeeds {
    @corrections.row(id) == result
      and result.decision == Decision { is_merged, editor: tx.user_id, decided_at: tx.now, reason }
      and @corrections.differs_only_at(old @corrections, id)
  }

  access.permit(tx.role, :editor)
  var correction = @pending_correction(id)
  for sheet in @sheets_of(correction) {
    if @current_lock(sheet, tx.now)?.holder != tx.user_id {
      fail error.conflict(
        "you don't hold the lock on sheet {sheet.column}-{sheet.row}",
        code: "lock_not_held",
      )
    }
  }

  // The editor holds each part's own sheet, as the rule about proposals asks.
  prove every part_id in correction.proposal_ids {
    if @proposals.row(part_id) is some(proposal) {
      @current_lock(proposal.sheet, tx.now)?.holder == tx.user_id
    }
  }

  if is_merged {
    if @has_stale_part(correction) {
      fail error.conflict("a part's feature isn't at the version that it's based on", code: "stale")
    }

    @merge_count += 1  // The parts share one merge, so an edition has all of them or none.
  }

  decision = Decision { is_merged, editor: tx.user_id, decided_at: tx.now, reason }
  for done, part_id in correction.proposal_ids {
    invariant @has_decided(old self, id, correction.proposal_ids[..done], decision)
    invariant if is_merged { @has_merged(old self, correction.proposal_ids[..done]) }
    invariant if is_merged {
      @is_one_merge_after(old self)
    } else {
      identical(@features, old @features) and identical(@history, old @history)
    }

    var proposal = @pending_part(id, part_id)
    if is_merged { @put_on_map(part_id, proposal) }
    proposal.decision = decision
    @proposals.put(part_id, proposal)
  }

  correction.decision = decision
  @corrections.put(id, correction)
  correction
}

spec fn State.may_decide_correction(self, tx: Tx, id: Text, is_merged: Bool) -> Bool {
  @corrections.row(id) is some(correction)
    and tx.role == Role.editor.level
    and correction.decision is none
    and correction.withdrawn_at is none
    and every part_id in correction.proposal_ids {
      @proposals.row(part_id) is some(proposal) and @is_ready(tx, proposal, is_merged)
    }
}

// Withdraws a correction and all of its parts as the user of `tx`, and returns it.
pub fn State.withdraw_correction(edit self, tx: Tx, id: Str) -> Correction {
  claim succeeds == (old self).may_withdraw_correction(tx, id)
  claim if succeeds {
    (old @corrections).row(id) is some(was)
      and result == Correction { ..was, withdrawn_at: tx.now }
      and @corrections.row(id) == result
      and @corrections.differs_only_at(old @corrections, id)
      and @has_withdrawn(old self, tx, id, was.proposal_ids)
  }

  access.permit(tx.role, :surveyor)
  var correction = error.found(@corrections.get(id))
  if correction.author != tx.user_id {
    fail error.forbidden("only its author can withdraw a correction", code: "not_author")
  }

  correction.refuse_unless_pending()
  var points: Size = 0
  for done, part_id in correction.proposal_ids {
    invariant @has_withdrawn(old self, tx, id, correction.proposal_ids[..done])
    invariant points == correction.proposal_ids[..done].sum(it => (old self).points_of(it))
    invariant @proposals.sum_change(old @proposals, withdrawn_count) == done
    invariant @proposals.sum_change(old @proposals, withdrawn_points) == points

    var proposal = @pending_part(id, part_id)
    if proposal.author != correction.author { panic("a correction's parts have its author") }
    points += proposal.point_count()
    proposal.withdrawn_at = tx.now
    @proposals.put(part_id, proposal)
  }

  // If this fails, so does the change, and the parts stay pending.
  @count_withdrawal(tx, correction.proposal_ids.size, points)
  correction.withdrawn_at = tx.now
  @corrections.put(id, correction)
  correction
}

spec fn State.may_withdraw_correction(self, tx: Tx, id: Text) -> Bool {
  @corrections.row(id) is some(correction)
    and tx.role == Role.surveyor.level
    and correction.author == tx.user_id
    and correction.decision is none
    and correction.withdrawn_at is none
    and @has_room_today(
      tx,
      correction.proposal_ids.size,
      correction.proposal_ids.sum(it => @points_of(it)),
    )
}

pub fn State.close_edition(edit self, tx: Tx, cleared: Clearance, take title: Title) -> Edition {
  require cleared.merge_count <= @merge_count  // It was made from an earlier State.
  claim succeeds
    == (tx.role == Role.supervisor.level
      and (old @editions).size() == cleared.inspected.editions.size()
      and old @grid == cleared.grid)
  claim if succeeds {
    @editions.row(cleared.edition) is some(saved)
      and saved.merge_count == cleared.merge_count
      and saved.grid == cleared.grid
      and saved.title == old title
      and saved.closed_by == tx.user_id
      and saved.closed_at == tx.now
  }

  access.permit(tx.role, :supervisor)
  if cleared.edition != @editions.size() + 1 or @grid != cleared.grid {
    fail error.conflict(
      "another edition closed or the grid changed during the check",
      code: "overtaken",
    )
  }

  edition = cleared.to_edition(title, tx.user_id, tx.now)
  @editions.insert(cleared.edition, edition)
  edition
}

// Returns whether the version that this merge made was the feature's latest as the edition closed.
pub fn State.is_in_edition(self, edition: Edition, sheet: SheetId, id: Str, merge: Int) -> Bool {
  claim result == @is_latest(edition.merge_count, sheet, id, merge)

  last = edition.merge_count
  if merge > last { return false }
  newer = @history.all().under((sheet, id)).after((sheet, id, merge)).through((sheet, id, last))
  spec rows = newer.plan.rows
  prove every key: HistoryKey {
    rows.has(key)
      == (@history.row(key) is not none
        and key.0 == sheet
        and key.1 == id
        and merge < key.2 <= last)
  } by {
    versions_are_in_order(sheet, id, merge, key)
    versions_are_in_order(sheet, id, last, key)
    prove rows.has(key)
      == (@history.row(key) is not none
        and key.0 == sheet
        and key.1 == id
        and not is_up_to((sheet, id, merge), key)
        and is_up_to((sheet, id, last), key))
  }

  prove every later: Int {
    rows.has((sheet, id, later))
      == (merge < later <= last and @history.row((sheet, id, later)) is not none)
  }

  prove if rows.size() > 0 { rows.has(rows.keys()[0]) }
  newer.limit(1).count() == 0
}
