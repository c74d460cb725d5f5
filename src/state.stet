// The stored data, and the rules that every change to it has to follow.
import error
import json { Json }
import server/saved_state { Tx }
import server/store
import ./access { Role }
import ./clearance { Clearance }
import ./drawing { Drawing }
import ./grid { Grid, SheetId }

// How long a lock lasts unless its holder renews it.
pub const lock_lifetime = 30m

pub data Lock { holder: Text, expires_at: Moment }
pub Lock is Json

pub type Remark = Text where it.size <= 2_000
pub type Status = pending | merged | rejected

pub data Decision { is_merged: Bool, editor: Text, decided_at: Moment, reason: Remark = "" }

pub data Proposal {
  sheet: SheetId,
  feature_id: Text,
  base_version: Size,  // The version that the surveyor worked from, or 0 for a new feature.
  drawing: Drawing?,   // This is none for a removal.
  note: Remark,
  author: Text,
  proposed_at: Moment,
  decision: Decision? = none,
}

pub fn Proposal.status(self) -> Status {
  match @decision {
    none => :pending
    some(decision) => if decision.is_merged { :merged } else { :rejected }
  }
}

pub data ProposalIndexes {
  status: store.Index<Text>,
  sheet_and_status: store.Index<(SheetId, Text)>,
  pending_author: store.Index<Text>,
}

pub ProposalIndexes is store.Indexes<Text, Proposal> {
  fn add_keys(edit self, _id: Text, proposal: Proposal) {
    @status.add(proposal.status().name)
    @sheet_and_status.add((proposal.sheet, proposal.status().name))
    if proposal.decision is none { @pending_author.add(proposal.author) }
  }
}

// A removed feature keeps its row, with no drawing, so that its version never starts again.
pub data Feature { version: Int, drawing: Drawing?, proposal_id: Text }

pub type Title = Text where not it.is_blank() and it.size <= 400

// An edition is the map as it was after `merge_count` merges, so closing one copies no features.
pub data Edition { title: Title, merge_count: Size, grid: Grid, closed_by: Text, closed_at: Moment }

pub type State {
  pub grid: Grid? = none,

  // A lock that has run out stays here until someone replaces it.
  pub locks: store.Table<SheetId, Lock> = store.Table(),

  // Their ids are in the order that they were proposed.
  pub proposals: store.Table<Text, Proposal, store.InMemory, ProposalIndexes> = store.Table(),

  // The working map, by sheet and feature id.
  pub readonly features: store.Table<(SheetId, Text), Feature> = store.Table(),

  // Every version that a feature has had, by sheet, feature id and the merge that made it. Merges
  // are numbered from 1.
  pub readonly history: store.Table<(SheetId, Text, Int), Feature> = store.Table(),
  pub readonly merge_count: Size = 0,

  // They're numbered from 1.
  pub readonly editions: store.Table<Int, Edition> = store.Table(),
}

pub State is store.Tables

pub const database = saved_state.Database<State>.new()

pub fn State.required_grid(self) -> Grid {
  @grid else fail error.conflict("the grid hasn't been set", code: "no_grid")
}

// Returns the grid, or fails with 404 unless it has this sheet.
pub fn State.grid_with(self, sheet: SheetId) -> Grid {
  if @grid is some(layout) and layout.has_sheet(sheet) { return layout }
  fail error.not_found()
}

// Once anything has been drawn on the sheets, they can't move. Only the tolerance can change.
pub fn State.allows_grid(self, wanted: Grid) -> Bool {
  @proposals.size() == 0 or (@grid is some(layout) and layout.has_same_sheets(wanted))
}

pub fn State.current_lock(self, sheet: SheetId, now: Moment) -> Lock? {
  lock = try @locks.get(sheet)
  if now < lock.expires_at { lock } else { none }
}

// Returns whether the feature has been changed or removed since the version that the proposal is
// based on.
pub fn State.is_stale(self, proposal: Proposal) -> Bool {
  version = @features.read((proposal.sheet, proposal.feature_id), feature => feature.version)
  (version else 0) != proposal.base_version
}

pub fn State.refuse_if_stale(self, proposal: Proposal) {
  if @is_stale(proposal) {
    fail error.conflict("the feature isn't at version {proposal.base_version}", code: "stale")
  }
}

// Merges or rejects a proposal as the user of `tx`, and returns it.
pub fn State.decide(edit self, tx: Tx, id: Str, is_merged: Bool, take reason: Remark) -> Proposal {
  access.permit(tx.role, :editor)
  var proposal = error.found(@proposals.get(id))
  if proposal.decision is not none {
    fail error.conflict("this proposal is already {proposal.status()}", code: "already_decided")
  }

  if @current_lock(proposal.sheet, tx.now)?.holder != tx.user_id {
    fail error.conflict("you don't hold this sheet's lock", code: "lock_not_held")
  }

  if is_merged {
    @refuse_if_stale(proposal)
    feature = Feature {
      version: proposal.base_version + 1,
      drawing: proposal.drawing,
      proposal_id: id,
    }

    @features.put((proposal.sheet, proposal.feature_id), feature)
    @merge_count += 1
    @history.insert((proposal.sheet, proposal.feature_id, @merge_count), feature)
  }

  proposal.decision = Decision { is_merged, editor: tx.user_id, decided_at: tx.now, reason }
  @proposals.put(id, proposal)
  proposal
}

pub fn State.close_edition(edit self, tx: Tx, cleared: Clearance, take title: Title) -> Edition {
  access.permit(tx.role, :supervisor)
  if @editions.has(cleared.edition) or @grid != cleared.grid {
    fail error.conflict(
      "another edition closed or the grid changed during the check",
      code: "overtaken",
    )
  }

  edition = Edition {
    title,
    merge_count: cleared.merge_count,
    grid: cleared.grid,
    closed_by: tx.user_id,
    closed_at: tx.now,
  }

  @editions.insert(cleared.edition, edition)
  edition
}

// Returns whether the version that this merge made was the feature's latest as the edition closed.
pub fn State.is_in_edition(self, edition: Edition, sheet: SheetId, id: Str, merge: Int) -> Bool {
  merge <= edition.merge_count
    and @history.all()
        .after((sheet, id, merge))
        .through((sheet, id, edition.merge_count))
        .limit(1)
        .count()
      == 0
}

pub State is saved_state.Stored {
  keeps_members = true

  // This runs after every change, whichever route made it. If a rule is broken, nothing is saved.
  fn rules(before: State, after: State, edit tx: Tx) {
    // A new table won't compile until it's listed here.
    State { grid: layout, locks, proposals, features, history, merge_count, editions } = after
    is_editor = tx.role == Role.editor.level
    is_supervisor = tx.role == Role.supervisor.level

    tx.guard_rule("only a supervisor sets the grid", layout == before.grid or is_supervisor)

    sheets_stay = layout == before.grid or (layout is some(wanted) and before.allows_grid(wanted))
    tx.guard_rule("sheets that are in use never move", sheets_stay)

    locks_are_respected = locks.all_changes(before.locks, (_, old_lock, new_lock) => {
      is_another_editors =
        old_lock is some(held) and held.holder != tx.user_id and tx.now < held.expires_at
      match new_lock {
        some(lock) => is_editor and lock.holder == tx.user_id and not is_another_editors
        none => is_supervisor or not is_another_editors
      }
    })

    tx.guard_rule("an editor can't take or end another's lock", locks_are_respected)

    proposed_by_surveyor = proposals.all_changes(before.proposals, (_, was, now) => {
      if was is none and now is some(proposal) {
        tx.role == Role.surveyor.level
          and proposal.author == tx.user_id
          and proposal.decision is none
      } else {
        true
      }
    })

    tx.guard_rule("a proposal starts out pending, in its surveyor's name", proposed_by_surveyor)

    decided_once = proposals.all_changes(before.proposals, (_, was, now) => match (was, now) {
      (none, _) => true
      (some(pending), some(decided)) => Proposal { ..decided, decision: none } == pending
      (some(_), none) => false
    })

    tx.guard_rule("a proposal is decided once, and never rewritten or removed", decided_once)

    decided_by_holder = proposals.all_changes(before.proposals, (_, _, now) => {
      if now is some(proposal) and proposal.decision is some(decision) {
        is_editor
          and decision.editor == tx.user_id
          and before.locks.get(proposal.sheet) is some(lock)
          and lock.holder == tx.user_id
          and tx.now < lock.expires_at
      } else {
        true
      }
    })

    tx.guard_rule(
      "only the current holder of a sheet's lock decides its proposals",
      decided_by_holder,
    )

    made_by_merging = features.all_changes(before.features, ((sheet, id), _, now) => {
      now is some(feature)
        and before.proposals.get(feature.proposal_id) is some(proposal)
        and proposal.decision is none
        and proposals.get(feature.proposal_id)?.decision?.is_merged == true
        and proposal.sheet == sheet
        and proposal.feature_id == id
        and proposal.drawing == feature.drawing
    })

    tx.guard_rule("the map changes only by merging a proposal, as it was proposed", made_by_merging)

    nothing_overwritten = features.all_changes(before.features, (_, was, now) => {
      version = was?.version else 0
      now is some(feature)
        and feature.version > version
        and proposals.get(feature.proposal_id)?.base_version == version
    })

    tx.guard_rule("a proposal replaces only the version that it's based on", nothing_overwritten)

    merges_are_applied = proposals.all_changes(before.proposals, (id, _, now) => {
      if now is some(proposal) and proposal.decision?.is_merged == true {
        features.get((proposal.sheet, proposal.feature_id))?.proposal_id == id
      } else {
        true
      }
    })

    tx.guard_rule("a merged proposal reaches the map", merges_are_applied)

    is_recorded = features.all_changes(before.features, ((sheet, id), _, now) => {
      merge_count > before.merge_count and history.get((sheet, id, merge_count)) == now
    })

    tx.guard_rule("each change to the map is recorded in its history", is_recorded)

    // An edition reads only the rows up to its own merge, so these two keep it the same forever.
    past_is_fixed = merge_count >= before.merge_count
      and history.all_changes(before.history, ((sheet, id, merge), was, now) => {
        was is none
          and merge > before.merge_count
          and merge == merge_count
          and features.get((sheet, id)) == now
      })

    tx.guard_rule("history grows only by the merge that's being made", past_is_fixed)

    editions_are_fixed = editions.all_changes(before.editions, (_, was, now) => {
      was is none
        and now is some(edition)
        and edition.merge_count <= before.merge_count
        and is_supervisor
    })

    tx.guard_rule(
      "a supervisor closes an edition of the past, and it never changes",
      editions_are_fixed,
    )
  }
}
