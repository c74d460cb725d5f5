// The stored data, and the rules that every change to it has to follow.
import error
import json { Json }
import server/saved_state { Tx }
import server/store
import ./access { Role }
import ./drawing { Drawing }
import ./grid { Grid, SheetId }

// How long a lock lasts unless its holder renews it.
pub const lock_lifetime = 30m

pub data Lock { holder: Text, expires_at: Moment }
pub Lock is Json

pub type Remark = Text where it.size <= 2_000
pub type Status = pending | merged | rejected

pub data Proposal {
  sheet: SheetId,
  feature_id: Text,
  drawing: Drawing,
  note: Remark,
  author: Text,
  proposed_at: Moment,
  status: Status = :pending,
}

pub data ProposalIndexes {
  status: store.Index<Text>,
  sheet_and_status: store.Index<(SheetId, Text)>,
  pending_author: store.Index<Text>,
}

pub ProposalIndexes is store.Indexes<Text, Proposal> {
  fn add_keys(edit self, _id: Text, proposal: Proposal) {
    @status.add(proposal.status.name)
    @sheet_and_status.add((proposal.sheet, proposal.status.name))
    if proposal.status is :pending { @pending_author.add(proposal.author) }
  }
}

pub type State {
  pub grid: Grid? = none,

  // A lock that has run out stays here until someone replaces it.
  pub locks: store.Table<SheetId, Lock> = store.Table(),

  // Their ids are in the order that they were proposed.
  pub proposals: store.Table<Text, Proposal, store.InMemory, ProposalIndexes> = store.Table(),
}

pub State is store.Tables

pub const database = saved_state.Database<State>.new()

// Returns the grid, or fails with 404 unless it has this sheet.
pub fn State.grid_with(self, sheet: SheetId) -> Grid {
  if @grid is some(layout) and layout.has_sheet(sheet) { return layout }
  fail error.not_found()
}

// Once anything has been drawn on the sheets, they can't move. Only the tolerance can change.
pub fn State.allows_grid(self, wanted: Grid) -> Bool {
  @proposals.size() == 0 or (@grid is some(layout) and layout.has_same_sheets(wanted))
}

pub fn State.current_lock(self, sheet: SheetId, now: Moment) -> Lock? {
  lock = try @locks.get(sheet)
  if now < lock.expires_at { lock } else { none }
}

pub State is saved_state.Stored {
  keeps_members = true

  // This runs after every change, whichever route made it. If a rule is broken, nothing is saved.
  fn rules(before: State, after: State, edit tx: Tx) {
    // A new table won't compile until it's listed here.
    State { grid: layout, locks, proposals } = after
    is_editor = tx.role == Role.editor.level
    is_supervisor = tx.role == Role.supervisor.level

    tx.guard_rule("only a supervisor sets the grid", layout == before.grid or is_supervisor)

    sheets_stay = layout == before.grid or (layout is some(wanted) and before.allows_grid(wanted))
    tx.guard_rule("sheets that are in use never move", sheets_stay)

    locks_are_respected = locks.all_changes(before.locks, (_, old_lock, new_lock) => {
      is_another_editors =
        old_lock is some(held) and held.holder != tx.user_id and tx.now < held.expires_at
      match new_lock {
        some(lock) => is_editor and lock.holder == tx.user_id and not is_another_editors
        none => is_supervisor or not is_another_editors
      }
    })

    tx.guard_rule("an editor can't take or end another's lock", locks_are_respected)

    proposed_by_surveyor = proposals.all_changes(before.proposals, (_, was, now) => {
      if was is none and now is some(proposal) {
        tx.role == Role.surveyor.level
          and proposal.author == tx.user_id
          and proposal.status is :pending
      } else {
        true
      }
    })

    tx.guard_rule("a proposal starts out pending, in its surveyor's name", proposed_by_surveyor)
  }
}
