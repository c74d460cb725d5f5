// These run after every change, whichever route made it, and nothing is saved if one is broken.
// Each is also proved for every route. They read the rows directly, and not through the helpers
// that the routes use, so that one slip can't fool both. `Drawing.fits` is shared, and has a claim.
// `State.pending_points` is shared too, and is only tested.
part of state

pub State is saved_state.Stored {
  keeps_members = true

  fn rules(before: State, after: State, edit tx: Tx) {
    // A new table won't compile until it's listed here. Give it a rule too.
    State {
      grid: _,
      locks: _,
      proposals: _,
      corrections: _,
      withdrawal_totals: _,
      features: _,
      history: _,
      merge_count: _,
      editions: _,
    } = after

    kept_grid_role =
      tx.keeps_rule("only a supervisor sets the grid", is_grid_set_by_supervisor(before, after, tx))
    proved require kept_grid_role

    kept_sheets = tx.keeps_rule("sheets that are in use never move", do_sheets_stay(before, after))
    proved require kept_sheets

    kept_locks = tx.keeps_rule(
      "an editor can't take or end another's lock",
      are_locks_respected(before, after, tx),
    )
    proved require kept_locks

    kept_expiry = tx.keeps_rule(
      "a lock runs out 30 minutes after it's taken or renewed",
      do_locks_run_out(before, after, tx),
    )
    proved require kept_expiry

    kept_proposals = tx.keeps_rule(
      "a surveyor's proposal is decided or withdrawn once, and never rewritten",
      are_proposals_in_order(before, after, tx),
    )
    proved require kept_proposals

    kept_corrections = tx.keeps_rule(
      "a surveyor's correction is decided or withdrawn once, and never rewritten",
      are_corrections_in_order(before, after, tx),
    )
    proved require kept_corrections

    kept_whole = tx.keeps_rule(
      "a correction is proposed, decided and withdrawn with all of its parts",
      do_parts_follow(before, after),
    )
    proved require kept_whole

    kept_parts = tx.keeps_rule(
      "a part is proposed, decided and withdrawn only with its correction",
      is_no_part_alone(before, after),
    )
    proved require kept_parts

    kept_drawings =
      tx.keeps_rule("a drawing stays within its sheet", do_drawings_fit(before, after))
    proved require kept_drawings

    kept_base = tx.keeps_rule(
      "a new proposal is based on the feature's current version",
      are_bases_current(before, after),
    )
    proved require kept_base

    kept_points = tx.keeps_rule(
      "a new drawing leaves its surveyor with at most 1,000,000 pending points",
      are_points_limited(before, after),
    )
    proved require kept_points

    kept_holder = tx.keeps_rule(
      "only the holder of a sheet's lock decides its proposals",
      is_decided_by_holder(before, after, tx),
    )
    proved require kept_holder

    kept_author = tx.keeps_rule(
      "only its author withdraws a proposal or a correction",
      is_withdrawn_by_author(before, after, tx),
    )
    proved require kept_author

    kept_rest = tx.keeps_rule(
      "withdrawing changes no feature, lock or edition",
      is_withdrawal_alone(before, after),
    )
    proved require kept_rest

    kept_counts = tx.keeps_rule(
      "a withdrawal counts toward its surveyor's day",
      are_withdrawals_counted(before, after, tx),
    )
    proved require kept_counts

    kept_daily_limits = tx.keeps_rule(
      "a surveyor withdraws at most 10,000 proposals and 1,000,000 points in a day",
      are_withdrawals_limited(before, after),
    )
    proved require kept_daily_limits

    kept_merging = tx.keeps_rule(
      "the map changes only by merging a proposal",
      is_map_changed_by_merging(before, after),
    )
    proved require kept_merging

    kept_version = tx.keeps_rule(
      "a proposal replaces only the version it's based on",
      is_based_on_latest(before, after),
    )
    proved require kept_version

    kept_applied =
      tx.keeps_rule("a merged proposal reaches the map", are_merges_applied(before, after))
    proved require kept_applied

    kept_recorded = tx.keeps_rule(
      "each change to the map is recorded in its history",
      is_map_recorded(before, after),
    )
    proved require kept_recorded

    kept_past = tx.keeps_rule(
      "history grows only by the merge that's being made",
      is_past_fixed(before, after),
    )
    proved require kept_past

    kept_editions = tx.keeps_rule(
      "a supervisor closes an edition, which never changes",
      are_editions_permanent(before, after, tx),
    )
    proved require kept_editions

    kept_numbers =
      tx.keeps_rule("an edition takes the next number", are_editions_numbered(before, after))
    proved require kept_numbers

    kept_tolerance = tx.keeps_rule(
      "an edition closes on the office's current grid and tolerance",
      is_closed_on_current_grid(before, after),
    )
    proved require kept_tolerance

    // Only the tests that break a rule on purpose skip these.
    if not tx.skips_proof {
      proved require if before.is_valid() { after.is_valid() }
      proved require after.follows(before)
    }
  }
}

fn is_grid_set_by_supervisor(before: State, after: State, tx: Tx) -> Bool {
  after.grid == before.grid or tx.role == Role.supervisor.level
}

fn do_sheets_stay(before: State, after: State) -> Bool {
  if before.proposals.size() == 0 or after.grid == before.grid { return true }
  before.grid is some(was)
    and after.grid is some(now)
    and Grid { ..now, tolerance: was.tolerance } == was
}

fn are_locks_respected(before: State, after: State, tx: Tx) -> Bool {
  after.locks.all_changes(before.locks, (_, was, now) => {
    is_taken = was is some(held) and held.holder != tx.user_id and tx.now < held.expires_at
    match now {
      some(lock) => tx.role == Role.editor.level and lock.holder == tx.user_id and not is_taken
      none => tx.role == Role.supervisor.level or not is_taken
    }
  })
}

fn do_locks_run_out(before: State, after: State, tx: Tx) -> Bool {
  after.locks.all_changes(before.locks, (_, _, now) => {
    lock = now else return true
    lock.expires_at == tx.now + 30m
  })
}

fn are_proposals_in_order(before: State, after: State, tx: Tx) -> Bool {
  after.proposals.all_changes(before.proposals, (_, was, now) => match (was, now) {
    (none, some(new)) => tx.role == Role.surveyor.level
      and new.author == tx.user_id
      and new.decision is none
      and new.withdrawn_at is none
    (some(pending), some(ended)) => Proposal { ..ended, decision: none, withdrawn_at: none }
        == pending
      and (ended.decision is none or ended.withdrawn_at is none)
    (_, none) => false
  })
}

fn are_corrections_in_order(before: State, after: State, tx: Tx) -> Bool {
  after.corrections.all_changes(before.corrections, (_, was, now) => match (was, now) {
    (none, some(new)) => tx.role == Role.surveyor.level
      and new.author == tx.user_id
      and new.decision is none
      and new.withdrawn_at is none
      and not new.proposal_ids.is_empty()
    (some(pending), some(ended)) => Correction { ..ended, decision: none, withdrawn_at: none }
        == pending
      and (ended.decision is none or ended.withdrawn_at is none)
    (_, none) => false
  })
}

// Each part also has to pass the rules about proposals, so whoever decides a correction holds all
// of its sheets, and no part overwrites newer work.
fn do_parts_follow(before: State, after: State) -> Bool {
  after.corrections.all_changes(before.corrections, (id, _, now) => {
    correction = now else return true
    correction.proposal_ids.all(part_id => {
      after.proposals.get(part_id) is some(proposal)
        and proposal.correction_id == id
        and proposal.decision == correction.decision
        and proposal.withdrawn_at == correction.withdrawn_at
    })
  })
}

fn is_no_part_alone(before: State, after: State) -> Bool {
  after.proposals.all_changes(before.proposals, (id, _, now) => {
    proposal = now else return true
    correction_id = proposal.correction_id else return true
    after.corrections.get(correction_id) is some(correction)
      and correction.proposal_ids.has(id)
      and correction.decision == proposal.decision
      and correction.withdrawn_at == proposal.withdrawn_at
  })
}

// The map only takes proposals' drawings, and sheets never move, so this covers the map too.
fn do_drawings_fit(before: State, after: State) -> Bool {
  after.proposals.all_changes(before.proposals, (_, was, now) => {
    (none, some(new)) = (was, now) else return true
    drawn = new.drawing else return true
    after.grid is some(layout) and drawn.fits(layout, new.sheet)
  })
}

// A proposal that named a version still to come would later overwrite work that its author never
// saw, and `is_based_on_latest` would let it.
fn are_bases_current(before: State, after: State) -> Bool {
  after.proposals.all_changes(before.proposals, (_, was, now) => {
    (none, some(new)) = (was, now) else return true
    new.base_version == (before.features.get((new.sheet, new.feature_id))?.version else 0)
  })
}

// It's only about new drawings, since proposals that were saved before the limit may be over it.
fn are_points_limited(before: State, after: State) -> Bool {
  after.proposals.all_changes(before.proposals, (_, was, now) => {
    (none, some(new)) = (was, now) else return true
    new.drawing is none or after.pending_points(new.author) <= 1_000_000
  })
}

fn is_decided_by_holder(before: State, after: State, tx: Tx) -> Bool {
  after.proposals.all_changes(before.proposals, (_, _, now) => {
    proposal = now else return true
    decision = proposal.decision else return true
    lock = before.locks.get(proposal.sheet) else return false
    tx.role == Role.editor.level
      and decision.editor == tx.user_id
      and lock.holder == tx.user_id
      and tx.now < lock.expires_at
  })
}

fn is_withdrawn_by_author(before: State, after: State, tx: Tx) -> Bool {
  after.proposals.all_changes(before.proposals, (_, _, now) => {
    proposal = now else return true
    proposal.withdrawn_at is none
      or (tx.role == Role.surveyor.level and proposal.author == tx.user_id)
  })
    and after.corrections.all_changes(before.corrections, (_, _, now) => {
      now?.withdrawn_at is none or now?.author == tx.user_id
    })
}

fn is_withdrawal_alone(before: State, after: State) -> Bool {
  after.proposals.all_changes(before.proposals, (_, _, now) => now?.withdrawn_at is none)
    or (after.features.all_changes(before.features, (_, _, _) => false)
      and after.locks.all_changes(before.locks, (_, _, _) => false)
      and after.editions.all_changes(before.editions, (_, _, _) => false))
}

fn withdrawn_count(proposal: Proposal) -> Int {
  if proposal.withdrawn_at is none { 0 } else { 1 }
}

fn withdrawn_points(proposal: Proposal) -> Int {
  if proposal.withdrawn_at is none { return 0 }
  match proposal.drawing?.geometry {
    none => 0
    some(:point(_)) => 1
    some(:line(points)) => points.size
  }
}

// The caller's totals for today grow by just what the change withdraws, and no others change.
fn are_withdrawals_counted(before: State, after: State, tx: Tx) -> Bool {
  today = (tx.user_id, time.date(tx.now))
  was = before.withdrawal_totals.get(today) else WithdrawalTotals {}
  now = after.withdrawal_totals.get(today) else WithdrawalTotals {}
  after.withdrawal_totals.all_changes(before.withdrawal_totals, (key, _, _) => key == today)
    and after.proposals.total_change(before.proposals, withdrawn_count)
      == now.proposals - was.proposals
    and after.proposals.total_change(before.proposals, withdrawn_points) == now.points - was.points
}

fn are_withdrawals_limited(before: State, after: State) -> Bool {
  after.withdrawal_totals.all_changes(before.withdrawal_totals, (_, _, now) => {
    totals = now else return false
    totals.proposals <= 10_000 and totals.points <= 1_000_000
  })
}

fn is_map_changed_by_merging(before: State, after: State) -> Bool {
  after.features.all_changes(before.features, (key, _, now) => {
    feature = now else return false
    proposal = before.proposals.get(feature.proposal_id) else return false
    proposal.decision is none
      and after.proposals.get(feature.proposal_id)?.decision?.is_merged == true
      and (proposal.sheet, proposal.feature_id) == key
      and proposal.drawing == feature.drawing
  })
}

fn is_based_on_latest(before: State, after: State) -> Bool {
  after.features.all_changes(before.features, (_, was, now) => {
    feature = now else return false
    version = was?.version else 0
    feature.version > version and before.proposals.get(feature.proposal_id)?.base_version == version
  })
}

fn are_merges_applied(before: State, after: State) -> Bool {
  after.proposals.all_changes(before.proposals, (id, _, now) => {
    proposal = now else return true
    proposal.decision?.is_merged != true
      or after.features.get((proposal.sheet, proposal.feature_id))?.proposal_id == id
  })
}

fn is_map_recorded(before: State, after: State) -> Bool {
  after.features.all_changes(before.features, ((sheet, id), _, now) => {
    after.merge_count > before.merge_count
      and after.history.get((sheet, id, after.merge_count)) == now
  })
}

// An edition reads only the history up to its own merge, so this rule and the next keep it the same
// forever.
fn is_past_fixed(before: State, after: State) -> Bool {
  after.merge_count >= before.merge_count
    and after.history.all_changes(before.history, ((sheet, id, merge), was, now) => {
      was is none
        and merge > before.merge_count
        and merge == after.merge_count
        and after.features.get((sheet, id)) == now
    })
}

fn are_editions_permanent(before: State, after: State, tx: Tx) -> Bool {
  after.editions.all_changes(before.editions, (_, was, now) => {
    edition = now else return false
    was is none and edition.merge_count <= before.merge_count and tx.role == Role.supervisor.level
  })
}

fn are_editions_numbered(before: State, after: State) -> Bool {
  after.editions.all_changes(
    before.editions,
    (number, _, _) => number == before.editions.size() + 1,
  )
}

fn is_closed_on_current_grid(before: State, after: State) -> Bool {
  after.editions.all_new_values(
    before.editions,
    edition => edition.grid,
    layout => before.grid == layout,
  )
}
