// A correction's life, from proposing it to its merge, rejection or withdrawal. Its parts share it.
part of state

// Adds a correction and its parts to the queue, and returns it with its id.
pub fn State.submit_correction(edit self, edit tx: Tx, new: NewCorrection) -> (Text, Correction) {
  access.permit(tx.role, :surveyor)
  drafts = drafts_of(self, new)
  id = tx.new_id()
  var proposal_ids = List<Text>()
  for done, draft in drafts {
    invariant proposal_ids.size == done
    invariant every i in 0..done {
      @proposals.row(proposal_ids[i]) is some(saved)
        and saved.correction_id == id
        and saved.status() is :pending
        and (saved.drawing is none) == (drafts[i].body.drawing is none)
    }

    invariant every other: Text {
      proposal_ids.has(other) or @proposals.row(other) == (old @proposals).row(other)
    }

    (part_id, _) = @submit(edit tx, draft.sheet, draft.body, id) catch e {
      fail in_part(draft.place, e)
    }

    proposal_ids.push(part_id)
  }

  // Each drawing has passed this check, but a proof can't tell that a later removal adds nothing.
  if drafts.any(draft => draft.body.drawing is not none) { @refuse_if_over_points(tx.user_id) }

  correction = Correction { proposal_ids, note: new.note, author: tx.user_id, proposed_at: tx.now }
  @corrections.insert(id, correction)
  (id, correction)
}

fn Correction.refuse_unless_pending(self) {
  if @status() is not :pending {
    fail error.conflict("this correction is already {@status()}", code: "already_decided")
  }
}

// Fails with 404 if there's no such correction, and with 409 if it's been decided or withdrawn.
pub fn State.pending_correction(self, id: Str) -> Correction {
  correction = error.found(@corrections.get(id))
  correction.refuse_unless_pending()
  correction
}

// Reads a part of a correction without copying its drawing.
fn State.read_part<Result: Owned>(self, id: Str, look: fn(Proposal) -> Result) -> Result {
  @proposals.read(id, look) else panic("a correction's parts are never removed")
}

fn State.pending_part(self, correction_id: Str, id: Str) -> Proposal {
  proposal = @proposals.get(id) else panic("a correction's parts are never removed")
  if proposal.status() is not :pending or proposal.correction_id != correction_id {
    panic("a pending correction's parts are its own, and pending")
  }

  proposal
}

pub fn State.has_stale_part(self, correction: Correction) -> Bool {
  correction.proposal_ids.any(id => @read_part(id, proposal => @is_stale(proposal)))
}

// Returns the sheets that its parts are on, once each, by column and then row.
pub fn State.sheets_of(self, correction: Correction) -> List<SheetId> {
  claim every sheet: SheetId {
    result.has(sheet) == any id in correction.proposal_ids { @proposals.row(id)?.sheet == sheet }
  }

  var sheets = correction.proposal_ids.map(id => @read_part(id, proposal => proposal.sheet))
  sheets.sort()
  sheets.dedup()
  sheets
}

// Merges or rejects all of a correction's parts as the user of `tx`, and returns it.
pub fn State.decide_correction(
  edit self,
  tx: Tx,
  id: Str,
  is_merged: Bool,
  reason: Remark,
) -> Correction {
  claim succeeds == (old self).may_decide_correction(tx, id, is_merged)
  claim if succeeds {
    @corrections.row(id) == result
      and result.decision == Decision { is_merged, editor: tx.user_id, decided_at: tx.now, reason }
      and @corrections.differs_only_at(old @corrections, id)
  }

  access.permit(tx.role, :editor)
  var correction = @pending_correction(id)
  for sheet in @sheets_of(correction) {
    if @current_lock(sheet, tx.now)?.holder != tx.user_id {
      fail error.conflict(
        "you don't hold the lock on sheet {sheet.in_words()}",
        code: "lock_not_held",
      )
    }
  }

  // The editor holds each part's own sheet, as the rule about proposals asks.
  prove every part_id in correction.proposal_ids {
    if @proposals.row(part_id) is some(proposal) {
      @current_lock(proposal.sheet, tx.now)?.holder == tx.user_id
    }
  }

  if is_merged {
    if @has_stale_part(correction) {
      fail error.conflict("a part's feature isn't at the version that it's based on", code: "stale")
    }

    @merge_count += 1  // The parts share one merge, so an edition has all of them or none.
  }

  decision = Decision { is_merged, editor: tx.user_id, decided_at: tx.now, reason }
  for done, part_id in correction.proposal_ids {
    invariant @has_decided(old self, id, correction.proposal_ids[..done], decision)
    invariant if is_merged { @has_merged(old self, correction.proposal_ids[..done]) }
    invariant if is_merged {
      @is_one_merge_after(old self)
    } else {
      identical(@features, old @features) and identical(@history, old @history)
    }

    var proposal = @pending_part(id, part_id)
    if is_merged { @put_on_map(part_id, proposal) }
    proposal.decision = decision
    @proposals.put(part_id, proposal)
  }

  correction.decision = decision
  @corrections.put(id, correction)
  correction
}

// Withdraws a correction and all of its parts as the user of `tx`, and returns it.
pub fn State.withdraw_correction(edit self, tx: Tx, id: Str) -> Correction {
  claim succeeds == (old self).may_withdraw_correction(tx, id)
  claim if succeeds {
    (old @corrections).row(id) is some(was)
      and result == Correction { ..was, withdrawn_at: tx.now }
      and @corrections.row(id) == result
      and @corrections.differs_only_at(old @corrections, id)
      and @has_withdrawn(old self, tx, id, was.proposal_ids)
  }

  access.permit(tx.role, :surveyor)
  var correction = error.found(@corrections.get(id))
  if correction.author != tx.user_id {
    fail error.forbidden("only its author can withdraw a correction", code: "not_author")
  }

  correction.refuse_unless_pending()
  var points: Size = 0
  for done, part_id in correction.proposal_ids {
    invariant @has_withdrawn(old self, tx, id, correction.proposal_ids[..done])
    invariant points == correction.proposal_ids[..done].sum(it => (old self).points_of(it))
    invariant @proposals.sum_change(old @proposals, withdrawn_count) == done
    invariant @proposals.sum_change(old @proposals, withdrawn_points) == points

    var proposal = @pending_part(id, part_id)
    if proposal.author != correction.author { panic("a correction's parts have its author") }
    points += proposal.point_count()
    proposal.withdrawn_at = tx.now
    @proposals.put(part_id, proposal)
  }

  // If this fails, so does the change, and the parts stay pending.
  @count_withdrawal(tx, correction.proposal_ids.size, points)
  correction.withdrawn_at = tx.now
  @corrections.put(id, correction)
  correction
}
