// A proposal's life, from proposing it to its merge, rejection or withdrawal.
part of state

// Adds a proposal to the queue, and returns it with its id.
pub fn State.submit(
  edit self,
  edit tx: Tx,
  sheet: SheetId,
  new: NewProposal,
  correction_id: Text? = none,
) -> (Text, Proposal) {
  claim if succeeds {
    (id, saved) = result
    @proposals.row(id) == saved
      and saved.sheet == sheet
      and is_as_sent(saved, new)
      and saved.proposed_at == tx.now
      and saved.correction_id == correction_id
      and (old @proposals).row(id) is none
      and @proposals.differs_only_at(old @proposals, id)
  }

  // It's based on the feature's current version, which is 0 for a new one. Only an addition may be
  // about a feature that isn't on the map.
  claim if succeeds {
    target = @features.row((sheet, result.1.feature_id))
    if new.action is :add {
      (target?.version else 0) == 0
    } else {
      target?.drawing is not none and target?.version == result.1.base_version
    }
  }

  claim if succeeds and new.drawing is not none { @pending_points(result.1.author) <= 1_000_000 }

  access.permit(tx.role, :surveyor)
  layout = @grid_with(sheet)
  target = new.target()
  if target is some((target_id, _)) and @features.get((sheet, target_id))?.drawing is none {
    fail error.new(404, "this sheet has no such feature", code: "no_such_feature")
  }

  @refuse_if_queue_is_full(tx.user_id)
  (feature_id, base_version) = target else (tx.new_id(), 0)
  proposal = Proposal {
    sheet,
    feature_id,
    base_version,
    drawing: if new.drawing is some(sent) { checked_drawing(sent, layout, sheet) } else { none },
    note: new.note,
    author: tx.user_id,
    proposed_at: tx.now,
    correction_id,
  }

  @refuse_if_stale(proposal)
  id = tx.new_id()
  @proposals.insert(id, proposal)

  // The total now includes this proposal, which isn't saved if the change fails.
  if new.drawing is not none { @refuse_if_over_points(proposal.author) }
  (id, proposal)
}

// Returns whether the feature has been changed or removed since the version that the proposal is
// based on.
pub fn State.is_stale(self, proposal: Proposal) -> Bool {
  version = @features.read((proposal.sheet, proposal.feature_id), feature => feature.version)
  (version else 0) != proposal.base_version
}

fn State.refuse_if_stale(self, proposal: Proposal) {
  if @is_stale(proposal) {
    fail error.conflict("the feature isn't at version {proposal.base_version}", code: "stale")
  }
}

// Fails with 409 unless it can be merged, rejected or withdrawn by itself.
fn Proposal.refuse_unless_pending_alone(self) {
  if @status() is not :pending {
    fail error.conflict("this proposal is already {@status()}", code: "already_decided")
  }

  if @correction_id is not none {
    fail error.conflict("this proposal is decided with its correction", code: "part_of_correction")
  }
}

// Merges or rejects a proposal as the user of `tx`, and returns it.
pub fn State.decide(edit self, tx: Tx, id: Str, is_merged: Bool, take reason: Remark) -> Proposal {
  claim succeeds == (old self).may_decide(tx, id, is_merged)
  claim if succeeds {
    @proposals.row(id) == result
      and result.decision
        == Decision { is_merged, editor: tx.user_id, decided_at: tx.now, reason: old reason }
      and @proposals.differs_only_at(old @proposals, id)
  }

  access.permit(tx.role, :editor)
  var proposal = error.found(@proposals.get(id))
  proposal.refuse_unless_pending_alone()
  if @current_lock(proposal.sheet, tx.now)?.holder != tx.user_id {
    fail error.conflict("you don't hold this sheet's lock", code: "lock_not_held")
  }

  if is_merged {
    @refuse_if_stale(proposal)
    @merge_count += 1
    @put_on_map(id, proposal)
  }

  proposal.decision = Decision { is_merged, editor: tx.user_id, decided_at: tx.now, reason }
  @proposals.put(id, proposal)
  proposal
}

// Saves the feature's next version as part of the latest merge.
fn State.put_on_map(edit self, id: Str, proposal: Proposal) {
  feature = Feature {
    version: proposal.base_version + 1,
    drawing: proposal.drawing,
    proposal_id: id,
  }

  @features.put((proposal.sheet, proposal.feature_id), feature)
  @history.insert((proposal.sheet, proposal.feature_id, @merge_count), feature)
}

// Withdraws a proposal as the user of `tx`, and returns it.
pub fn State.withdraw(edit self, tx: Tx, id: Str) -> Proposal {
  claim succeeds == (old self).may_withdraw(tx, id)
  claim if succeeds {
    (old @proposals).row(id) is some(was)
      and result == Proposal { ..was, withdrawn_at: tx.now }
      and @proposals.row(id) == result
      and @proposals.differs_only_at(old @proposals, id)
  }

  access.permit(tx.role, :surveyor)
  var proposal = error.found(@proposals.get(id))
  if proposal.author != tx.user_id {
    fail error.forbidden("only its author can withdraw a proposal", code: "not_author")
  }

  proposal.refuse_unless_pending_alone()
  @count_withdrawal(tx, 1, proposal.point_count())
  proposal.withdrawn_at = tx.now
  @proposals.put(id, proposal)
  proposal
}
