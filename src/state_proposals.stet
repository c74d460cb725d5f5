// A proposal's life, from proposing it to its merge, rejection or withdrawal.
part of state

// Returns whether the feature has been changed or removed since the version that the proposal is
// based on.
pub fn State.is_stale(self, proposal: Proposal) -> Bool {
  version = @features.read((proposal.sheet, proposal.feature_id), feature => feature.version)
  (version else 0) != proposal.base_version
}

pub fn State.refuse_if_stale(self, proposal: Proposal) {
  if @is_stale(proposal) {
    fail error.conflict("the feature isn't at version {proposal.base_version}", code: "stale")
  }
}

// Fails with 409 unless it can be merged, rejected or withdrawn by itself.
fn Proposal.refuse_unless_pending_alone(self) {
  if @status() is not :pending {
    fail error.conflict("this proposal is already {@status()}", code: "already_decided")
  }

  if @correction_id is not none {
    fail error.conflict("this proposal is decided with its correction", code: "part_of_correction")
  }
}

// Merges or rejects a proposal as the user of `tx`, and returns it.
pub fn State.decide(edit self, tx: Tx, id: Str, is_merged: Bool, take reason: Remark) -> Proposal {
  claim succeeds == (old self).may_decide(tx, id, is_merged)
  claim if succeeds {
    @proposals.row(id) == result
      and result.decision
        == Decision { is_merged, editor: tx.user_id, decided_at: tx.now, reason: old reason }
      and @proposals.differs_only_at(old @proposals, id)
  }

  access.permit(tx.role, :editor)
  var proposal = error.found(@proposals.get(id))
  proposal.refuse_unless_pending_alone()
  if @current_lock(proposal.sheet, tx.now)?.holder != tx.user_id {
    fail error.conflict("you don't hold this sheet's lock", code: "lock_not_held")
  }

  if is_merged {
    @refuse_if_stale(proposal)
    @merge_count += 1
    @put_on_map(id, proposal)
  }

  proposal.decision = Decision { is_merged, editor: tx.user_id, decided_at: tx.now, reason }
  @proposals.put(id, proposal)
  proposal
}

// Saves the feature's next version as part of the latest merge.
fn State.put_on_map(edit self, id: Str, proposal: Proposal) {
  feature = Feature {
    version: proposal.base_version + 1,
    drawing: proposal.drawing,
    proposal_id: id,
  }

  @features.put((proposal.sheet, proposal.feature_id), feature)
  @history.insert((proposal.sheet, proposal.feature_id, @merge_count), feature)
}

// Withdraws a proposal as the user of `tx`, and returns it.
pub fn State.withdraw(edit self, tx: Tx, id: Str) -> Proposal {
  claim succeeds == (old self).may_withdraw(tx, id)
  claim if succeeds {
    (old @proposals).row(id) is some(was)
      and result == Proposal { ..was, withdrawn_at: tx.now }
      and @proposals.row(id) == result
      and @proposals.differs_only_at(old @proposals, id)
  }

  access.permit(tx.role, :surveyor)
  var proposal = error.found(@proposals.get(id))
  if proposal.author != tx.user_id {
    fail error.forbidden("only its author can withdraw a proposal", code: "not_author")
  }

  proposal.refuse_unless_pending_alone()
  @count_withdrawal(tx, 1, proposal.point_count())
  proposal.withdrawn_at = tx.now
  @proposals.put(id, proposal)
  proposal
}
