// The terms in which the claims say when a step is allowed, and what it does. They repeat the code
// on purpose, down to its numbers, so that one slip can't change both. Nothing here runs.
part of state

spec fn is_as_sent(saved: Proposal, new: NewProposal) -> Bool {
  has_same_target = match new.action {
    :add => saved.base_version == 0
    :change | :remove =>
      new.feature_id == saved.feature_id and new.base_version == saved.base_version
  }

  has_same_drawing = match (saved.drawing, new.drawing) {
    (none, none) => new.action is :remove
    (some(kept), some(sent)) => new.action is not :remove
      and kept.kind == sent.kind
      and kept.geometry == sent.geometry
      and kept.name == unicode.nfc(unicode.trim(sent.name))
      and every end: End { is_marked(kept, end) == is_marked(sent, end) }
    else => false
  }

  has_same_target and has_same_drawing and saved.note == new.note
}

spec fn State.may_decide(self, tx: Tx, id: Text, is_merged: Bool) -> Bool {
  @proposals.row(id) is some(proposal)
    and tx.role == Role.editor.level
    and proposal.decision is none
    and proposal.withdrawn_at is none
    and proposal.correction_id is none
    and @is_ready(tx, proposal, is_merged)
}

spec fn State.may_decide_correction(self, tx: Tx, id: Text, is_merged: Bool) -> Bool {
  @corrections.row(id) is some(correction)
    and tx.role == Role.editor.level
    and correction.decision is none
    and correction.withdrawn_at is none
    and every part_id in correction.proposal_ids {
      @proposals.row(part_id) is some(proposal) and @is_ready(tx, proposal, is_merged)
    }
}

// Whether the user of `tx` holds the proposal's sheet and, for a merge, its base is still current.
spec fn State.is_ready(self, tx: Tx, proposal: Proposal, is_merged: Bool) -> Bool {
  lock = @locks.row(proposal.sheet) else return false
  version = @features.row((proposal.sheet, proposal.feature_id))?.version else 0
  lock.holder == tx.user_id
    and tx.now < lock.expires_at
    and (not is_merged or proposal.base_version == version)
}

// Whether these pending parts of the correction have been given the decision, and no other proposal
// has changed.
spec fn State.has_decided(
  self,
  earlier: State,
  id: Text,
  part_ids: [Text],
  decision: Decision,
) -> Bool {
  every part_id: Text {
    if part_ids.has(part_id) {
      earlier.proposals.row(part_id) is some(was)
        and was.status() is :pending
        and was.correction_id == id
        and @proposals.row(part_id) == Proposal { ..was, decision }
    } else {
      @proposals.row(part_id) == earlier.proposals.row(part_id)
    }
  }
}

// Whether the latest merge put each of these proposals on the map.
spec fn State.has_merged(self, earlier: State, ids: [Text]) -> Bool {
  every id in ids {
    earlier.proposals.row(id) is some(proposal)
      and @features.row((proposal.sheet, proposal.feature_id))?.proposal_id == id
      and @history.row((proposal.sheet, proposal.feature_id, @merge_count)) is not none
  }
}

// Whether the map and its history differ from an earlier State's only by the latest merge.
spec fn State.is_one_merge_after(self, earlier: State) -> Bool {
  (every key: HistoryKey {
    @history.row(key) == earlier.history.row(key)
      or (key.2 == @merge_count
        and earlier.history.row(key) is none
        and @history.row(key) == @features.row((key.0, key.1)))
  })
    and every key: (SheetId, Text) {
      @features.row(key) == earlier.features.row(key)
        or (@features.row(key) is some(feature)
          and @history.row((key.0, key.1, @merge_count)) == feature
          and earlier.proposals.row(feature.proposal_id) is some(proposal)
          and proposal.sheet == key.0
          and proposal.drawing == feature.drawing)
    }
}

spec fn State.may_withdraw(self, tx: Tx, id: Text) -> Bool {
  @proposals.row(id) is some(proposal)
    and tx.role == Role.surveyor.level
    and proposal.author == tx.user_id
    and proposal.decision is none
    and proposal.withdrawn_at is none
    and proposal.correction_id is none
    and @has_room_today(tx, 1, @points_of(id))
}

spec fn State.may_withdraw_correction(self, tx: Tx, id: Text) -> Bool {
  @corrections.row(id) is some(correction)
    and tx.role == Role.surveyor.level
    and correction.author == tx.user_id
    and correction.decision is none
    and correction.withdrawn_at is none
    and @has_room_today(
      tx,
      correction.proposal_ids.size,
      correction.proposal_ids.sum(it => @points_of(it)),
    )
}

spec fn State.has_room_today(self, tx: Tx, proposals: Int, points: Int) -> Bool {
  was = @withdrawal_totals.row((tx.user_id, time.date(tx.now))) else WithdrawalTotals {}
  was.proposals + proposals <= 10_000 and was.points + points <= 1_000_000
}

spec fn State.points_of(self, id: Text) -> Int { @proposals.row(id)?.point_count() else 0 }

// Whether the user of `tx` has just withdrawn these pending parts of their correction, and no other
// proposal has changed.
spec fn State.has_withdrawn(self, earlier: State, tx: Tx, id: Text, part_ids: [Text]) -> Bool {
  every part_id: Text {
    if part_ids.has(part_id) {
      earlier.proposals.row(part_id) is some(was)
        and was.status() is :pending
        and was.correction_id == id
        and was.author == tx.user_id
        and @proposals.row(part_id) == Proposal { ..was, withdrawn_at: tx.now }
    } else {
      @proposals.row(part_id) == earlier.proposals.row(part_id)
    }
  }
}
