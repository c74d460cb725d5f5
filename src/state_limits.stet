// The limits on what one surveyor has pending, and on what they withdraw in a day.
part of state

// What one surveyor may have pending.
const max_pending_proposals = 10_000
const max_pending_points = 1_000_000

// What one surveyor may withdraw in one UTC day.
const max_daily_proposals = 10_000
const max_daily_points = 1_000_000

// Fails with 409 unless the surveyor has room for one more proposal.
fn State.refuse_if_queue_is_full(self, surveyor: Str) {
  if @proposals.count_by(it => it.pending_author, surveyor) >= max_pending_proposals {
    fail error.conflict("too many of your proposals are waiting for review", code: "queue_full")
  }
}

fn State.pending_points(self, surveyor: Str) -> Size {
  @proposals.sum_by(it => it.pending_author, surveyor)
}

fn State.refuse_if_over_points(self, surveyor: Str) {
  if @pending_points(surveyor) > max_pending_points {
    fail error.conflict(
      "your pending proposals may hold {max_pending_points} points in all",
      code: "queue_full",
    )
  }
}

// Adds to the totals of the user of `tx`, or fails with 409 if that would pass a limit.
fn State.count_withdrawal(edit self, tx: Tx, proposals: Size, points: Size) {
  today = (tx.user_id, time.date(tx.now))
  was = @withdrawal_totals.get(today) else WithdrawalTotals {}
  totals = WithdrawalTotals { proposals: was.proposals + proposals, points: was.points + points }
  if totals.proposals > max_daily_proposals or totals.points > max_daily_points {
    fail error.conflict(
      "in one UTC day you may withdraw {max_daily_proposals} proposals, holding {max_daily_points} points in all",
      code: "withdrawal_limit",
    )
  }

  @withdrawal_totals.put(today, totals)
}
