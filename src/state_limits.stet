// The limits on what one surveyor has pending, and on what they withdraw in a day.
part of state

// What one surveyor may withdraw in one UTC day.
const max_daily_proposals = 10_000
const max_daily_points = 1_000_000

pub fn State.pending_points(self, surveyor: Str) -> Size {
  @proposals.sum_by(it => it.pending_author, surveyor)
}

// Adds to the totals of the user of `tx`, or fails with 409 if that would pass a limit.
fn State.count_withdrawal(edit self, tx: Tx, proposals: Size, points: Size) {
  today = (tx.user_id, time.date(tx.now))
  was = @withdrawn.get(today) else Withdrawn {}
  totals = Withdrawn { proposals: was.proposals + proposals, points: was.points + points }
  if totals.proposals > max_daily_proposals or totals.points > max_daily_points {
    fail error.conflict(
      "in one UTC day you may withdraw {max_daily_proposals} proposals, holding {max_daily_points} points in all",
      code: "withdrawal_limit",
    )
  }

  @withdrawn.put(today, totals)
}
