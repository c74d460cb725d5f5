// Locks on sheets.
part of state

// How long a lock lasts unless its holder renews it.
const lock_lifetime = 30m

pub fn State.current_lock(self, sheet: SheetId, now: Moment) -> Lock? {
  lock = try @locks.get(sheet)
  if now < lock.expires_at { lock } else { none }
}

// Takes or renews the lock for the user of `tx`, or returns none if another editor holds it.
pub fn State.take_lock(edit self, tx: Tx, sheet: SheetId) -> Lock? {
  if @current_lock(sheet, tx.now) is some(held) and held.holder != tx.user_id { return none }
  lock = Lock { holder: tx.user_id, expires_at: tx.now + lock_lifetime }
  @locks.put(sheet, lock)
  lock
}
