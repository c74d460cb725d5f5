// Closing an edition, and finding its features in the map's history.
part of state

pub fn State.close_edition(edit self, tx: Tx, cleared: Clearance, take title: Title) -> Edition {
  require cleared.merge_count <= @merge_count  // It was made from an earlier State.
  claim succeeds
    == (tx.role == Role.supervisor.level
      and (old @editions).size() == cleared.inspected.editions.size()
      and old @grid == cleared.grid)
  claim if succeeds {
    @editions.row(cleared.edition) is some(saved)
      and saved.merge_count == cleared.merge_count
      and saved.grid == cleared.grid
      and saved.title == old title
      and saved.closed_by == tx.user_id
      and saved.closed_at == tx.now
  }

  access.permit(tx.role, :supervisor)
  if cleared.edition != @editions.size() + 1 or @grid != cleared.grid {
    fail error.conflict(
      "another edition closed or the grid changed during the check",
      code: "overtaken",
    )
  }

  edition = cleared.to_edition(title, tx.user_id, tx.now)
  @editions.insert(cleared.edition, edition)
  edition
}

// Returns whether the version that this merge made was the feature's latest as the edition closed.
pub fn State.is_in_edition(self, edition: Edition, sheet: SheetId, id: Str, merge: Int) -> Bool {
  claim result == @is_latest(edition.merge_count, sheet, id, merge)

  last = edition.merge_count
  if merge > last { return false }
  newer = @history.all().under((sheet, id)).after((sheet, id, merge)).through((sheet, id, last))
  spec rows = newer.plan.rows
  prove every key: HistoryKey {
    rows.has(key)
      == (@history.row(key) is not none
        and key.0 == sheet
        and key.1 == id
        and merge < key.2 <= last)
  } by {
    versions_are_in_order(sheet, id, merge, key)
    versions_are_in_order(sheet, id, last, key)
    prove rows.has(key)
      == (@history.row(key) is not none
        and key.0 == sheet
        and key.1 == id
        and not is_up_to((sheet, id, merge), key)
        and is_up_to((sheet, id, last), key))
  }

  prove every later: Int {
    rows.has((sheet, id, later))
      == (merge < later <= last and @history.row((sheet, id, later)) is not none)
  }

  prove if rows.size() > 0 { rows.has(rows.keys()[0]) }
  newer.limit(1).count() == 0
}
