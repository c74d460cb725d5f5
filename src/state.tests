// These break each rule on purpose. The routes never do, so nothing else would notice if a rule
// were weakened or removed.
import ./drawing { Geometry }
import ./grid { Point }

const sheet = SheetId { column: 0, row: 0 }
const one_sheet = Grid { columns: 1, rows: 1, sheet_width: 9, sheet_height: 9, tolerance: 0 }

fn drawing_named(name: Str) -> Drawing {
  Drawing { kind: "well", name, geometry: :point(Point { x: 1, y: 1 }) }
}

fn proposal_on(base_version: Size) -> Proposal {
  Proposal {
    sheet,
    feature_id: "f",
    base_version,
    drawing: drawing_named("On {base_version}"),
    note: "",
    author: "sam",
    proposed_at: Moment.epoch(),
  }
}

fn edition_at(merge_count: Size, layout: Grid = one_sheet) -> Edition {
  :cleared(cleared) =
    clearance.inspect(State { grid: layout, merge_count }) else panic("an empty map matches")
  cleared.to_edition("Spring", "sue", Moment.epoch())
}

// Saves the rows that a merge does, with none of its checks.
fn force_merge(edit state: State, editor: Str, id: Str) {
  var proposal = state.proposals.get(id) else panic("the test has this proposal")
  feature = Feature { version: state.merge_count + 1, drawing: proposal.drawing, proposal_id: id }
  proposal.decision = Decision { is_merged: true, editor, decided_at: Moment.epoch() }
  state.proposals.put(id, proposal)
  state.merge_count += 1
  state.features.put((sheet, "f"), feature)
  state.history.put((sheet, "f", state.merge_count), feature)
}

fn part_adding(feature_id: Str, correction_id: Str) -> Proposal {
  Proposal { ..proposal_on(0), feature_id, correction_id }
}

fn correction_of(take proposal_ids: List<Text>) -> Correction {
  Correction { proposal_ids, note: "", author: "sam", proposed_at: Moment.epoch() }
}

// Saves a pending correction, each of whose parts adds a feature with the part's own id.
fn force_correction(edit state: State, id: Str, part_ids: List<Text>) {
  for part_id in part_ids { state.proposals.put(part_id, part_adding(part_id, id)) }
  state.corrections.put(id, correction_of(part_ids))
}

// Returns the first rule that's broken if the user makes this edit to `before`.
fn first_broken_rule(
  before: State,
  user: Str,
  role: Role,
  make_edit: fn(edit State),
  elapsed: Duration = 0s,
) -> Text? {
  var after = copy before, tx = saved_state.fake_tx(user, Moment.epoch() + elapsed, role.level)
  make_edit(edit after)
  saved_state.run_rules(before, after, edit tx)
  tx.broken_rule.map(failure => "{failure.text()}")
}

// The same, from the data that most tests need. Ed holds the lock for an hour, the one feature is
// at version 1 and in edition 1, and proposals "fresh" and "stale" are pending. So is the
// correction "pair", whose parts are "a" and "b". Sam has withdrawn the proposal "slip".
fn broken(user: Str, role: Role, make_edit: fn(edit State), elapsed: Duration = 0s) -> Text? {
  var before = State { grid: one_sheet }
  before.locks.put(sheet, Lock { holder: "ed", expires_at: Moment.epoch() + 1h })
  before.proposals.put("first", proposal_on(0))
  before.proposals.put("stale", proposal_on(0))
  before.proposals.put("fresh", proposal_on(1))
  before.proposals.put("slip", Proposal { ..proposal_on(1), withdrawn_at: Moment.epoch() })
  force_merge(edit before, "ed", "first")
  before.editions.put(1, edition_at(1))
  force_correction(edit before, "pair", ["a", "b"])
  first_broken_rule(before, user, role, make_edit, elapsed)
}

test "the rules about the grid" {
  looser = Grid { ..one_sheet, tolerance: 1 }
  expect broken("sue", :supervisor, state => state.grid = looser) is none
  expect broken("ed", :editor, state => state.grid = looser) == "only a supervisor sets the grid"
  expect broken("sue", :supervisor, state => state.grid = Grid { ..one_sheet, sheet_width: 8 })
    == "sheets that are in use never move"
}

test "the rule about locks" {
  rule = "an editor can't take or end another's lock"
  eves = Lock { holder: "eve", expires_at: Moment.epoch() + 1h + 30m }
  expect broken("eve", :editor, state => state.locks.put(sheet, eves), 1h) is none
  expect broken("eve", :surveyor, state => state.locks.put(sheet, eves), 1h) == rule
  expect broken("eve", :editor, state => state.locks.put(sheet, eves), 1h - 1ms) == rule
  expect broken("ed", :editor, state => state.locks.put(sheet, eves)) == rule
  expect broken("eve", :editor, state => state.locks.remove(sheet)) == rule
}

test "the rule about when a lock runs out" {
  // Ed renews his lock, or Eve takes it once it has run out.
  (holder, elapsed) = each(("ed", 10m), ("eve", 2h))
  lifetime = each(30m, 30m + 1ms, 30m - 1ms, 0s, 24h)
  lock = Lock { holder, expires_at: Moment.epoch() + elapsed + lifetime }
  verdict = broken(holder, :editor, state => state.locks.put(sheet, lock), elapsed)
  if lifetime == 30m {
    expect verdict is none
  } else {
    expect verdict == "a lock runs out 30 minutes after it's taken or renewed"
  }
}

test "the rule about a proposal's life" {
  rule = "a surveyor's proposal is decided or withdrawn once, and never rewritten"
  expect broken("sam", :surveyor, state => state.proposals.put("new", proposal_on(1))) is none
  expect broken("sam", :editor, state => state.proposals.put("new", proposal_on(1))) == rule
  expect broken("sid", :surveyor, state => state.proposals.put("new", proposal_on(1))) == rule
  expect broken("sam", :surveyor, state => state.proposals.put("stale", proposal_on(1))) == rule
  expect broken("ed", :editor, state => state.proposals.put("first", proposal_on(0))) == rule
  expect broken("ed", :editor, state => state.proposals.remove("stale")) == rule
}

fn first_day() -> Date { time.date(Moment.epoch()) }

// Withdraws a correction, or a proposal of one point, and counts that toward Sam's day.
fn force_withdrawal(edit state: State, id: Str) {
  _ = state.corrections.update(id, correction => { correction.withdrawn_at = Moment.epoch() + 1s })
  if state.proposals.update(id, proposal => { proposal.withdrawn_at = Moment.epoch() + 1s }) {
    count = (state.withdrawal_totals.get(("sam", first_day()))?.proposals else 0) + 1
    state.withdrawal_totals.put(("sam", first_day()), WithdrawalTotals {
      proposals: count,
      points: count,
    })
  }
}

test "the rules about who withdraws what" {
  expect broken("sam", :surveyor, state => force_withdrawal(edit state, "fresh")) is none
  expect broken("sam", :surveyor, state => force_withdrawal(edit state, "a"))
    == "a part is proposed, decided and withdrawn only with its correction"

  rule = "only its author withdraws a proposal or a correction"
  expect broken("sid", :surveyor, state => force_withdrawal(edit state, "fresh")) == rule
  expect broken("sam", :editor, state => force_withdrawal(edit state, "fresh")) == rule
}

test "only a pending proposal is withdrawn, and it stays so" {
  rule = "a surveyor's proposal is decided or withdrawn once, and never rewritten"
  for id in ["first", "slip"] {
    expect broken("sam", :surveyor, state => force_withdrawal(edit state, id)) == rule
  }

  withdrawn = Proposal { ..proposal_on(1), withdrawn_at: Moment.epoch() }
  for id in ["new", "stale"] {
    expect broken("sam", :surveyor, state => state.proposals.put(id, withdrawn)) == rule
  }

  expect broken("sam", :surveyor, state => state.proposals.put("slip", proposal_on(1))) == rule
  expect broken("ed", :editor, state => force_merge(edit state, "ed", "slip")) == rule
  expect broken_by_merge(state => force_withdrawal(edit state, "fresh")) == rule
}

test "the rule that withdrawing changes nothing else" {
  target = each("feature", "lock", "edition")
  verdict = broken("sam", :surveyor, elapsed: 2h, make_edit: state => {
    force_withdrawal(edit state, "fresh")
    match target {
      "feature" => state.features.remove((sheet, "f"))
      "lock" => state.locks.remove(sheet)
      else => state.editions.remove(1)
    }
  })

  expect verdict == "withdrawing changes no feature, lock or edition"
}

test "the rule that every withdrawal is counted" {
  today = ("sam", first_day())
  (key, totals) = each(
    (today, WithdrawalTotals { proposals: 0, points: 1 }),
    (today, WithdrawalTotals { proposals: 1, points: 0 }),
    (today, WithdrawalTotals { proposals: 2, points: 2 }),
    (("sid", first_day()), WithdrawalTotals { proposals: 1, points: 1 }),
    (("sam", time.date(Moment.epoch() + 24h)), WithdrawalTotals { proposals: 1, points: 1 }),
  )

  verdict = broken("sam", :surveyor, state => {
    force_withdrawal(edit state, "fresh")
    state.withdrawal_totals.put(key, totals)
  })

  expect verdict == "a withdrawal counts toward its surveyor's day"
}

test "the rule about a day's withdrawals" {
  (proposals, points) = (each(9_999, 10_000), each(999_999, 1_000_000))
  var before = State { grid: one_sheet }
  before.proposals.put("new", proposal_on(0))
  before.withdrawal_totals.put(("sam", first_day()), WithdrawalTotals { proposals, points })

  verdict = first_broken_rule(before, "sam", :surveyor, state => {
    force_withdrawal(edit state, "new")
    totals = WithdrawalTotals { proposals: proposals + 1, points: points + 1 }
    state.withdrawal_totals.put(("sam", first_day()), totals)
  })

  if proposals < 10_000 and points < 1_000_000 {
    expect verdict is none
  } else {
    expect verdict == "a surveyor withdraws at most 10,000 proposals and 1,000,000 points in a day"
  }
}

test "the rule about a correction's life" {
  rule = "a surveyor's correction is decided or withdrawn once, and never rewritten"
  expect broken("sam", :surveyor, state => force_correction(edit state, "new", ["c"])) is none
  expect broken("sam", :surveyor, state => force_correction(edit state, "new", [])) == rule
  expect broken("sam", :surveyor, state => force_correction(edit state, "pair", ["a"])) == rule
  expect broken("sam", :editor, state => state.corrections.put("new", correction_of(["c"]))) == rule
  expect broken("sid", :surveyor, state => state.corrections.put("new", correction_of(["c"])))
    == rule
  expect broken("ed", :editor, state => state.corrections.remove("pair")) == rule
}

// Like `broken`, for a change that rejects just the corrections and proposals that have these ids.
fn broken_by_rejecting(ids: [Str], editor: Str = "ed") -> Text? {
  decision = Decision { is_merged: false, editor, decided_at: Moment.epoch() }
  broken(editor, :editor, state => {
    for id in ids {
      _ = state.corrections.update(id, correction => { correction.decision = decision })
      _ = state.proposals.update(id, proposal => { proposal.decision = decision })
    }
  })
}

test "the rules that keep a correction whole" {
  expect broken_by_rejecting(["pair", "a", "b"]) is none
  expect broken_by_rejecting(["pair", "a", "b"], "eve")
    == "only the holder of a sheet's lock decides its proposals"

  whole = "a correction is proposed, decided and withdrawn with all of its parts"
  expect broken_by_rejecting(["pair", "a"]) == whole
  for id in ["missing", "fresh", "a"] {
    expect broken("sam", :surveyor, state => state.corrections.put("new", correction_of([id])))
      == whole
  }

  alone = "a part is proposed, decided and withdrawn only with its correction"
  expect broken_by_rejecting(["a"]) == alone
  expect broken_by_rejecting(["a", "b"]) == alone
  for id in ["missing", "pair"] {
    expect broken("sam", :surveyor, state => state.proposals.put("c", part_adding("c", id)))
      == alone
  }
}

// Like `broken`, for a change that withdraws just the corrections and proposals with these ids.
fn broken_by_withdrawing(ids: [Str], surveyor: Str = "sam") -> Text? {
  broken(surveyor, :surveyor, state => {
    for id in ids { force_withdrawal(edit state, id) }
  })
}

test "the rules about withdrawing a correction" {
  expect broken_by_withdrawing(["pair", "a", "b"]) is none
  expect broken_by_withdrawing(["pair", "a", "b"], "sid")
    == "only its author withdraws a proposal or a correction"
  expect broken_by_withdrawing(["pair", "a"])
    == "a correction is proposed, decided and withdrawn with all of its parts"
  expect broken_by_withdrawing(["a", "b"])
    == "a part is proposed, decided and withdrawn only with its correction"

  (id, is_decided) = each(("new", false), ("pair", true))
  decision = Decision { is_merged: false, editor: "ed", decided_at: Moment.epoch() }
  spoiled = Correction {
    ..correction_of(["a", "b"]),
    decision: if is_decided { decision } else { none },
    withdrawn_at: Moment.epoch(),
  }

  expect broken("sam", :surveyor, state => state.corrections.put(id, spoiled))
    == "a surveyor's correction is decided or withdrawn once, and never rewritten"
}

test "the rule about where a drawing lies" {
  rule = "a drawing stays within its sheet"
  (origin, corner) = (Point { x: 0, y: 0 }, Point { x: 9, y: 9 })
  beyond = each(Point { x: 10, y: 9 }, Point { x: 9, y: 10 })
  expect broken_by_drawing(sheet, :line([origin, corner])) is none
  expect broken_by_drawing(sheet, :point(beyond)) == rule
  expect broken_by_drawing(sheet, :line([origin, beyond])) == rule
  expect broken_by_drawing(sheet, :line([origin, beyond, corner])) == rule
  expect broken_by_drawing(SheetId { column: 1, row: 0 }, :point(corner)) == rule
}

fn broken_by_drawing(on: SheetId, geometry: Geometry) -> Text? {
  proposal = Proposal {
    ..proposal_on(1),
    sheet: on,
    drawing: Drawing { ..drawing_named(""), geometry },
  }

  broken("sam", :surveyor, state => state.proposals.put("new", proposal))
}

test "the rule about a new proposal's base" {
  rule = "a new proposal is based on the feature's current version"
  expect broken("sam", :surveyor, state => state.proposals.put("new", proposal_on(each(0, 2))))
    == rule

  addition = Proposal { ..proposal_on(0), feature_id: "g" }
  unseen = Proposal { ..addition, base_version: 1 }
  expect broken("sam", :surveyor, state => state.proposals.put("new", addition)) is none
  expect broken("sam", :surveyor, state => state.proposals.put("new", unseen)) == rule
}

test "the rule about pending points" {
  rule = "a new drawing leaves its surveyor with at most 1,000,000 pending points"
  expect broken_with_backlog(999_999, proposal_on(0)) is none
  expect broken_with_backlog(1_000_000, proposal_on(0)) == rule
  expect broken_with_backlog(1_000_002, Proposal { ..proposal_on(0), drawing: none }) is none
  expect broken_with_backlog(1_000_002, Proposal { ..proposal_on(0), author: "sid" }) is none
}

fn broken_with_backlog(points: Int, new: Proposal) -> Text? {
  before = with_backlog(points)
  first_broken_rule(before, new.author, :surveyor, state => state.proposals.put("new", new))
}

// Returns an empty map of one sheet, on which Sam has this many points pending.
pub fn with_backlog(points: Int) -> State {
  var saved = State { grid: one_sheet }
  for done in 0..points by 10_000 {
    line = List.filled_by(min(points - done, 10_000), i => Point { x: i % 2, y: 0 })
    drawing = Drawing { kind: "road", geometry: :line(line) }
    saved.proposals.put("{done}", Proposal { ..proposal_on(0), drawing })
  }

  saved
}

test "the rule about who merges" {
  rule = "only the holder of a sheet's lock decides its proposals"
  expect broken("ed", :editor, state => force_merge(edit state, "ed", "fresh")) is none
  expect broken("eve", :editor, state => force_merge(edit state, "eve", "fresh")) == rule
  expect broken("ed", :surveyor, state => force_merge(edit state, "ed", "fresh")) == rule
  expect broken("ed", :editor, state => force_merge(edit state, "ed", "fresh"), 1h) == rule
}

// Like `broken`, for a good merge by Ed that `spoil` then edits.
fn broken_by_merge(spoil: fn(edit State)) -> Text? {
  broken("ed", :editor, state => {
    force_merge(edit state, "ed", "fresh")
    spoil(edit state)
  })
}

test "the rules about the map" {
  expect broken("ed", :editor, state => force_merge(edit state, "ed", "stale"))
    == "a proposal replaces only the version it's based on"

  rule = "the map changes only by merging a proposal"
  expect broken("ed", :editor, state => state.features.remove((sheet, "f"))) == rule
  retouched = Feature { version: 2, drawing: drawing_named("Retouched"), proposal_id: "fresh" }
  expect broken_by_merge(state => state.features.put((sheet, "f"), retouched)) == rule

  unchanged = Feature { version: 1, drawing: drawing_named("On 0"), proposal_id: "first" }
  expect broken_by_merge(state => state.features.put((sheet, "f"), unchanged))
    == "a merged proposal reaches the map"
}

test "the rules about editions" {
  expect broken_by_merge(state => state.history.remove((sheet, "f", 2)))
    == "each change to the map is recorded in its history"

  fixed_past = "history grows only by the merge that's being made"
  late = Feature { version: 1, drawing: drawing_named("Late"), proposal_id: "first" }
  expect broken_by_merge(state => state.history.remove((sheet, "f", 1))) == fixed_past
  expect broken_by_merge(state => state.history.put((sheet, each("f", "g"), 1), late)) == fixed_past
  expect broken("sue", :supervisor, state => state.merge_count = 0) == fixed_past

  permanent = "a supervisor closes an edition, which never changes"
  expect broken("sue", :supervisor, state => state.editions.put(2, edition_at(1))) is none
  expect broken("ed", :editor, state => state.editions.put(2, edition_at(1))) == permanent
  expect broken("sue", :supervisor, state => state.editions.put(2, edition_at(2))) == permanent
  expect broken("sue", :supervisor, state => state.editions.put(1, edition_at(0))) == permanent
  expect broken("sue", :supervisor, state => state.editions.remove(1)) == permanent

  expect broken("sue", :supervisor, state => state.editions.put(each(0, 3), edition_at(1)))
    == "an edition takes the next number"

  lax = edition_at(1, Grid { ..one_sheet, tolerance: 1 })
  expect broken("sue", :supervisor, state => state.editions.put(2, lax))
    == "an edition closes on the office's current grid and tolerance"
}
