// Withdrawing: first a proposal, then a correction, and then the limits that it frees and meets.
import tasks
import time
import server/saved_state
import server/scenarios { Reply, TestClient, anonymous, kill, move_clock, start }
import ./access { Role }
import ./office {
  Office, accept, accept_correction, draw, expect_all_refused, features_of, hire, keyed, lock,
  lock_correction, merge, merge_correction, names_and_versions, nearly_fill_queue, parts_of,
  propose_addition, propose_change, propose_correction, propose_long_road, propose_removal,
  propose_rename, refusal, reject, reject_correction, reread, reread_correction, send_proposal,
  with_office, withdraw, withdraw_correction,
}
import ./samples { adding, addition, line, noted, road, well, zigzag }
import ./state

with scenarios

fn the_road(name: Str = "Mill Road") -> Text { line("road", name, [(100, 100), (500, 400)]) }

fn propose_road(surveyor: TestClient) -> Reply { propose_addition(surveyor, "0-0", the_road()) }

fn time_at(reply: Reply, field: Str) -> Moment {
  time.parse(reply.text_at(field)) else panic("the field is a time")
}

// Withdrawing a proposal.

test "a withdrawn proposal leaves the queue, and can still be read after a restart" {
  with_office(Office { sue, sam, ed, .. } => {
    sent = send_proposal(sam, "0-0", noted(addition(the_road("Mil Road")), "walked it"))
    expect not sent.contains("withdrawn_at") and not sent.contains("decision")

    move_clock(1h)
    withdrawn = withdraw(sam, sent)
    expect withdrawn.status() == 200
    expect 1h <= time_at(withdrawn, "withdrawn_at") - time_at(sent, "proposed_at") < 1h + 1s
    expect withdrawn.body.replace(",\"withdrawn_at\":{withdrawn.json_at("withdrawn_at")}", "")
      == sent.body.replace(`"status":"pending"`, `"status":"withdrawn"`)

    if each(false, true) {
      kill()
      start([])
    }

    for client in [sue, sam, ed] { expect reread(client, sent).body == withdrawn.body }
    for filter in ["withdrawn", "withdrawn&sheet=0-0"] {
      expect ed.get("/proposals?status={filter}").json_at("items") == "[{withdrawn.body}]"
    }

    for filter in ["pending", "pending&sheet=0-0", "merged", "rejected", "withdrawn&sheet=1-0"] {
      expect ed.get("/proposals?status={filter}").json_at("items") == "[]"
    }
  })
}

test "withdrawn proposals are paged in the order that they were proposed" {
  with_office(Office { sam, .. } => {
    (first, second) = (propose_road(sam), propose_road(sam))
    (newer, older) = (withdraw(sam, second), withdraw(sam, first))
    page = sam.get("/proposals?status=withdrawn&limit=1")
    expect page.json_at("items") == "[{older.body}]"
    expect sam.get("/proposals?status=withdrawn&from={page.text_at("next")}").json_at("items")
      == "[{newer.body}]"
  })
}

test "withdrawing leaves an editor's lock alone, and nobody can then decide the proposal" {
  with_office(Office { sam, ed, eve, .. } => {
    (sent, locked) = (propose_road(sam), lock(ed, "0-0"))
    move_clock(1m)
    expect withdraw(sam, sent).status() == 200
    expect sam.get("/sheets/0-0").json_at("lock") == locked.body
    for editor in [ed, eve] {
      expect refusal(merge(editor, sent)) == "409 already_decided"
      expect refusal(reject(editor, sent)) == "409 already_decided"
    }

    expect refusal(withdraw(sam, sent)) == "409 already_decided"
    expect sam.get("/sheets/0-0/features").json_at("items") == "[]"
    expect merge(ed, propose_road(sam)).status() == 200
  })
}

test "only its author can withdraw a proposal" {
  with_office(Office { sue, sam, ed, .. } => {
    (sent, sid) = (propose_road(sam), hire(sue, "sid", "surveyor"))
    expect lock(ed, "0-0").status() == 200
    expect refusal(withdraw(sid, sent)) == "403 not_author"
    for client in [sue, ed] {
      expect refusal(withdraw(client, sent)) == "403 wrong_role"
      expect refusal(client.post("/proposals/unknown/withdraw", "")) == "403 wrong_role"
    }

    expect withdraw(anonymous(), sent).status() == 401
    expect reread(sam, sent).body == sent.body

    expect withdraw(sam, sent).status() == 200
    expect refusal(withdraw(sid, sent)) == "403 not_author"
    expect sam.post("/proposals/unknown/withdraw", "").status() == 404
  })
}

test "a merged or rejected proposal can't be withdrawn" {
  with_office(Office { sam, ed, .. } => {
    expect lock(ed, "0-0").status() == 200
    (merged, rejected) = (merge(ed, propose_road(sam)), reject(ed, propose_road(sam)))
    for decided in [merged, rejected] {
      expect refusal(withdraw(sam, decided)) == "409 already_decided"
      expect reread(sam, decided).body == decided.body and not decided.contains("withdrawn_at")
    }

    expect sam.get("/sheets/0-0/features/{merged.text_at("feature_id")}").status() == 200
  })
}

test "a stale proposal can be withdrawn, and is then no longer stale" {
  with_office(office => {
    sam = office.sam
    id = draw(office, "0-0", the_road())
    rename = propose_change(sam, "0-0", id, 1, the_road("Kiln Road"))
    removal = propose_removal(sam, "0-0", id, 1)
    accept(office, rename)
    expect reread(sam, removal).json_at("is_stale") == "true"

    withdrawn = withdraw(sam, removal)
    expect withdrawn.status() == 200 and withdrawn.text_at("action") == "remove"
    expect withdrawn.json_at("is_stale") == "false"
    expect sam.get("/sheets/0-0/features/{id}").int_at("version") == 2
  })
}

test "a correction's part can't be withdrawn alone, even if it's the only one" {
  with_office(office => {
    Office { sue, sam, .. } = office
    count = each(1, 2)
    sent = propose_correction(sam, List.filled(count, adding("0-0", the_road())))
    first = parts_of(sam, sent)[0]
    expect refusal(withdraw(sam, first)) == "409 part_of_correction"
    expect refusal(withdraw(hire(sue, "sid", "surveyor"), first)) == "403 not_author"
    expect sam.get("/corrections?status=withdrawn").json_at("items") == "[]"

    accept_correction(office, sent)
    expect refusal(withdraw(sam, first)) == "409 already_decided"
    expect sam.get("/sheets/0-0/features").int_at("items.size") == count
  })
}

test "when a withdrawal races with a merge, just one of them happens" {
  with_office(Office { sam, ed, .. } => {
    sent = propose_road(sam)
    expect lock(ed, "0-0").status() == 200
    (withdrawn, merged) = simulate(only: [], () => {
      tasks.all(() => withdraw(sam, sent).status(), () => merge(ed, sent).status())
    })

    on_map = sam.get("/sheets/0-0/features").int_at("items.size")
    expect (withdrawn, merged, on_map) is (200, 409, 0) | (409, 200, 1)
    expect reread(sam, sent).text_at("status") == if merged == 200 { "merged" } else { "withdrawn" }
  })
}

test "whatever fails, an acknowledged withdrawal is kept, and a retry gets the same reply" {
  set_time_limit(120s)
  with_office(Office { sam, .. } => {
    (sent, retrier) = (propose_road(sam), keyed(sam, "withdraw"))
    first = simulate(() => withdraw(retrier, sent))
    if first.end is :status(200) { expect reread(sam, sent).body == first.body }

    retried = withdraw(retrier, sent)
    expect retried.status() == 200
    if first.end is :status(200) { expect retried.body == first.body }
    expect sam.get("/proposals?status=withdrawn").json_at("items") == "[{retried.body}]"
  })
}

// Withdrawing a correction.

test "a withdrawn correction takes all of its parts with it, and never reaches the map" {
  with_office(Office { sue, sam, ed, eve } => {
    sent =
      propose_correction(sam, [addition(line("road", "Mil Road", [(500, 400), (2_500, 1_300)]))])
    expect lock_correction(ed, sent).status() == 200 and not sent.contains("withdrawn_at")
    (pending, sheets) = (parts_of(sam, sent), ["0-0", "1-0", "1-1", "2-1"])
    locks = sheets.map(sheet => sam.get("/sheets/{sheet}").json_at("lock"))
    move_clock(1m)
    expect refusal(withdraw(sam, pending[1])) == "409 part_of_correction"

    withdrawn = withdraw_correction(sam, sent)
    expect withdrawn.status() == 200 and withdrawn.text_at("withdrawn_at").contains("T09:01")
    expected = (pending + [sent]).map(reply => {
      body = reply.body.replace(`"status":"pending"`, `"status":"withdrawn"`).trim_suffix("}")
      "{body},\"withdrawn_at\":{withdrawn.json_at("withdrawn_at")}}"
    })

    expect withdrawn.body == expected[4]
    if each(false, true) {
      kill()
      start([])
    }

    for editor in [ed, eve] { expect_all_refused(editor, sent, "409 already_decided") }
    expect refusal(withdraw_correction(sam, sent)) == "409 already_decided"
    expect refusal(withdraw(sam, pending[1])) == "409 already_decided"
    expect refusal(merge(ed, pending[1])) == "409 already_decided"

    expect reread_correction(sue, sent).body == withdrawn.body
    expect sue.get("/corrections?status=withdrawn").json_at("items") == "[{withdrawn.body}]"
    expect sue.get("/proposals?status=withdrawn").json_at("items") == "[{expected[..4].join(",")}]"
    for status in ["pending", "merged", "rejected"] {
      for list in ["proposals", "corrections"] {
        expect sue.get("/{list}?status={status}").json_at("items") == "[]"
      }
    }

    expect sheets.map(sheet => sam.get("/sheets/{sheet}").json_at("lock")) == locks
    expect sheets.all(sheet => sam.get("/sheets/{sheet}/features").json_at("items") == "[]")
  })
}

test "only its author withdraws a correction, and only while it's pending" {
  with_office(Office { sue, sam, ed, .. } => {
    (sent, sid) = (propose_long_road(sam), hire(sue, "sid", "surveyor"))
    expect refusal(withdraw_correction(sid, sent)) == "403 not_author"
    expect sam.post("/corrections/unknown/withdraw", "").status() == 404
    for client in [sue, ed] {
      expect refusal(withdraw_correction(client, sent)) == "403 wrong_role"
      expect refusal(client.post("/corrections/unknown/withdraw", "")) == "403 wrong_role"
    }

    expect lock_correction(ed, sent).body == sent.body
    is_merged = each(true, false)
    decided = if is_merged { merge_correction(ed, sent) } else { reject_correction(ed, sent) }
    expect decided.status() == 200 and not decided.contains("withdrawn_at")
    expect refusal(withdraw_correction(sid, sent)) == "403 not_author"
    expect refusal(withdraw_correction(sam, sent)) == "409 already_decided"
  })
}

test "a stale correction can be withdrawn, and is then no longer stale" {
  with_office(office => {
    sam = office.sam
    added = propose_long_road(sam)
    accept_correction(office, added)
    rivals = ["A", "B"].map(name => propose_rename(sam, added, name, [1, 1, 1, 1]))
    accept_correction(office, rivals[0])
    expect sam.get("/corrections").json_at("items.0.is_stale") == "true"
    expect withdraw_correction(sam, rivals[1]).json_at("is_stale") == "false"
    expect names_and_versions(sam, added).all(seen => seen == "A 2")
  })
}

test "when a correction's withdrawal races with its merge, just one of them happens" {
  with_office(Office { sam, ed, .. } => {
    sent = propose_long_road(sam)
    expect lock_correction(ed, sent).status() == 200
    (withdrawn, merged) = simulate(only: [], () => {
      tasks.all(() => withdraw_correction(sam, sent), () => merge_correction(ed, sent))
    })

    on_map = features_of(sam, sent).count(feature => feature.status() == 200)
    expect (withdrawn.status(), merged.status(), on_map) is (200, 409, 0) | (409, 200, 4)
  })
}

test "whatever fails, a correction is never left half withdrawn" {
  set_time_limit(120s)
  with_office(Office { sam, .. } => {
    (sent, retrier) = (propose_long_road(sam), keyed(sam, "withdraw"))
    first = simulate(() => withdraw_correction(retrier, sent))
    status = reread_correction(sam, sent).text_at("status")
    if first.end is :status(200) { expect status == "withdrawn" }
    expect parts_of(sam, sent).all(piece => piece.text_at("status") == status)
    expect withdraw_correction(retrier, sent).status() == 200
    expect sam.get("/proposals?status=withdrawn").int_at("items.size") == 4
  })
}

// Withdrawing and a surveyor's limits. A scene begins just after 09:00 UTC.

fn propose_well(surveyor: TestClient) -> Reply { propose_addition(surveyor, "0-0", well()) }

fn propose_wells(surveyor: TestClient, count: Int) -> Reply {
  propose_correction(surveyor, List.filled(count, adding("0-0", well())))
}

test "withdrawing frees a proposal's points at once" {
  set_time_limit(120s)
  with_office(Office { sam, .. } => {
    nearly_fill_queue(sam)
    last = propose_addition(sam, "0-0", zigzag(10_000))
    expect refusal(propose_addition(sam, "0-0", well())) == "409 queue_full"
    expect withdraw(sam, last).status() == 200
    expect propose_addition(sam, "0-0", zigzag(10_000)).status() == 201
    expect refusal(propose_addition(sam, "0-0", well())) == "409 queue_full"
  })
}

test "withdrawing a correction frees room for as many proposals as it has parts" {
  set_time_limit(120s)
  with_office(Office { sam, .. } => {
    corrections = List.filled_by(50, _ => propose_wells(sam, 200))
    expect corrections.all(sent => sent.status() == 201)
    expect refusal(propose_well(sam)) == "409 queue_full"
    expect withdraw_correction(sam, corrections[0]).status() == 200
    expect propose_wells(sam, 200).status() == 201
    expect refusal(propose_well(sam)) == "409 queue_full"
  })
}

test "a surveyor may withdraw 1,000,000 points in one UTC day" {
  set_time_limit(120s)
  with_office(office => {
    sam = office.sam
    id = draw(office, "0-0", road("A"))
    for points in List.filled(99, 10_000) + [9_999] {
      expect withdraw(sam, propose_addition(sam, "0-0", zigzag(points))).status() == 200
    }

    (short, pair) = (propose_addition(sam, "0-0", zigzag(2)), propose_wells(sam, 2))
    refused = withdraw(sam, short)
    expect refusal(refused) == "409 withdrawal_limit"
    expect reread(sam, short).text_at("status") == "pending"
    expect refused.text_at("message")
      == "in one UTC day you may withdraw 10000 proposals, holding 1000000 points in all"
    expect refusal(withdraw_correction(sam, pair)) == "409 withdrawal_limit"
    expect parts_of(sam, pair).all(piece => piece.text_at("status") == "pending")
    expect sam.get("/corrections").json_at("items") == "[{pair.body}]"

    // Three race for the last point.
    wells = List.filled_by(3, _ => propose_well(sam))
    expect tasks.map(wells, sent => withdraw(sam, sent).status()).sorted() == [200, 409, 409]

    kill()
    start([])
    expect refusal(withdraw(sam, propose_well(sam))) == "409 withdrawal_limit"
    expect withdraw(sam, propose_removal(sam, "0-0", id, 1)).status() == 200
    sid = hire(office.sue, "sid", "surveyor")
    expect withdraw(sid, propose_addition(sid, "0-0", zigzag(2))).status() == 200

    move_clock(14h + 50m)
    expect refusal(withdraw(sam, short)) == "409 withdrawal_limit"
    move_clock(10m)
    expect withdraw(sam, short).status() == 200
  })
}

test "a surveyor may withdraw 10,000 proposals in a day, and that's the last refusal" {
  set_time_limit(120s)
  with_office(Office { sue, sam, ed, .. } => {
    corrections = List.filled_by(50, _ => propose_wells(sam, 200))
    for sent in corrections { expect withdraw_correction(sam, sent).status() == 200 }

    (single, pair) = (propose_well(sam), propose_wells(sam, 2))
    expect refusal(withdraw(sam, single)) == "409 withdrawal_limit"
    expect refusal(withdraw_correction(sam, pair)) == "409 withdrawal_limit"
    expect refusal(withdraw_correction(sam, corrections[0])) == "409 already_decided"
    expect refusal(withdraw(sam, parts_of(sam, pair)[0])) == "409 part_of_correction"
    expect refusal(withdraw(sam, propose_well(hire(sue, "sid", "surveyor")))) == "403 not_author"

    expect lock(ed, "0-0").status() == 200
    expect reject(ed, single).status() == 200
  })
}

test "what was withdrawn before there were daily limits doesn't count" {
  var saved = state.with_backlog(1_020_000)
  for id in saved.proposals.all().after("0").keys() {
    _ = saved.proposals.update(id, proposal => { proposal.withdrawn_at = Moment.epoch() })
  }

  sam = saved_state.fake_tx("sam", Moment.epoch(), Role.surveyor.level)
  expect saved.withdraw(sam, "0").status() is :withdrawn
}
