// Locking, merging and rejecting corrections.
import tasks
import server/scenarios { Reply, TestClient, kill, move_clock, start }
import ./office {
  Office, accept, accept_correction, close_edition, draw, expect_all_refused, features_of,
  grid_json, id_of, keyed, lock, lock_correction, merge, merge_correction, names_and_versions,
  parts_of, propose_change, propose_correction, propose_long_road, propose_rename, refusal, reject,
  reject_correction, reread_correction, with_office,
}
import ./samples { adding, changing, long_road, removing, road }

with scenarios

test "a pending part can't be decided alone, whoever holds its lock" {
  with_office(Office { sam, ed, eve, .. } => {
    only = parts_of(sam, propose_correction(sam, [adding("0-0", road("A"))]))[0]
    if each(true, false) { expect lock(ed, "0-0").status() == 200 }
    for editor in [ed, eve] {
      expect refusal(merge(editor, only)) == "409 part_of_correction"
      expect refusal(reject(editor, only)) == "409 part_of_correction"
    }
  })
}

test "the long road is merged in one go" {
  with_office(Office { sue, sam, ed, .. } => {
    sent = propose_long_road(sam)
    expect parts_of(sam, sent).map(piece => (piece.text_at("sheet"), piece.json_at("drawing")))
      == long_road("Mill Road")
    expect ed.get("/proposals?sheet=1-0").json_at("items") == "[{parts_of(sam, sent)[1].body}]"

    locked = lock_correction(ed, sent)
    expect locked.status() == 200 and locked.body == sent.body
    merged = merge_correction(ed, sent)
    expect merged.status() == 200 and merged.text_at("status") == "merged"
    expect merged.text_at("decision.editor") == id_of("ed")
      and merged.json_at("is_stale") == "false"
    for piece in parts_of(sam, sent) {
      expect piece.text_at("correction_id") == sent.text_at("id")
      expect piece.text_at("note") == "walked it" and piece.text_at("status") == "merged"
      expect piece.json_at("decision") == merged.json_at("decision")
    }

    expect features_of(sam, sent).map(feature => feature.int_at("version")) == [1, 1, 1, 1]
    expect sue.put("/grid", grid_json(tolerance: 0)).status() == 200
    expect sue.get("/mismatches").int_at("total") == 0
    expect close_edition(sue).status() == 201

    kill()
    start([])
    expect sam.get("/corrections?status=merged").json_at("items") == "[{merged.body}]"
    expect sam.get("/corrections").json_at("items") == "[]"
    expect sam.get("/editions/1/features").int_at("items.size") == 4
  })
}

test "only an editor who holds every sheet decides a correction, and only once" {
  with_office(Office { sue, sam, ed, eve } => {
    sent = propose_long_road(sam)
    expect lock(eve, "1-1").status() == 200
    refused = lock_correction(ed, sent)
    expect refusal(refused) == "409 locked"
    expect refused.text_at("message") == "another editor holds the lock on sheet 1-1"
    expect sam.get("/sheets/0-0").json_at("lock") == "null"

    for sheet in ["0-0", "1-0", "2-1"] { expect lock(ed, sheet).status() == 200 }
    for editor in [ed, eve] {
      expect refusal(merge_correction(editor, sent)) == "409 lock_not_held"
      expect refusal(reject_correction(editor, sent)) == "409 lock_not_held"
    }

    expect merge_correction(ed, sent).text_at("message") == "you don't hold the lock on sheet 1-1"
    expect refusal(merge(eve, parts_of(sam, sent)[2])) == "409 part_of_correction"
    expect eve.delete("/sheets/1-1/lock").status() == 204
    for client in [sue, sam] { expect_all_refused(client, sent, "403 wrong_role") }
    expect lock_correction(ed, sent).status() == 200
    expect merge_correction(ed, sent).status() == 200
    for editor in [ed, eve] { expect_all_refused(editor, sent, "409 already_decided") }
    expect refusal(merge(ed, parts_of(sam, sent)[2])) == "409 already_decided"
    expect_all_refused(ed, parts_of(sam, sent)[2], "404 not_found")
  })
}

test "a correction's locks are renewed together or not at all, and run out like any other" {
  with_office(Office { sam, ed, eve, .. } => {
    sent = propose_long_road(sam)
    first = lock(ed, "0-0")
    expect lock(eve, "2-1").status() == 200
    move_clock(20m)
    expect refusal(lock_correction(ed, sent)) == "409 locked"
    expect sam.get("/sheets/0-0").json_at("lock") == first.body

    expect eve.delete("/sheets/2-1/lock").status() == 204
    expect lock_correction(ed, sent).status() == 200
    move_clock(20m)
    expect refusal(lock(eve, "0-0")) == "409 locked"
    move_clock(10m)
    expect refusal(merge_correction(ed, sent)) == "409 lock_not_held"
    expect lock_correction(eve, sent).status() == 200
  })
}

test "one stale part keeps a whole correction off the map" {
  with_office(office => {
    Office { sam, ed, eve, .. } = office
    added = propose_long_road(sam)
    accept_correction(office, added)
    rename = propose_rename(sam, added, "Kiln Road", [1, 1, 1, 1])
    last = features_of(sam, added)[3].text_at("id")
    accept(office, propose_change(sam, "2-1", last, 1, long_road("Mill Lane")[3].1))

    expect sam.get("/corrections").json_at("items.0.is_stale") == "true"
    expect refusal(merge_correction(eve, rename)) == "409 lock_not_held"
    expect refusal(merge_correction(ed, rename)) == "409 stale"
    rejected = reject_correction(ed, rename)
    expect rejected.text_at("decision.reason") == "not on the photo"
    expect sam.get("/corrections?status=rejected").json_at("items") == "[{rejected.body}]"
    for piece in parts_of(sam, rename) {
      expect piece.text_at("status") == "rejected"
      expect piece.json_at("decision") == rejected.json_at("decision")
    }

    expect names_and_versions(sam, added)
      == ["Mill Road 1", "Mill Road 1", "Mill Road 1", "Mill Lane 2"]
    accept_correction(office, propose_rename(sam, added, "Kiln Road", [1, 1, 1, 2]))
    expect names_and_versions(sam, added)
      == ["Kiln Road 2", "Kiln Road 2", "Kiln Road 2", "Kiln Road 3"]
  })
}

test "a correction adds, changes and removes at once, and leaves an earlier edition alone" {
  with_office(office => {
    Office { sue, sam, .. } = office
    (kept, dropped) = (draw(office, "0-0", road("A")), draw(office, "0-0", road("B")))
    expect close_edition(sue).status() == 201
    earlier = sam.get("/editions/1/features").body

    parts = [
      adding("0-0", road("D")),
      changing("0-0", kept, 1, road("C")),
      removing("0-0", dropped, 1),
    ]
    accept_correction(office, propose_correction(sam, parts))
    expect close_edition(sue).status() == 201
    later = sam.get("/editions/2/features")
    expect later.int_at("items.size") == 2
    expect [0, 1].map(i => later.text_at("items.{i}.drawing.name")) == ["C", "D"]
    expect sam.get("/editions/1/features").body == earlier
  })
}

test "when two editors lock a correction together, one gets every sheet" {
  with_office(Office { sam, ed, eve, .. } => {
    sent = propose_long_road(sam)
    statuses = simulate(only: [], () => {
      tasks.all(() => lock_correction(ed, sent).status(), () => lock_correction(eve, sent).status())
    })

    expect statuses is (200, 409) | (409, 200)
    expect merge_correction(if statuses.0 == 200 { ed } else { eve }, sent).status() == 200
  })
}

test "a correction that's merged and rejected together is decided once" {
  with_office(Office { sam, ed, .. } => {
    sent = propose_long_road(sam)
    expect lock_correction(ed, sent).status() == 200
    (merged, rejected) = simulate(only: [], () => {
      tasks.all(() => merge_correction(ed, sent), () => reject_correction(ed, sent))
    })

    on_map = features_of(sam, sent).count(feature => feature.status() == 200)
    expect (merged.status(), rejected.status(), on_map) is (200, 409, 4) | (409, 200, 0)
  })
}

test "when rival renames race with a close and a read, nothing shows one half done" {
  with_office(office => {
    Office { sue, sam, ed, .. } = office
    added = propose_long_road(sam)
    accept_correction(office, added)
    rivals = ["A", "B"].map(name => propose_rename(sam, added, name, [1, 1, 1, 1]))
    replies = simulate(only: [], () => tasks.map_index(4, i => match i {
      0 | 1 => merge_correction(ed, rivals[i])
      2 => close_edition(sue)
      else => sam.get("/proposals")
    }))

    expect (replies[0].status(), replies[1].status()) is (200, 409) | (409, 200)
    winner = if replies[0].status() == 200 { "A 2" } else { "B 2" }
    expect names_and_versions(sam, added).all(seen => seen == winner)
    expect replies[2].status() == 201 and replies[3].int_at("items.size") is 4 | 8

    edition = sam.get("/editions/1/features")
    expect Set.of(List.filled_by(4, i => edition.text_at("items.{i}.drawing.name"))).size == 1
  })
}

test "whatever fails, a correction is never left half done, and a retry does nothing twice" {
  set_time_limit(120s)
  with_office(office => {
    sam = office.sam
    sent = propose_long_road(sam)
    replies = simulate(() => review_and_propose(office, sent))

    locks =
      long_road("").count(((sheet, _)) => sam.get("/sheets/{sheet}").json_at("lock") != "null")
    expect locks == 4 or (locks == 0 and replies[0].end is not :status(200))

    status = reread_correction(sam, sent).text_at("status")
    if replies[1].end is :status(200) { expect status == "merged" }
    expect parts_of(sam, sent).all(piece => piece.text_at("status") == status)
    expect features_of(sam, sent).all(feature => (feature.status() == 200) == (status == "merged"))

    if replies[2].end is :status(201) {
      expect reread_correction(sam, replies[2]).body == replies[2].body
    }

    expect sam.get("/proposals").int_at("items.size")
      == 4 * sam.get("/corrections").int_at("items.size")
    expect review_and_propose(office, sent).map(reply => reply.status()) == [200, 200, 201]
    expect sam.get("/proposals").int_at("items.size") == 4
  })
}

fn review_and_propose(office: Office, correction: Reply) -> List<Reply> {
  [
    lock_correction(keyed(office.ed, "lock"), correction),
    merge_correction(keyed(office.ed, "merge"), correction),
    propose_long_road(keyed(office.sam, "propose")),
  ]
}
