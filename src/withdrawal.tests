// Withdrawing proposals. What that does to a surveyor's limits is in proposals.tests.
import tasks
import time
import server/scenarios { Reply, TestClient, anonymous, kill, move_clock, start }
import ./office {
  Office, accept, accept_correction, draw, hire, keyed, lock, merge, parts_of, propose_addition,
  propose_change, propose_correction, propose_removal, refusal, reject, reread, send_proposal,
  with_office, withdraw,
}
import ./samples { adding, addition, line, noted }

with scenarios

fn the_road(name: Str = "Mill Road") -> Text { line("road", name, [(100, 100), (500, 400)]) }

fn propose_road(surveyor: TestClient) -> Reply { propose_addition(surveyor, "0-0", the_road()) }

fn time_at(reply: Reply, field: Str) -> Moment {
  time.parse(reply.text_at(field)) else panic("the field is a time")
}

test "a withdrawn proposal leaves the queue, and can still be read after a restart" {
  with_office(Office { sue, sam, ed, .. } => {
    sent = send_proposal(sam, "0-0", noted(addition(the_road("Mil Road")), "walked it"))
    expect not sent.contains("withdrawn_at") and not sent.contains("decision")

    move_clock(1h)
    withdrawn = withdraw(sam, sent)
    expect withdrawn.status() == 200
    expect 1h <= time_at(withdrawn, "withdrawn_at") - time_at(sent, "proposed_at") < 1h + 1s
    expect withdrawn.body.replace(",\"withdrawn_at\":{withdrawn.json_at("withdrawn_at")}", "")
      == sent.body.replace(`"status":"pending"`, `"status":"withdrawn"`)

    if each(false, true) {
      kill()
      start([])
    }

    for client in [sue, sam, ed] { expect reread(client, sent).body == withdrawn.body }
    for filter in ["withdrawn", "withdrawn&sheet=0-0"] {
      expect ed.get("/proposals?status={filter}").json_at("items") == "[{withdrawn.body}]"
    }

    for filter in ["pending", "pending&sheet=0-0", "merged", "rejected", "withdrawn&sheet=1-0"] {
      expect ed.get("/proposals?status={filter}").json_at("items") == "[]"
    }
  })
}

test "withdrawn proposals are paged in the order that they were proposed" {
  with_office(Office { sam, .. } => {
    (first, second) = (propose_road(sam), propose_road(sam))
    (newer, older) = (withdraw(sam, second), withdraw(sam, first))
    page = sam.get("/proposals?status=withdrawn&limit=1")
    expect page.json_at("items") == "[{older.body}]"
    expect sam.get("/proposals?status=withdrawn&from={page.text_at("next")}").json_at("items")
      == "[{newer.body}]"
  })
}

test "withdrawing leaves an editor's lock alone, and nobody can then decide the proposal" {
  with_office(Office { sam, ed, eve, .. } => {
    (sent, locked) = (propose_road(sam), lock(ed, "0-0"))
    move_clock(1m)
    expect withdraw(sam, sent).status() == 200
    expect sam.get("/sheets/0-0").json_at("lock") == locked.body
    for editor in [ed, eve] {
      expect refusal(merge(editor, sent)) == "409 already_decided"
      expect refusal(reject(editor, sent)) == "409 already_decided"
    }

    expect refusal(withdraw(sam, sent)) == "409 already_decided"
    expect sam.get("/sheets/0-0/features").json_at("items") == "[]"
    expect merge(ed, propose_road(sam)).status() == 200
  })
}

test "only its author can withdraw a proposal" {
  with_office(Office { sue, sam, ed, .. } => {
    (sent, sid) = (propose_road(sam), hire(sue, "sid", "surveyor"))
    expect lock(ed, "0-0").status() == 200
    expect refusal(withdraw(sid, sent)) == "403 not_author"
    for client in [sue, ed] {
      expect refusal(withdraw(client, sent)) == "403 wrong_role"
      expect refusal(client.post("/proposals/unknown/withdraw", "")) == "403 wrong_role"
    }

    expect withdraw(anonymous(), sent).status() == 401
    expect reread(sam, sent).body == sent.body

    expect withdraw(sam, sent).status() == 200
    expect refusal(withdraw(sid, sent)) == "403 not_author"
    expect sam.post("/proposals/unknown/withdraw", "").status() == 404
  })
}

test "a merged or rejected proposal can't be withdrawn" {
  with_office(Office { sam, ed, .. } => {
    expect lock(ed, "0-0").status() == 200
    (merged, rejected) = (merge(ed, propose_road(sam)), reject(ed, propose_road(sam)))
    for decided in [merged, rejected] {
      expect refusal(withdraw(sam, decided)) == "409 already_decided"
      expect reread(sam, decided).body == decided.body and not decided.contains("withdrawn_at")
    }

    expect sam.get("/sheets/0-0/features/{merged.text_at("feature_id")}").status() == 200
  })
}

test "a stale proposal can be withdrawn, and is then no longer stale" {
  with_office(office => {
    sam = office.sam
    id = draw(office, "0-0", the_road())
    rename = propose_change(sam, "0-0", id, 1, the_road("Kiln Road"))
    removal = propose_removal(sam, "0-0", id, 1)
    accept(office, rename)
    expect reread(sam, removal).json_at("is_stale") == "true"

    withdrawn = withdraw(sam, removal)
    expect withdrawn.status() == 200 and withdrawn.text_at("action") == "remove"
    expect withdrawn.json_at("is_stale") == "false"
    expect sam.get("/sheets/0-0/features/{id}").int_at("version") == 2
  })
}

test "a correction's part can't be withdrawn alone, even if it's the only one" {
  with_office(office => {
    Office { sue, sam, .. } = office
    count = each(1, 2)
    sent = propose_correction(sam, List.filled(count, adding("0-0", the_road())))
    first = parts_of(sam, sent)[0]
    expect refusal(withdraw(sam, first)) == "409 part_of_correction"
    expect refusal(withdraw(hire(sue, "sid", "surveyor"), first)) == "403 not_author"
    expect sam.get("/corrections?status=withdrawn").json_at("items") == "[]"

    accept_correction(office, sent)
    expect refusal(withdraw(sam, first)) == "409 already_decided"
    expect sam.get("/sheets/0-0/features").int_at("items.size") == count
  })
}

test "when a withdrawal races with a merge, just one of them happens" {
  with_office(Office { sam, ed, .. } => {
    sent = propose_road(sam)
    expect lock(ed, "0-0").status() == 200
    (withdrawn, merged) = simulate(only: [], () => {
      tasks.all(() => withdraw(sam, sent).status(), () => merge(ed, sent).status())
    })

    on_map = sam.get("/sheets/0-0/features").int_at("items.size")
    expect (withdrawn, merged, on_map) is (200, 409, 0) | (409, 200, 1)
    expect reread(sam, sent).text_at("status") == if merged == 200 { "merged" } else { "withdrawn" }
  })
}

test "whatever fails, an acknowledged withdrawal is kept, and a retry gets the same reply" {
  set_time_limit(120s)
  with_office(Office { sam, .. } => {
    (sent, retrier) = (propose_road(sam), keyed(sam, "withdraw"))
    first = simulate(() => withdraw(retrier, sent))
    if first.end is :status(200) { expect reread(sam, sent).body == first.body }

    retried = withdraw(retrier, sent)
    expect retried.status() == 200
    if first.end is :status(200) { expect retried.body == first.body }
    expect sam.get("/proposals?status=withdrawn").json_at("items") == "[{retried.body}]"
  })
}
