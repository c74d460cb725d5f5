import tasks
import server/saved_state
import server/scenarios { TestClient, kill, start }
import ./access { Role }
import ./grid { Point }
import ./office {
  Office, accept, draw, grid_json, hire, lock, nearly_fill_queue, propose_addition, propose_change,
  propose_correction, propose_removal, refusal, reread, send_proposal, with_office,
}
import ./samples { addition, line, marked, mill_road, road, well, zigzag }

with scenarios

test "a surveyor's proposals join the queue in order" {
  with_office(Office { sue, sam, ed, .. } => {
    for client in [sue, ed] {
      expect refusal(propose_addition(client, "0-0", road("A"))) == "403 wrong_role"
    }

    first = propose_addition(sam, "0-0", road("A"))
    expect first.status() == 201 and first.json_at("drawing") == road("A")
    expect reread(ed, first).body == first.body
    second = propose_addition(sam, "1-0", well(1_500, 5))

    page = ed.get("/proposals?limit=1")
    expect page.json_at("items") == "[{first.body}]"
    expect ed.get("/proposals?from={page.text_at("next")}").json_at("items") == "[{second.body}]"
    expect ed.get("/proposals?sheet=1-0").json_at("items") == "[{second.body}]"
    expect ed.get("/proposals?status=merged").json_at("items") == "[]"
    expect ed.get("/proposals?sheet=3-0").status() == 404
  })
}

test "a drawing may reach its sheet's edges, and no further" {
  with_office(Office { sam, .. } => {
    diagonal = line("road", "", [(1_000, 800), (2_000, 1_600)])
    expect propose_addition(sam, "1-1", diagonal).status() == 201
    expect propose_addition(sam, "3-0", diagonal).status() == 404
    for outside in [(999, 900), (2_001, 900), (1_500, 799), (1_500, 1_601)] {
      detour = line("road", "", [(1_100, 900), outside, (1_200, 900)])
      expect refusal(propose_addition(sam, "1-1", detour)) == "422 off_sheet"
    }

    expect refusal(propose_addition(sam, "1-1", well())) == "422 off_sheet"
  })
}

test "a malformed drawing is refused" {
  with_office(Office { sam, .. } => {
    for drawing in [
      line("road", "", []),
      line("road", "", [(1, 1)]),
      line("road", "", [(1, 1), (1, 1)]),
      line("road", "", [(1, 1), (-1, 1)]),
      line("Road", "", [(1, 1), (2, 2)]),
      road("a".repeat(401)),
      road("\u{958}".repeat(100)),  // Each of these is twice as long once it's normalized.
      marked(road("A"), `["middle"]`),
      marked(road("A"), `["last","last"]`),
      marked(road("A"), `["first","last","first"]`),
      marked(road("A"), `"first"`),
      marked(well(), `["first"]`),
    ] {
      expect propose_addition(sam, "0-0", drawing).status() == 400
    }
  })
}

test "names that print the same are saved the same" {
  with_office(Office { sam, .. } => {
    expect propose_addition(sam, "0-0", road(" Alle\u{301}e ")).text_at("drawing.name")
      == "All\u{e9}e"
  })
}

test "marks read back in order, and are left out if there are none" {
  with_office(Office { sam, .. } => {
    for (sent, shown) in [
      (`["first"]`, marked(road("A"), `["first"]`)),
      (`["last"]`, marked(road("A"), `["last"]`)),
      (`["last","first"]`, marked(road("A"), `["first","last"]`)),
      ("[]", road("A")),
    ] {
      expect propose_addition(sam, "0-0", marked(road("A"), sent)).json_at("drawing") == shown
    }

    unmarked = propose_addition(sam, "0-0", marked(well(), "[]"))
    expect unmarked.status() == 201 and not unmarked.contains("true_ends")
  })
}

test "once there's a proposal, only the grid's tolerance can change" {
  with_office(Office { sue, sam, .. } => {
    expect sue.put("/grid", grid_json(columns: 4)).status() == 200
    expect propose_addition(sam, "0-0", road("A")).status() == 201
    expect refusal(sue.put("/grid", grid_json(columns: 3))) == "409 grid_in_use"
    expect sue.put("/grid", grid_json(columns: 4, tolerance: 0)).status() == 200
  })
}

test "a change has to name the current version of a feature on its own sheet" {
  with_office(office => {
    id = draw(office, "0-0", road("A"))
    sam = office.sam
    accept(office, propose_change(sam, "0-0", id, 1, road("B")))
    for version in [1, 3] {
      expect refusal(propose_change(sam, "0-0", id, version, road("C"))) == "409 stale"
    }

    expect propose_change(sam, "0-0", id, 0, road("C")).status() == 400
    expect refusal(propose_change(sam, "0-0", "other", 2, road("C"))) == "404 no_such_feature"

    moved = line("road", "B", [(1_100, 100), (1_200, 200)])
    expect refusal(propose_change(sam, "0-0", id, 2, moved)) == "422 off_sheet"
    expect refusal(propose_change(sam, "1-0", id, 2, moved)) == "404 no_such_feature"
  })
}

test "each action takes just its own fields" {
  with_office(office => {
    (id, version) = ("\"feature_id\":\"{draw(office, "0-0", road("A"))}\"", `"base_version":1`)
    drawing = "\"drawing\":{road("B")}"
    for fields in [
      `"action":"add"`,
      "\"action\":\"add\",{id},{version},{drawing}",
      "\"action\":\"change\",{id},{version}",
      "\"action\":\"change\",{id},{drawing}",
      "\"action\":\"remove\",{id}",
      "\"action\":\"remove\",{id},{version},{drawing}",
    ] {
      expect send_proposal(office.sam, "0-0", "\{{fields}}").status() == 400
    }
  })
}

test "a surveyor may have 1,000,000 points pending over all sheets" {
  set_time_limit(120s)
  with_office(office => {
    Office { sue, sam, ed, .. } = office
    id = draw(office, "0-0", road("A"))
    nearly_fill_queue(sam)
    expect propose_addition(sam, "0-0", zigzag(9_999)).status() == 201

    // Three race for the last point.
    statuses = tasks.map_index(3, _ => propose_addition(sam, "0-0", well()).status())
    expect statuses.sorted() == [201, 409, 409]

    kill()
    start([])
    refused = propose_addition(sam, "0-0", well())
    expect refusal(refused) == "409 queue_full"
    expect refused.text_at("message") == "your pending proposals may hold 1000000 points in all"
    expect refusal(propose_change(sam, "0-0", id, 1, well())) == "409 queue_full"
    expect ed.get("/proposals?sheet=0-0").int_at("items.size") == 2
    expect propose_removal(sam, "0-0", id, 1).status() == 201
    expect propose_addition(hire(sue, "sid", "surveyor"), "0-0", road("B")).status() == 201

    longest = ed.get("/proposals?sheet=1-0&limit=1")
    expect lock(ed, "1-0").status() == 200
    path = "/proposals/{longest.text_at("items.0.id")}"
    expect ed.post("{path}/reject", `{"reason":""}`).status() == 200
    expect ed.get(path).json_at("drawing") == longest.json_at("items.0.drawing")
    expect propose_addition(sam, "0-0", zigzag(10_000)).status() == 201
    expect refusal(propose_addition(sam, "0-0", well())) == "409 queue_full"
  })
}

test "a correction's points are counted after cutting" {
  set_time_limit(120s)
  with_office(Office { sam, .. } => {
    room = each(3, 4)
    nearly_fill_queue(sam)
    expect propose_addition(sam, "0-0", zigzag(10_000 - room)).status() == 201
    reply = propose_correction(sam, [addition(mill_road([(500, 400), (1_500, 400)]))])
    if room == 4 {
      expect reply.status() == 201
    } else {
      expect refusal(reply) == "409 queue_full"
      expect sam.get("/corrections").json_at("items") == "[]"
      expect propose_addition(sam, "0-0", zigzag(3)).status() == 201
    }
  })
}

test "merging frees a proposal's points, and a stale one's count until it's rejected" {
  set_time_limit(120s)
  with_office(office => {
    Office { sam, ed, .. } = office
    id = draw(office, "0-0", road("A"))
    nearly_fill_queue(sam)
    rivals = [4_000, 6_000].map(points => propose_change(sam, "0-0", id, 1, zigzag(points)))
    accept(office, rivals[0])
    expect refusal(propose_addition(sam, "0-0", zigzag(4_001))) == "409 queue_full"
    expect propose_addition(sam, "0-0", zigzag(4_000)).status() == 201

    expect ed.post("/proposals/{rivals[1].text_at("id")}/reject", `{"reason":""}`).status() == 200
    expect propose_addition(sam, "0-0", zigzag(6_000)).status() == 201
  })
}

test "a surveyor who was already over the limit may still propose removals" {
  (sheet, now) = (SheetId { column: 0, row: 0 }, Moment.epoch())
  var saved = state.with_backlog(1_020_000)
  saved.locks.put(sheet, state.Lock { holder: "ed", expires_at: now + 1h })
  ed = saved_state.fake_tx("ed", now, Role.editor.level)
  Proposal { feature_id, drawing, .. } = saved.decide(ed, "0", is_merged: true, reason: "")

  var sam = saved_state.fake_tx("sam", now, Role.surveyor.level)
  change = NewProposal { action: :change, feature_id, base_version: 1, drawing }
  _ = saved.submit(edit sam, sheet, NewProposal { ..change, action: :remove, drawing: none })
  expect saved.proposals.count_by(it => it.pending_author, "sam") == 102
  expect saved.submit(edit sam, sheet, change) fails error.Error { code: "queue_full", .. }
}
