// Proposing, and reading the queue.
import server/scenarios
import ./office {
  Office, accept, draw, propose_addition, propose_change, refusal, reread, send_proposal,
  with_office,
}
import ./samples { line, marked, road, well }

with scenarios

test "a surveyor's proposals join the queue in order" {
  with_office(Office { sue, sam, ed, .. } => {
    for client in [sue, ed] {
      expect refusal(propose_addition(client, "0-0", road("A"))) == "403 wrong_role"
    }

    first = propose_addition(sam, "0-0", road("A"))
    expect first.status() == 201 and first.json_at("drawing") == road("A")
    expect reread(ed, first).body == first.body
    second = propose_addition(sam, "1-0", well(1_500, 5))

    page = ed.get("/proposals?limit=1")
    expect page.json_at("items") == "[{first.body}]"
    expect ed.get("/proposals?from={page.text_at("next")}").json_at("items") == "[{second.body}]"
    expect ed.get("/proposals?sheet=1-0").json_at("items") == "[{second.body}]"
    expect ed.get("/proposals?status=merged").json_at("items") == "[]"
    expect ed.get("/proposals?sheet=3-0").status() == 404
  })
}

test "a drawing may reach its sheet's edges, and no further" {
  with_office(Office { sam, .. } => {
    diagonal = line("road", "", [(1_000, 800), (2_000, 1_600)])
    expect propose_addition(sam, "1-1", diagonal).status() == 201
    expect propose_addition(sam, "3-0", diagonal).status() == 404
    for outside in [(999, 900), (2_001, 900), (1_500, 799), (1_500, 1_601)] {
      detour = line("road", "", [(1_100, 900), outside, (1_200, 900)])
      expect refusal(propose_addition(sam, "1-1", detour)) == "422 off_sheet"
    }

    expect refusal(propose_addition(sam, "1-1", well())) == "422 off_sheet"
  })
}

test "a malformed drawing is refused" {
  with_office(Office { sam, .. } => {
    for drawing in [
      line("road", "", []),
      line("road", "", [(1, 1)]),
      line("road", "", [(1, 1), (1, 1)]),
      line("road", "", [(1, 1), (-1, 1)]),
      line("Road", "", [(1, 1), (2, 2)]),
      road("a".repeat(401)),
      road("\u{958}".repeat(100)),  // Each of these is twice as long once it's normalized.
      marked(road("A"), `["middle"]`),
      marked(road("A"), `["last","last"]`),
      marked(road("A"), `["first","last","first"]`),
      marked(road("A"), `"first"`),
      marked(well(), `["first"]`),
    ] {
      expect propose_addition(sam, "0-0", drawing).status() == 400
    }
  })
}

test "names that print the same are saved the same" {
  with_office(Office { sam, .. } => {
    expect propose_addition(sam, "0-0", road(" Alle\u{301}e ")).text_at("drawing.name")
      == "All\u{e9}e"
  })
}

test "marks read back in order, and are left out if there are none" {
  with_office(Office { sam, .. } => {
    for (sent, shown) in [
      (`["first"]`, marked(road("A"), `["first"]`)),
      (`["last"]`, marked(road("A"), `["last"]`)),
      (`["last","first"]`, marked(road("A"), `["first","last"]`)),
      ("[]", road("A")),
    ] {
      expect propose_addition(sam, "0-0", marked(road("A"), sent)).json_at("drawing") == shown
    }

    unmarked = propose_addition(sam, "0-0", marked(well(), "[]"))
    expect unmarked.status() == 201 and not unmarked.contains("true_ends")
  })
}

test "a change has to name the current version of a feature on its own sheet" {
  with_office(office => {
    id = draw(office, "0-0", road("A"))
    sam = office.sam
    accept(office, propose_change(sam, "0-0", id, 1, road("B")))
    for version in [1, 3] {
      expect refusal(propose_change(sam, "0-0", id, version, road("C"))) == "409 stale"
    }

    expect propose_change(sam, "0-0", id, 0, road("C")).status() == 400
    expect refusal(propose_change(sam, "0-0", "other", 2, road("C"))) == "404 no_such_feature"

    moved = line("road", "B", [(1_100, 100), (1_200, 200)])
    expect refusal(propose_change(sam, "0-0", id, 2, moved)) == "422 off_sheet"
    expect refusal(propose_change(sam, "1-0", id, 2, moved)) == "404 no_such_feature"
  })
}

test "each action takes just its own fields" {
  with_office(office => {
    (id, version) = ("\"feature_id\":\"{draw(office, "0-0", road("A"))}\"", `"base_version":1`)
    drawing = "\"drawing\":{road("B")}"
    for fields in [
      `"action":"add"`,
      "\"action\":\"add\",{id},{version},{drawing}",
      "\"action\":\"change\",{id},{version}",
      "\"action\":\"change\",{id},{drawing}",
      "\"action\":\"remove\",{id}",
      "\"action\":\"remove\",{id},{version},{drawing}",
    ] {
      expect send_proposal(office.sam, "0-0", "\{{fields}}").status() == 400
    }
  })
}
