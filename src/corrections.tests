// Proposing corrections, and reading them.
import server/scenarios
import ./office {
  Office, adding, changing, draw, id_of, parts_of, propose_addition, propose_correction, refusal,
  removing, road, with_office,
}

with scenarios

fn well(x: Int, y: Int) -> Text {
  "\{\"type\":\"well\",\"geometry\":\{\"point\":\{\"x\":{x},\"y\":{y}}}}"
}

test "a correction's parts join the queue in order" {
  with_office(office => {
    Office { sue, sam, ed, .. } = office
    (kept, dropped) = (draw(office, "0-0", road("A")), draw(office, "0-0", road("B")))
    parts = [
      adding("1-0", well(1_500, 5)),
      changing("0-0", kept, 1, road(" C ")),
      adding("0-1", well(5, 900)),
      removing("0-0", dropped, 1),
    ]
    for client in [sue, ed] {
      expect refusal(propose_correction(client, parts)) == "403 wrong_role"
    }

    sent = propose_correction(sam, parts)
    saved = parts_of(ed, sent)
    expect sent.status() == 201
    expect sent.body
      == json.object()
        .put("id", saved[0].text_at("correction_id"))
        .put("note", "walked it")
        .put("author", id_of("sam"))
        .put("proposed_at", saved[0].text_at("proposed_at"))
        .put("status", "pending")
        .put("is_stale", false)
        .put("sheets", ["0-0", "0-1", "1-0"])
        .put("proposal_ids", saved.map(reply => reply.text_at("id")))
        .finish()
    expect ed.get("/corrections/{sent.text_at("id")}").body == sent.body

    expect saved.map(reply => reply.text_at("action")) == ["add", "change", "add", "remove"]
    expect saved[1].json_at("drawing") == road("C")
    expect saved.all(reply => reply.text_at("correction_id") == sent.text_at("id"))
    expect saved.all(reply => reply.text_at("note") == "walked it")
    expect ed.get("/proposals").json_at("items") == "[{saved.map(reply => reply.body).join(",")}]"
    expect not propose_addition(sam, "0-0", road("D")).contains("correction_id")
  })
}

test "corrections are listed and paged like the queue" {
  with_office(Office { sue, sam, .. } => {
    first = propose_correction(sam, [adding("0-0", road("A"))])
    second = sam.post("/corrections", "\{\"parts\":[{adding("0-0", road("B"))}]}")
    expect second.text_at("note") == ""

    page = sue.get("/corrections?limit=1")
    expect page.json_at("items") == "[{first.body}]"
    expect sue.get("/corrections?from={page.text_at("next")}").body
      == "\{\"items\":[{second.body}],\"next\":null}"
    expect sue.get("/corrections?status=merged").json_at("items") == "[]"
    expect sue.get("/corrections/other").status() == 404
  })
}

test "a part that would be refused alone is named, and nothing is saved" {
  with_office(office => {
    sam = office.sam
    id = draw(office, "0-0", road("A"))
    for (bad, expected) in [
      (adding("1-0", road("B")), "422 off_sheet"),
      (adding("3-0", road("B")), "404 not_found"),
      (changing("0-0", id, 2, road("B")), "409 stale"),
      (removing("0-0", "other", 1), "404 no_such_feature"),
      (`{"sheet":"0-0","action":"add"}`, "400 bad_request"),
      (adding("0-0", road("a".repeat(401))), "400 bad_request"),
      (adding("0-0", road("\u{958}".repeat(100))), "400 bad_request"),
      (adding("0-0", "{road("B")},\"note\":\"its own\""), "400 unknown_name"),
    ] {
      refused = propose_correction(sam, [adding("0-0", road("B")), bad])
      expect refusal(refused) == expected
      expect refused.text_at("message").contains("parts[1]")
    }

    for path in ["/proposals", "/corrections"] { expect sam.get(path).json_at("items") == "[]" }
  })
}

test "a correction has 1 to 200 parts, which are about different features" {
  with_office(office => {
    sam = office.sam
    id = draw(office, "0-0", road("A"))
    addition = adding("0-0", road("B"))
    rivals = [changing("0-0", id, 1, road("B")), addition, removing("0-0", id, 1)]
    expect propose_correction(sam, rivals).status() == 400
    expect propose_correction(sam, []).status() == 400
    expect propose_correction(sam, List.filled(201, addition)).status() == 400
    expect sam.get("/proposals").json_at("items") == "[]"
    expect propose_correction(sam, List.filled(200, addition)).int_at("proposal_ids.size") == 200
  })
}
