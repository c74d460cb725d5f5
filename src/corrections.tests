// Proposing corrections, and reading them.
import server/scenarios
import ./office {
  Office, accept_correction, draw, hire, id_of, parts_of, propose_addition, propose_correction,
  refusal, reread_correction, signed_in, with_office, with_server,
}
import ./samples {
  adding, addition, change, changing, correction_of, line, marked, mill_road, noted, removal,
  removing, road, weave, well, zigzag,
}

with scenarios

test "a correction's parts join the queue in order" {
  with_office(office => {
    Office { sue, sam, ed, .. } = office
    (kept, dropped) = (draw(office, "0-0", road("A")), draw(office, "0-0", road("B")))
    parts = [
      adding("1-0", well(1_500, 5)),
      changing("0-0", kept, 1, road(" C ")),
      adding("0-1", well(5, 900)),
      removing("0-0", dropped, 1),
    ]
    for client in [sue, ed] {
      expect refusal(propose_correction(client, parts)) == "403 wrong_role"
    }

    sent = propose_correction(sam, parts)
    saved = parts_of(ed, sent)
    expect sent.status() == 201
    expect sent.body
      == json.object()
        .put("id", saved[0].text_at("correction_id"))
        .put("note", "walked it")
        .put("author", id_of("sam"))
        .put("proposed_at", saved[0].text_at("proposed_at"))
        .put("status", "pending")
        .put("is_stale", false)
        .put("sheets", ["0-0", "0-1", "1-0"])
        .put("proposal_ids", saved.map(reply => reply.text_at("id")))
        .finish()
    expect reread_correction(ed, sent).body == sent.body

    expect saved.map(reply => reply.text_at("action")) == ["add", "change", "add", "remove"]
    expect saved[1].json_at("drawing") == road("C")
    expect saved.all(reply => reply.text_at("correction_id") == sent.text_at("id"))
    expect saved.all(reply => reply.text_at("note") == "walked it")
    expect ed.get("/proposals").json_at("items") == "[{saved.map(reply => reply.body).join(",")}]"
    expect not propose_addition(sam, "0-0", road("D")).contains("correction_id")
  })
}

test "corrections are listed and paged like the queue" {
  with_office(Office { sue, sam, .. } => {
    first = propose_correction(sam, [adding("0-0", road("A"))])
    second = sam.post("/corrections", correction_of([adding("0-0", road("B"))]))
    expect second.text_at("note") == ""

    page = sue.get("/corrections?limit=1")
    expect page.json_at("items") == "[{first.body}]"
    expect sue.get("/corrections?from={page.text_at("next")}").body
      == "\{\"items\":[{second.body}],\"next\":null}"
    expect sue.get("/corrections?status=merged").json_at("items") == "[]"
    expect sue.get("/corrections/other").status() == 404
  })
}

test "a part that would be refused alone is named, and nothing is saved" {
  with_office(office => {
    sam = office.sam
    id = draw(office, "0-0", road("A"))
    for (bad, expected) in [
      (adding("1-0", road("B")), "422 off_sheet"),
      (adding("3-0", road("B")), "404 not_found"),
      (changing("0-0", id, 2, road("B")), "409 stale"),
      (removing("0-0", "other", 1), "404 no_such_feature"),
      (`{"sheet":"0-0","action":"add"}`, "400 bad_request"),
      (adding("0-0", road("a".repeat(401))), "400 bad_request"),
      (adding("0-0", road("\u{958}".repeat(100))), "400 bad_request"),
      (noted(adding("0-0", road("B")), "its own"), "400 unknown_name"),
    ] {
      refused = propose_correction(sam, [adding("0-0", road("B")), bad])
      expect refusal(refused) == expected
      expect refused.text_at("message").contains("parts[1]")
    }

    for path in ["/proposals", "/corrections"] { expect sam.get(path).json_at("items") == "[]" }
  })
}

test "two parts about one feature are refused first, and otherwise the first faulty part is" {
  with_office(office => {
    sam = office.sam
    id = draw(office, "0-0", road("A"))
    (off_sheet, stale) = (adding("1-0", well()), removing("0-0", id, 2))
    for (refused, expected, place) in [
      (propose_correction(sam, [off_sheet, stale, removing("0-0", id, 1)]), "400 bad_request", 2),
      (propose_correction(sam, [off_sheet, stale]), "422 off_sheet", 0),
      (propose_correction(sam, [stale, off_sheet]), "409 stale", 0),
    ] {
      expect refusal(refused) == expected
      expect refused.text_at("message").starts_with("parts[{place}]")
    }

    for path in ["/proposals", "/corrections"] { expect sam.get(path).json_at("items") == "[]" }
  })
}

test "a correction has 1 to 200 parts, which are about different features" {
  with_office(office => {
    sam = office.sam
    id = draw(office, "0-0", road("A"))
    extra = adding("0-0", road("B"))
    rivals = [changing("0-0", id, 1, road("B")), extra, removing("0-0", id, 1)]
    expect propose_correction(sam, rivals).status() == 400
    expect propose_correction(sam, []).status() == 400
    expect propose_correction(sam, List.filled(201, extra)).status() == 400
    expect sam.get("/proposals").json_at("items") == "[]"
    expect propose_correction(sam, List.filled(200, extra)).int_at("proposal_ids.size") == 200
  })
}

test "a line's pieces take its place among the parts" {
  with_office(Office { sam, .. } => {
    stream = line("stream", " Beck ", [(1_500, 400), (500, 400)])
    sent =
      propose_correction(sam, [adding("0-1", well(5, 900)), addition(stream), addition(road("A"))])
    saved = parts_of(sam, sent)
    expect saved.map(reply => reply.text_at("sheet")) == ["0-1", "1-0", "0-0", "0-0"]
    expect saved[1..].map(reply => reply.json_at("drawing")) == [
      line("stream", "Beck", [(1_500, 400), (1_000, 400)]),
      line("stream", "Beck", [(1_000, 400), (500, 400)]),
      road("A"),
    ]

    refused = propose_correction(sam, [addition(stream), adding("1-0", road("A"))])
    expect refused.text_at("message").starts_with("parts[1]: ")
  })
}

test "only a cut line's outer ends are marked" {
  with_office(office => {
    is_ring = each(false, true)
    lead: List<(Int, Int)> = if is_ring { [(998, 500)] } else { [] }
    whole = mill_road(lead + [(900, 100), (1_100, 100), (1_100, 300), (900, 300), (998, 500)])
    sent = propose_correction(office.sam, [addition(marked(whole, `["last"]`))])
    expect sent.json_at("sheets") == `["0-0","1-0"]`

    (saved, first) = (parts_of(office.sam, sent), mill_road(lead + [(900, 100), (1_000, 100)]))
    expect saved.map(reply => reply.text_at("sheet")) == ["0-0", "1-0", "0-0"]
    expect saved.map(reply => reply.json_at("drawing")) == [
      if is_ring { marked(first, `["first"]`) } else { first },
      mill_road([(1_000, 100), (1_100, 100), (1_100, 300), (1_000, 300)]),
      marked(mill_road([(1_000, 300), (900, 300), (998, 500)]), `["last"]`),
    ]

    accept_correction(office, sent)
    expect office.sue.get("/mismatches").int_at("total") == 0
  })
}

test "a part without a sheet has to add a line that's within the grid" {
  with_office(office => {
    sam = office.sam
    id = draw(office, "0-0", road("A"))
    for (bad, expected) in [
      (addition(mill_road([(2_500, 400), (3_001, 400)])), "422 off_sheet"),
      (addition(mill_road([(500, 400), (-1, 400)])), "400 bad_request"),
      (addition(well()), "400 bad_request"),
      (addition("{road("B")},\"base_version\":1"), "400 bad_request"),
      (change(id, 1, road("B")), "400 bad_request"),
      (removal(id, 1), "400 bad_request"),
    ] {
      refused = propose_correction(sam, [addition(mill_road([(500, 400), (2_500, 1_300)])), bad])
      expect refusal(refused) == expected and refused.text_at("message").starts_with("parts[1]")
    }

    expect sam.get("/proposals").json_at("items") == "[]"
  })
}

test "a line can't be cut before there's a grid" {
  with_server(() => {
    sam = hire(signed_in("sue"), "sam", "surveyor")
    expect refusal(propose_correction(sam, [addition(road("A"))])) == "409 no_grid"
  })
}

test "parts are counted after cutting" {
  with_office(Office { sam, .. } => {
    expect propose_correction(sam, [weave(201)]).status() == 400
    expect propose_correction(sam, [weave(100), weave(101)]).status() == 400
    expect propose_correction(sam, [weave(200), adding("0-0", road("A"))]).status() == 400
    sent = propose_correction(sam, [weave(200)])
    expect sent.status() == 201 and sent.int_at("proposal_ids.size") == 200
    expect sam.get("/proposals?limit=1000").int_at("items.size") == 200
  })
}

test "a correction's body may have 2 MiB, and not a byte more" {
  set_time_limit(120s)
  with_office(Office { sam, .. } => {
    longest = adding("0-0", zigzag(10_000, y: 100, name: "Mill Road"))
    body = correction_of(List.filled(11, longest))
    expect refusal(sam.post("/corrections", body.pad_end(2_097_153))) == "413 too_large"
    for path in ["/proposals", "/corrections"] { expect sam.get(path).json_at("items") == "[]" }

    sent = sam.post("/corrections", body.pad_end(2_097_152))
    expect sent.status() == 201 and sent.int_at("proposal_ids.size") == 11
  })
}
