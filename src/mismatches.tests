import server/scenarios
import ./office {
  Office, close_edition, draw, grid_json, line, propose_addition, refusal, signed_in, with_office,
  with_server,
}

with scenarios

fn draw_west_half(office: Office) -> Text {
  draw(office, "0-0", line("road", "Mill Road", [(500, 400), (1_000, 400)]))
}

test "a lone crossing is reported, whatever is waiting in the queue" {
  with_office(office => {
    expect office.sue.get("/mismatches").body == `{"total":0,"items":[]}`
    id = draw_west_half(office)
    _ = propose_addition(office.sam, "1-0", line("road", "Mill Road", [(1_000, 400), (1_500, 400)]))

    report = office.sue.get("/mismatches")
    expect report.int_at("total") == 1
    expect report.json_at("items.0").replace(id, "ID")
      == `{"crossing":{"sheet":"0-0","feature_id":"ID","type":"road","name":"Mill Road",`
        + `"at":{"x":1000,"y":400}},"neighbors":["1-0"],"problem":"no_partner"}`
  })
}

test "a ring that begins and ends on an edge is reported once" {
  with_office(office => {
    _ = draw(office, "0-0", line("road", "", [(1_000, 400), (900, 300), (900, 500), (1_000, 400)]))
    report = office.sue.get("/mismatches")
    expect report.int_at("total") == 1 and report.int_at("items.size") == 1
    expect close_edition(office.sue).text_at("message").contains("without a partner: 1.")
  })
}

test "a near miss is reported from both sides, with what's wrong" {
  with_office(office => {
    (kind, name, y, problem) = each(
      ("road", "Mill Road", 406, "too_far"),
      ("track", "Mill Road", 405, "type_differs"),
      ("road", "Mill Lane", 400, "name_differs"),
      ("road", "Mill Lane", 406, "no_partner"),
    )

    west = draw_west_half(office)
    east = draw(office, "1-0", line(kind, name, [(1_000, y), (1_500, 400)]))
    for skip, other in [east, west] {
      report = office.sue.get("/mismatches?skip={skip}&limit=1")
      expect report.int_at("total") == 2 and report.int_at("items.size") == 1
      expect report.text_at("items.0.problem") == problem
      if problem != "no_partner" {
        expect report.text_at("items.0.candidate.feature_id") == other
      }
    }

    expect office.sue.get("/mismatches?skip=3").body == `{"total":2,"items":[]}`
  })
}

test "a near miss that stops just short of the edge is reported with what's wrong" {
  with_office(office => {
    (kind, name, y, problem) = each(
      ("road", "Mill Lane", 400, "name_differs"),
      ("track", "Mill Road", 400, "type_differs"),
      ("road", "Mill Road", 405, "too_far"),
    )

    _ = draw_west_half(office)
    east = draw(office, "1-0", line(kind, name, [(1_002, y), (1_500, 400)]))
    report = office.sue.get("/mismatches")
    expect report.int_at("total") == 1
    expect report.text_at("items.0.problem") == problem
    expect report.text_at("items.0.candidate.feature_id") == east
  })
}

test "the report goes by the office's current tolerance" {
  with_office(office => {
    _ = draw_west_half(office)
    _ = draw(office, "1-0", line("road", "Mill Road", [(1_000, 405), (1_500, 400)]))
    expect office.sue.get("/mismatches").int_at("total") == 0
    expect office.sue.put("/grid", grid_json(tolerance: 4)).status() == 200
    expect office.sue.get("/mismatches").int_at("total") == 2
  })
}

test "the report needs a grid" {
  with_server(() => expect refusal(signed_in("sue").get("/mismatches")) == "409 no_grid")
}

test "the report is for supervisors" {
  with_office(Office { sam, ed, .. } => expect each(sam, ed).get("/mismatches").status() == 403)
}
