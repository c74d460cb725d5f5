// What the report lists, and which candidate it offers.
import tasks
import server/scenarios { kill, start }
import ./drawing { Drawing }
import ./office {
  Office, accept, accept_correction, close_edition, draw, grid_json, parts_of, propose_addition,
  propose_change, propose_correction, propose_removal, refusal, signed_in, with_office, with_server,
}
import ./samples { addition, east_half, line, marked, mill_road, west_half }
import ./state { Feature }

with scenarios

test "a lone crossing is reported, whatever is waiting in the queue" {
  with_office(office => {
    expect office.sue.get("/mismatches").body == `{"total":0,"items":[]}`
    id = draw(office, "0-0", west_half())
    _ = propose_addition(office.sam, "1-0", east_half())

    report = office.sue.get("/mismatches")
    expect report.int_at("total") == 1
    expect report.json_at("items.0").replace(id, "ID")
      == `{"crossing":{"sheet":"0-0","feature_id":"ID","type":"road","name":"Mill Road",`
        + `"at":{"x":1000,"y":400}},"neighbors":["1-0"],"problem":"no_partner"}`
  })
}

test "a ring that begins and ends on an edge is reported once" {
  with_office(office => {
    _ = draw(office, "0-0", line("road", "", [(1_000, 400), (900, 300), (900, 500), (1_000, 400)]))
    report = office.sue.get("/mismatches")
    expect report.int_at("total") == 1 and report.int_at("items.size") == 1
    expect close_edition(office.sue).text_at("message").contains("without a partner: 1.")
  })
}

test "an outline that follows an edge between its ends isn't checked there" {
  with_office(office => {
    _ = draw(office, "0-0", line("lake", "", [(900, 400), (1_000, 300), (1_000, 500), (900, 400)]))
    expect office.sue.get("/mismatches").int_at("total") == 0
    expect close_edition(office.sue).status() == 201
  })
}

test "an outline that was sent whole and cut is reported if it loses a piece" {
  with_office(office => {
    Office { sue, sam, .. } = office
    lake = line("lake", "", [(900, 400), (1_000, 300), (1_100, 400), (1_000, 500), (900, 400)])
    sent = propose_correction(sam, [addition(lake)])
    pieces = parts_of(sam, sent)
    expect pieces.map(piece => piece.text_at("sheet")) == ["0-0", "1-0", "0-0"]
    expect pieces[1].json_at("drawing")
      == line("lake", "", [(1_000, 300), (1_100, 400), (1_000, 500)])

    accept_correction(office, sent)
    expect sue.get("/mismatches").int_at("total") == 0

    accept(office, propose_removal(sam, "1-0", pieces[1].text_at("feature_id"), 1))
    report = sue.get("/mismatches")
    expect report.int_at("total") == 2
    for i, at in [`{"x":1000,"y":300}`, `{"x":1000,"y":500}`] {
      expect report.text_at("items.{i}.problem") == "no_partner"
      expect report.text_at("items.{i}.crossing.sheet") == "0-0"
      expect report.json_at("items.{i}.crossing.at") == at
    }

    expect refusal(close_edition(sue)) == "409 mismatches"
  })
}

test "a near miss is reported from both sides, with what's wrong" {
  with_office(office => {
    (kind, name, y, problem) = each(
      ("road", "Mill Road", 406, "too_far"),
      ("track", "Mill Road", 405, "type_differs"),
      ("road", "Mill Lane", 400, "name_differs"),
      ("road", "Mill Lane", 406, "no_partner"),
    )

    west = draw(office, "0-0", west_half())
    east = draw(office, "1-0", east_half(1_000, y, name, kind))
    for skip, other in [east, west] {
      report = office.sue.get("/mismatches?skip={skip}&limit=1")
      expect report.int_at("total") == 2 and report.int_at("items.size") == 1
      expect report.text_at("items.0.problem") == problem
      if problem != "no_partner" {
        expect report.text_at("items.0.candidate.feature_id") == other
      }
    }

    expect office.sue.get("/mismatches?skip=3").body == `{"total":2,"items":[]}`
  })
}

test "a near miss that stops just short of the edge is reported with what's wrong" {
  with_office(office => {
    (kind, name, y, problem) = each(
      ("road", "Mill Lane", 400, "name_differs"),
      ("track", "Mill Road", 400, "type_differs"),
      ("road", "Mill Road", 405, "too_far"),
    )

    _ = draw(office, "0-0", west_half())
    east = draw(office, "1-0", east_half(1_002, y, name, kind))
    report = office.sue.get("/mismatches")
    expect report.int_at("total") == 2
    expect report.text_at("items.0.problem") == problem
    expect report.text_at("items.0.candidate.feature_id") == east
  })
}

test "two halves that each stop short of the edge have to agree" {
  with_office(office => {
    Office { sue, sam, .. } = office
    west = draw(office, "0-0", west_half(999, 400))
    east = draw(office, "1-0", east_half(1_001, 400, "Mill Rd"))
    report = sue.get("/mismatches")
    expect report.int_at("total") == 2
    for i, other in [east, west] {
      expect report.text_at("items.{i}.problem") == "name_differs"
      expect report.text_at("items.{i}.candidate.feature_id") == other
    }

    expect refusal(close_edition(sue)) == "409 mismatches"
    accept(office, propose_change(sam, "1-0", east, 1, east_half(1_001, 400)))
    expect sue.get("/mismatches").int_at("total") == 0
    expect close_edition(sue).status() == 201
  })
}

test "ends that stop short are measured as they're drawn" {
  with_office(office => {
    west = draw(office, "0-0", west_half(996, 400))
    east = draw(office, "1-0", east_half(1_004, 400))
    report = office.sue.get("/mismatches")
    expect report.int_at("total") == 2
    for i in 0..2 { expect report.text_at("items.{i}.problem") == "too_far" }

    accept(office, propose_change(office.sam, "0-0", west, 1, west_half(998, 400)))
    accept(office, propose_change(office.sam, "1-0", east, 1, east_half(1_001, 404)))
    expect office.sue.get("/mismatches").int_at("total") == 0
  })
}

test "an end's neighbors are within the tolerance, and beyond the edge if it's on one" {
  (x, y, tolerance, neighbors) = each(
    (995, 400, 5, `["1-0"]`),
    (998, 0, 5, `["1-0"]`),
    (994, 400, 5, "[]"),
    (2, 400, 5, "[]"),
    (999, 400, 0, "[]"),
    (997, 796, 5, `["0-1","1-0","1-1"]`),
    (996, 796, 5, `["0-1","1-0"]`),
    (1_000, 799, 5, `["1-0","1-1"]`),
    (1_000, 798, 5, `["1-0","1-1"]`),
    (1_000, 795, 5, `["1-0","1-1"]`),
    (1_000, 794, 5, `["1-0"]`),
    (1_000, 798, 0, `["1-0"]`),
    (998, 800, 5, `["0-1","1-1"]`),
    (1_000, 800, 0, `["0-1","1-0","1-1"]`),
  )

  with_office(office => {
    _ = draw(office, "0-0", west_half(x, y))
    expect office.sue.put("/grid", grid_json(tolerance: tolerance)).status() == 200
    report = office.sue.get("/mismatches")
    expect report.int_at("total") == if neighbors == "[]" { 0 } else { 1 }
    if neighbors != "[]" {
      expect report.json_at("items.0.neighbors") == neighbors
      expect report.text_at("items.0.problem") == "no_partner"
    }
  })
}

test "an end near a corner may have its partner across it, even if it's exactly on an edge" {
  (y, onward) = each(
    (799, mill_road([(1_001, 801), (1_500, 1_000)])),
    (798, mill_road([(1_002, 801), (1_500, 1_200)])),
    (798, mill_road([(1_002, 800), (1_500, 1_200)])),
  )

  with_office(office => {
    west = draw(office, "0-0", west_half(999, 799))
    _ = draw(office, "1-1", onward)
    expect office.sue.get("/mismatches").int_at("total") == 0

    accept(office, propose_change(office.sam, "0-0", west, 1, west_half(1_000, y)))
    expect office.sue.get("/mismatches").int_at("total") == 0
    expect close_edition(office.sue).status() == 201
  })
}

test "a line on a sheet that isn't beyond the edge is no partner" {
  with_office(office => {
    _ = draw(office, "0-1", mill_road([(500, 1_298), (998, 800)]))
    _ = draw(office, "0-0", mill_road([(998, 800), (1_000, 798)]))
    report = office.sue.get("/mismatches")
    expect report.int_at("total") == 1
    expect report.json_at("items.0.crossing.at") == `{"x":1000,"y":798}`
    expect report.json_at("items.0.neighbors") == `["1-0","1-1"]`
    expect refusal(close_edition(office.sue)) == "409 mismatches"
  })
}

// A line from the middle of one of the four sheets that meet at (1000, 800), to near that corner.
data Approach { is_east: Bool, is_north: Bool, across: Int, up: Int }

fn Approach.sheet(self) -> Text {
  "{if @is_east { 1 } else { 0 }}-{if @is_north { 1 } else { 0 }}"
}

fn Approach.drawing(self, kind: Str, name: Str) -> Text {
  (east, north) = (if @is_east { 1 } else { -1 }, if @is_north { 1 } else { -1 })
  middle = (1_000 + east * 500, 800 + north * 400)
  line(kind, name, [middle, (1_000 + east * @across, 800 + north * @up)])
}

test "any partner that the check accepts is the candidate once it's misnamed or mistyped" {
  // The first ends on the corner or one of the four edges, and the second is on another sheet.
  (is_far, (across, up)) = (each(false, true), each((0, 0), (0, 3), (3, 0)))
  first = Approach { is_east: is_far, is_north: is_far, across, up }
  (is_east, is_north) = each((true, false), (false, true), (not is_far, not is_far))
  second = Approach { is_east, is_north, across: each(0, 2), up: each(0, 4) }
  is_misnamed = each(true, false)
  with_office(office => {
    ids = [first, second].map(half => draw(office, half.sheet(), half.drawing("road", "Mill")))
    if office.sue.get("/mismatches").int_at("total") > 0 { return }

    spoiled = if is_misnamed {
      second.drawing("road", "Mil")
    } else {
      second.drawing("lane", "Mill")
    }

    accept(office, propose_change(office.sam, second.sheet(), ids[1], 1, spoiled))
    report = office.sue.get("/mismatches")
    for i in 0..report.int_at("total") {
      expect report.text_at("items.{i}.problem")
        == if is_misnamed { "name_differs" } else { "type_differs" }
      pair = ["crossing", "candidate"].map(role => report.text_at("items.{i}.{role}.feature_id"))
      expect pair.sorted() == ids.sorted()
    }
  })
}

test "the candidate is the nearest, then on the first neighbor, and then a crossing" {
  // Each pair has the likelier candidate second.
  (other, likelier) = each(
    (("1-0", east_half(1_003, 798, "B")), ("1-1", line("lane", "", [(1_000, 800), (1_500, 900)]))),
    (("1-1", line("lane", "", [(1_000, 800), (1_500, 900)])), ("1-0", east_half(1_002, 798, "B"))),
    (("1-0", marked(east_half(1_002, 798, "B"), `["first"]`)), ("1-0", east_half(1_000, 796, "C"))),
  )

  with_office(office => {
    _ = draw(office, "0-0", west_half(1_000, 798))
    ids = [other, likelier].map(((sheet, drawing)) => draw(office, sheet, drawing))
    expect office.sue.get("/mismatches?limit=1").text_at("items.0.candidate.feature_id") == ids[1]
  })
}

test "a line that's already another's partner is no candidate" {
  with_office(office => {
    _ = draw(office, "0-0", west_half())
    _ = draw(office, "1-0", east_half(each(1_000, 1_003), each(396, 400, 404)))
    _ = draw(office, "0-0", line("stream", "Mill Race", [(500, 300), (1_000, 400)]))
    report = office.sue.get("/mismatches")
    expect report.int_at("total") == 1 and report.text_at("items.0.problem") == "no_partner"
  })
}

test "a marked end is no crossing but may be a partner, and an edition keeps its mark" {
  with_office(office => {
    Office { sue, sam, .. } = office
    west = west_half()
    id = draw(office, "0-0", marked(west, `["first"]`))
    expect sue.get("/mismatches").int_at("total") == 1

    dead_end = marked(west, `["last"]`)
    accept(office, propose_change(sam, "0-0", id, 1, dead_end))
    expect sue.get("/mismatches").int_at("total") == 0
    expect close_edition(sue).status() == 201
    expect sam.get("/editions/1/features").json_at("items.0.drawing") == dead_end

    east = draw(office, "1-0", east_half(1_002, 400))
    expect sue.get("/mismatches").int_at("total") == 0

    accept(office, propose_removal(sam, "1-0", east, 1))
    accept(office, propose_change(sam, "0-0", id, 2, west))
    kill()
    start([])
    expect sue.get("/mismatches").int_at("total") == 1
    expect sam.get("/editions/1/features").json_at("items.0.drawing") == dead_end
  })
}

test "a boundary along an edge can have both ends marked, and either word marks a ring" {
  with_office(office => {
    boundary = line("boundary", "", [(1_000, 100), (1_000, 700)])
    x = each(998, 1_000)
    ring = mill_road([(x, 400), (900, 300), (900, 500), (x, 400)])
    _ = draw(office, "0-0", marked(boundary, `["last","first"]`))
    _ = draw(office, "0-0", marked(ring, each(`["first"]`, `["last"]`)))
    expect office.sue.get("/mismatches").int_at("total") == 0
  })
}

test "a marked end can be a candidate" {
  with_office(office => {
    _ = draw(office, "0-0", west_half())
    misnamed = east_half(each(1_000, 1_002), 400, "Mill Rd")
    east = draw(office, "1-0", marked(misnamed, `["first"]`))
    report = office.sue.get("/mismatches")
    expect report.int_at("total") == 1 and report.text_at("items.0.problem") == "name_differs"
    expect report.text_at("items.0.candidate.feature_id") == east
  })
}

test "the report goes by the office's current tolerance" {
  with_office(office => {
    _ = draw(office, "0-0", west_half())
    _ = draw(office, "1-0", east_half(1_000, 405))
    expect office.sue.get("/mismatches").int_at("total") == 0
    expect office.sue.put("/grid", grid_json(tolerance: 4)).status() == 200
    expect office.sue.get("/mismatches").int_at("total") == 2
  })
}

test "the report needs a grid" {
  with_server(() => expect refusal(signed_in("sue").get("/mismatches")) == "409 no_grid")
}

test "the report is for supervisors" {
  with_office(Office { sam, ed, .. } => expect each(sam, ed).get("/mismatches").status() == 403)
}

// The store keeps a line three times over, as a proposal, a feature and a version. Those take at
// least this much, and README.md's advice leaves the check as much again.
fn saved_bytes(name_size: Int) -> Int { 500 + 3 * name_size }

test "the report takes less memory than the map's data, whatever the map is like" {
  set_time_limit(120s)
  (side, lines) = (1_000_000, 5_000)
  tolerance = each(0, side)
  layout = Grid { columns: 3, rows: 3, sheet_width: side, sheet_height: side, tolerance }
  (name_size, name_count) = (each(4, 400), each(1, lines))
  (is_lopsided, is_marked) = each((false, false), (true, false), (true, true))

  // Each line runs right across its sheet, and misses the next. If the map is lopsided, the middle
  // sheet has all but one line for each of the nine, and only those lines can be marked.
  var features = FeatureTable()
  for i in 0..lines {
    is_piled = is_lopsided and i >= 9
    (column, row) = if is_piled { (1, 1) } else { (i % 3, i / 3 % 3) }
    ends = [column, column + 1].map(edge => Point { x: edge * side, y: row * side + 1 + i })
    drawing = Drawing {
      kind: "road",
      name: "{i % name_count}".pad_end(name_size, 'x'),
      geometry: :line(ends),
      true_ends: if is_piled and is_marked { [:first, :last] } else { [] },
    }

    key = (SheetId { column, row }, i.zero_pad(32))
    features.put(key, Feature { version: 1, drawing, proposal_id: "" })
  }

  limits = tasks.Limits { memory: lines * saved_bytes(name_size) }
  report = tasks.isolated(limits: limits, () => report_on(layout, features, Window { limit: 20 }))
  expect report.items.size == min(report.total, 20)
  if tolerance == 0 { expect report.total >= 12 }
}
