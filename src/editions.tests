// Closing editions, and reading them.
import tasks
import server/scenarios { TestClient, move_clock, power_loss, start }
import ./office {
  Office, accept, close_edition, draw, grid_json, id_of, keyed, lock, merge, propose_addition,
  propose_change, propose_removal, refusal, reread, with_office,
}
import ./samples { east_half, line, road, west_half }

with scenarios

// Returns the names of an edition's features, which it reads one to a page.
fn names_in(client: TestClient, number: Int) -> List<Text> {
  var names = List<Text>(), from = ""
  loop {
    page = client.get("/editions/{number}/features?limit=1&from={from}")
    if page.int_at("items.size") == 1 { names.push(page.text_at("items.0.drawing.name")) }
    if page.json_at("next") == "null" { return names }
    from = page.text_at("next")
  }
}

test "an edition closes only while every crossing has its partner" {
  with_office(office => {
    Office { sue, sam, ed, .. } = office
    for client in [sam, ed] { expect close_edition(client).status() == 403 }
    _ = draw(office, "0-0", west_half())
    expect refusal(close_edition(sue)) == "409 mismatches"
    expect sam.get("/editions/1").status() == 404

    east = draw(office, "1-0", east_half(y: 403))
    closed = close_edition(sue)
    expect closed.status() == 201 and closed.int_at("number") == 1

    accept(office, propose_removal(sam, "1-0", east, 1))
    expect refusal(close_edition(sue)) == "409 mismatches"
    expect sam.get("/editions").json_at("items") == "[{closed.body}]"
  })
}

test "a closed edition reads the same after later work and a power failure" {
  with_office(office => {
    Office { sue, sam, .. } = office
    ids = ["Kept", "Renamed", "Removed"].map(name => draw(office, "0-0", road(name)))
    _ = draw(office, "1-0", line("stream", "Far", [(1_100, 100), (1_200, 200)]))
    waiting = propose_addition(sam, "0-0", road("Added"))
    expect close_edition(sue).status() == 201

    paths = [
      "/editions/1", "/editions/1/features", "/editions/1/features?limit=3",
      "/editions/1/features?sheet=0-0",
    ]
    first_reads = paths.map(path => sam.get(path).body)
    expect first_reads[3] == sam.get("/sheets/0-0/features").body

    accept(office, waiting)
    for version in 1..3 {
      accept(office, propose_change(sam, "0-0", ids[1], version, road("Name {version}")))
    }

    accept(office, propose_removal(sam, "0-0", ids[2], 1))
    expect sue.put("/grid", grid_json(tolerance: 50)).status() == 200
    expect close_edition(sue).int_at("number") == 2
    power_loss()
    start([])

    expect paths.map(path => sam.get(path).body) == first_reads
    expect names_in(sam, 1) == ["Kept", "Renamed", "Removed", "Far"]
    expect names_in(sam, 2) == ["Kept", "Name 2", "Added", "Far"]
  })
}

test "an edition and the proposals in it say who did what, and when" {
  with_office(office => {
    Office { sue, sam, .. } = office
    proposal = propose_addition(sam, "0-0", road("A"))
    move_clock(1h)
    accept(office, proposal)
    move_clock(1h)
    expect close_edition(sue, "Autumn").status() == 201

    // The simulated clock starts just after 09:00.
    merged = reread(sam, proposal)
    expect merged.text_at("author") == id_of("sam")
    expect merged.text_at("proposed_at").starts_with("2027-03-01T09:00")
    expect merged.text_at("decision.editor") == id_of("ed")
    expect merged.text_at("decision.decided_at").starts_with("2027-03-01T10:00")

    edition = sam.get("/editions/1")
    expect edition.text_at("title") == "Autumn" and edition.text_at("closed_by") == id_of("sue")
    expect edition.text_at("closed_at").starts_with("2027-03-01T11:00")
    expect sam.get("/editions/1/features").text_at("items.0.proposal_id") == merged.text_at("id")
  })
}

test "a title may have 400 bytes, and can't be blank" {
  with_office(Office { sue, .. } => {
    for title in ["   ", "x".repeat(401)] { expect close_edition(sue, title).status() == 400 }
    expect close_edition(sue, "x".repeat(400)).status() == 201
  })
}

test "an edition of an empty map keeps its own grid" {
  with_office(office => {
    expect close_edition(office.sue).status() == 201
    expect office.sue.put("/grid", grid_json(columns: 4)).status() == 200
    _ = draw(office, "0-0", road("Later"))
    expect office.sam.get("/editions/1").json_at("grid") == grid_json()
    expect office.sam.get("/editions/1/features?sheet=3-0").status() == 404
    expect names_in(office.sam, 1) == []
  })
}

test "a merge that races with the close never puts a mismatch in the edition" {
  with_office(Office { sue, sam, ed, .. } => {
    loose_end = propose_addition(sam, "0-0", west_half())
    _ = lock(ed, "0-0")

    // A close that's sent at the same moment nearly always reads the map first.
    delay = each(0s, 1s)
    (closed, merged) = simulate(only: [], () => {
      tasks.all(
        () => {
          scenarios.wait(delay)
          close_edition(sue)
        },
        () => merge(ed, loose_end),
      )
    })

    expect merged.status() == 200
    if closed.status() == 201 {
      expect names_in(sam, 1) == []
    } else {
      expect refusal(closed) == "409 mismatches"
    }
  })
}

test "a tolerance that's tightened during the close is never recorded as met" {
  with_office(office => {
    _ = (draw(office, "0-0", west_half()), draw(office, "1-0", east_half(y: 403)))
    sue = office.sue
    (closed, _) = simulate(
      only: [],
      () => tasks.all(() => close_edition(sue), () => sue.put("/grid", grid_json(tolerance: 0))),
    )
    if closed.status() == 201 {
      expect closed.int_at("grid.tolerance") == 5
    } else {
      expect refusal(closed) is "409 mismatches" | "409 overtaken"
    }
  })
}

test "checks that are sent together each get their answer, and editions never share a number" {
  with_office(Office { sue, .. } => {
    replies = simulate(only: [], () => {
      tasks.map_index(4, i => if i < 3 { close_edition(sue) } else { sue.get("/mismatches") })
    })

    expect replies.map(reply => reply.status()) == [201, 201, 201, 200]
    expect replies[..3].map(reply => reply.int_at("number")).sorted() == [1, 2, 3]
  })
}

test "a repeated close gets its first reply, even if the map no longer matches" {
  with_office(office => {
    sue = keyed(office.sue, "spring")
    first = close_edition(sue)
    _ = draw(office, "0-0", west_half())
    expect first.status() == 201 and close_edition(sue).body == first.body
  })
}
