// Tests of the whole server: faults, access, and long runs of requests.
import tasks
import server/access_test { Customer }
import server/request_search
import server/scenarios { Reply, TestClient, move_clock }
import ./office {
  Office, accept_correction, close_edition, draw, grid_json, hire, keyed, lock, merge,
  propose_addition, propose_change, propose_correction, propose_removal, reject, reject_correction,
  reread, send_proposal, signed_in, with_office, with_server, withdraw, withdraw_correction,
}
import ./samples { adding, addition, changing, line, marked, noted, removing, road, well }

with scenarios

// This runs many times, with a crash, a power loss, a full disk or a failed sync at each write.
test "whatever fails, what was acknowledged is kept and a retry does nothing twice" {
  set_time_limit(120s)
  with_office(office => {
    Office { sue, sam, ed, .. } = office
    id = draw(office, "0-0", road("Old"))
    change = propose_change(sam, "0-0", id, 1, road("New"))
    replies = simulate(() => work(office, change))
    if replies[0].end is :status(201) { expect reread(sam, replies[0]).body == replies[0].body }

    if replies[1].end is :status(200) {
      expect sam.get("/sheets/0-0/features/{id}").int_at("version") == 2
    }

    if replies[2].end is :status(201) {
      expect sam.get("/editions/1").body == replies[2].body
      edition = sam.get("/editions/1/features")
      expect edition.int_at("items.size") == 1
      if replies[1].end is :status(200) { expect edition.json_at("items.0.drawing") == road("New") }
    }

    expect lock(ed, "0-0").status() == 200
    expect work(office, change).map(reply => reply.status()) == [201, 200, 201]
    expect sue.get("/proposals").int_at("items.size") == 1
    expect sue.get("/sheets/0-0/features/{id}").int_at("version") == 2
    expect sue.get("/editions").int_at("items.size") == 1
  })
}

fn work(office: Office, change: Reply) -> List<Reply> {
  [
    propose_addition(keyed(office.sam, "propose"), "0-0", road("Other")),
    merge(keyed(office.ed, "merge"), change),
    close_edition(keyed(office.sue, "close")),
  ]
}

test "whatever fails, an acknowledged lock, rejection, tolerance or disabling is kept" {
  set_time_limit(120s)
  with_office(Office { sue, sam, ed, eve } => {
    proposal = propose_addition(sam, "0-0", road("Wrong"))
    leaver = lock(eve, "2-0").text_at("holder")
    expect lock(ed, "0-0").status() == 200
    (locked, rejected, loosened, disabled) = simulate(
      () => (
        lock(ed, "1-0"),
        reject(ed, proposal),
        sue.put("/grid", grid_json(tolerance: 9)),
        sue.post("/members/{leaver}/disable", ""),
      )
    )

    if locked.end is :status(200) { expect sam.get("/sheets/1-0").json_at("lock") == locked.body }
    if rejected.end is :status(200) { expect reread(sam, proposal).body == rejected.body }

    if loosened.end is :status(200) { expect sam.get("/grid").body == loosened.body }
    if disabled.end is :status(204) { expect eve.get("/grid").status() == 401 }
    expect sam.get("/sheets/0-0/features").json_at("items") == "[]"
  })
}

// The whole office shares one map, so each "customer" is just a team with every role.
//
// The access test can't make up a line, since it repeats one point and `Line` refuses that. It
// copies a request from here only if it can't make the first case of `Geometry` work, so that case
// is `line`. The copy has no note or marks, so those are sent here too.
fn set_up_team(name: Str) -> Customer {
  sue = signed_in("sue")
  expect sue.put("/grid", grid_json()).status() == 200
  (sam, ed) = (hire(sue, "{name}-sam", "surveyor"), hire(sue, "{name}-ed", "editor"))
  team = Office { sue, sam, ed, eve: ed }
  id = draw(team, "0-0", road(name))
  expect merge(ed, propose_change(sam, "0-0", id, 1, road("{name} renamed"))).status() == 200
  expect reject(ed, propose_removal(sam, "0-0", id, 2)).status() == 200
  expect withdraw(sam, propose_removal(sam, "0-0", id, 2)).status() == 200
  _ = (propose_removal(sam, "0-0", id, 2), propose_change(sam, "0-0", id, 2, road("{name} again")))
  for drawing in [
    line("stream", name, [(500, 400), (1_000, 400)]),
    marked(road(name), `["last"]`),
    well(),
  ] {
    expect send_proposal(sam, "0-0", noted(addition(drawing), "seen by {name}")).status() == 201
  }

  for sent in [
    adding("0-0", road(name)),
    changing("0-0", id, 2, road(name)),
    removing("0-0", id, 2),
  ] {
    expect propose_correction(sam, [sent]).status() == 201
  }

  accept_correction(team, propose_correction(sam, [adding("0-0", road(name))]))
  expect reject_correction(ed, propose_correction(sam, [removing("0-0", id, 2)])).status() == 200
  slip = propose_correction(sam, [removing("0-0", id, 2)])
  expect withdraw_correction(sam, slip).status() == 200
  expect close_edition(sue).status() == 201
  expect ed.delete("/sheets/0-0/lock").status() == 204

  Customer {
    people: [sue, ed, sam],
    refused: [
      (
        sam,
        "POST PUT DELETE /* except /login /logout /password /sheets/:sheet/proposals /corrections"
          + " /proposals/:id/withdraw /corrections/:id/withdraw",
      ),
      (
        ed,
        "POST PUT DELETE /* except /login /logout /password /sheets/:sheet/lock /proposals/:id/merge"
          + " /proposals/:id/reject /corrections/:id/lock /corrections/:id/merge"
          + " /corrections/:id/reject",
      ),
    ],
  }
}

test "each route needs a token, and refuses the wrong roles" {
  set_time_limit(5m)
  access_test.run(with_server, set_up_team, [:shared("/*")])
}

// This sends thousands of generated requests, and fails if one causes a panic or gets a 500.
test "no sequence of requests breaks a rule" (seed: request_search.Seed) {
  set_time_limit(5m)
  request_search.run(with_server, seed, set_up_team)
}
