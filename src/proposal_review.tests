// Merging and rejecting proposals, and what that does to the working map.
import tasks
import server/scenarios { move_clock }
import ./office {
  Office, draw, id_of, lock, merge, propose_addition, propose_change, propose_removal, refusal,
  reject, send_proposal, with_office,
}
import ./samples { addition, noted, road }

with scenarios

test "a merged proposal is on the map, and a rejected one isn't" {
  with_office(Office { sam, ed, .. } => {
    good = propose_addition(sam, "0-0", road("Good"))
    bad = propose_addition(sam, "0-0", road("Bad"))
    expect sam.get("/sheets/0-0/features").json_at("items") == "[]"

    _ = lock(ed, "0-0")
    expect merge(ed, good).text_at("status") == "merged"
    expect reject(ed, bad).text_at("status") == "rejected"

    feature = sam.get("/sheets/0-0/features/{good.text_at("feature_id")}")
    expect feature.json_at("drawing") == road("Good")
    expect sam.get("/sheets/0-0/features").json_at("items") == "[{feature.body}]"
    expect sam.get("/sheets/0-1/features").json_at("items") == "[]"
    expect sam.get("/proposals").json_at("items") == "[]"
    expect sam.get("/proposals?status=rejected").text_at("items.0.decision.reason")
      == "not on the photo"

    for proposal in [good, bad] {
      expect refusal(merge(ed, proposal)) == "409 already_decided"
      expect refusal(reject(ed, proposal)) == "409 already_decided"
    }
  })
}

test "only the current holder of the sheet's lock merges or rejects" {
  with_office(Office { sue, sam, ed, eve } => {
    proposal = propose_addition(sam, "0-0", road("A"))
    expect lock(ed, "1-0").status() == 200
    if each(true, false) {
      expect lock(ed, "0-0").status() == 200
      match each("released", "broken", "abandoned") {
        "released" => expect ed.delete("/sheets/0-0/lock").status() == 204
        "broken" => expect sue.delete("/sheets/0-0/lock").status() == 204
        else => move_clock(30m)
      }
    }

    expect refusal(merge(ed, proposal)) == "409 lock_not_held"
    expect lock(eve, "0-0").status() == 200
    expect refusal(merge(ed, proposal)) == "409 lock_not_held"
    expect refusal(reject(ed, proposal)) == "409 lock_not_held"
    for client in [sue, sam] { expect refusal(merge(client, proposal)) == "403 wrong_role" }
    expect merge(eve, proposal).status() == 200
  })
}

test "a proposal and a lock outlast their disabled owners, and merging doesn't renew a lock" {
  with_office(Office { sue, sam, ed, eve } => {
    proposal = propose_addition(sam, "0-0", road("A"))
    expect lock(ed, "0-0").status() == 200
    for name in ["sam", "ed"] {
      expect sue.post("/members/{id_of(name)}/disable", "").status() == 204
    }

    expect refusal(lock(eve, "0-0")) == "409 locked"
    expect sue.delete("/sheets/0-0/lock").status() == 204
    taken = lock(eve, "0-0")
    expect taken.status() == 200

    move_clock(1s)
    expect merge(eve, proposal).status() == 200
    expect eve.get("/sheets/0-0").json_at("lock") == taken.body
  })
}

test "a note and a reason may each have 2,000 bytes" {
  with_office(Office { sam, ed, .. } => {
    (body, note) = (addition(road("A")), "\u{e9}".repeat(1_000))
    proposal = send_proposal(sam, "0-0", noted(body, note))
    expect proposal.status() == 201
    expect send_proposal(sam, "0-0", noted(body, note + "x")).status() == 400

    expect lock(ed, "0-0").status() == 200
    expect reject(ed, proposal, "x".repeat(2_001)).status() == 400
    expect reject(ed, proposal, "x".repeat(2_000)).status() == 200
  })
}

test "a proposal that's merged and rejected together is decided once" {
  with_office(Office { sam, ed, .. } => {
    proposal = propose_addition(sam, "0-0", road("A"))
    _ = lock(ed, "0-0")
    (merged, rejected) = simulate(only: [], () => {
      tasks.all(() => merge(ed, proposal).status(), () => reject(ed, proposal).status())
    })

    on_map = sam.get("/sheets/0-0/features").int_at("items.size")
    expect (merged, rejected, on_map) is (200, 409, 1) | (409, 200, 0)
  })
}

test "a feature is changed and then removed" {
  with_office(office => {
    Office { sam, ed, .. } = office
    id = draw(office, "0-0", road("Old"))
    expect merge(ed, propose_change(sam, "0-0", id, 1, road("New"))).text_at("action") == "change"
    changed = sam.get("/sheets/0-0/features/{id}")
    expect changed.int_at("version") == 2 and changed.json_at("drawing") == road("New")

    expect merge(ed, propose_removal(sam, "0-0", id, 2)).text_at("action") == "remove"
    expect sam.get("/sheets/0-0/features/{id}").status() == 404
    expect sam.get("/sheets/0-0/features").json_at("items") == "[]"
    expect refusal(propose_change(sam, "0-0", id, each(2, 3), road("Back")))
      == "404 no_such_feature"
  })
}

test "a proposal that newer work has overtaken can only be rejected" {
  with_office(office => {
    Office { sam, ed, .. } = office
    id = draw(office, "0-0", road("Old"))
    rivals = ["First", "Second"].map(name => {
      if each(true, false) {
        propose_change(sam, "0-0", id, 1, road(name))
      } else {
        propose_removal(sam, "0-0", id, 1)
      }
    })

    expect ed.get("/proposals").json_at("items.1.is_stale") == "false"
    expect merge(ed, rivals[0]).status() == 200
    newer_work = sam.get("/sheets/0-0/features").body

    expect ed.get("/proposals").json_at("items.0.is_stale") == "true"
    expect refusal(merge(ed, rivals[1])) == "409 stale"
    expect reject(ed, rivals[1]).status() == 200
    expect sam.get("/sheets/0-0/features").body == newer_work
  })
}

test "when rival changes are merged together, one wins" {
  with_office(office => {
    Office { sam, ed, .. } = office
    id = draw(office, "0-0", road("Old"))
    rivals = ["A", "B", "C"].map(name => propose_change(sam, "0-0", id, 1, road(name)))
    statuses = simulate(only: [], () => tasks.map_index(3, i => merge(ed, rivals[i]).status()))
    expect statuses.sorted() == [200, 409, 409]

    winner = rivals[statuses.find(200) else panic("one succeeded")]
    expect sam.get("/sheets/0-0/features/{id}").json_at("drawing") == winner.json_at("drawing")
  })
}
