// How reviewing proposals changes the working map.
import tasks
import server/scenarios { move_clock }
import ./office { Office, lock, merge, propose_addition, refusal, reject, road, with_office }

with scenarios

test "a merged proposal is on the map, and a rejected one isn't" {
  with_office(Office { sam, ed, .. } => {
    good = propose_addition(sam, "0-0", road("Good"))
    bad = propose_addition(sam, "0-0", road("Bad"))
    expect sam.get("/sheets/0-0/features").json_at("items") == "[]"

    _ = lock(ed, "0-0")
    expect merge(ed, good).text_at("status") == "merged"
    expect reject(ed, bad).text_at("status") == "rejected"

    feature = sam.get("/sheets/0-0/features/{good.text_at("feature_id")}")
    expect feature.json_at("drawing") == road("Good")
    expect sam.get("/sheets/0-0/features").json_at("items") == "[{feature.body}]"
    expect sam.get("/sheets/0-1/features").json_at("items") == "[]"
    expect sam.get("/proposals").json_at("items") == "[]"
    expect sam.get("/proposals?status=rejected").text_at("items.0.decision.reason")
      == "not on the photo"

    for proposal in [good, bad] {
      expect refusal(merge(ed, proposal)) == "409 already_decided"
      expect refusal(reject(ed, proposal)) == "409 already_decided"
    }
  })
}

test "only the current holder of the sheet's lock merges or rejects" {
  with_office(Office { sue, sam, ed, eve } => {
    proposal = propose_addition(sam, "0-0", road("A"))
    expect lock(ed, "1-0").status() == 200
    if each(true, false) {
      expect lock(ed, "0-0").status() == 200
      match each("released", "broken", "abandoned") {
        "released" => expect ed.delete("/sheets/0-0/lock").status() == 204
        "broken" => expect sue.delete("/sheets/0-0/lock").status() == 204
        else => move_clock(30m)
      }
    }

    expect refusal(merge(ed, proposal)) == "409 lock_not_held"
    expect lock(eve, "0-0").status() == 200
    expect refusal(merge(ed, proposal)) == "409 lock_not_held"
    expect refusal(reject(ed, proposal)) == "409 lock_not_held"
    for client in [sue, sam] { expect refusal(merge(client, proposal)) == "403 wrong_role" }
    expect merge(eve, proposal).status() == 200
  })
}

test "a proposal that's merged and rejected together is decided once" {
  with_office(Office { sam, ed, .. } => {
    proposal = propose_addition(sam, "0-0", road("A"))
    _ = lock(ed, "0-0")
    (merged, rejected) = simulate(only: [], () => {
      tasks.all(() => merge(ed, proposal).status(), () => reject(ed, proposal).status())
    })

    on_map = sam.get("/sheets/0-0/features").int_at("items.size")
    expect (merged, rejected, on_map) is (200, 409, 1) | (409, 200, 0)
  })
}
