// The limits on what one surveyor has pending. That withdrawing frees room is in withdrawal.tests.
import error
import tasks
import server/saved_state
import server/scenarios { kill, start }
import ./access { Role }
import ./drafts { NewProposal }
import ./grid { SheetId }
import ./office {
  Office, accept, draw, hire, lock, nearly_fill_queue, propose_addition, propose_change,
  propose_correction, propose_removal, refusal, reject, with_office,
}
import ./samples { addition, mill_road, road, weave, well, zigzag }
import ./state { Proposal }

with scenarios

test "a surveyor may have 1,000,000 points pending over all sheets" {
  set_time_limit(120s)
  with_office(office => {
    Office { sue, sam, ed, .. } = office
    id = draw(office, "0-0", road("A"))
    nearly_fill_queue(sam)
    expect propose_addition(sam, "0-0", zigzag(9_999)).status() == 201

    // Three race for the last point.
    statuses = tasks.map_index(3, _ => propose_addition(sam, "0-0", well()).status())
    expect statuses.sorted() == [201, 409, 409]

    kill()
    start([])
    refused = propose_addition(sam, "0-0", well())
    expect refusal(refused) == "409 queue_full"
    expect refused.text_at("message") == "your pending proposals may hold 1000000 points in all"
    expect refusal(propose_change(sam, "0-0", id, 1, well())) == "409 queue_full"
    expect ed.get("/proposals?sheet=0-0").int_at("items.size") == 2
    expect propose_removal(sam, "0-0", id, 1).status() == 201
    expect propose_addition(hire(sue, "sid", "surveyor"), "0-0", road("B")).status() == 201

    longest = ed.get("/proposals?sheet=1-0&limit=1")
    expect lock(ed, "1-0").status() == 200
    path = "/proposals/{longest.text_at("items.0.id")}"
    expect ed.post("{path}/reject", `{"reason":""}`).status() == 200
    expect ed.get(path).json_at("drawing") == longest.json_at("items.0.drawing")
    expect propose_addition(sam, "0-0", zigzag(10_000)).status() == 201
    expect refusal(propose_addition(sam, "0-0", well())) == "409 queue_full"
  })
}

test "a correction's points are counted after cutting" {
  set_time_limit(120s)
  with_office(Office { sam, .. } => {
    room = each(3, 4)
    nearly_fill_queue(sam)
    expect propose_addition(sam, "0-0", zigzag(10_000 - room)).status() == 201
    reply = propose_correction(sam, [addition(mill_road([(500, 400), (1_500, 400)]))])
    if room == 4 {
      expect reply.status() == 201
    } else {
      expect refusal(reply) == "409 queue_full"
      expect sam.get("/corrections").json_at("items") == "[]"
      expect propose_addition(sam, "0-0", zigzag(3)).status() == 201
    }
  })
}

test "merging frees a proposal's points, and a stale one's count until it's rejected" {
  set_time_limit(120s)
  with_office(office => {
    Office { sam, ed, .. } = office
    id = draw(office, "0-0", road("A"))
    nearly_fill_queue(sam)
    rivals = [4_000, 6_000].map(points => propose_change(sam, "0-0", id, 1, zigzag(points)))
    accept(office, rivals[0])
    expect refusal(propose_addition(sam, "0-0", zigzag(4_001))) == "409 queue_full"
    expect propose_addition(sam, "0-0", zigzag(4_000)).status() == 201

    expect reject(ed, rivals[1], "").status() == 200
    expect propose_addition(sam, "0-0", zigzag(6_000)).status() == 201
  })
}

test "a surveyor who was already over the limit may still propose removals" {
  (sheet, now) = (SheetId { column: 0, row: 0 }, Moment.epoch())
  var saved = state.with_backlog(1_020_000)
  saved.locks.put(sheet, state.Lock { holder: "ed", expires_at: now + 1h })
  ed = saved_state.fake_tx("ed", now, Role.editor.level)
  Proposal { feature_id, drawing, .. } = saved.decide(ed, "0", is_merged: true, reason: "")

  var sam = saved_state.fake_tx("sam", now, Role.surveyor.level)
  change = NewProposal { action: :change, feature_id, base_version: 1, drawing }
  _ = saved.submit(edit sam, sheet, NewProposal { ..change, action: :remove, drawing: none })
  expect saved.proposals.count_by(it => it.pending_author, "sam") == 102
  expect saved.submit(edit sam, sheet, change) fails error.Error { code: "queue_full", .. }
}

test "each piece counts toward a surveyor's 10,000 pending proposals" {
  set_time_limit(120s)
  with_office(Office { sam, .. } => {
    for _ in 0..49 { expect propose_correction(sam, [weave(200)]).status() == 201 }
    expect propose_correction(sam, [weave(198)]).status() == 201
    expect refusal(propose_correction(sam, [weave(3)])) == "409 queue_full"
    expect propose_correction(sam, [weave(2)]).status() == 201
    expect refusal(propose_addition(sam, "0-0", road("A"))) == "409 queue_full"
  })
}
