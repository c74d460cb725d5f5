// The limits on what a surveyor withdraws in one day. A scene begins just after 09:00 UTC.
import tasks
import server/scenarios { Reply, TestClient, kill, move_clock, start }
import ./office {
  Office, draw, hire, lock, parts_of, propose_addition, propose_correction, propose_removal,
  refusal, reject, reread, with_office, withdraw, withdraw_correction,
}
import ./samples { adding, road, well, zigzag }

with scenarios

fn propose_well(surveyor: TestClient) -> Reply { propose_addition(surveyor, "0-0", well()) }

fn propose_wells(surveyor: TestClient, count: Int) -> Reply {
  propose_correction(surveyor, List.filled(count, adding("0-0", well())))
}

test "a surveyor may withdraw 1,000,000 points in one UTC day" {
  set_time_limit(120s)
  with_office(office => {
    sam = office.sam
    id = draw(office, "0-0", road("A"))
    for points in List.filled(99, 10_000) + [9_999] {
      expect withdraw(sam, propose_addition(sam, "0-0", zigzag(points))).status() == 200
    }

    (short, pair) = (propose_addition(sam, "0-0", zigzag(2)), propose_wells(sam, 2))
    refused = withdraw(sam, short)
    expect refusal(refused) == "409 withdrawal_limit"
    expect reread(sam, short).text_at("status") == "pending"
    expect refused.text_at("message")
      == "in one UTC day you may withdraw 10000 proposals, holding 1000000 points in all"
    expect refusal(withdraw_correction(sam, pair)) == "409 withdrawal_limit"
    expect parts_of(sam, pair).all(piece => piece.text_at("status") == "pending")
    expect sam.get("/corrections").json_at("items") == "[{pair.body}]"

    // Three race for the last point.
    wells = List.filled_by(3, _ => propose_well(sam))
    expect tasks.map(wells, sent => withdraw(sam, sent).status()).sorted() == [200, 409, 409]

    kill()
    start([])
    expect refusal(withdraw(sam, propose_well(sam))) == "409 withdrawal_limit"
    expect withdraw(sam, propose_removal(sam, "0-0", id, 1)).status() == 200
    sid = hire(office.sue, "sid", "surveyor")
    expect withdraw(sid, propose_addition(sid, "0-0", zigzag(2))).status() == 200

    move_clock(14h + 50m)
    expect refusal(withdraw(sam, short)) == "409 withdrawal_limit"
    move_clock(10m)
    expect withdraw(sam, short).status() == 200
  })
}

test "a surveyor may withdraw 10,000 proposals in a day, and that's the last refusal" {
  set_time_limit(120s)
  with_office(Office { sue, sam, ed, .. } => {
    corrections = List.filled_by(50, _ => propose_wells(sam, 200))
    for sent in corrections { expect withdraw_correction(sam, sent).status() == 200 }

    (single, pair) = (propose_well(sam), propose_wells(sam, 2))
    expect refusal(withdraw(sam, single)) == "409 withdrawal_limit"
    expect refusal(withdraw_correction(sam, pair)) == "409 withdrawal_limit"
    expect refusal(withdraw_correction(sam, corrections[0])) == "409 already_decided"
    expect refusal(withdraw(sam, parts_of(sam, pair)[0])) == "409 part_of_correction"
    expect refusal(withdraw(sam, propose_well(hire(sue, "sid", "surveyor")))) == "403 not_author"

    expect lock(ed, "0-0").status() == 200
    expect reject(ed, single).status() == 200
  })
}
