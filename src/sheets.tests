// The grid, its sheets and their locks.
import tasks
import server/scenarios { anonymous, kill, move_clock, start }
import ./office {
  Office, grid_json, lock, propose_addition, refusal, signed_in, with_office, with_server,
}
import ./samples { road }

with scenarios

test "a supervisor sets the grid" {
  with_server(() => {
    sue = signed_in("sue")
    expect sue.get(each("/grid", "/sheets/0-0")).status() == 404
    expect anonymous().put("/grid", grid_json()).status() == 401
    expect sue.put("/grid", grid_json(columns: 0)).status() == 400
    expect sue.put("/grid", grid_json(tolerance: -1)).status() == 400
    expect sue.put("/grid", grid_json()).body == grid_json()
  })
}

test "everyone can read the grid and its sheets" {
  with_office(Office { sam, ed, .. } => {
    expect refusal(ed.put("/grid", grid_json(tolerance: 99))) == "403 wrong_role"
    expect sam.get("/grid").body == grid_json()
    expect sam.get("/sheets/2-1").body
      == `{"id":"2-1","bounds":{"west":2000,"south":800,"east":3000,"north":1600},"lock":null}`
    for sheet in ["3-1", "2-2", "north"] {
      expect sam.get("/sheets/{sheet}").status() == 404
      expect lock(ed, sheet).status() == 404
    }
  })
}

test "once there's a proposal, only the grid's tolerance can change" {
  with_office(Office { sue, sam, .. } => {
    expect sue.put("/grid", grid_json(columns: 4)).status() == 200
    expect propose_addition(sam, "0-0", road("A")).status() == 201
    expect refusal(sue.put("/grid", grid_json(columns: 3))) == "409 grid_in_use"
    expect sue.put("/grid", grid_json(columns: 4, tolerance: 0)).status() == 200
  })
}

test "a lock keeps other editors off its sheet, even after a crash" {
  with_office(Office { sue, sam, ed, eve } => {
    for client in [sue, sam] { expect refusal(lock(client, "0-0")) == "403 wrong_role" }
    held = lock(ed, "0-0")
    kill()
    start([])
    expect sam.get("/sheets/0-0").json_at("lock") == held.body
    expect refusal(lock(eve, "0-0")) == "409 locked"
    expect lock(eve, "0-1").status() == 200
  })
}

test "only its holder or a supervisor ends a lock early" {
  with_office(Office { sue, sam, ed, eve } => {
    expect lock(ed, "0-0").status() == 200
    expect refusal(sam.delete("/sheets/0-0/lock")) == "403 wrong_role"
    expect refusal(eve.delete("/sheets/0-0/lock")) == "409 locked"
    expect each(ed, sue).delete("/sheets/0-0/lock").status() == 204
    expect lock(eve, "0-0").status() == 200
  })
}

test "a lock runs out 30 minutes after it was last renewed" {
  with_office(Office { ed, eve, .. } => {
    for _ in 0..2 {
      expect lock(ed, "0-0").status() == 200
      move_clock(29m)
      expect refusal(lock(eve, "0-0")) == "409 locked"
    }

    move_clock(1m)
    expect eve.get("/sheets/0-0").json_at("lock") == "null"
    expect lock(eve, "0-0").status() == 200
    expect refusal(lock(ed, "0-0")) == "409 locked"
  })
}

test "when two editors ask for a lock together, one gets it" {
  with_office(Office { ed, eve, .. } => {
    editors = [ed, eve]
    statuses = simulate(only: [], () => tasks.map_index(2, i => lock(editors[i], "0-0").status()))
    expect statuses.sorted() == [200, 409]
  })
}
