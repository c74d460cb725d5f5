import server/scenarios { anonymous }
import ./office { grid_json, signed_in, with_server }

with scenarios

test "a supervisor sets the grid" {
  with_server(() => {
    sue = signed_in("sue")
    expect anonymous().put("/grid", grid_json()).status() == 401
    expect sue.put("/grid", grid_json(columns: 0)).status() == 400
    expect sue.put("/grid", grid_json(tolerance: -1)).status() == 400
    expect sue.put("/grid", grid_json()).body == grid_json()
  })
}
