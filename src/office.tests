// The requests that the scenario tests share. They run the real server on a simulated network, disk
// and clock. samples.tests has the drawings that they send.
import json
import server/scenarios { Reply, TestClient, anonymous, as_user }
import ./main
import ./samples {
  addition, change, changing, correction_of, long_road, mill_road, noted, removal, zigzag,
}

pub fn with_server(scene: fn()) {
  settings: List<Text> = ["SUPERVISOR_NAME=sue", "SUPERVISOR_PASSWORD=sue password"]
  scenarios.run(main.main, settings: settings, scene)
}

pub fn try_login(name: Str, password: Str) -> Reply {
  anonymous().post("/login", json.object().put("name", name).put("password", password).finish())
}

pub fn signed_in(name: Str) -> TestClient {
  as_user(name).with_login(try_login(name, "{name} password"))
}

pub fn id_of(name: Str) -> Text { try_login(name, "{name} password").text_at("id") }

// Returns a request for a grid whose sheets are 1,000 wide and 800 high.
pub fn grid_json(columns: Int = 3, rows: Int = 2, tolerance: Int = 5) -> Text {
  json.object()
    .put("columns", columns)
    .put("rows", rows)
    .put("sheet_width", 1_000)
    .put("sheet_height", 800)
    .put("tolerance", tolerance)
    .finish()
}

pub fn member_json(name: Str, role: Str) -> Text {
  json.object().put("name", name).put("password", "{name} password").put("role", role).finish()
}

pub fn hire(supervisor: TestClient, name: Str, role: Str) -> TestClient {
  expect supervisor.post("/members", member_json(name, role)).status() == 201
  signed_in(name)
}

// Returns the client with an idempotency key, so that it can safely send a request again.
pub fn keyed(client: TestClient, key: Str) -> TestClient {
  client.with_header("idempotency-key", key)
}

// Returns a refusal's status and code, as in "409 stale".
pub fn refusal(reply: Reply) -> Text { "{reply.status()} {reply.text_at("error")}" }

// A supervisor, a surveyor and two editors.
pub data Office { sue: TestClient, sam: TestClient, ed: TestClient, eve: TestClient }

// Runs the scene in an office that has the grid of `grid_json()`.
pub fn with_office(scene: fn(Office)) {
  with_server(() => {
    sue = signed_in("sue")
    expect sue.put("/grid", grid_json()).status() == 200
    sam = hire(sue, "sam", "surveyor")
    scene(Office { sue, sam, ed: hire(sue, "ed", "editor"), eve: hire(sue, "eve", "editor") })
  })
}

pub fn lock(editor: TestClient, sheet: Str) -> Reply { editor.put("/sheets/{sheet}/lock", "") }

pub fn send_proposal(surveyor: TestClient, sheet: Str, body: Str) -> Reply {
  surveyor.post("/sheets/{sheet}/proposals", body)
}

pub fn propose_addition(surveyor: TestClient, sheet: Str, drawing: Str) -> Reply {
  send_proposal(surveyor, sheet, addition(drawing))
}

pub fn propose_change(
  surveyor: TestClient,
  sheet: Str,
  id: Str,
  version: Int,
  drawing: Str,
) -> Reply {
  send_proposal(surveyor, sheet, change(id, version, drawing))
}

pub fn propose_removal(surveyor: TestClient, sheet: Str, id: Str, version: Int) -> Reply {
  send_proposal(surveyor, sheet, removal(id, version))
}

// Reads a proposal as it is now.
pub fn reread(client: TestClient, proposal: Reply) -> Reply {
  client.get("/proposals/{proposal.text_at("id")}")
}

pub fn merge(editor: TestClient, proposal: Reply) -> Reply {
  editor.post("/proposals/{proposal.text_at("id")}/merge", "")
}

pub fn reject(editor: TestClient, proposal: Reply, reason: Str = "not on the photo") -> Reply {
  body = json.object().put("reason", reason).finish()
  editor.post("/proposals/{proposal.text_at("id")}/reject", body)
}

pub fn withdraw(surveyor: TestClient, proposal: Reply) -> Reply {
  surveyor.post("/proposals/{proposal.text_at("id")}/withdraw", "")
}

// Has Ed lock the proposal's sheet and merge it.
pub fn accept(office: Office, proposal: Reply) {
  expect lock(office.ed, proposal.text_at("sheet")).status() == 200
  expect merge(office.ed, proposal).status() == 200
}

// Puts a new feature on the map, and returns its id.
pub fn draw(office: Office, sheet: Str, drawing: Str) -> Text {
  proposal = propose_addition(office.sam, sheet, drawing)
  accept(office, proposal)
  proposal.text_at("feature_id")
}

pub fn close_edition(supervisor: TestClient, title: Str = "Spring") -> Reply {
  supervisor.post("/editions", json.object().put("title", title).finish())
}

pub fn propose_correction(surveyor: TestClient, parts: [Text]) -> Reply {
  surveyor.post("/corrections", noted(correction_of(parts), "walked it"))
}

pub fn reread_correction(client: TestClient, correction: Reply) -> Reply {
  client.get("/corrections/{correction.text_at("id")}")
}

// Reads each of a correction's parts as it is now.
pub fn parts_of(client: TestClient, correction: Reply) -> List<Reply> {
  List.filled_by(correction.int_at("proposal_ids.size"), i => {
    client.get("/proposals/{correction.text_at("proposal_ids.{i}")}")
  })
}

pub fn lock_correction(editor: TestClient, correction: Reply) -> Reply {
  editor.put("/corrections/{correction.text_at("id")}/lock", "")
}

pub fn merge_correction(editor: TestClient, correction: Reply) -> Reply {
  editor.post("/corrections/{correction.text_at("id")}/merge", "")
}

pub fn reject_correction(editor: TestClient, correction: Reply) -> Reply {
  editor.post("/corrections/{correction.text_at("id")}/reject", `{"reason":"not on the photo"}`)
}

pub fn withdraw_correction(surveyor: TestClient, correction: Reply) -> Reply {
  surveyor.post("/corrections/{correction.text_at("id")}/withdraw", "")
}

// Has Ed lock the correction's sheets and merge it.
pub fn accept_correction(office: Office, correction: Reply) {
  expect lock_correction(office.ed, correction).status() == 200
  expect merge_correction(office.ed, correction).status() == 200
}

pub fn propose_long_road(surveyor: TestClient) -> Reply {
  propose_correction(surveyor, [addition(mill_road([(500, 400), (2_500, 1_300)]))])
}

// Reads the feature that each of a correction's parts is about.
pub fn features_of(client: TestClient, correction: Reply) -> List<Reply> {
  parts_of(client, correction).map(proposal => {
    client.get("/sheets/{proposal.text_at("sheet")}/features/{proposal.text_at("feature_id")}")
  })
}

// Expects this refusal of locking, merging and rejecting it.
pub fn expect_all_refused(client: TestClient, correction: Reply, expected: Str) {
  expect refusal(lock_correction(client, correction)) == expected
  expect refusal(merge_correction(client, correction)) == expected
  expect refusal(reject_correction(client, correction)) == expected
}

// Proposes a new name for each piece of the long road, which `added` put on the map.
pub fn propose_rename(surveyor: TestClient, added: Reply, name: Str, versions: [Int]) -> Reply {
  (pieces, features) = (long_road(name), features_of(surveyor, added))
  parts = List.filled_by(
    4,
    i => changing(pieces[i].0, features[i].text_at("id"), versions[i], pieces[i].1),
  )
  propose_correction(surveyor, parts)
}

// Returns each of the correction's features as in "Mill Road 1".
pub fn names_and_versions(client: TestClient, added: Reply) -> List<Text> {
  features_of(client, added)
    .map(feature => "{feature.text_at("drawing.name")} {feature.int_at("version")}")
}

// Leaves the surveyor with room for 10,000 more points.
pub fn nearly_fill_queue(surveyor: TestClient) {
  longest = zigzag(10_000, x: 1_100)
  for _ in 0..99 {
    expect propose_addition(surveyor, "1-0", longest).status() == 201
  }
}
