// Runs the built server on real sockets and files, with the longest line, the largest correction, a
// full queue and a map in which every line crosses an edge. Set LINE_COUNT to try a larger map.
import exec
import json { Json }
import tasks
import unix
import web
import ./built_server { hire, log_in, start }

const side = 1_000_000
const columns = 20
const max_pending = 10_000
const max_pending_points = 1_000_000
const longest_line = 10_000

data Point is Json { x: Int, y: Int }
data Geometry { line: List<Point> }
data Drawing { kind: Text = "stream", geometry: Geometry }
Drawing is Json { kind as "type" }
data Addition is Json { action: Text = "add", drawing: Drawing }
data NewCorrection is Json { parts: List<Addition> }

data Proposal is Json { id: Text }
data Correction is Json { id: Text, proposal_ids: List<Text> }
data Report is Json { total: Int }
data Feature is Json { drawing: Drawing }
data Features is Json { items: List<Feature>, next: Text? }

fn propose(surveyor: web.Client, column: Int, take line: List<Point>) -> Text {
  addition = Addition { drawing: Drawing { geometry: Geometry { line } } }
  surveyor.post_json<Proposal>("/sheets/{column}-0/proposals", json.encode(addition)).id
}

// The streams run from west to east, right across the grid's one row. Every other one stops
// just short of each edge.
fn propose_stream(surveyor: web.Client, number: Int) -> Text {
  (column, y) = (number % columns, number / columns * 10)
  gap = number / columns % 2
  (west, east) = (column * side + gap, (column + 1) * side - gap)
  propose(surveyor, column, [Point { x: west, y }, Point { x: east, y }])
}

fn merge_all(editor: web.Client, ids: [Text]) {
  _ = tasks.map(ids, max_tasks: 64, id => editor.post("/proposals/{id}/merge", :empty))
}

fn withdraw_all(surveyor: web.Client, ids: [Text]) {
  _ = tasks.map(ids, max_tasks: 64, id => surveyor.post("/proposals/{id}/withdraw", :empty))
}

fn set_grid(supervisor: web.Client) {
  layout = json.object()
    .put("columns", columns)
    .put("rows", 1)
    .put("sheet_width", side)
    .put("sheet_height", side)
    .put("tolerance", 3)
  _ = supervisor.request("/grid", web.Request { method: "PUT", body: :json(layout.finish()) })
}

fn is_queue_full(surveyor: web.Client) -> Bool {
  well = `{"action":"add","drawing":{"type":"well","geometry":{"point":{"x":1,"y":1}}}}`
  request = web.Request { method: "POST", body: :json(well) }
  surveyor.send("/sheets/0-0/proposals", request).status() == 409
}

// Proposes as many streams as an empty queue takes, and returns their ids.
fn fill_queue(surveyor: web.Client, first: Int) -> List<Text> {
  ids = tasks.map_index(max_pending, max_tasks: 64, i => propose_stream(surveyor, first + i))
  if not is_queue_full(surveyor) { panic("the queue took too many proposals") }
  ids
}

// Ten lines run across the whole grid. They nearly fill a body, and are cut into 200 pieces.
fn merge_largest_correction(surveyor: web.Client, editor: web.Client) {
  step = columns * side / longest_line
  line = List.filled_by(longest_line, i => Point { x: i * step, y: i % 2 })
  parts = List.filled(10, Addition { drawing: Drawing { geometry: Geometry { line } } })
  sent = surveyor.post_json<Correction>("/corrections", json.encode(NewCorrection { parts }))
  if sent.proposal_ids.size != 200 { panic("the lines weren't cut at every edge") }
  _ = editor.request("/corrections/{sent.id}/lock", web.Request { method: "PUT" })
  _ = editor.post("/corrections/{sent.id}/merge", :empty)
}

fn read_edition(api: web.Client) -> List<Feature> {
  var features = List<Feature>(), from = ""
  loop {
    page = api.get_json<Features>("/editions/1/features?limit=1000&from={from}")
    features.extend(page.items)
    from = page.next else return features
  }
}

fn main() {
  lines = (Env.get("LINE_COUNT")?.to_int() else 1).round_up(max_pending)
  var server = start()
  supervisor = log_in("supervisor")
  set_grid(supervisor)
  (surveyor, editor) = (hire(supervisor, "sam", "surveyor"), hire(supervisor, "ed", "editor"))
  for column in 0..columns {
    _ = editor.request("/sheets/{column}-0/lock", web.Request { method: "PUT" })
  }

  // A full queue is as many proposals as one surveyor may withdraw in a day.
  withdraw_all(surveyor, fill_queue(surveyor, 0))
  for first in 0..lines by max_pending { merge_all(editor, fill_queue(surveyor, first)) }
  merge_largest_correction(surveyor, editor)
  longest = List.filled_by(longest_line, i => Point { x: 500_000 + i, y: 500_000 + i % 2 })
  merge_all(editor, [propose(surveyor, 0, longest)])
  other = hire(supervisor, "sid", "surveyor")
  withdraw_all(other, [propose(other, 0, longest)])
  for _ in 0..max_pending_points by longest_line { _ = propose(surveyor, 0, copy longest) }

  began = Clock.monotonic()
  if supervisor.get_json<Report>("/mismatches").total != 0 { panic("the streams don't match") }
  _ = supervisor.post("/editions", :json(`{"title":"First"}`))
  Console.print("checked and closed {lines} lines in {Clock.monotonic() - began}")

  // The edition is really on the disk.
  _ = exec.stop(server, :kill, 0s)
  server = start()
  features = read_edition(surveyor)
  if features.size != lines + 200 + 1 { panic("the edition has lost features") }
  if not features.any(feature => feature.drawing.geometry.line == longest) {
    panic("the longest line is lost")
  }

  if not is_queue_full(surveyor) { panic("the queue took too many points") }

  // On Windows, :term is a kill.
  stopped = exec.stop(server, :term, 10s)
  if stopped is not :exited(0) and Process.system() is not :windows {
    panic("the server didn't stop cleanly")
  }
}
