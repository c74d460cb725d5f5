// The requests that the scripts send, and the parts of the replies that they read. A function fails
// if its request is refused, unless it returns the status.
import json { Json }
import web

pub data Point { x: Int, y: Int }
pub type Geometry = line(List<Point>) | point(Point)
pub data Drawing { kind: Text, name: Text? = none, geometry: Geometry }
pub Drawing is Json { kind as "type" }

// A proposal, or a part of a correction. Only a part may have a sheet.
pub data Addition is Json { sheet: Text? = none, action: Text = "add", drawing: Drawing }

data NewCorrection is Json { parts: List<Addition> }
data Proposal is Json { id: Text }
data Correction is Json { id: Text, proposal_ids: List<Text> }

pub data Mismatch { problem: Text }
pub data Report is Json { total: Int, items: List<Mismatch> }
pub data Feature { drawing: Drawing }
data Features is Json { items: List<Feature>, next: Text? }

pub fn set_grid(
  supervisor: web.Client,
  columns: Int,
  rows: Int,
  width: Int,
  height: Int,
  tolerance: Int,
) {
  layout = json.object()
    .put("columns", columns)
    .put("rows", rows)
    .put("sheet_width", width)
    .put("sheet_height", height)
    .put("tolerance", tolerance)
  _ = supervisor.request("/grid", web.Request { method: "PUT", body: :json(layout.finish()) })
}

pub fn lock(editor: web.Client, sheet: Str) {
  _ = editor.request("/sheets/{sheet}/lock", web.Request { method: "PUT" })
}

// Returns the proposal's id.
pub fn propose(surveyor: web.Client, sheet: Str, take drawing: Drawing) -> Text {
  surveyor.post_json<Proposal>("/sheets/{sheet}/proposals", json.encode(Addition { drawing })).id
}

pub fn try_proposing(surveyor: web.Client, sheet: Str, take drawing: Drawing) -> Int? {
  request = web.Request { method: "POST", body: :json(json.encode(Addition { drawing })) }
  surveyor.send("/sheets/{sheet}/proposals", request).status()
}

pub fn merge(editor: web.Client, id: Str) { _ = editor.post("/proposals/{id}/merge", :empty) }

pub fn withdraw(surveyor: web.Client, id: Str) {
  _ = surveyor.post("/proposals/{id}/withdraw", :empty)
}

// Proposes a correction, locks it and merges it. Returns how many parts it had once it was cut.
pub fn correct(surveyor: web.Client, editor: web.Client, take parts: List<Addition>) -> Int {
  sent = surveyor.post_json<Correction>("/corrections", json.encode(NewCorrection { parts }))
  _ = editor.request("/corrections/{sent.id}/lock", web.Request { method: "PUT" })
  _ = editor.post("/corrections/{sent.id}/merge", :empty)
  sent.proposal_ids.size
}

// It has the total, and the first mismatch.
pub fn report(supervisor: web.Client) -> Report {
  supervisor.get_json<Report>("/mismatches?limit=1")
}

pub fn try_closing(supervisor: web.Client) -> Int? {
  request = web.Request { method: "POST", body: :json(`{"title":"Spring"}`) }
  supervisor.send("/editions", request).status()
}

pub fn read_edition(member: web.Client, number: Int) -> List<Feature> {
  var features = List<Feature>(), from = ""
  loop {
    page = member.get_json<Features>("/editions/{number}/features?limit=1000&from={from}")
    features.extend(page.items)
    from = page.next else return features
  }
}
