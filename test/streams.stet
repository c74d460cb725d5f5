// An office whose grid is one long row of sheets, with as many streams across it as a script needs.
import tasks
import web
import ./api { Drawing, Point }
import ./built_server { hire, log_in }

pub const side = 1_000_000
pub const columns = 20
pub const max_pending = 10_000
pub const max_line_points = 10_000

pub data Office { supervisor: web.Client, surveyor: web.Client, editor: web.Client }

// Sets the grid, and has the editor lock every sheet.
pub fn open_office() -> Office {
  supervisor = log_in("supervisor")
  api.set_grid(supervisor, columns, rows: 1, width: side, height: side, tolerance: 3)
  (surveyor, editor) = (hire(supervisor, "sam", "surveyor"), hire(supervisor, "ed", "editor"))
  for column in 0..columns { api.lock(editor, "{column}-0") }
  Office { supervisor, surveyor, editor }
}

pub fn stream(take line: List<Point>) -> Drawing {
  Drawing { kind: "stream", geometry: :line(line) }
}

// It's in the middle of sheet 0-0.
pub fn longest_stream() -> Drawing {
  stream(List.filled_by(max_line_points, i => Point { x: 500_000 + i, y: 500_000 + i % 2 }))
}

// The streams run from west to east, right across the grid. Every other one stops just short of
// each edge.
fn propose_stream(surveyor: web.Client, number: Int) -> Text {
  (column, y) = (number % columns, number / columns * 10)
  gap = number / columns % 2
  (west, east) = (column * side + gap, (column + 1) * side - gap)
  api.propose(surveyor, "{column}-0", stream([Point { x: west, y }, Point { x: east, y }]))
}

pub fn is_queue_full(surveyor: web.Client) -> Bool {
  well = Drawing { kind: "well", geometry: :point(Point { x: 1, y: 1 }) }
  api.try_proposing(surveyor, "0-0", well) == 409
}

// Proposes as many streams as an empty queue takes, numbered from `first`, and returns their ids.
pub fn fill_queue(surveyor: web.Client, first: Int = 0) -> List<Text> {
  ids = tasks.map_index(max_pending, max_tasks: 64, i => propose_stream(surveyor, first + i))
  if not is_queue_full(surveyor) { panic("the queue took too many proposals") }
  ids
}

pub fn merge_all(editor: web.Client, ids: [Text]) {
  _ = tasks.map(ids, max_tasks: 64, id => api.merge(editor, id))
}
