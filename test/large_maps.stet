// Checks and closes maps that take about a third of the built server's memory, in which every line
// crosses an edge. slow/large_maps.stet does the same with ten times the lines and the memory.
import exec
import io
import json { Json }
import tasks
import web
import ./built_server { hire, log_in, start }

const side = 10_000_000
const max_parts = 200

pub data Trial {
  lines: Int,
  memory_mib: Int?,
  name_size: Size = 0,
  tolerance: Int = 5,
  is_staggered: Bool = false,  // Each line misses the next by 1.
  reports: Size = 1,           // How many are sent together with the close.
}

pub fn trials(scale: Int) -> List<Trial> {
  lines = 30_000 * scale
  [
    Trial { lines, memory_mib: 180 * scale, name_size: 400 },
    Trial { lines, memory_mib: 60 * scale, tolerance: side },
    Trial { lines: 2 * lines, memory_mib: 120 * scale, reports: 7 },
    Trial { lines, memory_mib: 70 * scale, is_staggered: true },
  ]
}

data Correction is Json { id: Text }
data Mismatch { problem: Text }
data Report is Json { total: Int, items: List<Mismatch> }

fn set_tolerance(supervisor: web.Client, tolerance: Int) {
  layout = json.object()
    .put("columns", 3)
    .put("rows", 3)
    .put("sheet_width", side)
    .put("sheet_height", side)
    .put("tolerance", tolerance)
  _ = supervisor.request("/grid", web.Request { method: "PUT", body: :json(layout.finish()) })
}

// The roads run from west to east, right across the grid's middle row.
fn Trial.part_json(self, number: Int) -> Text {
  (column, road) = (number % 3, number / 3)
  y = side + 10 + if @is_staggered { 10 * road + column } else { road }
  name = "Mill Road {road}".pad_end(@name_size, 'x')
  line = "[\{\"x\":{column * side},\"y\":{y}},\{\"x\":{(column + 1) * side},\"y\":{y}}]"
  drawing = "\{\"type\":\"road\",\"name\":\"{name}\",\"geometry\":\{\"line\":{line}}}"
  "\{\"sheet\":\"{column}-1\",\"action\":\"add\",\"drawing\":{drawing}}"
}

fn Trial.save_map(self) {
  server = start("large-map")
  supervisor = log_in("supervisor")
  set_tolerance(supervisor, @tolerance)
  (surveyor, editor) = (hire(supervisor, "sam", "surveyor"), hire(supervisor, "ed", "editor"))
  _ = tasks.map_index(@lines / max_parts, max_tasks: 4, batch => {
    parts = List.filled_by(max_parts, i => @part_json(batch * max_parts + i))
    body = json.parse("\{\"parts\":[{parts.join(",")}]}").root().json()
    sent = surveyor.post_json<Correction>("/corrections", body)
    _ = editor.request("/corrections/{sent.id}/lock", web.Request { method: "PUT" })
    editor.post("/corrections/{sent.id}/merge", :empty)
  })

  _ = exec.stop(server, :kill, 0s)
}

fn close(supervisor: web.Client) -> Int? {
  request = web.Request { method: "POST", body: :json(`{"title":"Large"}`) }
  supervisor.send("/editions", request).status()
}

fn report(supervisor: web.Client) -> Report { supervisor.get_json<Report>("/mismatches?limit=1") }

fn Trial.run(self) {
  @save_map()
  server = start("large-map", @memory_mib)
  (supervisor, editor) = (log_in("supervisor"), log_in("ed"))
  if @is_staggered {
    set_tolerance(supervisor, 0)
    if close(supervisor) != 409 { panic("the close wasn't refused for its mismatches") }
    Report { total, items } = report(supervisor)
    if total != @lines / 3 * 4 or items != [Mismatch { problem: "too_far" }] {
      panic("the report is wrong")
    }

    set_tolerance(supervisor, @tolerance)
  }

  (closed, reports, _) = tasks.all(
    () => close(supervisor),
    () => tasks.map_index(@reports, max_tasks: 8, _ => report(supervisor)),
    () => editor.request("/sheets/0-0/lock", web.Request { method: "PUT" }),
  )
  if closed != 201 { panic("the edition didn't close") }
  if reports.any(it => it.total != 0) { panic("the roads don't match") }
  _ = exec.stop(server, :kill, 0s)
}

pub fn run_all(all: [Trial]) {
  for trial in all {
    Console.print("{trial}")
    trial.run()
    io.remove_tree("large-map")
  }
}

fn main() { run_all(trials(scale: 1)) }
