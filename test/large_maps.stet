// Checks and closes maps that take about a third of the built server's memory, in which every line
// crosses an edge. slow/large_maps.stet does the same with ten times the lines and the memory.
import io
import tasks
import web
import ./api { Addition, Drawing, Mismatch, Point, Report }
import ./built_server { hire, kill, log_in, start }

const side = 10_000_000
const max_parts = 200

pub data Trial {
  lines: Int,
  memory_mib: Int?,
  name_size: Size = 0,
  tolerance: Int = 5,
  is_staggered: Bool = false,  // Each line misses the next by 1.
  reports: Size = 1,           // How many are sent together with the close.
}

pub fn trials(scale: Int) -> List<Trial> {
  lines = 30_000 * scale
  [
    Trial { lines, memory_mib: 180 * scale, name_size: 400 },
    Trial { lines, memory_mib: 60 * scale, tolerance: side },
    Trial { lines: 2 * lines, memory_mib: 120 * scale, reports: 7 },
    Trial { lines, memory_mib: 70 * scale, is_staggered: true },
  ]
}

fn set_tolerance(supervisor: web.Client, tolerance: Int) {
  api.set_grid(supervisor, columns: 3, rows: 3, width: side, height: side, tolerance: tolerance)
}

// The roads run from west to east, right across the grid's middle row.
fn Trial.road(self, number: Int) -> Addition {
  (column, road) = (number % 3, number / 3)
  y = side + 10 + if @is_staggered { 10 * road + column } else { road }
  name = "Mill Road {road}".pad_end(@name_size, 'x')
  ends = [column, column + 1].map(edge => Point { x: edge * side, y })
  Addition { sheet: "{column}-1", drawing: Drawing { kind: "road", name, geometry: :line(ends) } }
}

fn Trial.save_map(self) {
  server = start("large-map")
  supervisor = log_in("supervisor")
  set_tolerance(supervisor, @tolerance)
  (surveyor, editor) = (hire(supervisor, "sam", "surveyor"), hire(supervisor, "ed", "editor"))
  _ = tasks.map_index(@lines / max_parts, max_tasks: 4, batch => {
    api.correct(surveyor, editor, List.filled_by(max_parts, i => @road(batch * max_parts + i)))
  })

  kill(server)
}

fn Trial.run(self) {
  @save_map()
  server = start("large-map", @memory_mib)
  (supervisor, editor) = (log_in("supervisor"), log_in("ed"))
  if @is_staggered {
    set_tolerance(supervisor, 0)
    if api.try_closing(supervisor) != 409 { panic("the close wasn't refused for its mismatches") }
    Report { total, items } = api.report(supervisor)
    if total != @lines / 3 * 4 or items != [Mismatch { problem: "too_far" }] {
      panic("the report is wrong")
    }

    set_tolerance(supervisor, @tolerance)
  }

  (closed, reports, _) = tasks.all(
    () => api.try_closing(supervisor),
    () => tasks.map_index(@reports, max_tasks: 8, _ => api.report(supervisor)),
    () => api.lock(editor, "0-0"),
  )
  if closed != 201 { panic("the edition didn't close") }
  if reports.any(it => it.total != 0) { panic("the roads don't match") }
  kill(server)
}

pub fn run_all(all: [Trial]) {
  for trial in all {
    Console.print("{trial}")
    trial.run()
    io.remove_tree("large-map")
  }
}

fn main() { run_all(trials(scale: 1)) }
