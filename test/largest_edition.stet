// Closes an edition that has the longest line, the largest correction and 10,000 lines that cross
// edges, and reads it back after a kill. Set LINE_COUNT to try a larger map.
import ./api { Addition, Point }
import ./built_server { kill, start }
import ./streams { Office, columns, longest_stream, max_line_points, max_pending, side, stream }

const max_parts = 200

// Ten lines run across the whole grid. They nearly fill a body, and are cut into 200 pieces.
fn merge_largest_correction(office: Office) {
  step = columns * side / max_line_points
  line = List.filled_by(max_line_points, i => Point { x: i * step, y: i % 2 })
  parts = List.filled(10, Addition { drawing: stream(line) })
  if api.correct(office.surveyor, office.editor, parts) != max_parts {
    panic("the lines weren't cut at every edge")
  }
}

fn draw_map(office: Office, lines: Int) {
  Office { surveyor, editor, .. } = office
  for first in 0..lines by max_pending {
    streams.merge_all(editor, streams.fill_queue(surveyor, first))
  }

  merge_largest_correction(office)
  api.merge(editor, api.propose(surveyor, "0-0", longest_stream()))
}

fn check_and_close(office: Office, lines: Int) {
  began = Clock.monotonic()
  if api.report(office.supervisor).total != 0 { panic("the streams don't match") }
  if api.try_closing(office.supervisor) != 201 { panic("the edition didn't close") }
  Console.print("checked and closed {lines} lines in {Clock.monotonic() - began}")
}

fn check_edition(office: Office, lines: Int) {
  features = api.read_edition(office.surveyor, 1)
  if features.size != lines + max_parts + 1 { panic("the edition has lost features") }
  longest = longest_stream().geometry
  if not features.any(feature => feature.drawing.geometry == longest) {
    panic("the longest line is lost")
  }
}

fn main() {
  lines = (Env.get("LINE_COUNT")?.to_int() else 1).round_up(max_pending)
  server = start()
  office = streams.open_office()
  draw_map(office, lines)
  check_and_close(office, lines)
  kill(server)

  restarted = start()
  check_edition(office, lines)
  built_server.stop_cleanly(restarted)
}
