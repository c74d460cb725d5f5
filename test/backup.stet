// Backs up the built server as README.md says to, and carries on from the copy.
import io
import web
import ./api { Drawing, Point }
import ./built_server { hire, log_in, start, stop_cleanly }

const editions = 3

fn close_editions(supervisor: web.Client) {
  api.set_grid(supervisor, columns: 3, rows: 2, width: 1_000, height: 800, tolerance: 5)
  (surveyor, editor) = (hire(supervisor, "sam", "surveyor"), hire(supervisor, "ed", "editor"))
  api.lock(editor, "0-0")
  for x in 0..editions {
    well = Drawing { kind: "well", geometry: :point(Point { x, y: 5 }) }
    api.merge(editor, api.propose(surveyor, "0-0", well))
    if api.try_closing(supervisor) != 201 { panic("the edition didn't close") }
  }
}

// Returns the bytes of each edition, and of its features.
fn read_editions(member: web.Client) -> List<List<u8>> {
  var bodies = List<List<u8>>()
  for number in 1..=editions {
    bodies.push(member.get("/editions/{number}").body)
    bodies.push(member.get("/editions/{number}/features").body)
  }

  bodies
}

fn main() {
  server = start("original")
  supervisor = log_in("supervisor")
  close_editions(supervisor)
  before = read_editions(supervisor)
  stop_cleanly(server)

  io.make_folders("backup")
  for name in io.list_names("original") { io.copy_file("original/{name}", "backup/{name}") }

  // The supervisor's token is still the one from before.
  restored = start("backup")
  if read_editions(supervisor) != before { panic("the editions don't read the same") }
  if api.try_closing(supervisor) != 201 { panic("the copy's edition didn't close") }
  if api.read_edition(supervisor, editions + 1).size != editions {
    panic("the copy's edition isn't the next one")
  }

  stop_cleanly(restored)
}
