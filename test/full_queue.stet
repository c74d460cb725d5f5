// Fills a surveyor's queue three times, and each time that works only if the last was really
// emptied. The third is full of points, and has to stay so through a close and a kill.
import tasks
import web
import ./api
import ./built_server { hire, kill, start }
import ./streams { Office, fill_queue, is_queue_full, longest_stream, max_line_points }

const max_pending_points = 1_000_000

// A full queue is as many proposals as one surveyor may withdraw in a day.
fn fill_and_withdraw(surveyor: web.Client) {
  _ = tasks.map(fill_queue(surveyor), max_tasks: 64, id => api.withdraw(surveyor, id))
}

fn fill_with_points(surveyor: web.Client) {
  for _ in 0..max_pending_points by max_line_points {
    _ = api.propose(surveyor, "0-0", longest_stream())
  }
}

// Another surveyor does this, since the first needs all of a day's withdrawals.
fn withdraw_longest_line(supervisor: web.Client) {
  surveyor = hire(supervisor, "sid", "surveyor")
  api.withdraw(surveyor, api.propose(surveyor, "0-0", longest_stream()))
}

fn main() {
  server = start()
  Office { supervisor, surveyor, editor } = streams.open_office()
  withdraw_longest_line(supervisor)

  fill_and_withdraw(surveyor)
  streams.merge_all(editor, fill_queue(surveyor))
  fill_with_points(surveyor)
  if api.try_closing(supervisor) != 201 { panic("the edition didn't close") }
  kill(server)

  restarted = start()
  if not is_queue_full(surveyor) { panic("the queue took too many points") }
  built_server.stop_cleanly(restarted)
}
