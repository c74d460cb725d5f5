// What the routes that check the whole map have in common: closing an edition, and the report of
// mismatches. They have no limits, and take turns.
import error
import semaphore
import system
import tasks
import server/http

// Adds routes that may take as much time, memory and CPU as the map's size calls for. Only
// supervisors should be able to call them, and they have to do the check in `database.read`, so
// that other requests go on meanwhile.
pub fn without_limits(edit router: http.Router<Text>, routes: fn(edit http.Router<Text>)) {
  options = http.Options { time_limit: forever, memory: system.no_limit }

  // Keep `any_cpu`, though no test fails without it. The options don't lift the limit on a
  // request's CPU time, which refused a map of 4,500,000 lines with `over_cpu`. A map that large
  // has to close, but takes too long to load in a test.
  router.any_cpu(unlimited => unlimited.with(options, routes))
}

// There's only memory for one check of the map at a time, so this has one permit.
pub locked port CheckTurns = semaphore.Semaphore

pub fn in_turn<Result: Owned>(check_map: fn() -> Result fails error.Error) -> Result {
  semaphore.with_permit(CheckTurns, check_map) catch tasks.CancelReason(_) {
    fail error.unavailable("the request was canceled while it waited for another check")
  }
}
