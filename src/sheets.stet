// The routes for the grid, its sheets and their locks.
import error
import json { Json }
import server/http { Request, Response, SignedIn }
import server/verbs { Verbs }
import ./access { Role }
import ./grid { Bounds, Grid, SheetId }
import ./state { Lock, database }

pub fn add_routes(edit router: http.Router<Text>) {
  // allow(mass-assignment): the supervisor chooses every field of the grid.
  router.write("PUT /grid", set_grid)
  router.read("GET /grid", show_grid)
  router.read("GET /sheets/:sheet", show_sheet)
  router.write("PUT /sheets/:sheet/lock", lock_sheet)
  router.write("DELETE /sheets/:sheet/lock", unlock_sheet)
}

fn set_grid(caller: SignedIn<Text>, request: Request, wanted: Grid) -> Response {
  database.write(request, caller, (state, tx) => {
    access.permit(tx.role, :supervisor)
    if not state.allows_grid(wanted) {
      fail error.conflict(
        "the grid is in use, so only its tolerance can change",
        code: "grid_in_use",
      )
    }

    state.grid = wanted
    http.json_of(200, wanted)
  })
}

fn show_grid(_: SignedIn<Text>) -> Grid { error.found(database.state().grid) }

data SheetView { id: SheetId, bounds: Bounds, lock: Lock? }
SheetView is Json { writes_null = true }

fn show_sheet(_: SignedIn<Text>, sheet: SheetId) -> SheetView {
  saved = database.state()
  bounds = saved.grid_with(sheet).bounds(sheet)
  SheetView { id: sheet, bounds, lock: saved.current_lock(sheet, Clock.now()) }
}

fn held_by_another() -> error.Error {
  error.conflict("another editor holds this sheet's lock", code: "locked")
}

// Takes the lock, or renews it.
fn lock_sheet(caller: SignedIn<Text>, request: Request, sheet: SheetId) -> Response {
  database.write(request, caller, (state, tx) => {
    access.permit(tx.role, :editor)
    _ = state.grid_with(sheet)
    lock = state.take_lock(tx, sheet) else fail held_by_another()
    http.json_of(200, lock)
  })
}

// An editor releases their own lock, and a supervisor breaks anyone's.
fn unlock_sheet(caller: SignedIn<Text>, request: Request, sheet: SheetId) -> Response {
  database.write(request, caller, (state, tx) => {
    is_supervisor = tx.role == Role.supervisor.level
    if not is_supervisor { access.permit(tx.role, :editor) }
    _ = state.grid_with(sheet)
    if state.current_lock(sheet, tx.now) is some(held)
        and held.holder != tx.user_id
        and not is_supervisor {
      fail held_by_another()
    }

    state.locks.remove(sheet)
    http.empty(204)
  })
}
