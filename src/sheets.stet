// The routes for the grid and its sheets.
import server/http { Request, Response, SignedIn }
import server/verbs { Verbs }
import ./access
import ./grid { Grid }
import ./state { database }

pub fn add_routes(edit router: http.Router<Text>) {
  // allow(mass-assignment): the supervisor chooses every field of the grid.
  router.write("PUT /grid", set_grid)
}

fn set_grid(caller: SignedIn<Text>, request: Request, wanted: Grid) -> Response {
  database.write(request, caller, (state, tx) => {
    access.permit(tx.role, :supervisor)
    state.grid = wanted
    http.json_of(200, wanted)
  })
}
