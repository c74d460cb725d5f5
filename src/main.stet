// A review queue for map corrections. NOTES.md lists the rules that must always hold, and
// `State.rules` in state_rules.stet holds every change to them.

import cores
import semaphore
import settings
import system
import server/auth
import server/config
import server/http
import server/members
import server/saved_state
import ./access { Role }
import ./accounts
import ./corrections
import ./editions
import ./features
import ./mismatches
import ./proposals
import ./sheets
import ./state { database }
import ./whole_map

fn add_routes(edit router: http.Router<Text>) {
  accounts.add_routes(edit router)
  sheets.add_routes(edit router)
  proposals.add_routes(edit router)
  corrections.add_routes(edit router)
  features.add_routes(edit router)
  mismatches.add_routes(edit router)
  editions.add_routes(edit router)
  router.health("/healthz", () => true)
}

fn sign_in(request: http.SignInRequest) -> auth.SignIn<Text> {
  members.identify_caller(request, database.members())
}

fn main() {
  system.private_file_modes()  // so that this machine's other users can't read what it saves
  host = settings.host("HOST") else "127.0.0.1"
  port = settings.port("PORT") else 8080
  supervisor = Role.supervisor.level
  http_config = http.Config {
    max_body: 65_536,
    staff_role: supervisor,
    logged_params: ["id", "sheet"],
  }

  // Check the settings first, since opening the data may upgrade it, and that can't be undone.
  http_config.validate(host)
  with saved_state.Store = database.open(), whole_map.CheckTurns = semaphore.Semaphore.new(1) {
    members.add_admin_from_env("SUPERVISOR_NAME", "SUPERVISOR_PASSWORD", database, supervisor)
    cores.each(config.core_count(port), _ => {
      http.serve(
        host,
        port,
        http_config,
        sign_in,
        http.coded_errors,
        add_routes,
        store: database.upkeep(),
      )
    })
  }
}
