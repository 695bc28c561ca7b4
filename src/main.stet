// Runbooks With a Way Back: publishes emergency procedures once every step has been checked for a
// way to back out of it. NOTES.md has the rules that must always hold.

import cores
import settings
import system
import server/auth
import server/config
import server/http
import server/members
import server/saved_state
import ./accounts
import ./checks
import ./incidents
import ./procedures
import ./published
import ./publishing
import ./roles { Role }
import ./runbooks
import ./state { State, database }

// No other route, and no job, publishes anything.
claim never uses State.add_edition except [publishing.publish]

fn add_routes(edit router: http.Router<Text>) {
  accounts.add_routes(edit router)
  procedures.add_routes(edit router)
  runbooks.add_routes(edit router)
  publishing.add_routes(edit router)
  published.add_routes(edit router)
  incidents.add_routes(edit router)
  checks.recheck_in_background(edit router)
  router.health("/healthz", () => true)
}

fn sign_in(request: http.SignInRequest) -> auth.SignIn<Text> {
  members.identify_caller(request, database.members())
}

// HOSTS lists the names that the server answers to, and DATA is the folder for its data.
// ADMIN_NAME and ADMIN_PASSWORD make the first account.
fn main() {
  system.private_file_modes()  // so that this machine's other users can't read what it saves
  host = settings.host("HOST") else "127.0.0.1"
  port = settings.port("PORT") else 8080

  http_config = http.Config { max_body: 65_536, logged_params: ["id", "name", "revision"] }

  // Check the settings first, since opening the data may upgrade it, and that can't be undone.
  http_config.validate(host)
  with saved_state.Store = database.open() {
    members.add_admin_from_env("ADMIN_NAME", "ADMIN_PASSWORD", database, Role.admin.level)
    cores.each(config.core_count(port), _ => {
      http.serve(
        host,
        port,
        http_config,
        sign_in,
        http.coded_errors,
        add_routes,
        store: database.upkeep(),
      )
    })
  }
}
