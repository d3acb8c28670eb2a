// A service that carries a writer's correction into every supported version of a manual.
// NOTES.md lists the rules that must always hold.

import cores
import settings
import system
import server/auth
import server/config
import server/http
import server/members
import server/saved_state
import ./accounts
import ./corrections
import ./fixes
import ./pages
import ./privacy
import ./queues
import ./review
import ./roles
import ./state { database }
import ./summaries
import ./versions

fn add_routes(edit router: http.Router<Text>) {
  accounts.add_routes(edit router)
  versions.add_routes(edit router)
  pages.add_routes(edit router)
  fixes.add_routes(edit router)
  review.add_routes(edit router)
  summaries.add_routes(edit router)
  queues.add_routes(edit router)
  corrections.add_routes(edit router)
  router.health("/healthz", () => true)
}

fn sign_in(request: http.SignInRequest) -> auth.SignIn<Text> {
  members.identify_caller(request, database.members())
}

// HOSTS lists the names that the server answers to, and DATA is the folder for its data.
// ADMIN_NAME and ADMIN_PASSWORD make the first account.
fn main() {
  system.private_file_modes()  // so that this machine's other users can't read what it saves
  host = settings.host("HOST") else "127.0.0.1"
  port = settings.port("PORT") else 8080
  http_config = http.Config {
    max_body: 65_536,
    staff_role: roles.admin_level,
    logged_params: ["id", "version"],
  }

  // Check the settings first, since opening the data may upgrade it, and that can't be undone.
  http_config.validate(host)

  // A change to a page saves every draft that follows it, and is never refused for their size.
  with saved_state.Store =
      database.open(saved_state.Options { max_change_bytes: system.no_limit }) {
    members.add_admin_from_env("ADMIN_NAME", "ADMIN_PASSWORD", database, role: roles.admin_level)
    cores.each(config.core_count(port), _ => {
      http.serve(
        host,
        port,
        http_config,
        sign_in,
        http.coded_errors,
        add_routes,
        store: database.upkeep(),
      )
    })
  }
}
