// A service that lets a session's trust fade, and picks the easiest extra checks that a sensitive
// action needs. NOTES.md lists the rules that must always hold, and README.md says what checks
// each.

import cores
import settings
import system
import server/config
import server/http
import server/saved_state
import ./access
import ./api_keys
import ./checks
import ./devices
import ./elevations
import ./enrollments
import ./policy
import ./sessions
import ./state { database }

fn add_routes(edit router: http.Router<Text>) {
  policy.add_routes(edit router)
  api_keys.add_routes(edit router)
  enrollments.add_routes(edit router)
  devices.add_routes(edit router)
  sessions.add_routes(edit router)
  checks.add_routes(edit router)
  elevations.add_routes(edit router)
  router.health("/healthz", () => true)
}

fn main() {
  system.private_file_modes()  // so that this machine's other users can't read what it saves
  host = settings.host("HOST") else "127.0.0.1"
  port = settings.port("PORT") else 8080
  admins = config.tokens_from_env("ADMIN_TOKENS")
  http_config = http.Config { max_body: 65_536, logged_params: ["name", "id"] }

  // A limit on idempotency keys would stop a busy verifier's failures from being counted.
  store_options = saved_state.Options { max_idempotency_keys_per_caller: system.no_limit }

  // Check the settings first, since opening the data may upgrade it, and that can't be undone.
  http_config.validate(host)
  with saved_state.Store = database.open(store_options) {
    cores.each(config.core_count(port), _ => {
      http.serve(
        host,
        port,
        http_config,
        request => access.sign_in(request, admins),
        http.coded_errors,
        add_routes,
        store: database.upkeep(),
      )
    })
  }
}
