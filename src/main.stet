// A service that draws a sample of benefit decisions for blind rework, and estimates from it how
// much was overpaid and underpaid. NOTES.md lists what must always hold.

import cores
import settings
import system
import server/auth
import server/config
import server/http
import server/members
import server/saved_state
import ./accounts
import ./blindness
import ./findings
import ./reviewing
import ./sealed
import ./state { database, supervisor_role }
import ./supervising

// An original amount is only read by `finding`, which claims that its round is closed.
claim never uses sealed.Sealed.open except [findings.finding]

fn add_routes(edit router: http.Router<Text>) {
  accounts.add_routes(edit router)
  supervising.add_routes(edit router)
  reviewing.add_routes(edit router)
  router.health("/healthz", () => true)
}

fn sign_in(request: http.SignInRequest) -> auth.SignIn<Text> {
  members.identify_caller(request, database.members())
}

fn main() {
  system.private_file_modes()  // so that this machine's other users can't read the amounts
  host = settings.host("HOST") else "127.0.0.1"
  port = settings.port("PORT") else 8080
  http_config = http.Config { max_body: 65_536, staff_role: supervisor_role, logged_params: ["id"] }

  // Check the settings first, since opening the data may upgrade it, and that can't be undone.
  http_config.validate(host)
  with saved_state.Store = database.open() {
    members.add_admin_from_env("SUPERVISOR_NAME", "SUPERVISOR_PASSWORD", database, supervisor_role)
    cores.each(config.core_count(port), _ => {
      http.serve(
        host,
        port,
        http_config,
        sign_in,
        http.coded_errors,
        add_routes,
        store: database.upkeep(),
      )
    })
  }
}
