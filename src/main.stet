// Starts the server. README.md lists its settings, and NOTES.md the rules that must always hold.

import cores
import settings
import system
import server/auth
import server/config
import server/http
import server/members
import server/saved_state
import ./access { manager_role }
import ./accounts
import ./bookings
import ./calendar
import ./figures
import ./forecast
import ./quiet
import ./state { database }

fn add_routes(edit router: http.Router<Text>) {
  accounts.add_routes(edit router)
  figures.add_routes(edit router)
  bookings.add_routes(edit router)
  quiet.add_routes(edit router)
  forecast.add_routes(edit router)
  router.health("/healthz", () => true)
}

fn sign_in(request: http.SignInRequest) -> auth.SignIn<Text> {
  members.identify_caller(request, database.members())
}

fn main() {
  system.private_file_modes()  // so that this machine's other users can't read what it saves
  host = settings.host("HOST") else "127.0.0.1"
  port = settings.port("PORT") else 8080
  quarry_zone = calendar.zone_from_settings()
  http_config = http.Config { max_body: 65_536, staff_role: manager_role, logged_params: ["id"] }

  // Check the settings first, since opening the data may upgrade it, and that can't be undone.
  http_config.validate(host)
  with settings.Given = settings.give(quarry_zone), saved_state.Store = database.open() {
    accounts.settle_manager()
    cores.each(config.core_count(port), _ => {
      http.serve(
        host,
        port,
        http_config,
        sign_in,
        http.coded_errors,
        add_routes,
        store: database.upkeep(),
      )
    })
  }
}
