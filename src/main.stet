// A server that turns rain gauges' tips into hourly and observation-day totals.
//
// - Tips arrive at loggers.stet, posted or in a file. logger_file.stet reads a file, and
//   logger_clock.stet its times. tips.stet saves the tips, and reported_time.stet their period.
// - days.stet and totals.stet have the arithmetic, and saved_totals.stet applies it to the store.
//   coverage.stet gives each total a status, from reported_time.stet and outages.stet.
// - reports.stet sends a day as JSON, and the sheets whose rows sheet_rows.stet chooses.
// - live.stet serves the storm page. storm.stet makes its table, and standing.stet its marks.
// - Coordinators manage the network by accounts.stet, stations.stet and keys.stet.
//   first_dates.stet sets where a station's record starts.
// - state.stet has the data and its rules, and NOTES.md lists what must always hold.

import cores
import settings
import system
import server/auth
import server/config
import server/http
import server/members
import server/rules
import server/saved_state
import server/saved_state_disk
import ./accounts
import ./first_dates
import ./keys
import ./live
import ./loggers
import ./outages
import ./refusals
import ./reports
import ./state { database }
import ./stations

fn add_routes(edit router: http.Router<Text>) {
  accounts.add_routes(edit router)
  stations.add_routes(edit router)
  keys.add_routes(edit router)
  outages.add_routes(edit router)
  loggers.add_routes(edit router)
  reports.add_routes(edit router)
  live.add_routes(edit router)
  router.health("/healthz", () => true)
}

fn sign_in(request: http.SignInRequest) -> auth.SignIn<Text> {
  members.identify_caller(request, database.members())
}

fn main() {
  system.private_file_modes()  // so that this machine's other users can't read what it saves
  host = settings.host("HOST") else "127.0.0.1"
  port = settings.port("PORT") else 8080
  http_config = http.Config {
    max_body: 65_536,
    staff_role: accounts.lowest_admin_role,
    logged_params: ["code", "id"],
  }

  // A browser's event streams and download links can only sign in with a cookie.
  options = saved_state.Options { members: members.Options { token_transport: :cookie } }

  // Check the settings first, since opening the data may upgrade it, and that can't be undone.
  http_config.validate(host)
  with saved_state.Store = saved_state_disk.open(database, options) {
    role = accounts.next_admin_role(database.members().list().items)
    members.add_admin_from_env("ADMIN_NAME", "ADMIN_PASSWORD", database, role)
    if first_dates.are_missing(database.state()) {
      database.change(rules.no_caller(), (state, _) => first_dates.fill_in(edit state))
    }

    cores.each(config.core_count(port), _ => {
      http.serve(
        host,
        port,
        http_config,
        sign_in,
        refusals.respond,
        add_routes,
        store: database.upkeep(),
      )
    })
  }
}
