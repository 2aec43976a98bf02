// A service that turns the prism-plot tallies of field tablets into stand tables. NOTES.md lists
// the rules that must always hold, and README.md says what checks each of them.

import cores
import settings
import system
import server/auth
import server/config
import server/http
import server/members
import server/saved_state
import ./accounts
import ./aliases
import ./devices
import ./privacy
import ./sales
import ./stands
import ./state { database, office_role }
import ./uploads

fn add_routes(edit router: http.Router<Text>) {
  // Every route is for the office alone, unless it's one of these.
  claim before http.Router.adds(_, route, _) {
    route.entry is :staff or is_not_just_for_office(route.text)
  }

  accounts.add_routes(edit router)
  devices.add_routes(edit router)
  uploads.add_routes(edit router)
  stands.add_routes(edit router)
  sales.add_routes(edit router)
  aliases.add_routes(edit router)
  router.health("/healthz", () => true)
}

spec fn is_not_just_for_office(route: Str) -> Bool {
  route == "POST /uploads"
    or route == "GET /uploads/progress"
    or route == "POST /login"
    or route == "POST /logout"
    or route == "PUT /password"
    or route == "GET /healthz"
}

fn sign_in(request: http.SignInRequest) -> auth.SignIn<Text> {
  members.identify_caller(request, database.members())
}

fn main() {
  system.private_file_modes()  // so that this machine's other users can't read what it saves
  host = settings.host("HOST") else "127.0.0.1"
  port = settings.port("PORT") else 8080
  http_config = http.Config {
    max_body: 65_536,
    staff_role: office_role,
    logged_params: ["device", "sequence"],
  }

  // Check the settings first, since opening the data may upgrade it, and that can't be undone.
  http_config.validate(host)
  with saved_state.Store = database.open() {
    members.add_admin_from_env("OFFICE_NAME", "OFFICE_PASSWORD", database, role: office_role)
    cores.each(config.core_count(port), _ => {
      http.serve(
        host,
        port,
        http_config,
        sign_in,
        http.coded_errors,
        add_routes,
        store: database.upkeep(),
      )
    })
  }
}
