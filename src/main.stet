// Fits a city's speed zones into each scooter's memory. NOTES.md lists what must always hold, and
// README.md says what checks each of those rules.

import cores
import settings
import system
import server/account
import server/auth
import server/config
import server/http
import server/members
import server/private_rows
import server/saved_state
import ./access
import ./accounts
import ./check_in
import ./fleet_routes
import ./join_code
import ./pack_routes
import ./proofs/privacy
import ./scooter_routes
import ./state { database }
import ./turns
import ./zone_routes

// A fleet's rows can only be read through a Viewer, and each of these says whom it makes one for.
claim never uses private_rows.read_as except [access.viewer_for, access.scooter_calling]

// Whatever goes through all of a fleet's zones waits for that fleet's turn.
claim before access.Viewer.city(_, _) inside turns.read { true }

// Nobody signs up unless the join code has let that very request in.
claim before account.sign_up_with_rules(_, _, _, _, _) inside accounts.join {
  join_code.admits returned true
}

fn add_routes(edit router: http.Router<Text>) {
  accounts.add_routes(edit router)
  fleet_routes.add_routes(edit router)
  zone_routes.add_routes(edit router)
  router.with(turns.options, group => {
    scooter_routes.add_routes(edit group)
    pack_routes.add_routes(edit group)
    check_in.add_routes(edit group)
  })

  router.health("/healthz", () => true)
}

fn sign_in(request: http.SignInRequest) -> auth.SignIn<Text> {
  members.identify_caller(request, database.members())
}

// HOSTS lists the names that the server answers to, DATA is the folder for its data, and JOIN_CODE
// is what a new manager has to send, if it's set.
fn main() {
  system.private_file_modes()  // so that this machine's other users can't read what it saves
  host = settings.host("HOST") else "127.0.0.1"
  port = settings.port("PORT") else 8080

  http_config = http.Config {
    max_body: 65_536,
    logged_params: ["id"],  // The log shows each write's :id, so it mustn't be a secret.
  }

  // Check the settings first, since opening the data may upgrade it, and that can't be undone.
  http_config.validate(host)
  with settings.Given = settings.give(join_code.from_env()), saved_state.Store = database.open() {
    cores.each(config.core_count(port), _ => {
      http.serve(
        host,
        port,
        http_config,
        sign_in,
        http.coded_errors,
        add_routes,
        store: database.upkeep(),
      )
    })
  }
}
