// A sailing club's handicaps, set by its skippers' sealed opinions of one another's boats.
// NOTES.md lists the rules that must always hold, and README.md says what checks each of them.

import cores
import settings
import system
import server/auth
import server/config
import server/http
import server/members
import server/private_rows
import server/saved_state
import ./access
import ./accounts
import ./ballots
import ./boats
import ./closing
import ./committee { chair_role }
import ./leaving
import ./privacy
import ./races
import ./reports
import ./rounds
import ./series
import ./state { committee_role, database }

// A stored ballot is only ever read for its own skipper, or for the count.
claim never uses private_rows.read_as except [access.own_ballot, access.count_ballots]
claim never uses private_rows.Private.read_for_index
claim never uses access.count_ballots except [closing.close]

fn add_routes(edit router: http.Router<Text>) {
  accounts.add_routes(edit router)
  committee.add_routes(edit router)
  boats.add_routes(edit router)
  races.add_routes(edit router)
  series.add_routes(edit router)
  rounds.add_routes(edit router)
  ballots.add_routes(edit router)
  closing.add_routes(edit router)
  reports.add_routes(edit router)
  router.health("/healthz", () => true)
}

fn sign_in(request: http.SignInRequest) -> auth.SignIn<Text> {
  members.identify_caller(request, database.members())
}

fn main() {
  system.private_file_modes()  // so that this machine's other users can't read what it saves
  host = settings.host("HOST") else "127.0.0.1"
  port = settings.port("PORT") else 8080
  http_config = http.Config { max_body: 65_536, staff_role: committee_role }

  // Check the settings first, since opening the data may upgrade it, and that can't be undone.
  http_config.validate(host)
  with saved_state.Store = database.open() {
    members.add_admin_from_env("CHAIR_NAME", "CHAIR_PASSWORD", database, role: chair_role)
    cores.each(config.core_count(port), _ => {
      http.serve(
        host,
        port,
        http_config,
        sign_in,
        http.coded_errors,
        add_routes,
        store: database.upkeep(),
      )
    })
  }
}
