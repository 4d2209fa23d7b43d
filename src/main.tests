// Scenes about the whole server. Those about one group of routes are beside that group's module.
import server/access_test { Customer }
import server/request_search
import server/scenarios
import ./club { chair_settings, add_boat, add_race, log_in, sign_up }

with scenarios

pub fn with_server(scene: fn()) { scenarios.run(main, settings: chair_settings, scene) }

const committee_routes: List<Text> = ["POST PUT DELETE /boats/*", "POST DELETE /seasons/*"]

// One skipper, and the requests that the generated tests start from.
fn set_up_skipper(name: Str) -> Customer {
  (skipper, chair) = (sign_up(name), log_in("chair"))
  sail = name.upper_ascii()
  _ = add_boat(chair, sail, name)
  _ = add_race(chair, 2026, "light", [(sail, 3600)])
  Customer { people: [skipper], staff: [chair], staff_only: committee_routes }
}

test "each route keeps skippers apart, and out of the committee's work" {
  set_time_limit(5m)

  // These are the club's notice board, which every member may read.
  access_test.run(with_server, set_up_skipper, [:shared("GET /boats/*"), :shared("GET /seasons/*")])
}

test "no sequence of requests breaks a rule or causes a panic" (seed: request_search.Seed) {
  request_search.run(with_server, seed, set_up_skipper)
}
