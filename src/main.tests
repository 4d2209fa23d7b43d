// Scenes about the whole server. Those about one group of routes are beside that group's module.
import server/access_test { Customer }
import server/request_search
import server/scenarios { Reply, TestClient, anonymous }
import server/two_worlds
import ./club {
  add_boat, add_race, cast_ballot, chair_settings, close_round, define_series, log_in, open_round,
  sail_race, sign_up,
}

with scenarios

// Starts the server, registers a fleet such as "A ann, B chair, C", and gives the scene the chair.
// Each boat has allowances of 0, and her skipper, if one is named, is signed up for her.
pub fn with_club(fleet: Str, scene: fn(TestClient)) {
  scenarios.run(main, settings: chair_settings, () => {
    chair = log_in("chair")
    for boat in fleet.split(',') {
      if boat.is_blank() { continue }
      (sail, skipper) = boat.trim().cut(' ')
      if skipper is some(name) and name != "chair" { _ = sign_up(name) }
      expect add_boat(chair, sail, skipper).status() == 201
    }

    scene(chair)
  })
}

// The same, with 2027's round open. Its reference is A, and its limit is 30.
pub fn with_open_round(fleet: Str, scene: fn(TestClient)) {
  with_club(fleet, chair => {
    expect open_round(chair, 2027, "A").status() == 201
    scene(chair)
  })
}

const committee_routes: List<Text> = [
  "/committee/*",
  "POST PUT DELETE /boats/*",
  "POST PUT DELETE /seasons/*",
  "PUT DELETE /rounds/:season",
  "POST /rounds/:season/close",
  "GET /rounds/:season/report/*",
]

// A club with a closed round as well as an open one.
fn with_second_round(scene: fn()) {
  with_open_round("A chair, B chair", chair => {
    _ = close_round(chair)
    _ = open_round(chair, 2028, "A")
    scene()
  })
}

// One skipper, and the requests that the generated tests start from.
fn set_up_skipper(name: Str) -> Customer {
  (skipper, chair) = (sign_up(name), log_in("chair"))
  _ = chair.put("/committee/{name}", "")
  _ = chair.delete("/committee/{name}")
  sail = name.upper_ascii()
  _ = add_boat(chair, sail, name)
  _ = chair.delete("/boats/{sail}")
  _ = add_boat(chair, sail, name)
  _ = add_race(chair, 2026, "light", [(sail, 3600)])
  race_id = sail_race(chair, "A {sail}")
  _ = define_series(chair, name, [race_id])
  _ = chair.delete("/seasons/2026/series/{name}")
  _ = define_series(chair, name, [race_id])
  _ = open_round(chair, 2028, "A")
  _ = cast_ballot(skipper, "A-B 20", 2028)
  _ = chair.get("/rounds/2027/report")
  _ = chair.get("/rounds/2027/report/races")
  _ = chair.get("/rounds/2027/report/series/{name}")
  Customer { people: [skipper], staff: [chair], staff_only: committee_routes }
}

test "each route keeps skippers apart, and out of the committee's work" {
  set_time_limit(5m)

  // These are the club's notice board, which every member may read.
  access_test.run(with_second_round, set_up_skipper, [
    :shared("GET /boats/*"),
    :shared("GET /seasons/*"),
    :shared("GET /rounds"),
  ])
}

test "no sequence of requests breaks a rule or causes a panic" (seed: request_search.Seed) {
  request_search.run(with_second_round, seed, set_up_skipper)
}

type Write =
  | register
  | rename
  | remove_boat
  | record_race
  | remove_race
  | define_series
  | remove_series
  | set_terms
  | cancel
  | cast
  | withdraw
  | close

fn send(client: TestClient, write: Write, race_id: Str) -> Reply {
  match write {
    :register => add_boat(client, "E", "chair")
    :rename => client.put("/boats/D", `{"name":"Skua","skipper":null}`)
    :remove_boat => client.delete("/boats/D")
    :record_race => add_race(client, 2026, "strong", [("A", 3600)])
    :remove_race => client.delete("/seasons/2026/races/{race_id}")
    :define_series => define_series(client, "spring", [race_id])
    :remove_series => client.delete("/seasons/2026/series/spring")
    :set_terms => open_round(client, 2027, "D")
    :cancel => client.delete("/rounds/2027")
    :cast => cast_ballot(client, "C-D 5")
    :withdraw => client.delete("/rounds/2027/ballot")
    :close => close_round(client)
  }
}

fn seen_by(client: TestClient) -> List<Text> {
  paths = [
    "/boats", "/rounds", "/rounds/2027/ballot", "/seasons/2026/races", "/seasons/2026/series",
  ]
  paths.map(path => client.get(path).body)
}

// The second may be refused by the state that the first leaves, or for having the same key.
test "whichever write follows another, it changes nothing if it's refused" {
  set_time_limit(5m)
  (first, second, shares_key) = (each(Write.all), each(Write.all), each(false, true))
  with_open_round("A chair, B chair, C cy, D di", chair => {
    race_id = add_race(chair, 2026, "light", [("A", 3600)]).text_at("id")
    _ = define_series(chair, "spring", [sail_race(chair, "A B")])
    _ = cast_ballot(chair, "C-D 20")

    keyed = chair.with_header("idempotency-key", "first")
    expect send(keyed, first, race_id).status() < 300
    before = seen_by(chair)
    reply = send(if shares_key { keyed } else { chair }, second, race_id)
    if reply.status() >= 400 { expect seen_by(chair) == before }
  })
}

// The scene runs twice, with a different ballot from Ann. Then the others try every route, and it
// fails if they're sent anything different.
test "nobody else can tell what's on Ann's ballot" {
  fleet = "A chair, B chair, C ann, D bo"
  two_worlds.run(
    scene => with_open_round(fleet, _ => scene()),
    worlds => {
      (ann, bo) = (log_in("ann"), log_in("bo"))
      outsiders: List<TestClient> = [log_in("chair"), bo, anonymous()]
      _ = worlds.secretly_either(
        owner: ann,
        outsiders,
        () => cast_ballot(ann, "A-B 20"),
        () => cast_ballot(ann, "D-B -300, A-D 5"),
      )

      for outsider in outsiders {
        _ = outsider.get("/rounds/2027/ballot")
        _ = cast_ballot(outsider, "A-B 20")
        _ = outsider.delete("/rounds/2027/ballot")
      }
    },
  )
}
