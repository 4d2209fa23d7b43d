// Helpers for the scenes, which run the real server on a simulated network, disk and clock.
import json
import server/scenarios { Reply, TestClient, anonymous, as_user }
import ./notation { ballot_json }

pub const chair_settings: List<Text> = ["CHAIR_NAME=chair", "CHAIR_PASSWORD=chair password"]

pub fn sign_up(name: Str) -> TestClient {
  as_user(name).with_login(anonymous().post("/join", "name={name}&password={name}+password", :form))
}

pub fn log_in(name: Str) -> TestClient {
  as_user(name)
    .with_login(anonymous().post("/login", "name={name}&password={name}+password", :form))
}

// Registers a boat with the same allowance in both winds.
pub fn add_boat(client: TestClient, sail: Str, skipper: Str?, allowance: Int = 0) -> Reply {
  add_boat_with(client, sail, skipper, allowance, allowance)
}

pub fn add_boat_with(
  client: TestClient,
  sail: Str,
  skipper: Str?,
  light: Int,
  strong: Int,
) -> Reply {
  handicap = json.object().put("light", light).put("strong", strong)
  boat = json.object().put("sail", sail).put("name", "Tern").put("skipper", skipper)
  client.post("/boats", boat.object("handicap", handicap).finish())
}

// Gives a boat to a member, or to nobody.
pub fn set_skipper(client: TestClient, sail: Str, skipper: Str?) -> Reply {
  name = if skipper is some(member) { json.quote(member) } else { "null" }
  client.put("/boats/{sail}", `{"name":"Tern","skipper":` + name + "}")
}

data Finish is json.Json { sail: Text, elapsed: Int? }

pub fn add_race(client: TestClient, season: Int, wind: Str, times: [(Str, Int?)]) -> Reply {
  entries = times.map(((sail, elapsed)) => Finish { sail, elapsed })
  race = json.object().put("name", "Spring Cup").put("wind", wind).put("entries", entries)
  client.post("/seasons/{season}/races", race.finish())
}

// Records a race of last year's in light wind, which these boats finish in order. Returns its id.
pub fn sail_race(client: TestClient, order: Str) -> Text {
  var times = List<(Str, Int?)>()
  for sail in order.words() { times.push((sail, 3600 + times.size)) }
  add_race(client, 2026, "light", times).text_at("id")
}

// Each boat's place and corrected time in one race of a page, as in "1: B 3590". `score` names the
// field that has them.
pub fn results_in(page: Reply, race: Int, score: Str) -> List<Text> {
  List.filled_by(page.int_at("races.{race}.results.size"), at => {
    row = "races.{race}.results.{at}"
    (place, time) = (page.json_at("{row}.{score}.place"), page.json_at("{row}.{score}.corrected"))
    "{place}: {page.text_at("{row}.sail")} {time}"
  })
}

pub fn define_series(client: TestClient, name: Str, races: [Text], discards: Int = 0) -> Reply {
  series = json.object().put("races", copy races).put("discards", discards)
  client.put("/seasons/2026/series/{name}", series.finish())
}

// The standing at `path`, as in "2: 1.5, (5 dnc) = 6.5, net 1.5". Discarded scores are in brackets.
pub fn standing_at(reply: Reply, path: Str) -> Text {
  scores = List.filled_by(reply.int_at("{path}.scores.size"), race => {
    score = "{path}.scores.{race}"
    (points, status) = (points_at(reply, "{score}.points"), reply.text_at("{score}.status"))
    shown = if status == "finished" { points } else { "{points} {status}" }
    if reply.json_at("{score}.discarded") == "true" { "({shown})" } else { shown }
  })

  (total, net) = (points_at(reply, "{path}.total"), points_at(reply, "{path}.net"))
  "{reply.int_at("{path}.rank")}: {scores.join(", ")} = {total}, net {net}"
}

fn points_at(reply: Reply, path: Str) -> Text { reply.json_at(path).trim_suffix(".0") }

// A line for each boat in a series of last year's.
pub fn standings_of(client: TestClient, name: Str) -> List<Text> {
  reply = client.get("/seasons/2026/series/{name}")
  List.filled_by(reply.int_at("standings.size"), at => {
    "{reply.text_at("standings.{at}.sail")} {standing_at(reply, "standings.{at}")}"
  })
}

pub fn open_round(client: TestClient, season: Int, reference: Str, max_change: Int = 30) -> Reply {
  terms = json.object().put("reference", reference).put("max_change", max_change)
  client.put("/rounds/{season}", terms.finish())
}

// `said` is in the notation of notation.tests.
pub fn cast_ballot(client: TestClient, said: Str, season: Int = 2027) -> Reply {
  client.put("/rounds/{season}/ballot", ballot_json(said))
}

pub fn close_round(client: TestClient, season: Int = 2027) -> Reply {
  client.post("/rounds/{season}/close", "")
}

// A refusal's status and code, as in "409 sail_taken".
pub fn refusal(reply: Reply) -> Text { "{reply.status()} {reply.text_at("error")}" }
