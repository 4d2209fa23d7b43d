// Takes the built server through a whole round at its largest: 1,000 boats with the longest names,
// a full ballot from each skipper, and a series of 100 races in which they all start. Then the
// boats leave the fleet, and come back.
import exec
import json { Json }
import random
import settings
import tasks
import time
import unix
import web

const fleet_size = 1000
const ballot_size = 200
const page_size = 50
const series_size = 100
const discards = 20
const password = "a long password"

data Login is Json { name: Text, password: Text }
data LoggedIn is Json { token: Text }
data Handicap is Json { light: Int, strong: Int }
data Boat is Json { sail: Text, name: Text, skipper: Text, handicap: Handicap }
data Entry is Json { sail: Text, elapsed: Int }
data Recorded is Json { id: Text }
data Comparison is Json { boat: Text, rival: Text, light: Int, strong: Int }

fn sail(boat: Int) -> Text { boat.zero_pad(20) }

// What a boat really gains on boat 0 in light wind. In strong wind she loses as much.
fn true_gain(boat: Int) -> Int { boat * 37 % 900 }

// Starts the server, and waits until it says that it's ready.
fn start() -> exec.Child {
  program = settings.program("PROGRAM") else panic("PROGRAM isn't set")
  options = exec.Start {
    output: :pipe,
    error: :discard,
    env: [
      exec.Variable { name: "CHAIR_NAME", value: "chair" },
      exec.Variable { name: "CHAIR_PASSWORD", value: password },
    ],
    overrides: exec.any_environment(),
  }

  :started(server) = exec.start(program, options) else panic("the server didn't start")
  if Exec.stream(server, :output)?.next() is none { panic("the server didn't start") }
  server
}

fn restart(edit server: exec.Child) {
  _ = exec.stop(server, :kill, 0s)
  server = start()
}

fn signed_in(url: Url, path: Url, name: Str) -> web.Client {
  api = web.Client { site: web.site(url), timeout: 5m }
  token = api.post_json<LoggedIn>(path, json.encode(Login { name, password })).token
  web.Client { ..api, auth: web.bearer_from_secret(copy token, url) }
}

fn send(client: web.Client, method: Str, path: Url, body: json.Whole) {
  _ = client.request(path, web.Request { method, body: :json(body) })
}

// Every estimate is out by up to 15 seconds an hour, and one in ten by up to 3,000 more.
fn ballot_of(skipper: Int) -> List<Comparison> {
  var rng = random.new(skipper), others = List.filled_by(fleet_size, boat => Int(boat))
  _ = others.remove(skipper)
  rng.shuffle(edit others)
  others[1..ballot_size + 1].map(boat => {
    mistake = rng.below(31) - 15 + if rng.below(10) == 0 { rng.below(3000) } else { 0 }
    gain = true_gain(boat) - true_gain(others[0]) + mistake
    Comparison { boat: sail(boat), rival: sail(others[0]), light: gain, strong: -gain }
  })
}

// Returns the skippers of the boats from `first` up to `end`.
fn enter_boats(url: Url, chair: web.Client, first: Int, end: Int) -> List<web.Client> {
  tasks.map_index(end - first, max_tasks: 4, i => {
    name = "skipper{first + i}"
    skipper = signed_in(url, "/join", name)
    handicap = Handicap { light: 0, strong: 0 }
    boat = Boat { sail: sail(first + i), name: "⛵".repeat(100), skipper: name, handicap }
    send(chair, "POST", "/boats", json.encode(boat))
    skipper
  })
}

// Records the races, and makes them a series. The last boat wins each, and the first comes last.
fn record_series(chair: web.Client, season: Int) {
  entries =
    List.filled_by(fleet_size, boat => Entry { sail: sail(boat), elapsed: 31_536_000 - boat })
  race =
    json.object().put("name", "Long Haul").put("wind", "light").put("entries", entries).finish()
  var ids = List<Text>()
  for _ in 0..series_size {
    ids.push(chair.post_json<Recorded>("/seasons/{season}/races", race).id)
  }

  series = json.object().put("races", ids).put("discards", discards).finish()
  send(chair, "PUT", "/seasons/{season}/series/all", series)
}

fn check_report(chair: web.Client, season: Int) {
  report = chair.get("/rounds/{season}/report").json()
  figures = report.at("figures").items().list()
  if figures.size != fleet_size { panic("a boat has no figures") }

  for boat, figure in figures {
    (light, strong) = (figure.at("light"), figure.at("strong"))
    if (light.at("fitted").int() - true_gain(boat)).abs() > 6 {
      panic("the fit is far from the truth")
    }

    if strong.at("fitted").int() != -light.at("fitted").int() { panic("the winds are mixed up") }
    if light.at("new").int().abs() > 30 { panic("a change is over the limit") }
  }
}

// A page of races this large ends before its limit, so this follows `next` to the last.
fn check_races(chair: web.Client, path: Url) {
  var races = 0, cursor = ""
  loop {
    page = chair.get("{path}?limit={page_size}&from={cursor}").json()
    for race in page.at("races").items() {
      if race.at("results").items().count() != fleet_size { panic("a boat has no result") }
      races += 1
    }

    cursor = page.at("next").opt_text() else break
  }

  if races != series_size { panic("a race is missing or repeated") }
}

fn timed_standings(chair: web.Client, path: Url) -> json.Doc {
  started = Clock.monotonic()
  reply = chair.get(path)
  if Clock.monotonic() - started > 10s { panic("the standings took over 10 seconds") }

  series = reply.json()
  if series.at("standings").items().count() != fleet_size { panic("a boat has no standing") }
  series
}

// The races are all alike, so a boat scores the same in each, and discards the earliest.
fn check_standing(standing: json.Node, points: F64) {
  scores = standing.at("scores").items().list()
  if scores.size != series_size { panic("a boat has no score for a race") }

  for race, score in scores {
    if score.at("points").float() != points { panic("a score is wrong") }
    if score.at("discarded").bool() != (race < discards) { panic("a discard is wrong") }
  }

  if standing.at("total").float() != points * F64(series_size) { panic("a total is wrong") }
  if standing.at("net").float() != points * F64(series_size - discards) { panic("a net is wrong") }
}

fn check_series(chair: web.Client, season: Int) {
  recorded = timed_standings(chair, "/seasons/{season - 1}/series/all")
  for at, boat in recorded.at("standings").items().list() {
    if boat.at("sail").text() != sail(fleet_size - 1 - at) { panic("a boat is out of order") }
    check_standing(boat, F64(at + 1))
  }

  // No two boats have the same rescored time, so each has the place that the first race shows.
  rescored = timed_standings(chair, "/rounds/{season}/report/series/all")
  page = chair.get("/rounds/{season}/report/races?limit=1").json()
  results = page.at("races").item(0).at("results").items().list()
  for at, boat in rescored.at("standings").items().list() {
    if boat.at("sail").text() != results[at].at("sail").text() { panic("a boat is out of order") }
    for side in ["recorded", "rescored"] {
      check_standing(boat.at(side), results[at].at(side).at("place").float())
    }
  }
}

// Every boat but the reference leaves, which changes no report, and comes back just as she was.
fn check_leaving(edit server: exec.Child, chair: web.Client, season: Int) {
  (fleet, report) = (chair.get("/boats"), chair.get("/rounds/{season}/report"))
  for boat in 1..fleet_size {
    _ = chair.request("/boats/{sail(boat)}", web.Request { method: "DELETE" })
  }

  restart(edit server)
  if chair.get("/boats").json().at("boats").items().count() != 1 { panic("a boat hasn't left") }
  if chair.get("/rounds/{season}/report").body != report.body { panic("the report has changed") }
  check_series(chair, season)

  for boat in fleet.json().at("boats").items().list()[1..] {
    send(chair, "POST", "/boats", json.encode(boat.decode<Boat>()))
  }

  if chair.get("/boats").body != fleet.body { panic("a boat has come back changed") }
}

fn main() {
  url = settings.url("URL") else panic("URL isn't set")
  season = Int(time.date(Clock.now()).year) + 1
  var server = start()
  chair = signed_in(url, "/login", "chair")

  // One address may only sign up 600 members at a time, and a restart forgets that count.
  var skippers = enter_boats(url, chair, 0, fleet_size / 2)
  restart(edit server)
  skippers += enter_boats(url, chair, fleet_size / 2, fleet_size)
  record_series(chair, season - 1)

  send(chair, "PUT", "/rounds/{season}", json.object().put("reference", sail(0)).finish())
  for boat, skipper in skippers {
    ballot = json.object().put("comparisons", ballot_of(boat)).finish()
    send(skipper, "PUT", "/rounds/{season}/ballot", ballot)
  }

  restart(edit server)
  _ = chair.post("/rounds/{season}/close", :empty)
  restart(edit server)

  check_report(chair, season)
  check_races(chair, "/seasons/{season - 1}/races")
  check_races(chair, "/rounds/{season}/report/races")
  check_series(chair, season)
  if chair.get("/boats").json().at("boats").items().count() != fleet_size {
    panic("a boat is lost")
  }

  check_leaving(edit server, chair, season)

  // On Windows, :term is a kill.
  stopped = exec.stop(server, :term, 10s)
  if stopped is not :exited(0) and Process.system() is not :windows {
    panic("the server didn't stop cleanly")
  }
}
