// The routes for races and their results.
import error
import json { Json }
import server/http { Created, Reply, Request, Response, SignedIn, Staff }
import server/verbs { Verbs }
import ./handicap { Sail, Season, Wind }
import ./results { Placing, placings_in, RaceReply }
import ./scoring { Elapsed, Run }
import ./state { database, Entry, Name, Race, State }

pub fn add_routes(edit router: http.Router<Text>) {
  router.read("GET /seasons/:season/races", list)
  router.write("DELETE /seasons/:season/races/:id", remove)

  // The whole fleet may start in one race.
  router.with(http.Options { max_body: 256_000 }, group => {
    group.write("POST /seasons/:season/races", record)
  })
}

fn reply_for(id: Str, race: Race) -> RaceReply<Placing> {
  results.in_finishing_order(id, race, placings_in(race), it => it.score.place)
}

pub type PageSize = Int where 1 <= it <= 50
pub data Wanted is http.Query { from: Text = "", limit: PageSize = 20 }

pub data RacePage { races: List<RaceReply<Placing>>, next: Text? }
RacePage is Json { writes_null = true }

fn list(_: SignedIn<Text>, request: Request, season: Season, wanted: Wanted) -> RacePage {
  database.read(request, state => results_page(state, season, wanted))
}

pub fn results_page(state: State, season: Season, wanted: Wanted) -> RacePage {
  claim if succeeds {
    every shown in result.races {
      state.races.row((season, shown.id)) is some(race)
        and is_permutation(shown.results, placings_in(race))
    }
  }

  rows = state.races.all().under(season)
  page = rows.page(wanted.from, wanted.limit, ((_, id), race) => reply_for(id, race))
  RacePage { races: page.items, next: page.next }
}

pub data NewEntry { sail: Sail, elapsed: Elapsed? }
pub data NewRace is Json { name: Name, wind: Wind, entries: List<NewEntry> }

fn entries_for(state: State, season: Season, race: NewRace) -> List<Entry> {
  claim if succeeds {
    result.size == race.entries.size and every i, given in race.entries {
      result[i].sail == given.sail
        and result[i].run.elapsed == given.elapsed
        and state.boats.row(given.sail) is some(boat)
        and result[i].run.allowance == boat.handicap_in(season).in_wind(race.wind)
    }
  }

  if race.entries.is_empty() {
    fail error.new(422, "a race needs a boat", code: "no_entries")
  }

  var entries = List<Entry>(), seen = Set<Text>()
  for i, entry in race.entries {
    boat = state.boats.get(entry.sail)
      else fail error.new(422, "entries[{i}] isn't a boat in the fleet", code: "unknown_boat")
    if not seen.add(entry.sail) {
      fail error.new(422, "entries[{i}] repeats an earlier boat", code: "repeated_boat")
    }

    allowance = boat.handicap_in(season).in_wind(race.wind)
    entries.push(Entry { sail: entry.sail, run: Run { elapsed: entry.elapsed, allowance } })
  }

  entries
}

fn record(caller: Staff<Text>, request: Request, season: Season, new: NewRace) -> Response {
  database.write(request, caller, (state, tx) => insert_race(edit state, season, tx.new_id(), new))
}

pub fn insert_race(edit state: State, season: Season, id: Str, new: NewRace) -> Response {
  race = Race { name: new.name, wind: new.wind, entries: entries_for(state, season, new) }
  state.races.insert((season, id), race)
  Created(reply_for(id, race)).respond()
}

fn remove(caller: Staff<Text>, request: Request, season: Season, id: Str) -> Response {
  database.write(request, caller, (state, _) => remove_race(edit state, season, id))
}

// The body of any refusal. An `error.Error` can't be used for one whose message has stored text.
data Refusal is Json { error: Text, message: Text }

pub fn remove_race(edit state: State, season: Season, id: Str) -> Response {
  if not state.races.has((season, id)) { fail error.not_found() }
  if state.series_with(season, id) is some(name) {
    message = "that race is in the series {name}"
    return http.json(409, json.encode(Refusal { error: "race_in_series", message }))
  }

  state.races.remove((season, id))
  http.empty(204)
}
