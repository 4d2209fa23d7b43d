// The routes for series, which are the sets of races that trophies go by.
import error
import format { Flat }
import json { Json }
import server/http { Request, Response, SignedIn, Staff }
import server/store
import server/verbs { Verbs }
import ./handicap { Season }
import ./results { places_in }
import ./standings { BoatStanding }
import ./state { database, Discards, Race, RaceIds, Series, State }

pub fn add_routes(edit router: http.Router<Text>) {
  router.read("GET /seasons/:season/series", list)
  router.read("GET /seasons/:season/series/:name", show)
  router.write("PUT /seasons/:season/series/:name", define)
  router.write("DELETE /seasons/:season/series/:name", remove)
}

pub type SeriesName = Text where is_series_name(it)

fn is_series_name(text: Str) -> Bool {
  1 <= text.size <= 40 and text.bytes.all(byte => byte is 'a'..='z' | '0'..='9' | '-')
}

pub data Definition is Json { name: Text, races: List<Text>, discards: Int }

pub fn definition_of(name: Str, series: Series) -> Definition {
  Definition { name, races: series.races, discards: series.discards }
}

pub data SeriesList is Json { series: List<Definition> }

fn list(_: SignedIn<Text>, request: Request, season: Season) -> SeriesList {
  database.read(request, state => all_series(state, season))
}

pub fn all_series(state: State, season: Season) -> SeriesList {
  rows = state.series.all().under(season).to_list()
  SeriesList { series: rows.map((((_, name), series)) => definition_of(name, series)) }
}

pub fn races_in(state: State, season: Int, series: Series) -> List<Race> {
  claim result.size == series.races.size
  claim every at, id in series.races { state.races.row((season, id)) == result[at] }

  series.races.map(
    id => state.races.get((season, id)) else panic("a series' races can't be removed")
  )
}

pub fn recorded_standings(state: State, season: Int, series: Series) -> List<BoatStanding> {
  claim result == standings.of_series(
    races_in(state, season, series).map(race => places_in(race)),
    series.discards,
  )

  places = races_in(state, season, series).map(race => places_in(race))
  standings.of_series(places, series.discards)
}

pub data SeriesReply is Json { definition: Flat<Definition>, standings: List<BoatStanding> }

fn show(_: SignedIn<Text>, request: Request, season: Season, name: SeriesName) -> SeriesReply {
  database.read(request, state => one_series(state, season, name))
}

pub fn one_series(state: State, season: Season, name: SeriesName) -> SeriesReply {
  claim succeeds == state.series.has((season, name))
  claim if succeeds and state.series.row((season, name)) is some(defined) {
    result.standings == recorded_standings(state, season, defined)
  }

  series = error.found(state.series.get((season, name)))
  SeriesReply {
    definition: Flat(definition_of(name, series)),
    standings: recorded_standings(state, season, series),
  }
}

// A closing changes no race and no series, so it can't change a recorded standing.
pub proof fn standings_go_by_races(a: State, b: State, season: Int, series: Series) {
  require identical(a.races, b.races)
  claim recorded_standings(a, season, series) == recorded_standings(b, season, series)
}

pub data NewSeries is Json { races: RaceIds, discards: Discards }

fn define(
  caller: Staff<Text>,
  request: Request,
  season: Season,
  name: SeriesName,
  new: NewSeries,
) -> Response {
  database.write(request, caller, (state, _) => put_series(edit state, season, name, new))
}

fn require_races(races: store.Table<(Int, Text), Race>, season: Season, ids: [Text]) {
  claim succeeds == (ids.all(id => races.has((season, id))) and ids.all_distinct(id => id))

  for i, id in ids {
    if not races.has((season, id)) {
      fail error.new(422, "races[{i}] isn't a race of that season", code: "unknown_race")
    }

    if ids[..i].has(id) {
      fail error.new(422, "races[{i}] repeats an earlier race", code: "repeated_race")
    }
  }
}

pub fn put_series(edit state: State, season: Season, name: SeriesName, new: NewSeries) -> Response {
  claim succeeds
    == (new.races.all(id => (old state).races.has((season, id)))
      and new.races.all_distinct(id => id)
      and new.discards < new.races.size)
  claim if succeeds {
    state.series.row((season, name)) is some(saved)
      and saved.races == new.races
      and saved.discards == new.discards
  }

  claim every key: (Int, Text) {
    if fails or key != (season, name) { state.series.row(key) == (old state).series.row(key) }
  }

  require_races(state.races, season, new.races)
  if new.discards >= new.races.size {
    fail error.new(422, "no race would be left to count", code: "too_many_discards")
  }

  is_new = not state.series.has((season, name))
  series = Series { races: new.races, discards: new.discards }
  state.series.put((season, name), series)
  http.json_of(if is_new { 201 } else { 200 }, definition_of(name, series))
}

fn remove(caller: Staff<Text>, request: Request, season: Season, name: SeriesName) -> Response {
  database.write(request, caller, (state, _) => remove_series(edit state, season, name))
}

pub fn remove_series(edit state: State, season: Season, name: SeriesName) -> Response {
  if not state.series.has((season, name)) { fail error.not_found() }
  state.series.remove((season, name))
  http.empty(204)
}
