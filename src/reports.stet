// The routes for what the race committee sees once a round has closed.
import error
import format { Flat }
import json { Json }
import server/http { Request, Staff }
import server/verbs { Verbs }
import ./disagreements { Disagreement }
import ./handicap { Handicap, Season }
import ./races { Wanted }
import ./results { BothScores, both_scores_in, places_in, RaceReply, with_handicaps }
import ./series { Definition, SeriesName }
import ./standings { Standing }
import ./state { database, State }
import ./tally { BoatFigures, Outcome }

pub fn add_routes(edit router: http.Router<Text>) {
  router.read("GET /rounds/:season/report", show)
  router.read("GET /rounds/:season/report/races", list_rescored)
  router.read("GET /rounds/:season/report/series/:name", show_series)
}

fn outcome_of(state: State, season: Season) -> Outcome {
  if not state.rounds.has(season) { fail error.not_found() }
  state.outcomes.get(season)
    else fail error.conflict("that round hasn't closed", code: "not_closed")
}

pub data Report is Json { figures: List<BoatFigures>, disagreements: List<Disagreement> }

fn show(_: Staff<Text>, season: Season) -> Report { report_on(database.state(), season) }

pub fn report_on(state: State, season: Season) -> Report {
  claim if succeeds {
    state.outcomes.row(season)
      == Outcome { figures: result.figures, disagreements: result.disagreements }
  }

  outcome = outcome_of(state, season)
  Report { figures: outcome.figures, disagreements: outcome.disagreements }
}

fn new_handicaps_in(outcome: Outcome) -> Map<Text, Handicap> {
  claim every boat in outcome.figures { result.has(boat.sail) }
  claim every sail, new in result {
    any boat in outcome.figures {
      boat.sail == sail and boat.light.new == new.light and boat.strong.new == new.strong
    }
  }

  Map.of(outcome.figures, it => (it.sail, it.new_handicap()))
}

pub data RescoredPage { season: Int, races: List<RaceReply<BothScores>>, next: Text? }
RescoredPage is Json { writes_null = true }

fn list_rescored(_: Staff<Text>, request: Request, season: Season, wanted: Wanted) -> RescoredPage {
  database.read(request, state => rescored_page(state, season, wanted))
}

// Tries the round's new handicaps on the season before it. The recorded results don't change.
pub fn rescored_page(state: State, season: Season, wanted: Wanted) -> RescoredPage {
  claim if succeeds {
    every shown in result.races {
      state.races.row((season - 1, shown.id)) is some(race)
        and state.outcomes.row(season) is some(outcome)
        and is_permutation(shown.results, both_scores_in(race, new_handicaps_in(outcome)))
    }
  }

  new_handicaps = new_handicaps_in(outcome_of(state, season))
  rows = state.races.all().under(season - 1)
  page = rows.page(wanted.from, wanted.limit, ((_, id), race) => {
    results.in_finishing_order(
      id,
      race,
      both_scores_in(race, new_handicaps),
      it => it.rescored.place,
    )
  })

  RescoredPage { season: season - 1, races: page.items, next: page.next }
}

pub data BothStandings { sail: Text, recorded: Standing, rescored: Standing }
pub data RescoredSeries is Json { definition: Flat<Definition>, standings: List<BothStandings> }

fn show_series(
  _: Staff<Text>,
  request: Request,
  season: Season,
  name: SeriesName,
) -> RescoredSeries {
  database.read(request, state => rescored_series(state, season, name))
}

// Tries the round's new handicaps on a series of the season before it.
pub fn rescored_series(state: State, season: Season, name: SeriesName) -> RescoredSeries {
  claim if succeeds {
    state.series.row((season - 1, name)) is some(defined)
      and state.outcomes.row(season) is some(outcome)
      and result.standings.map(it => (it.sail, it.rescored))
        == standings.of_series(
          series.races_in(state, season - 1, defined)
            .map(race => places_in(with_handicaps(race, new_handicaps_in(outcome)))),
          defined.discards,
        ).map(it => (it.sail, it.standing.value))
  }

  claim if succeeds and state.series.row((season - 1, name)) is some(defined) {
    every shown in result.standings {
      any it in series.recorded_standings(state, season - 1, defined) {
        it.sail == shown.sail and it.standing.value == shown.recorded
      }
    }
  }

  new_handicaps = new_handicaps_in(outcome_of(state, season))
  defined = error.found(state.series.get((season - 1, name)))
  sailed = series.races_in(state, season - 1, defined)
  recorded = series.recorded_standings(state, season - 1, defined)
  places = sailed.map(race => places_in(with_handicaps(race, new_handicaps)))
  rescored = standings.of_series(places, defined.discards)

  recorded_by_sail = Map.of(recorded, it => (it.sail, it.standing.value))
  both = rescored.map(it => BothStandings {
    sail: it.sail,
    recorded: recorded_by_sail.get(it.sail) else panic("rescoring doesn't change who was entered"),
    rescored: it.standing.value,
  })

  RescoredSeries { definition: Flat(series.definition_of(name, defined)), standings: both }
}
