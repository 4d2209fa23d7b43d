// The routes for what the race committee sees once a round has closed.
import error
import json { Json }
import server/http { Request, Staff }
import server/verbs { Verbs }
import ./disagreements { Disagreement }
import ./handicap { Handicap, Season, Wind }
import ./races { finishing_order, Wanted }
import ./scoring { Run, Score }
import ./state { database, Race, State }
import ./tally { BoatFigures, Outcome }

pub fn add_routes(edit router: http.Router<Text>) {
  router.read("GET /rounds/:season/report", show)
  router.read("GET /rounds/:season/report/races", list_rescored)
}

fn outcome_of(state: State, season: Season) -> Outcome {
  if not state.rounds.has(season) { fail error.not_found() }
  state.outcomes.get(season)
    else fail error.conflict("that round hasn't closed", code: "not_closed")
}

data Report is Json { figures: List<BoatFigures>, disagreements: List<Disagreement> }

fn show(_: Staff<Text>, season: Season) -> Report {
  outcome = outcome_of(database.state(), season)
  Report { figures: outcome.figures, disagreements: outcome.disagreements }
}

data Placings { sail: Text, elapsed: Int?, recorded: Score, rescored: Score }
Placings is Json { writes_null = true }

data RescoredRace is Json { id: Text, name: Text, wind: Wind, results: List<Placings> }

fn rescore(id: Str, race: Race, new_handicaps: Map<Text, Handicap>) -> RescoredRace {
  recorded = scoring.score(race.entries.map(entry => entry.run))
  rescored = scoring.score(race.entries.map(entry => {
    // A boat that wasn't in the fleet at closing has no new handicap.
    allowance = new_handicaps.get(entry.sail)?.in_wind(race.wind) else entry.run.allowance
    Run { elapsed: entry.run.elapsed, allowance }
  }))

  var results = List<Placings>()
  for i, entry in race.entries {
    results.push(Placings {
      sail: entry.sail,
      elapsed: entry.run.elapsed,
      recorded: recorded[i],
      rescored: rescored[i],
    })
  }

  results.sort_by(placings => finishing_order(placings.rescored))
  RescoredRace { id, name: race.name, wind: race.wind, results }
}

data RescoredPage { season: Int, races: List<RescoredRace>, next: Text? }
RescoredPage is Json { writes_null = true }

// Tries the round's new handicaps on the season before it. The recorded results don't change.
fn list_rescored(_: Staff<Text>, request: Request, season: Season, wanted: Wanted) -> RescoredPage {
  database.read(request, state => {
    new_handicaps = Map.of(outcome_of(state, season).figures, it => (it.sail, it.new_handicap()))
    rows = state.races.all().under(season - 1)
    page = rows.page(wanted.from, wanted.limit, ((_, id), race) => rescore(id, race, new_handicaps))
    RescoredPage { season: season - 1, races: page.items, next: page.next }
  })
}
