// The routes for what the race committee sees once a round has closed.
import error
import json { Json }
import server/http { Staff }
import server/verbs { Verbs }
import ./disagreements { Disagreement }
import ./handicap { Season }
import ./state { database, State }
import ./tally { BoatFigures, Outcome }

pub fn add_routes(edit router: http.Router<Text>) {
  router.read("GET /rounds/:season/report", show)
}

fn outcome_of(state: State, season: Season) -> Outcome {
  if not state.rounds.has(season) { fail error.not_found() }
  state.outcomes.get(season)
    else fail error.conflict("that round hasn't closed", code: "not_closed")
}

data Report is Json { figures: List<BoatFigures>, disagreements: List<Disagreement> }

fn show(_: Staff<Text>, season: Season) -> Report {
  outcome = outcome_of(database.state(), season)
  Report { figures: outcome.figures, disagreements: outcome.disagreements }
}
