// The route that closes a round.
//
// Fitting a large fleet takes too long for one change, which would hold up every other write. So
// one change starts the count, the fit runs outside it, and a second change saves the outcome. If
// the server stops in between, the round stays `counting`, and the same request finishes it.
import error
import server/http { Request, Response, Staff }
import server/verbs { Verbs }
import ./access
import ./handicap { Season }
import ./rounds
import ./state { database, Revision, Round, State }
import ./tally { Outcome }

pub fn add_routes(edit router: http.Router<Text>) {
  router.with(http.Options { time_limit: 10m, cpu: 60s }, group => {
    group.write("POST /rounds/:season/close", close)
  })
}

fn close(caller: Staff<Text>, request: Request, season: Season) -> Response {
  database.change(caller, (state, _) => start_count(edit state, season))
  outcome = database.read(request, state => {
    state.outcomes.get(season) else access.count_ballots(state, season)
  })

  database.write(request, caller, (state, _) => {
    round = finish_count(edit state, season, outcome)
    http.json_of(200, rounds.reply_for(state, season, round))
  })
}

fn start_count(edit state: State, season: Season) {
  round = error.found(state.rounds.get(season))
  if round.status is :open {
    state.rounds.put(season, Round { ..round, status: :counting })
  }
}

// Does nothing if another request has already closed the round.
fn finish_count(edit state: State, season: Season, outcome: Outcome) -> Round {
  var round = state.rounds.get(season) else panic("a round can't be canceled during its count")
  if round.status is :open { panic("a round can't reopen during its count") }
  if round.status is :closed { return round }

  for figures in outcome.figures {
    revision = Revision { season, handicap: figures.new_handicap() }
    is_found = state.boats.update(figures.sail, boat => boat.revisions.push(revision))
    if not is_found { panic("the fleet can't change during a count") }
  }

  round.status = :closed
  state.rounds.put(season, round)
  state.outcomes.insert(season, outcome)
  round
}
