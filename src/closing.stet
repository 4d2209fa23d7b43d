// The route that closes a round.
//
// Fitting a large fleet takes too long for one change, which would hold up every other write. So
// one change starts the count, the fit runs outside it, and a second change saves the outcome. If
// the server stops in between, the round stays `counting`, and the same request finishes it.
import error
import system
import server/http { Request, Response, Staff }
import server/store
import server/verbs { Verbs }
import ./access { Count }
import ./handicap { Season }
import ./rounds
import ./tally { BoatFigures }
import ./state { Boat, database, is_revised_to, Revision, Round, State }

pub fn add_routes(edit router: http.Router<Text>) {
  // Nothing else can end a count, so it gets whatever memory its ballots need. A round that was
  // saved before there was a limit on ballots may have any number.
  router.with(http.Options { time_limit: 10m, cpu: 60s, memory: system.no_limit }, group => {
    group.write("POST /rounds/:season/close", close)
  })
}

fn close(caller: Staff<Text>, request: Request, season: Season) -> Response {
  // Only `write` checks the request's idempotency key, so it comes before anything is saved. A
  // repeat skips it, and goes on to finish the count.
  _ = database.write(request, caller, (state, _) => start_count(edit state, season))
  count = database.read(request, state => {
    if state.outcomes.has(season) { none } else { some(access.count_ballots(state, season)) }
  })

  database.change(caller, (state, _) => save_count(edit state, season, count))
}

pub fn start_count(edit state: State, season: Season) -> Response {
  claim identical(state.races, (old state).races) and identical(state.series, (old state).series)

  round = error.found(state.rounds.get(season))
  if round.status is :open {
    state.rounds.put(season, Round { ..round, status: :counting })
  }

  http.empty(202)
}

pub fn save_count(edit state: State, season: Season, count: Count?) -> Response {
  claim identical(state.races, (old state).races) and identical(state.series, (old state).series)
  claim if (old state).rounds.row(season)?.status == :counting {
    state.rounds.row(season)?.status == :closed
      and count is some(saved)
      and saved.season == season
      and state.outcomes.row(season) == saved.outcome
  }

  round = finish_count(edit state, season, count)
  http.json_of(200, rounds.reply_for(state, season, round))
}

// Does nothing if another request has already closed the round.
fn finish_count(edit state: State, season: Season, counted: Count?) -> Round {
  var round = state.rounds.get(season) else panic("a round can't be canceled during its count")
  if round.status is :open { panic("a round can't reopen during its count") }
  if round.status is :closed { return round }

  count = counted else panic("only a closed round has an outcome")
  if count.season != season or count.round != round { panic("a count is for one round's terms") }
  revise_fleet(edit state.boats, season, count.outcome.figures)
  round.status = :closed
  state.rounds.put(season, round)
  state.outcomes.insert(season, count.outcome)
  round
}

fn revise_fleet(edit boats: store.Table<Text, Boat>, season: Season, revised: [BoatFigures]) {
  claim revised.size == (old boats).keys_in(:all).size
  claim every at, sail in (old boats).keys_in(:all) {
    is_revised_to(revised[at], sail, season, (old boats).row(sail), boats.row(sail))
  }

  claim every sail: Text { boats.has(sail) == (old boats).has(sail) }

  sails = boats.keys_in(:all)
  if sails.size != revised.size { panic("the fleet can't change during a count") }

  for at, sail in sails {
    invariant every i in 0..at {
      is_revised_to(revised[i], sails[i], season, (old boats).row(sails[i]), boats.row(sails[i]))
    }

    invariant every i in at..sails.size { boats.row(sails[i]) == (old boats).row(sails[i]) }

    var boat = boats.get(sail) else panic("she was just listed")
    if revised[at].sail != sail or revised[at].previous_handicap() != boat.latest_handicap() {
      panic("the fleet can't change during a count")
    }

    boat.revisions.push(Revision { season, handicap: revised[at].new_handicap() })
    boats.put(sail, boat)
  }
}
