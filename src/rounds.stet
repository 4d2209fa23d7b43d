// The routes for opening and canceling a round, in which the skippers set one season's handicaps.
import error
import json { Json }
import time
import server/http { Request, Response, SignedIn, Staff }
import server/verbs { Verbs }
import ./handicap { MaxChange, Sail, Season }
import ./state { database, Round, State, Status }

pub fn add_routes(edit router: http.Router<Text>) {
  router.read("GET /rounds", list)
  router.write("PUT /rounds/:season", open)
  router.write("DELETE /rounds/:season", cancel)
}

pub data RoundReply is Json {
  season: Int,
  status: Status,
  reference: Text,
  max_change: Int,
  ballots: Int,
}

pub fn reply_for(state: State, season: Int, round: Round) -> RoundReply {
  RoundReply {
    season,
    status: round.status,
    reference: round.reference,
    max_change: round.max_change,
    ballots: state.ballots.count_under(season),
  }
}

pub data RoundsReply is Json { rounds: List<RoundReply> }

fn list(_: SignedIn<Text>, request: Request) -> RoundsReply {
  database.read(request, state => all_rounds(state))
}

pub fn all_rounds(state: State) -> RoundsReply {
  rounds = state.rounds.all().to_list()
  RoundsReply { rounds: rounds.map(((season, round)) => reply_for(state, season, round)) }
}

pub fn require_open(state: State, season: Season) {
  if error.found(state.rounds.get(season)).status is not :open {
    fail error.conflict("that round is no longer open", code: "not_open")
  }
}

// Tying a season to the calendar is what makes the limit on a change a yearly one.
fn require_next_in_line(state: State, season: Season, now: Moment) {
  year = time.date(now).year
  if not year <= season <= year + 1 {
    fail error.new(422, "a round has to be for this year or the next", code: "wrong_season")
  }

  if state.latest_round() is some((latest, round)) {
    if round.status is not :closed {
      fail error.conflict("the round for {latest} hasn't closed", code: "round_in_progress")
    }

    if season < latest {
      fail error.conflict("the handicaps for {latest} are already set", code: "later_round_closed")
    }
  }
}

// `max_change` may be left out, but may not be null.
pub data Terms { reference: Sail, max_change: MaxChange? }
pub Terms is Json { null_is_none = false }

fn open(caller: Staff<Text>, request: Request, season: Season, terms: Terms) -> Response {
  database.write(request, caller, (state, tx) => set_terms(edit state, season, terms, tx.now))
}

// Opens a round, or changes the terms of one that's still open.
pub fn set_terms(edit state: State, season: Season, terms: Terms, now: Moment) -> Response {
  // The limit is the one that was given, or else the one that the round had. A new round's is 30.
  claim if succeeds {
    state.rounds.row(season)?.max_change
      == match (terms.max_change, (old state).rounds.row(season)) {
        (some(given), _) => given
        (none, some(before)) => before.max_change
        (none, none) => 30
      }
  }

  claim every other: Int {
    if fails or other != season { state.rounds.row(other) == (old state).rounds.row(other) }
  }

  is_new = not state.rounds.has(season)
  if is_new { require_next_in_line(state, season, now) } else { require_open(state, season) }
  if not state.boats.has(terms.reference) {
    fail error.new(422, "the reference isn't a boat in the fleet", code: "unknown_boat")
  }

  max_change = terms.max_change else state.rounds.get(season)?.max_change else 30
  round = Round { reference: terms.reference, max_change, status: :open }
  state.rounds.put(season, round)
  http.json_of(if is_new { 201 } else { 200 }, reply_for(state, season, round))
}

fn cancel(caller: Staff<Text>, request: Request, season: Season) -> Response {
  database.write(request, caller, (state, _) => remove_round(edit state, season))
}

pub fn remove_round(edit state: State, season: Season) -> Response {
  require_open(state, season)
  state.rounds.remove(season)
  _ = state.ballots.remove_range(:under(season))
  http.empty(204)
}
