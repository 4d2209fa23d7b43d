// The routes for a skipper's own sealed ballot. No route names anyone else's.
import error { Sentence }
import server/http { Request, Response, SignedIn }
import server/private_rows { Private }
import server/verbs { Verbs }
import ./access
import ./circles
import ./comparisons { Ballot }
import ./handicap { Season, Wind }
import ./rounds
import ./state { database, max_ballots, State }

pub fn add_routes(edit router: http.Router<Text>) {
  router.read("GET /rounds/:season/ballot", show)

  // allow(mass-assignment): all of a ballot is its skipper's to set.
  router.write("PUT /rounds/:season/ballot", cast)
  router.write("DELETE /rounds/:season/ballot", withdraw)
}

fn show(caller: SignedIn<Text>, season: Season) -> Ballot {
  error.found(access.own_ballot(database.state(), season, caller))
}

// A rival is a boat in the fleet that the skipper hasn't had. The first comparison that has a fault
// decides the refusal.
fn require_distinct_pairs_of_rivals(state: State, skipper_id: Str, ballot: Ballot) {
  var pairs = Set<(Text, Text)>()
  for i, comparison in ballot.comparisons {
    for sail in [comparison.boat, comparison.rival] {
      if state.has_had(skipper_id, sail) {
        fail error.new(422, "comparisons[{i}] involves your own boat", code: "own_boat")
      }

      if not state.boats.has(sail) {
        fail error.new(422, "comparisons[{i}] has an unknown boat", code: "unknown_boat")
      }
    }

    if not pairs.add(comparison.pair()) {
      fail error.new(422, "comparisons[{i}] repeats an earlier pair", code: "repeated_pair")
    }
  }
}

// Only its author can tell which comparison is the slip, so the message lists the whole circle.
fn require_consistent(ballot: Ballot) {
  for wind in Wind.all {
    circle = circles.contradiction_in(ballot, wind) else continue
    var listed: Sentence = "in {wind} wind"
    for i in circle { listed = "{listed}, comparisons[{i}]" }
    fail error.new(422, "{listed} go round a circle and don't add up", code: "contradictory")
  }
}

fn require_room(state: State, season: Season, skipper_id: Str) {
  is_new = not state.ballots.has((season, skipper_id))
  if is_new and state.ballots.count_under(season) >= max_ballots {
    fail error.conflict("that round can't take any more ballots", code: "round_full")
  }
}

fn cast(caller: SignedIn<Text>, request: Request, season: Season, ballot: Ballot) -> Response {
  database.write(request, caller, (state, tx) => put_ballot(edit state, season, tx.user_id, ballot))
}

// Replaces any ballot that the skipper has already cast in this round.
pub fn put_ballot(edit state: State, season: Season, skipper_id: Str, ballot: Ballot) -> Response {
  claim if succeeds {
    state.ballots.row((season, skipper_id)) == Private(skipper_id, ballot)
  }

  claim if succeeds {
    every said in ballot.comparisons {
      not state.has_had(skipper_id, said.boat) and not state.has_had(skipper_id, said.rival)
    }
  }

  claim if succeeds {
    every said in ballot.comparisons { state.boats.has(said.boat) and state.boats.has(said.rival) }
  }

  if not state.is_skipper(skipper_id) {
    fail error.forbidden("only a boat's skipper has a ballot", code: "not_a_skipper")
  }

  rounds.require_open(state, season)
  require_distinct_pairs_of_rivals(state, skipper_id, ballot)
  require_consistent(ballot)
  require_room(state, season, skipper_id)
  state.ballots.put((season, skipper_id), Private(skipper_id, ballot))
  http.empty(204)
}

fn withdraw(caller: SignedIn<Text>, request: Request, season: Season) -> Response {
  database.write(request, caller, (state, tx) => remove_ballot(edit state, season, tx.user_id))
}

pub fn remove_ballot(edit state: State, season: Season, skipper_id: Str) -> Response {
  rounds.require_open(state, season)
  if not state.ballots.has((season, skipper_id)) { fail error.not_found() }
  state.ballots.remove((season, skipper_id))
  http.empty(204)
}
