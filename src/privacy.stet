// Proves that no reply gives away what's on someone else's ballot. Nothing calls this code.
//
// Each handler passes its inputs to a function that's named here, so put any new logic in that
// function, and add a case for any new route.
import error
import server/http { SignedIn }
import server/private_rows { Private }
import ./access
import ./boats
import ./handicap { Sail, Season }
import ./opinions { Ballot }
import ./races { Wanted }
import ./reports
import ./rounds
import ./state { State }

// Every route that reads the tables, with its inputs.
pub type Read =
  | all_boats
  | one_boat(Sail)
  | results(Season, Wanted)
  | all_rounds
  | own_ballot(Season)
  | report(Season)
  | rescored(Season, Wanted)

type Answer<T> = replied(T) | refused(error.Error)

fn answer<T>(reply: fn() -> T fails error.Error) -> Answer<T> {
  :replied(reply() catch refusal { return :refused(refusal) })
}

fn with_ballot(take state: State, key: (Int, Text), sealed: Private<Ballot>) -> State {
  state.ballots.put(key, sealed)
  state
}

fn reads_alike<T>(a: State, b: State, reply: fn(State) -> T fails error.Error) -> ProofOnly<Bool> {
  (first, second) = (answer(() => reply(a)), answer(() => reply(b)))
  proof_only(identical(first, second))
}

// Whatever `author` has put on their ballot, anyone else who reads gets the same reply or refusal.
pub fn ballot_changes_no_read(
  state: State,
  key: (Int, Text),
  other: Ballot,
  caller: SignedIn<Text>,
  route: Read,
) -> ProofOnly<Bool> fails nothing {
  claim result

  sealed = state.ballots.get(key) else return proof_only(true)
  if sealed.owner == caller.id { return proof_only(true) }

  changed = with_ballot(copy state, key, Private(sealed.owner, other))
  match route {
    :all_boats => reads_alike(state, changed, it => boats.all_boats(it))
    :one_boat(sail) => reads_alike(state, changed, it => boats.one_boat(it, sail))
    :results(season, wanted) =>
      reads_alike(state, changed, it => races.results_page(it, season, wanted))
    :all_rounds => reads_alike(state, changed, it => rounds.all_rounds(it))
    :own_ballot(season) =>
      reads_alike(state, changed, it => error.found(access.own_ballot(it, season, caller)))
    :report(season) => reads_alike(state, changed, it => reports.report_on(it, season))
    :rescored(season, wanted) =>
      reads_alike(state, changed, it => reports.rescored_page(it, season, wanted))
  }
}
