// Proves that no reply gives away what's on someone else's ballot. Only proofs call this code.
//
// Each handler passes its inputs to a function that's named here, so put any new logic in that
// function, and add a case for any new route.
import error
import server/http { Response, SignedIn }
import server/private_rows { Private }
import server/saved_state { Tx }
import ./access { Count }
import ./ballots
import ./boats { NewBoat }
import ./closing
import ./comparisons { Ballot }
import ./handicap { Sail, Season }
import ./races { NewRace, Wanted }
import ./reports
import ./rounds { Terms }
import ./series { NewSeries, SeriesName }
import ./state { Name, State }

// Every route that reads the tables, with its inputs.
pub type Read =
  | all_boats
  | one_boat(Sail)
  | results(Season, Wanted)
  | all_series(Season)
  | one_series(Season, SeriesName)
  | all_rounds
  | own_ballot(Season)
  | report(Season)
  | rescored(Season, Wanted)
  | rescored_series(Season, SeriesName)

type Answer<T> = replied(T) | refused(error.Error)

fn answer<T>(reply: fn() -> T fails error.Error) -> Answer<T> {
  :replied(reply() catch refusal { return :refused(refusal) })
}

fn with_ballot(take state: State, key: (Int, Text), sealed: Private<Ballot>) -> State {
  state.ballots.put(key, sealed)
  state
}

pub fn reads_alike<T>(
  a: State,
  b: State,
  reply: fn(State) -> T fails error.Error,
) -> ProofOnly<Bool> {
  (first, second) = (answer(() => reply(a)), answer(() => reply(b)))
  proof_only(identical(first, second))
}

// Whatever is on the ballot at `key`, anyone but its skipper gets the same reply or refusal. That's
// so whether its round is open or closed.
pub fn ballot_changes_no_read(
  state: State,
  key: (Int, Text),
  other: Ballot,
  caller: SignedIn<Text>,
  route: Read,
) -> ProofOnly<Bool> fails nothing {
  claim result

  sealed = state.ballots.get(key) else return proof_only(true)
  if sealed.owner == caller.id { return proof_only(true) }

  changed = with_ballot(copy state, key, Private(sealed.owner, other))
  match route {
    :all_boats => reads_alike(state, changed, it => boats.all_boats(it))
    :one_boat(sail) => reads_alike(state, changed, it => boats.one_boat(it, sail))
    :results(season, wanted) =>
      reads_alike(state, changed, it => races.results_page(it, season, wanted))
    :all_series(season) => reads_alike(state, changed, it => series.all_series(it, season))
    :one_series(season, name) =>
      reads_alike(state, changed, it => series.one_series(it, season, name))
    :all_rounds => reads_alike(state, changed, it => rounds.all_rounds(it))
    :own_ballot(season) =>
      reads_alike(state, changed, it => error.found(access.own_ballot(it, season, caller)))
    :report(season) => reads_alike(state, changed, it => reports.report_on(it, season))
    :rescored(season, wanted) =>
      reads_alike(state, changed, it => reports.rescored_page(it, season, wanted))
    :rescored_series(season, name) =>
      reads_alike(state, changed, it => reports.rescored_series(it, season, name))
  }
}

// Every change that a route makes to the tables, with its inputs. A closing makes the last two, and
// counts the ballots in between.
pub type Write =
  | insert_boat(NewBoat)
  | change_boat(Sail, Name, Name?)
  | remove_boat(Sail)
  | insert_race(Season, Text, NewRace)
  | remove_race(Season, Text)
  | put_series(Season, SeriesName, NewSeries)
  | remove_series(Season, SeriesName)
  | set_terms(Season, Terms)
  | remove_round(Season)
  | put_ballot(Season, Ballot)
  | remove_ballot(Season)
  | start_count(Season)
  | save_count(Season, Count?)

fn apply(edit state: State, tx: Tx, write: Write) -> Response {
  match write {
    :insert_boat(new) => boats.insert_boat(edit state, tx, new)
    :change_boat(sail, name, skipper) => boats.change_boat(edit state, tx, sail, name, skipper)
    :remove_boat(sail) => boats.remove_boat(edit state, sail)
    :insert_race(season, id, new) => races.insert_race(edit state, season, id, new)
    :remove_race(season, id) => races.remove_race(edit state, season, id)
    :put_series(season, name, new) => series.put_series(edit state, season, name, new)
    :remove_series(season, name) => series.remove_series(edit state, season, name)
    :set_terms(season, terms) => rounds.set_terms(edit state, season, terms, tx.now)
    :remove_round(season) => rounds.remove_round(edit state, season)
    :put_ballot(season, ballot) => ballots.put_ballot(edit state, season, tx.user_id, ballot)
    :remove_ballot(season) => ballots.remove_ballot(edit state, season, tx.user_id)
    :start_count(season) => closing.start_count(edit state, season)
    :save_count(season, count) => closing.save_count(edit state, season, count)
  }
}

fn attempt(edit state: State, tx: Tx, write: Write) -> Answer<Response> {
  :replied(apply(edit state, tx, write) catch refusal { return :refused(refusal) })
}

// The two states have the same rows, apart from what's inside this ballot.
spec fn differ_only_inside(a: State, b: State, key: (Int, Text)) -> Bool {
  (every sail: Text { a.boats.row(sail) == b.boats.row(sail) })
    and (every sail: Text { a.former_boats.row(sail) == b.former_boats.row(sail) })
    and (every id: (Int, Text) { a.races.row(id) == b.races.row(id) })
    and (every id: (Int, Text) { a.series.row(id) == b.series.row(id) })
    and (every season: Int { a.rounds.row(season) == b.rounds.row(season) })
    and (every season: Int { a.outcomes.row(season) == b.outcomes.row(season) })
    and (every id: (Text, Text) { a.former_skippers.row(id) == b.former_skippers.row(id) })
    and (every id: (Int, Text) { id == key or a.ballots.row(id) == b.ballots.row(id) })
    and a.ballots.row(key)?.owner == b.ballots.row(key)?.owner
}

// Nor does anyone's write get another reply or refusal, or copy any of the ballot to another row.
pub fn ballot_changes_no_write(
  edit state: State,
  key: (Int, Text),
  other: Ballot,
  tx: Tx,
  write: Write,
) -> ProofOnly<Bool> fails nothing {
  claim result

  sealed = state.ballots.get(key) else return proof_only(true)
  var changed = with_ballot(copy state, key, Private(sealed.owner, other))

  // Whether a round has room for a ballot depends only on who has cast one.
  prove if write is :put_ballot(season, _) {
    state.ballots.count_in(:under(season)) == changed.ballots.count_in(:under(season))
      and state.ballots.has((season, tx.user_id)) == changed.ballots.has((season, tx.user_id))
  }

  first = attempt(edit state, tx, write)

  // allow(lost-edit): this copy is only compared.
  second = attempt(edit changed, tx, write)
  prove identical(first, second)
  prove differ_only_inside(state, changed, key)
  proof_only(identical(first, second) and differ_only_inside(state, changed, key))
}
