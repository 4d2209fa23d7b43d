// The stored data, and the rules that every change to it follows.
import server/private_rows { Private }
import server/saved_state { Tx }
import server/store
import ./handicap { Handicap, MaxChange, Sail, Wind }
import ./opinions { Ballot }
import ./scoring { Run }

pub const committee_role = 1
pub const max_boats = 1000

pub type Name = Text
  where 1 <= it.char_count() <= 100 and not it.is_blank(), "must be 1 to 100 characters"

// A member's name can't change, so it's safe to keep beside their id.
pub data Skipper { id: Text, name: Text }

pub data Boat { name: Name, skipper: Skipper?, first_handicap: Handicap }

// An entry keeps the allowance that it was scored with, so a later handicap doesn't alter a result.
pub data Entry { sail: Sail, run: Run }
pub data Race { name: Name, wind: Wind, entries: List<Entry> }

// While a round is `counting`, its ballots and the fleet stand still so that they can be fitted.
pub type Status = open | counting | closed

pub data Round { reference: Sail, max_change: MaxChange, status: Status }

pub type State {
  pub boats: store.Table<Text, Boat> = store.Table(),         // by sail number
  pub races: store.Table<(Int, Text), Race> = store.Table(),  // by season and id
  pub rounds: store.Table<Int, Round> = store.Table(),        // by season

  // By season and skipper. Only access.stet can look inside one.
  pub ballots: store.Table<(Int, Text), Private<Ballot>> = store.Table(),
}

pub State is store.Tables

pub const database = saved_state.Database<State>.new()

pub fn State.is_skipper(self, member_id: Str) -> Bool {
  @boats.all().values().any(boat => boat.skipper?.id == member_id)
}

// Every round before this one is closed.
pub fn State.latest_round(self) -> (Int, Round)? {
  @rounds.all().reversed().limit(1).to_list().first()
}

// A round's terms can change only while it's open, and it never goes back.
fn is_round_step(before: Round?, after: Round?) -> Bool {
  match (before?.status, after?.status) {
    (none | some(:open), none | some(:open)) => true
    (some(:open), some(:counting)) | (some(:counting), some(:closed)) => {
      before?.reference == after?.reference and before?.max_change == after?.max_change
    }
    else => before == after
  }
}

pub State is saved_state.Stored {
  keeps_members = true

  // This runs after every change, and if a rule is broken, nothing is saved.
  fn rules(before: State, after: State, edit tx: Tx) {
    // A new table won't compile until it's listed here.
    State { boats, races, rounds, ballots } = after

    is_committee = tx.role >= committee_role
    tx.guard_rule(
      "only the committee changes the fleet",
      boats.all_changes(before.boats, (_, _, _) => is_committee),
    )

    tx.guard_rule(
      "only the committee records or removes a race",
      races.all_changes(before.races, (_, _, _) => is_committee),
    )

    tx.guard_rule(
      "only the committee runs a round",
      rounds.all_changes(before.rounds, (_, _, _) => is_committee),
    )

    tx.guard_rule(
      "a round is opened, counted and closed, in that order",
      rounds.all_changes(before.rounds, (_, was, now) => is_round_step(was, now)),
    )

    is_in_line = rounds.all_changes(before.rounds, (season, was, _) => {
      (latest, round) = before.latest_round() else return true
      was is not none or (latest < season and round.status is :closed)
    })

    tx.guard_rule("a new round follows the last one's closing", is_in_line)

    is_own_and_in_time = ballots.all_changes(before.ballots, ((season, skipper_id), _, now) => {
      status = rounds.get(season)?.status
      is_canceled = status is none and now is none
      is_canceled
        or (status == :open
          and skipper_id == tx.user_id
          and (now is none or now?.owner == skipper_id))
    })

    tx.guard_rule("only its skipper changes a ballot, while the round is open", is_own_and_in_time)

    tx.guard_rule(
      "the fleet has at most 1,000 boats",
      boats.size() <= max_boats,
      message: "The fleet is full.",
    )
  }
}
