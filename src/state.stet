// The stored tables. Their rows, and the rules that every change follows, are in state/.
part state/fleet, state/races, state/rounds, state/rules, proofs/state

import server/private_rows { Private }
import server/saved_state { Tx }
import server/store
import ./comparisons { Ballot }
import ./handicap { Handicap, MaxChange, Sail, Season, Wind }
import ./scoring { Run }
import ./tally { BoatFigures, Outcome }

pub const committee_role = 1

pub type Name = Text
  where 1 <= it.char_count() <= 100 and not it.is_blank(), "must be 1 to 100 characters"

pub type State {
  pub boats: store.Table<Text, Boat> = store.Table(),         // by sail number
  pub races: store.Table<(Int, Text), Race> = store.Table(),  // by season and id
  pub rounds: store.Table<Int, Round> = store.Table(),        // by season
  pub outcomes: store.Table<Int, Outcome> = store.Table(),    // by season

  // By sail number, each boat that left with a history, as she was then. She comes back with that
  // history, or removing and registering her would be a way around the limit on a change.
  pub former_boats: store.Table<Text, Boat> = store.Table(),

  // By season and name.
  pub series: store.Table<(Int, Text), Series> = store.Table(),

  // By season and skipper. Only access.stet can look inside one.
  pub ballots: store.Table<(Int, Text), Private<Ballot>> = store.Table(),

  // By sail number and member, how many rounds had closed when that member last lost that boat. So
  // a closing puts every row out of date, and has no work to do here however many there are.
  pub former_skippers: store.Table<(Text, Text), Int> = store.Table(),
}

pub State is store.Tables

pub const database = saved_state.Database<State>.new()
