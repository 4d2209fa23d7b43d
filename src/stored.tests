// Helpers that put rows straight into a State, with none of the routes' checks. So they can also
// write what only a bug or an earlier build would.
import server/private_rows { Private }
import ./handicap { Handicap, MaxChange }
import ./notation { ballot_from }
import ./state { Boat, Race, RaceIds, Round, Series, Skipper, State, Status }

// Her allowances are 0. A member's id is their name.
pub fn store_boat(edit state: State, sail: Str, member: Str? = none) {
  skipper = member.map(name => Skipper { id: name, name })
  first_handicap = Handicap { light: 0, strong: 0 }
  state.boats.put(sail, Boat { name: "Tern", skipper, first_handicap })
}

pub fn store_race(edit state: State, season: Int, id: Str) {
  state.races.put((season, id), Race { name: "Spring Cup", wind: :light, entries: [] })
}

pub fn store_series(edit state: State, races: RaceIds) {
  state.series.put((2026, "spring"), Series { races, discards: 0 })
}

pub fn store_round(edit state: State, season: Int, status: Status, max_change: MaxChange = 30) {
  state.rounds.put(season, Round { reference: "A", max_change, status })
}

pub fn store_ballot(edit state: State, skipper_id: Str, said: Str = "A-B 5") {
  state.ballots.put((2027, skipper_id), Private(skipper_id, ballot_from(said)))
}

// These boats, with no skippers, and a round for 2027 whose reference is A.
pub fn state_with_round(status: Status, sails: Str = "A") -> State {
  var state = State {}
  for sail in sails.words() { store_boat(edit state, sail) }
  store_round(edit state, 2027, status)
  state
}
