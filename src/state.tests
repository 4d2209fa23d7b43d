// These tests break each rule in `State.rules` on purpose. The routes never do, so nothing else
// would notice if a rule were weakened or removed.
import ./figures
import ./notation { ballot_from }
import ./stored {
  state_with_round, store_ballot, store_boat, store_race, store_round, store_series,
}

// Returns whether the rules let a member make this edit. "chair" is on the committee.
fn allows(before: State, user_id: Str, make_edit: fn(edit State)) -> Bool {
  role = if user_id == "chair" { committee_role } else { 0 }
  var after = copy before, tx = saved_state.fake_tx(user_id, Moment.epoch(), role)
  make_edit(edit after)
  saved_state.run_rules(before, after, edit tx)
  tx.broken_rule is none
}

test "only the committee changes the fleet" {
  expect allows(State {}, "chair", state => store_boat(edit state, "A"))
  expect not allows(State {}, "ann", state => store_boat(edit state, "A"))
}

test "only the committee records or removes a race" {
  race = Race { name: "Spring Cup", wind: :light, entries: [] }
  expect allows(State {}, "chair", state => state.races.put((2026, "1"), race))
  expect not allows(State {}, "ann", state => state.races.put((2026, "1"), race))
}

test "a new race names only boats in the fleet" {
  entry = Entry { sail: "A", run: Run { elapsed: 3600, allowance: 0 } }
  race = Race { name: "Spring Cup", wind: :light, entries: [entry] }
  var before = State {}
  store_boat(edit before, "A")
  expect allows(before, "chair", state => state.races.put((2026, "1"), race))

  before.races.put((2026, "1"), race)
  leave(edit before)
  expect not allows(before, "chair", state => state.races.put((2026, "2"), race))
  expect allows(before, "chair", state => state.races.remove((2026, "1")))
}

test "only the committee defines or removes a series" {
  user_id = each("chair", "ann")
  var before = State {}
  store_race(edit before, 2026, "1")
  expect allows(before, user_id, state => store_series(edit state, ["1"])) == (user_id == "chair")

  store_series(edit before, ["1"])
  expect allows(before, user_id, state => state.series.remove((2026, "spring")))
    == (user_id == "chair")
}

test "a series' races exist, and don't change" {
  var before = State {}
  for id in ["1", "2"] { store_race(edit before, 2026, id) }
  for id in ["1", "3"] { store_race(edit before, 2025, id) }
  expect not allows(before, "chair", state => store_series(edit state, ["1", "3"]))

  store_series(edit before, ["1"])
  expect allows(before, "chair", state => state.races.remove((2026, "2")))
  expect allows(before, "chair", state => state.races.remove((2025, "1")))
  expect not allows(before, "chair", state => state.races.remove((2026, "1")))
  expect not allows(before, "chair", state => {
    _ = state.races.update((2026, "1"), race => race.wind = :strong)
  })
}

test "the fleet has at most 1,000 boats" {
  expect allows(State {}, "chair", state => for i in 0..1000 { store_boat(edit state, "{i}") })
  expect not allows(State {}, "chair", state => for i in 0..1001 { store_boat(edit state, "{i}") })
}

test "only the committee runs a round" {
  expect allows(State {}, "chair", state => store_round(edit state, 2027, :open))
  expect not allows(State {}, "ann", state => store_round(edit state, 2027, :open))
}

test "a round is opened, counted and closed, in that order" {
  (from, to) = (each(Status.all), each(Status.all))
  before = state_with_round(from)
  for max_change in [30, 99] {
    is_allowed = allows(before, "chair", state => {
      if from is :counting and to is :closed { close_with(edit state, 0) }
      store_round(edit state, 2027, to, max_change)
    })

    expect is_allowed
      == if max_change == 30 {
        0 <= Int(to) - Int(from) <= 1
      } else {
        from is :open and to is :open
      }
  }

  expect allows(before, "chair", state => state.rounds.remove(2027)) == (from is :open)
}

test "a new round follows the last one's closing" {
  expect allows(state_with_round(:closed), "chair", state => store_round(edit state, 2028, :open))
  expect not allows(
    state_with_round(:closed),
    "chair",
    state => store_round(edit state, 2026, :open),
  )
  expect not allows(
    state_with_round(:counting),
    "chair",
    state => store_round(edit state, 2028, :open),
  )
}

test "only its skipper changes a ballot, while the round is open" {
  status = each(Status.all)
  var before = state_with_round(status)
  store_ballot(edit before, "ann")
  expect allows(before, "bo", state => store_ballot(edit state, "bo")) == (status is :open)
  expect allows(before, "ann", state => state.ballots.remove((2027, "ann"))) == (status is :open)
  expect not allows(before, "bo", state => {
    state.ballots.put((2027, "bo"), Private("ann", ballot_from("A-B 5")))
  })

  expect not allows(before, "chair", state => store_ballot(edit state, "bo"))
  expect not allows(before, "chair", state => state.ballots.remove((2027, "ann")))
}

test "a round takes at most 1,000 ballots" {
  ballots = each(999, 1000, 1002)
  var before = state_with_round(:open)
  for i in 0..ballots { store_ballot(edit before, "{i}") }
  expect allows(before, "bo", state => store_ballot(edit state, "bo")) == (ballots < 1000)
  expect allows(before, "0", state => store_ballot(edit state, "0"))
  expect allows(before, "0", state => state.ballots.remove((2027, "0")))
}

test "the fleet stands still during a count" {
  status = each(Status.all)
  expect allows(state_with_round(status), "chair", state => store_boat(edit state, "B"))
    == (status is not :counting)
}

fn revise(edit state: State, strong: Int) {
  revision = Revision { season: 2027, handicap: Handicap { light: 0, strong } }
  _ = state.boats.update("A", boat => boat.revisions.push(revision))
}

fn report(edit state: State, sails: [Str], strong: Int, previous: Int = 0) {
  listed = sails.map(sail => BoatFigures {
    sail,
    light: figures.revise(0, none, 0),
    strong: figures.revise(previous, strong, 99),
  })

  state.outcomes.put(2027, Outcome { figures: listed, disagreements: [] })
}

// Closes the round, and gives boat A this allowance in strong wind.
fn close_with(edit state: State, strong: Int) {
  store_round(edit state, 2027, :closed)
  revise(edit state, strong)
  report(edit state, ["A"], strong)
}

test "a handicap changes only at a closing, and within its limit" {
  strong = each(-31, -30, 30, 31)
  expect allows(state_with_round(:counting), "chair", state => close_with(edit state, strong))
    == (strong.abs() == 30)
  expect not allows(state_with_round(:closed), "chair", state => revise(edit state, 1))
  expect not allows(state_with_round(:open), "chair", state => {
    _ = state.boats.update("A", boat => boat.first_handicap.light = 1)
  })
}

test "a boat's history can't be erased" {
  var before = state_with_round(:counting)
  close_with(edit before, 30)
  expect not allows(before, "chair", state => state.boats.remove("A"))
  expect not allows(before, "chair", state => store_boat(edit state, "A"))
}

fn leave(edit state: State) {
  state.former_boats.put("A", state.boats.get("A") else panic("she's in the fleet"))
  state.boats.remove("A")
}

fn come_back(edit state: State) {
  state.boats.put("A", state.former_boats.get("A") else panic("she has left"))
  state.former_boats.remove("A")
}

test "a boat leaves with her history, and comes back with the same" {
  var before = state_with_round(:counting)
  close_with(edit before, 30)
  expect allows(before, "chair", state => leave(edit state))
  expect not allows(before, "chair", state => {
    revise(edit state, 31)
    leave(edit state)
  })

  leave(edit before)
  expect allows(before, "chair", state => come_back(edit state))
  expect not allows(before, "chair", state => {
    come_back(edit state)
    store_boat(edit state, "A")
  })

  expect not allows(before, "chair", state => {
    come_back(edit state)
    _ = state.boats.update("A", boat => boat.first_handicap.light = 1)
  })
}

test "a boat's history stays as it was while she's away" {
  var before = state_with_round(:counting)
  close_with(edit before, 30)
  boat = before.boats.get("A") else panic("she's in the fleet")
  for sail in ["A", "B"] {
    expect not allows(before, "chair", state => state.former_boats.put(sail, boat))
  }

  leave(edit before)
  expect not allows(before, "chair", state => state.former_boats.remove("A"))
  expect not allows(before, "chair", state => {
    _ = state.former_boats.update("A", former => former.revisions.clear())
  })
}

// Whether the rules allow a closing that moves boat A to 10, and then makes this edit too.
fn allows_closing(make_edit: fn(edit State)) -> Bool {
  allows(state_with_round(:counting), "chair", state => {
    close_with(edit state, 10)
    make_edit(edit state)
  })
}

test "a closing gives every boat the figures in its report" {
  expect allows_closing(state => report(edit state, ["A"], 10))
  expect not allows_closing(state => report(edit state, ["A"], 11))
  expect not allows_closing(state => report(edit state, ["A"], 10, previous: 1))
  expect not allows_closing(state => report(edit state, ["B"], 10))
  expect not allows_closing(state => report(edit state, ["A", "A"], 10))
  expect not allows_closing(state => report(edit state, [], 10))
  expect not allows_closing(state => state.outcomes.remove(2027))
  expect not allows_closing(state => revise(edit state, 10))
  expect not allows_closing(state => store_boat(edit state, "A"))
  expect not allows_closing(state => store_boat(edit state, "B"))
}

test "an outcome is saved as its round closes, and never changes" {
  var before = state_with_round(:counting)
  expect not allows(before, "chair", state => report(edit state, ["A"], 10))
  expect allows(before, "chair", state => close_with(edit state, 10))

  close_with(edit before, 10)
  expect not allows(before, "chair", state => report(edit state, ["A"], 11))
  expect not allows(before, "chair", state => state.outcomes.remove(2027))
}
