// These tests break each rule in `State.rules` on purpose. The routes never do, so nothing else
// would notice if a rule were weakened or removed.

// Returns whether the rules let a member make this edit. "chair" is on the committee.
fn allows(before: State, user_id: Str, make_edit: fn(edit State)) -> Bool {
  role = if user_id == "chair" { committee_role } else { 0 }
  var after = copy before, tx = saved_state.fake_tx(user_id, Moment.epoch(), role)
  make_edit(edit after)
  saved_state.run_rules(before, after, edit tx)
  tx.broken_rule is none
}

fn add_boat(edit state: State, sail: Str) {
  first_handicap = Handicap { light: 0, strong: 0 }
  state.boats.put(sail, Boat { name: "Tern", skipper: none, first_handicap })
}

test "only the committee changes the fleet" {
  expect allows(State {}, "chair", state => add_boat(edit state, "A"))
  expect not allows(State {}, "ann", state => add_boat(edit state, "A"))
}

test "only the committee records or removes a race" {
  race = Race { name: "Spring Cup", wind: :light, entries: [] }
  expect allows(State {}, "chair", state => state.races.put((2026, "1"), race))
  expect not allows(State {}, "ann", state => state.races.put((2026, "1"), race))
}

test "the fleet has at most 1,000 boats" {
  expect allows(State {}, "chair", state => for i in 0..1000 { add_boat(edit state, "{i}") })
  expect not allows(State {}, "chair", state => for i in 0..1001 { add_boat(edit state, "{i}") })
}
