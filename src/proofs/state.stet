// The facts that `State.rules` proves about all the stored rows, and not just those that a change
// touches. Where one has to be true before the change, a lemma shows that a new State has it.
part of state

// No row of `former_skippers` is waiting for a closing that's still to come.
spec fn State.remembers_only_the_past(self) -> Bool {
  every key: (Text, Text) {
    if @former_skippers.row(key) is some(closings) { closings <= @outcomes.size() }
  }
}

pub proof fn new_state_remembers_only_the_past() { claim State {}.remembers_only_the_past() }

spec fn State.has_every_series_race(self) -> Bool {
  every key: (Int, Text) {
    if @series.row(key) is some(series) {
      every id in series.races { @races.row((key.0, id)) is not none }
    }
  }
}

// Like a new State, data that was saved before there were series has no series.
pub proof fn new_state_has_every_series_race() { claim State {}.has_every_series_race() }

// Only the latest round can be open or counting, which `is_counting` relies on.
spec fn State.has_rounds_in_line(self) -> Bool {
  every season: Int {
    every later: Int {
      if season < later and @rounds.row(season) is some(round) and @rounds.row(later) is not none {
        round.status is :closed
      }
    }
  }
}

pub proof fn new_state_has_rounds_in_line() { claim State {}.has_rounds_in_line() }

// Those who have had a boat are her skipper, and unless this change is a closing, those who had had
// her before it.
spec fn is_record_step(before: State, after: State) -> Bool {
  is_closing = any season: Int { closing_round(before, after, season) is not none }
  every member_id: Text {
    every sail: Text {
      after.has_had(member_id, sail)
        == (after.is_registered_to(member_id, sail)
          or (before.has_had(member_id, sail) and not is_closing))
    }
  }
}

// What's known of a boat, whether she's in the fleet or has left it.
spec fn State.on_record(self, sail: Text) -> Boat? { @boats.row(sail) else @former_boats.row(sail) }

// Once a boat has been through a closing she's never forgotten, and her figures stay as they are
// unless she's in the fleet at another.
spec fn keeps_every_history(before: State, after: State) -> Bool {
  is_closing = any season: Int { closing_round(before, after, season) is not none }
  every sail: Text {
    if before.on_record(sail) is some(was) and not was.revisions.is_empty() {
      after.on_record(sail) is some(now)
        and now.first_handicap == was.first_handicap
        and (now.revisions == was.revisions or (is_closing and before.boats.has(sail)))
    }
  }
}
