// The rules that every change to the stored data follows, by subject. Each is checked as the server
// runs, and the `proved require` after it says that no route can break it.
part of state

pub State is saved_state.Stored {
  keeps_members = true

  // This runs after every change, and if a rule is broken, nothing is saved.
  fn rules(before: State, after: State, edit tx: Tx) {
    // A new table won't compile until it's listed here, as a reminder to give it rules.
    State {
      boats: _,
      former_boats: _,
      former_skippers: _,
      races: _,
      series: _,
      rounds: _,
      ballots: _,
      outcomes: _,
    } = after

    keep_fleet_rules(before, after, edit tx)
    keep_history_rules(before, after, edit tx)
    keep_race_rules(before, after, edit tx)
    keep_round_rules(before, after, edit tx)
    keep_ballot_rules(before, after, edit tx)
    keep_closing_rules(before, after, edit tx)

    // This rule's proof needs a fact about all the rounds, so it's with those below.
    is_still = not after.is_counting() or after.boats.all_changes(before.boats, (_, _, _) => false)
    tx.guard_rule("the fleet stands still during a count", is_still)

    // These are also about rows that the change doesn't touch, so they're proved and never run. The
    // `if` only leaves out the tests that break a rule on purpose, since package.stet lets no route
    // skip its proof.
    if not tx.skips_proof {
      proved require keeps_every_history(before, after)
      proved require if before.remembers_only_the_past() {
        after.remembers_only_the_past() and is_record_step(before, after)
      }

      proved require if before.has_every_series_race() { after.has_every_series_race() }
      proved require if before.has_rounds_in_line() { after.has_rounds_in_line() and is_still }
    }
  }
}

fn is_committee(tx: Tx) -> Bool { tx.role >= committee_role }

inline fn keep_fleet_rules(before: State, after: State, edit tx: Tx) {
  by_committee = after.boats.all_changes(before.boats, (_, _, _) => is_committee(tx))
  kept_committee = tx.keeps_rule("only the committee changes the fleet", by_committee)
  proved require kept_committee

  // No route tests this first, so its message is the refusal.
  has_room = after.boats.size() <= max_boats
  tx.guard_rule("the fleet has at most 1,000 boats", has_room, message: "The fleet is full.")
}

inline fn keep_history_rules(before: State, after: State, edit tx: Tx) {
  is_within_limit = after.boats.all_changes(before.boats, (_, was, now) => match (was, now) {
    (some(old_boat), some(new_boat)) => is_handicap_step(before, after, old_boat, new_boat)
    else => true
  })

  kept_limit =
    tx.keeps_rule("a handicap changes only at a closing, and within its limit", is_within_limit)
  proved require kept_limit

  takes_history = after.boats.all_changes(before.boats, (sail, was, now) => match (was, now) {
    (some(left), none) => left.revisions.is_empty() or after.former_boats.get(sail) == left
    (none, some(new_boat)) => has_former_history(new_boat, before.former_boats.get(sail))
    else => true
  })

  kept_history =
    tx.keeps_rule("a boat leaves with her history, and comes back with the same", takes_history)
  proved require kept_history

  is_left_alone = after.former_boats.all_changes(before.former_boats, (sail, _, now) => {
    is_former_boat_step(before, after, sail, now)
  })

  kept_away = tx.keeps_rule("a boat's history stays as it was while she's away", is_left_alone)
  proved require kept_away
}

// A boat's history grows only as a round closes.
fn is_handicap_step(before: State, after: State, old_boat: Boat, new_boat: Boat) -> Bool {
  if new_boat.first_handicap != old_boat.first_handicap { return false }
  if new_boat.revisions == old_boat.revisions { return true }

  added = new_boat.revisions.last() else return false
  round = closing_round(before, after, added.season) else return false
  new_boat.revisions == old_boat.revisions + [added] and Wind.all.all(wind => {
    change = added.handicap.in_wind(wind) - old_boat.latest_handicap().in_wind(wind)
    change.abs() <= round.max_change
  })
}

// A boat comes in with just the history that was kept for her, if any was.
fn has_former_history(boat: Boat, former: Boat?) -> Bool {
  kept = former else return boat.revisions.is_empty()
  boat.first_handicap == kept.first_handicap and boat.revisions == kept.revisions
}

// A former boat's row is written only as she leaves, and removed only as she comes back.
fn is_former_boat_step(before: State, after: State, sail: Str, now: Boat?) -> Bool {
  if now is none { return not before.boats.has(sail) and after.boats.has(sail) }
  before.boats.get(sail) == now and not after.boats.has(sail)
}

inline fn keep_race_rules(before: State, after: State, edit tx: Tx) {
  races_by_committee = after.races.all_changes(before.races, (_, _, _) => is_committee(tx))
  kept_races = tx.keeps_rule("only the committee records or removes a race", races_by_committee)
  proved require kept_races

  enters_fleet = after.races.all_changes(before.races, (_, _, now) => {
    saved = now else return true
    saved.entries.all(entry => after.boats.has(entry.sail))
  })

  kept_entries = tx.keeps_rule("a new race names only boats in the fleet", enters_fleet)
  proved require kept_entries

  series_by_committee = after.series.all_changes(before.series, (_, _, _) => is_committee(tx))
  kept_series = tx.keeps_rule("only the committee defines or removes a series", series_by_committee)
  proved require kept_series

  has_races = after.series.all_changes(before.series, ((season, _), _, now) => {
    saved = now else return true
    saved.races.all(id => after.races.has((season, id)))
  })

  leaves_races = after.races.all_changes(before.races, ((season, id), was, _) => {
    was is none or after.series_with(season, id) is none
  })

  kept_series_races =
    tx.keeps_rule("a series' races exist, and don't change", has_races and leaves_races)
  proved require kept_series_races
}

inline fn keep_round_rules(before: State, after: State, edit tx: Tx) {
  by_committee = after.rounds.all_changes(before.rounds, (_, _, _) => is_committee(tx))
  kept_committee = tx.keeps_rule("only the committee runs a round", by_committee)
  proved require kept_committee

  is_in_order = after.rounds.all_changes(before.rounds, (_, was, now) => is_round_step(was, now))
  kept_order = tx.keeps_rule("a round is opened, counted and closed, in that order", is_in_order)
  proved require kept_order

  is_in_line = after.rounds.all_changes(before.rounds, (season, was, _) => {
    (latest, round) = before.latest_round() else return true
    was is not none or (latest < season and round.status is :closed)
  })

  kept_line = tx.keeps_rule("a new round follows the last one's closing", is_in_line)
  proved require kept_line
}

// A round's terms can change only while it's open, and it never goes back.
fn is_round_step(before: Round?, after: Round?) -> Bool {
  match (before?.status, after?.status) {
    (none | some(:open), none | some(:open)) => true
    (some(:open), some(:counting)) | (some(:counting), some(:closed)) => {
      before?.reference == after?.reference and before?.max_change == after?.max_change
    }
    else => before == after
  }
}

inline fn keep_ballot_rules(before: State, after: State, edit tx: Tx) {
  is_own = after.ballots.all_changes(before.ballots, ((season, skipper_id), _, now) => {
    status = after.rounds.get(season)?.status
    is_canceled = status is none and now is none
    is_canceled
      or (status == :open
        and skipper_id == tx.user_id
        and (now is none or now?.owner == skipper_id))
  })

  kept_own = tx.keeps_rule("only its skipper changes a ballot, while the round is open", is_own)
  proved require kept_own

  // A round that was saved before there was this limit keeps all of its ballots.
  has_room = after.ballots.all_changes(before.ballots, ((season, _), was, _) => {
    was is not none or after.ballots.count_under(season) <= max_ballots
  })

  kept_room = tx.keeps_rule("a round takes at most 1,000 ballots", has_room)
  proved require kept_room
}

inline fn keep_closing_rules(before: State, after: State, edit tx: Tx) {
  is_applied = after.rounds.all_changes(before.rounds, (season, _, _) => {
    closing_round(before, after, season) is none
      or (after.outcomes.get(season) is some(outcome)
        and is_in_effect(before, after, season, outcome)
        and after.boats.all_changes(before.boats, (_, was, _) => was is not none))
  })

  kept_figures = tx.keeps_rule("a closing gives every boat the figures in its report", is_applied)
  proved require kept_figures

  is_at_closing = after.outcomes.all_changes(before.outcomes, (season, _, _) => {
    closing_round(before, after, season) is not none
  })

  kept_outcomes =
    tx.keeps_rule("an outcome is saved as its round closes, and never changes", is_at_closing)
  proved require kept_outcomes
}

// Returns the round for this season, if this is the change that closes it.
fn closing_round(before: State, after: State, season: Int) -> Round? {
  round = try before.rounds.get(season)
  if round.status is :counting and after.rounds.get(season)?.status == :closed {
    round
  } else {
    none
  }
}

// The outcome lists each boat once, with the handicap that she had, and her history has gained just
// its new figures for her.
fn is_in_effect(before: State, after: State, season: Int, outcome: Outcome) -> Bool {
  sails = before.boats.keys_in(:all)
  outcome.figures.size == sails.size and every at, sail in sails {
    is_revised_to(outcome.figures[at], sail, season, before.boats.get(sail), after.boats.get(sail))
  }
}

pub fn is_revised_to(figures: BoatFigures, sail: Str, season: Int, was: Boat?, now: Boat?) -> Bool {
  (some(old_boat), some(new_boat)) = (was, now) else return false
  added = new_boat.revisions.last() else return false
  figures.sail == sail
    and new_boat.revisions == old_boat.revisions + [added]
    and added.season == season
    and added.handicap == Handicap { light: figures.light.new, strong: figures.strong.new }
    and old_boat.latest_handicap()
      == Handicap { light: figures.light.previous, strong: figures.strong.previous }
}
