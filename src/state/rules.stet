// The rules that every change to the stored data follows.
part of state

// Returns the round for this season, if this is the change that closes it.
fn closing_round(before: State, after: State, season: Int) -> Round? {
  round = try before.rounds.get(season)
  if round.status is :counting and after.rounds.get(season)?.status == :closed {
    round
  } else {
    none
  }
}

// A boat leaves only if any history of hers is kept, and comes in with just the one that was kept.
fn is_fleet_step(before: State, after: State, sail: Str, was: Boat?, now: Boat?) -> Bool {
  match (was, now) {
    (some(old_boat), some(new_boat)) => is_handicap_step(before, after, old_boat, new_boat)
    (some(left), none) => left.revisions.is_empty() or after.former_boats.get(sail) == left
    (none, some(new_boat)) => {
      former = before.former_boats.get(sail) else return new_boat.revisions.is_empty()
      new_boat.first_handicap == former.first_handicap and new_boat.revisions == former.revisions
    }
    (none, none) => true
  }
}

// A former boat's row is written only as she leaves, and removed only as she comes back.
fn is_former_boat_step(before: State, after: State, sail: Str, now: Boat?) -> Bool {
  if now is none { return not before.boats.has(sail) and after.boats.has(sail) }
  before.boats.get(sail) == now and not after.boats.has(sail)
}

// A boat's history grows only as a round closes.
fn is_handicap_step(before: State, after: State, old_boat: Boat, new_boat: Boat) -> Bool {
  if new_boat.first_handicap != old_boat.first_handicap { return false }
  if new_boat.revisions == old_boat.revisions { return true }

  added = new_boat.revisions.last() else return false
  round = closing_round(before, after, added.season) else return false
  new_boat.revisions == old_boat.revisions + [added] and Wind.all.all(wind => {
    change = added.handicap.in_wind(wind) - old_boat.latest_handicap().in_wind(wind)
    change.abs() <= round.max_change
  })
}

// The outcome lists each boat once, with the handicap that she had, and her history has gained just
// its new figures for her.
fn is_in_effect(before: State, after: State, season: Int, outcome: Outcome) -> Bool {
  sails = before.boats.keys_in(:all)
  outcome.figures.size == sails.size and every at, sail in sails {
    is_revised_to(outcome.figures[at], sail, season, before.boats.get(sail), after.boats.get(sail))
  }
}

pub fn is_revised_to(figures: BoatFigures, sail: Str, season: Int, was: Boat?, now: Boat?) -> Bool {
  (some(old_boat), some(new_boat)) = (was, now) else return false
  added = new_boat.revisions.last() else return false
  figures.sail == sail
    and new_boat.revisions == old_boat.revisions + [added]
    and added.season == season
    and added.handicap == Handicap { light: figures.light.new, strong: figures.strong.new }
    and old_boat.latest_handicap()
      == Handicap { light: figures.light.previous, strong: figures.strong.previous }
}

// A round's terms can change only while it's open, and it never goes back.
fn is_round_step(before: Round?, after: Round?) -> Bool {
  match (before?.status, after?.status) {
    (none | some(:open), none | some(:open)) => true
    (some(:open), some(:counting)) | (some(:counting), some(:closed)) => {
      before?.reference == after?.reference and before?.max_change == after?.max_change
    }
    else => before == after
  }
}

pub State is saved_state.Stored {
  keeps_members = true

  // This runs after every change, and if a rule is broken, nothing is saved.
  fn rules(before: State, after: State, edit tx: Tx) {
    // A new table won't compile until it's listed here.
    State { boats, former_boats, races, series, rounds, outcomes, ballots, former_skippers: _ } =
      after

    is_committee = tx.role >= committee_role
    kept_fleet = tx.keeps_rule(
      "only the committee changes the fleet",
      boats.all_changes(before.boats, (_, _, _) => is_committee),
    )
    proved require kept_fleet

    kept_races = tx.keeps_rule(
      "only the committee records or removes a race",
      races.all_changes(before.races, (_, _, _) => is_committee),
    )
    proved require kept_races

    enters_fleet = races.all_changes(before.races, (_, _, now) => {
      saved = now else return true
      saved.entries.all(entry => boats.has(entry.sail))
    })

    kept_entries = tx.keeps_rule("a new race names only boats in the fleet", enters_fleet)
    proved require kept_entries

    kept_series = tx.keeps_rule(
      "only the committee defines or removes a series",
      series.all_changes(before.series, (_, _, _) => is_committee),
    )
    proved require kept_series

    has_races = series.all_changes(before.series, ((season, _), _, now) => {
      saved = now else return true
      saved.races.all(id => races.has((season, id)))
    })

    leaves_races = races.all_changes(before.races, ((season, id), was, _) => {
      was is none or after.series_with(season, id) is none
    })

    kept_series_races =
      tx.keeps_rule("a series' races exist, and don't change", has_races and leaves_races)
    proved require kept_series_races
    if not tx.skips_proof {
      proved require if before.has_every_series_race() { after.has_every_series_race() }
    }

    kept_rounds = tx.keeps_rule(
      "only the committee runs a round",
      rounds.all_changes(before.rounds, (_, _, _) => is_committee),
    )
    proved require kept_rounds

    kept_order = tx.keeps_rule(
      "a round is opened, counted and closed, in that order",
      rounds.all_changes(before.rounds, (_, was, now) => is_round_step(was, now)),
    )
    proved require kept_order

    is_in_line = rounds.all_changes(before.rounds, (season, was, _) => {
      (latest, round) = before.latest_round() else return true
      was is not none or (latest < season and round.status is :closed)
    })

    kept_line = tx.keeps_rule("a new round follows the last one's closing", is_in_line)
    proved require kept_line

    is_own_and_in_time = ballots.all_changes(before.ballots, ((season, skipper_id), _, now) => {
      status = rounds.get(season)?.status
      is_canceled = status is none and now is none
      is_canceled
        or (status == :open
          and skipper_id == tx.user_id
          and (now is none or now?.owner == skipper_id))
    })

    kept_ballots = tx.keeps_rule(
      "only its skipper changes a ballot, while the round is open",
      is_own_and_in_time,
    )
    proved require kept_ballots

    // A round that was saved before there was this limit keeps all of its ballots.
    has_room = ballots.all_changes(before.ballots, ((season, _), was, _) => {
      was is not none or ballots.count_under(season) <= max_ballots
    })

    kept_room = tx.keeps_rule("a round takes at most 1,000 ballots", has_room)
    proved require kept_room

    is_still = not after.is_counting() or boats.all_changes(before.boats, (_, _, _) => false)
    tx.guard_rule("the fleet stands still during a count", is_still)
    if not tx.skips_proof {
      proved require if before.has_rounds_in_line() { after.has_rounds_in_line() and is_still }
    }

    // This rule is about rows that the change doesn't touch too, so it's proved and isn't run.
    if not tx.skips_proof {
      proved require if before.remembers_only_the_past() {
        after.remembers_only_the_past() and is_record_step(before, after)
      }
    }

    kept_limit = tx.keeps_rule(
      "a handicap changes only at a closing, and within its limit",
      boats.all_changes(
        before.boats,
        (sail, was, now) => is_fleet_step(before, after, sail, was, now),
      ),
    )
    proved require kept_limit

    kept_former_boats = tx.keeps_rule(
      "a boat's history stays as it was while she's away",
      former_boats.all_changes(
        before.former_boats,
        (sail, _, now) => is_former_boat_step(before, after, sail, now),
      ),
    )
    proved require kept_former_boats
    if not tx.skips_proof {
      proved require keeps_every_history(before, after)
    }

    is_applied = rounds.all_changes(before.rounds, (season, _, _) => {
      closing_round(before, after, season) is none
        or (outcomes.get(season) is some(outcome)
          and is_in_effect(before, after, season, outcome)
          and boats.all_changes(before.boats, (_, was, _) => was is not none))
    })

    kept_figures = tx.keeps_rule("a closing gives every boat the figures in its report", is_applied)
    proved require kept_figures

    kept_outcomes = tx.keeps_rule(
      "an outcome is saved as its round closes, and never changes",
      outcomes.all_changes(
        before.outcomes,
        (season, _, _) => closing_round(before, after, season) is not none,
      ),
    )
    proved require kept_outcomes

    tx.guard_rule(
      "the fleet has at most 1,000 boats",
      boats.size() <= max_boats,
      message: "The fleet is full.",
    )
  }
}
