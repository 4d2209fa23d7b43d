// The only ways to look inside a stored ballot. main.stet claims that there are no others.
import server/http { SignedIn }
import server/private_rows { Private }
import ./comparisons { Ballot }
import ./eligibility { Cast, Entrant, Fleet }
import ./handicap { Season }
import ./state { Round, State }
import ./tally { Outcome, CountInput }

pub fn own_ballot(state: State, season: Season, caller: SignedIn<Text>) -> Ballot? {
  claim if result is not none { state.ballots.row((season, caller.id))?.owner == caller.id }

  sealed = try state.ballots.get((season, caller.id))
  sealed.read(private_rows.read_as(caller.id))
}

// An outcome, and the round that it was counted for. Only `count_ballots` makes one.
pub type Count {
  pub readonly season: Season,
  pub readonly round: Round,
  pub readonly outcome: Outcome,
}
  claim every figures in @outcome.figures {
    figures.light.follows_fit(@round.max_change) and figures.strong.follows_fit(@round.max_change)
  }

// The fleet is every stored boat, with the skipper and the handicap that she has now.
spec fn is_stored_fleet(fleet: Fleet, state: State) -> Bool {
  fleet.boats.size == state.boats.entries().size
    and every at, (sail, boat) in state.boats.entries() {
      fleet.boats[at].sail == sail
        and fleet.boats[at].skipper_id == boat.skipper?.id
        and fleet.boats[at].handicap == boat.latest_handicap()
    }
}

spec fn is_unsealed(cast: Cast, sealed: Private<Ballot>) -> Bool {
  cast.skipper_id == sealed.owner
    and sealed.read(private_rows.read_as(sealed.owner))?.comparisons == cast.comparisons
}

// There's a cast for each of this season's ballots, and no other.
spec fn are_stored_ballots(casts: [Cast], state: State, season: Season) -> Bool {
  casts.size == state.ballots.count_in(:under(season))
    and (every (key, sealed) in state.ballots.entries() {
      if key.0 == season {
        any cast in casts { is_unsealed(cast, sealed) }
      }
    })
    and every cast in casts {
      any (key, sealed) in state.ballots.entries() { key.0 == season and is_unsealed(cast, sealed) }
    }
}

// Unseals a round's ballots, once voting has ended. Only their outcome leaves this function, and it
// names no skipper.
pub fn count_ballots(state: State, season: Season) -> Count {
  claim state.rounds.row(season)?.status == :counting
  claim any tally.count(_) returned outcome { outcome == result.outcome }
  claim result.season == season and state.rounds.row(season) == result.round
  claim before tally.count(input) { is_stored_fleet(input.fleet, state) }
  claim before tally.count(input) { are_stored_ballots(input.casts, state, season) }
  claim before tally.count(input) {
    state.rounds.row(season) is some(terms)
      and input.max_change == terms.max_change
      and input.fleet.boats.get(input.reference)?.sail == terms.reference
  }

  round = state.rounds.get(season) else panic("only a round that exists is counted")
  if round.status is not :counting { panic("ballots are only unsealed for the count") }

  casts = unseal(state, season)
  fleet = Fleet(state.boats.all().to_list().map(((sail, boat)) => Entrant {
    sail,
    skipper_id: boat.skipper?.id,
    handicap: boat.latest_handicap(),
  }))

  reference = fleet.position(round.reference) else panic("a reference boat can't be removed")
  outcome = tally.count(CountInput { fleet, casts, reference, max_change: round.max_change })
  Count { season, round, outcome }
}

fn unseal(state: State, season: Season) -> List<Cast> {
  claim are_stored_ballots(result, state, season)

  stored = state.ballots.all().under(season).to_list()
  prove every (key, sealed) in stored {
    key.0 == season and state.ballots.entries().has((key, sealed))
  }

  prove every (key, sealed) in state.ballots.entries() {
    if key.0 == season { stored.has((key, sealed)) }
  }

  casts = stored.map(((_, sealed)) => {
    ballot = sealed.read(private_rows.read_as(sealed.owner)) else panic("its owner can read it")
    Cast { skipper_id: sealed.owner, comparisons: ballot.comparisons }
  })

  prove every at, (_, sealed) in stored { is_unsealed(casts[at], sealed) }
  casts
}
