// The only ways to look inside a stored ballot. main.stet claims that there are no others.
import server/http { SignedIn }
import server/private_rows
import ./eligibility { Cast, Entrant, Fleet }
import ./handicap { Season }
import ./opinions { Ballot }
import ./state { State }
import ./tally { Outcome, Poll }

pub fn own_ballot(state: State, season: Season, caller: SignedIn<Text>) -> Ballot? {
  claim if result is not none { state.ballots.row((season, caller.id))?.owner == caller.id }

  sealed = try state.ballots.get((season, caller.id))
  sealed.read(private_rows.read_as(caller.id))
}

// Unseals a round's ballots, once voting has ended. Only their outcome leaves this function, and it
// names no skipper.
pub fn count_ballots(state: State, season: Season) -> Outcome {
  claim state.rounds.row(season)?.status == :counting

  round = state.rounds.get(season) else panic("only a round that exists is counted")
  if round.status is not :counting { panic("ballots are only unsealed for the count") }

  casts = state.ballots.all().under(season).values().map(sealed => {
    ballot = sealed.read(private_rows.read_as(sealed.owner)) else panic("its owner can read it")
    Cast { skipper_id: sealed.owner, comparisons: ballot.comparisons }
  })

  fleet = Fleet(state.boats.all().to_list().map(((sail, boat)) => Entrant {
    sail,
    skipper_id: boat.skipper?.id,
    handicap: boat.latest_handicap(),
  }))

  reference = fleet.position(round.reference) else panic("a reference boat can't be removed")
  tally.count(Poll { fleet, casts, reference, max_change: round.max_change })
}
