// The only ways to look inside a stored ballot. main.stet claims that there are no others.
import server/http { SignedIn }
import server/private_rows
import ./handicap { Season }
import ./opinions { Ballot }
import ./state { State }

pub fn own_ballot(state: State, season: Season, caller: SignedIn<Text>) -> Ballot? {
  claim if result is not none { state.ballots.row((season, caller.id))?.owner == caller.id }

  sealed = try state.ballots.get((season, caller.id))
  sealed.read(private_rows.read_as(caller.id))
}
