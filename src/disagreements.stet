// The pairs of boats on which some skipper is furthest from the fit. No skipper is named.
import json { Json }
import ./chains { Estimate }
import ./eligibility { Entrant }
import ./figures { Figure }
import ./handicap { Wind }

const max_shown = 20

// `lowest`, `highest` and `fitted` are what `boat` gains on `rival`. `gap` is how far the furthest
// of the estimates is from the fit.
pub data Disagreement is Json {
  boat: Text,
  rival: Text,
  wind: Wind,
  estimates: Int,
  lowest: Int,
  highest: Int,
  fitted: Int,
  gap: Int,
}

// Returns each fitted pair that has an estimate which differs from the fit. That's the fit before
// the yearly limit, since a limit that holds a boat back isn't a disagreement.
pub fn find(
  boats: [Entrant],
  wind: Wind,
  estimates: [Estimate],
  figures: [Figure],
) -> List<Disagreement> {
  var gains = Map<(Size, Size), List<Int>>()
  for estimate in estimates {
    // Always the same way round, so that the direction says nothing about who gave it.
    if estimate.boat < estimate.rival {
      gains.get_or_insert((estimate.boat, estimate.rival), []).push(estimate.gain)
    } else {
      gains.get_or_insert((estimate.rival, estimate.boat), []).push(-estimate.gain)
    }
  }

  gains.filter_map(((boat, rival), given) => {
    fitted = (try figures[boat].fitted) - (try figures[rival].fitted)
    (lowest, highest) = (try given.min(), try given.max())
    gap = max(highest - fitted, fitted - lowest)
    if gap == 0 { return none }

    Disagreement {
      boat: boats[boat].sail,
      rival: boats[rival].sail,
      wind,
      estimates: given.size,
      lowest,
      highest,
      fitted,
      gap,
    }
  })
}

// The widest gap comes first. Ties go by sail number, and not by the order of the ballots.
pub fn strongest(take all: List<Disagreement>) -> List<Disagreement> {
  all.sort_by(it => (-it.gap, it.boat[..], it.rival[..], Int(it.wind)))
  all.truncate(max_shown)
  all
}
