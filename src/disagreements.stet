// The pairs of boats on which some skipper is furthest from the fit. No skipper is named.
import json { Json }
import ./chains { Estimate }
import ./eligibility { Entrant }
import ./figures { Figure }
import ./handicap { Wind }

const max_shown = 20

// `lowest`, `highest` and `fitted` are what `boat` gains on `rival`. `gap` is how far the furthest
// of the estimates is from the fit.
pub data Disagreement is Json {
  boat: Text,
  rival: Text,
  wind: Wind,
  estimates: Int,
  lowest: Int,
  highest: Int,
  fitted: Int,
  gap: Int,
}

pub spec fn Disagreement.subject(self) -> (Text, Text, Wind) { (@boat, @rival, @wind) }

// What each estimate of this pair says that `boat` gains on `rival`, whichever way round it's put.
spec fn gains_given(estimates: [Estimate], boat: Int, rival: Int) -> List<Int> {
  estimates.filter_map(it => {
    if it.boat == rival and it.rival == boat { return some(0 - it.gain) }
    if it.boat == boat and it.rival == rival { some(it.gain) } else { none }
  })
}

// Its numbers are true of these gains and this fitted one, and some gain differs from the fit.
spec fn Disagreement.sums_up(self, given: [Int], fitted: Int) -> Bool {
  @estimates == given.size
    and @fitted == fitted
    and given.has(@lowest)
    and given.has(@highest)
    and (every gain in given { @lowest <= gain <= @highest })
    and @gap == max(@highest - fitted, fitted - @lowest)
    and @gap > 0
}

// It names two fitted boats in the fleet's order, and sums up all the estimates of that pair.
pub spec fn Disagreement.is_true_of(
  self,
  boats: [Entrant],
  estimates: [Estimate],
  figures: [Figure],
) -> Bool {
  any boat in 0..boats.size {
    any rival in boat..boats.size {
      boats[boat].sail == @boat
        and boats[rival].sail == @rival
        and figures.get(boat)?.fitted is some(ahead)
        and figures.get(rival)?.fitted is some(behind)
        and @sums_up(gains_given(estimates, boat, rival), ahead - behind)
    }
  }
}

// How far an estimate is from the fit. It's 0 if either boat wasn't fitted.
pub spec fn miss(estimate: Estimate, figures: [Figure]) -> Int {
  ahead = figures.get(estimate.boat)?.fitted else return 0
  behind = figures.get(estimate.rival)?.fitted else return 0
  max(estimate.gain - (ahead - behind), (ahead - behind) - estimate.gain)
}

pub spec fn Disagreement.is_about(self, estimate: Estimate, boats: [Entrant]) -> Bool {
  boats.get(min(estimate.boat, estimate.rival))?.sail == @boat
    and boats.get(max(estimate.boat, estimate.rival))?.sail == @rival
}

// Returns each fitted pair that has an estimate which differs from the fit. That's the fit before
// the yearly limit, since a limit that holds a boat back isn't a disagreement.
pub fn find(
  boats: [Entrant],
  wind: Wind,
  estimates: [Estimate],
  figures: [Figure],
) -> List<Disagreement> {
  claim every found in result {
    found.wind == wind and found.is_true_of(boats, estimates, figures)
  }

  claim every estimate in estimates {
    if miss(estimate, figures) > 0 {
      any found in result {
        found.is_about(estimate, boats) and found.gap >= miss(estimate, figures)
      }
    }
  }

  claim if boats.all_distinct(boat => boat.sail) { result.all_distinct(it => it.subject()) }

  by_pair(estimates).filter_map(((boat, rival), given) => {
    fitted = (try figures[boat].fitted) - (try figures[rival].fitted)
    (lowest, highest) = (try given.min(), try given.max())
    gap = max(highest - fitted, fitted - lowest)
    if gap == 0 { return none }

    Disagreement {
      boat: boats[boat].sail,
      rival: boats[rival].sail,
      wind,
      estimates: given.size,
      lowest,
      highest,
      fitted,
      gap,
    }
  })
}

fn by_pair(estimates: [Estimate]) -> Map<(Size, Size), List<Int>> {
  claim every (boat, rival), given in result {
    boat <= rival and given == gains_given(estimates, boat, rival)
  }

  claim every it in estimates { result.has((min(it.boat, it.rival), max(it.boat, it.rival))) }

  var gains = Map<(Size, Size), List<Int>>()
  for at, estimate in estimates {
    invariant every boat: Size {
      every rival: Size {
        if boat <= rival {
          (gains.get((boat, rival)) else []) == gains_given(estimates[..at], boat, rival)
        } else {
          not gains.has((boat, rival))
        }
      }
    }

    // Always the same way round, so that the direction says nothing about who gave it.
    if estimate.boat < estimate.rival {
      gains.get_or_insert((estimate.boat, estimate.rival), []).push(estimate.gain)
    } else {
      gains.get_or_insert((estimate.rival, estimate.boat), []).push(-estimate.gain)
    }
  }

  gains
}

// The widest gap comes first. Ties go by sail number, and not by the order of the ballots.
pub fn strongest(take all: List<Disagreement>) -> List<Disagreement> {
  claim result.size == min((old all).size, 20)
  claim every shown in result { result.count_of(shown) <= (old all).count_of(shown) }
  claim every i in 1..result.size { result[i - 1].gap >= result[i].gap }
  claim every other in old all {
    result.has(other) or (result.size == 20 and every shown in result { shown.gap >= other.gap })
  }

  claim if (old all).all_distinct(it => it.subject()) { result.all_distinct(it => it.subject()) }

  all.sort_by(it => (-it.gap, it.boat[..], it.rival[..], Int(it.wind)))
  all.truncate(max_shown)
  all
}
