// Counts a round's ballots, and gives every boat her new figures.
import json { Json }
import ./chains { Estimate, has_no_chain }
import ./disagreements { Disagreement, miss }
import ./eligibility { Cast, Fleet }
import ./figures { Figure }
import ./fit { all_of }
import ./handicap { Handicap, MaxChange, Wind }

pub data BoatFigures is Json { sail: Text, light: Figure, strong: Figure }

pub fn BoatFigures.previous_handicap(self) -> Handicap {
  Handicap { light: @light.previous, strong: @strong.previous }
}

pub fn BoatFigures.new_handicap(self) -> Handicap {
  Handicap { light: @light.new, strong: @strong.new }
}

pub data Outcome { figures: List<BoatFigures>, disagreements: List<Disagreement> }

// What a round's count starts from. `reference` is a position in the fleet.
pub data Poll { fleet: Fleet, casts: List<Cast>, reference: Size, max_change: MaxChange }

fn estimates_in(poll: Poll, wind: Wind) -> List<Estimate> {
  all_of(poll.fleet.usable_ballots(poll.casts, wind))
}

// A boat moves by no more than the limit. She's fitted just if a chain of the comparisons that
// count links her to the reference, and otherwise she doesn't move at all. If she's fitted, she
// goes as near to the fit as the limit allows. The reference is fitted where she is, and stays
// there.
spec fn is_fair(poll: Poll, wind: Wind, boat: Int, previous: Int, figure: Figure) -> Bool {
  estimates = estimates_in(poll, wind)
  is_unlinked = has_no_chain(estimates, poll.reference, boat)
  previous - poll.max_change <= figure.new <= previous + poll.max_change
    and (figure.fitted is none) == is_unlinked
    and (if is_unlinked { figure.new == previous })
    and figure.previous == previous
    and figure.follows_fit(poll.max_change)
    and (if boat == poll.reference { figure.fitted == previous and figure.new == previous })
}

// What's listed for this wind is true. An estimate that differs from the fit is only left out if
// twenty pairs are listed that differ as much.
spec fn lists_strongest(poll: Poll, wind: Wind, revised: [Figure], listed: [Disagreement]) -> Bool {
  (boats, estimates) = (poll.fleet.boats, estimates_in(poll, wind))
  (every it in listed { it.wind != wind or it.is_true_of(boats, estimates, revised) })
    and every estimate in estimates {
      miss(estimate, revised) == 0
        or (any it in listed { it.wind == wind and it.is_about(estimate, boats) })
        or (listed.size == 20 and every it in listed { it.gap >= miss(estimate, revised) })
    }
}

// There are at most twenty, none comes twice, and the widest gap is first.
spec fn is_ranked(listed: [Disagreement]) -> Bool {
  listed.size <= 20
    and listed.all_distinct(it => it.subject())
    and every i in 1..listed.size { listed[i - 1].gap >= listed[i].gap }
}

fn figures_for(poll: Poll, wind: Wind) -> List<Figure> {
  boats = poll.fleet.boats
  gains = fit.gains_on(poll.reference, boats.size, poll.fleet.usable_ballots(poll.casts, wind))

  // The reference keeps her allowance, and the others are measured from it.
  anchor = boats[poll.reference].handicap.in_wind(wind)
  List.filled_by(boats.size, boat => {
    fitted = gains[boat].map(gain => anchor + gain)
    figures.revise(boats[boat].handicap.in_wind(wind), fitted, poll.max_change)
  })
}

fn disagreements_in(poll: Poll, wind: Wind, revised: [Figure]) -> List<Disagreement> {
  disagreements.find(poll.fleet.boats, wind, estimates_in(poll, wind), revised)
}

fn strongest_disagreements(poll: Poll, light: [Figure], strong: [Figure]) -> List<Disagreement> {
  claim lists_strongest(poll, :light, light, result)
  claim lists_strongest(poll, :strong, strong, result)
  claim is_ranked(result)

  disputed = disagreements_in(poll, :light, light) + disagreements_in(poll, :strong, strong)
  prove poll.fleet.boats.all_distinct(boat => boat.sail)
  prove disputed.all_distinct(it => it.subject())
  prove every estimate in estimates_in(poll, :light) {
    miss(estimate, light) == 0 or any it in disputed {
      it.wind is :light
        and it.is_about(estimate, poll.fleet.boats)
        and it.gap >= miss(estimate, light)
    }
  }

  prove every estimate in estimates_in(poll, :strong) {
    miss(estimate, strong) == 0 or any it in disputed {
      it.wind is :strong
        and it.is_about(estimate, poll.fleet.boats)
        and it.gap >= miss(estimate, strong)
    }
  }

  disagreements.strongest(disputed)
}

// Returns the figures in the fleet's order.
pub fn count(poll: Poll) -> Outcome {
  claim result.figures.size == poll.fleet.boats.size
  claim every at, boat in poll.fleet.boats {
    result.figures[at].sail == boat.sail
      and is_fair(poll, :light, at, boat.handicap.light, result.figures[at].light)
      and is_fair(poll, :strong, at, boat.handicap.strong, result.figures[at].strong)
  }

  claim lists_strongest(poll, :light, result.figures.map(it => it.light), result.disagreements)
  claim lists_strongest(poll, :strong, result.figures.map(it => it.strong), result.disagreements)
  claim is_ranked(result.disagreements)

  (light, strong) = (figures_for(poll, :light), figures_for(poll, :strong))
  Outcome {
    figures: List.filled_by(poll.fleet.boats.size, at => BoatFigures {
      sail: poll.fleet.boats[at].sail,
      light: light[at],
      strong: strong[at],
    }),
    disagreements: strongest_disagreements(poll, light, strong),
  }
}
