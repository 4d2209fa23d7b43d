// Counts a round's ballots, and gives every boat her new figures.
import json { Json }
import ./chains { has_no_chain }
import ./disagreements { Disagreement }
import ./eligibility { Cast, Fleet }
import ./figures { Figure }
import ./fit { all_of }
import ./handicap { Handicap, MaxChange, Wind }

pub data BoatFigures is Json { sail: Text, light: Figure, strong: Figure }

pub fn BoatFigures.previous_handicap(self) -> Handicap {
  Handicap { light: @light.previous, strong: @strong.previous }
}

pub fn BoatFigures.new_handicap(self) -> Handicap {
  Handicap { light: @light.new, strong: @strong.new }
}

pub data Outcome { figures: List<BoatFigures>, disagreements: List<Disagreement> }

// What a round's count starts from. `reference` is a position in the fleet.
pub data Poll { fleet: Fleet, casts: List<Cast>, reference: Size, max_change: MaxChange }

// A boat moves by no more than the limit. She's fitted just if a chain of the comparisons that
// count links her to the reference, and otherwise she doesn't move at all. If she's fitted, she
// goes as near to the fit as the limit allows. The reference is fitted where she is, and stays
// there.
spec fn is_fair(poll: Poll, wind: Wind, boat: Int, previous: Int, figure: Figure) -> Bool {
  estimates = all_of(poll.fleet.usable_ballots(poll.casts, wind))
  is_unlinked = has_no_chain(estimates, poll.reference, boat)
  previous - poll.max_change <= figure.new <= previous + poll.max_change
    and (figure.fitted is none) == is_unlinked
    and (if is_unlinked { figure.new == previous })
    and figure.previous == previous
    and figure.follows_fit(poll.max_change)
    and (if boat == poll.reference { figure.fitted == previous and figure.new == previous })
}

fn figures_for(poll: Poll, wind: Wind) -> List<Figure> {
  boats = poll.fleet.boats
  gains = fit.gains_on(poll.reference, boats.size, poll.fleet.usable_ballots(poll.casts, wind))

  // The reference keeps her allowance, and the others are measured from it.
  anchor = boats[poll.reference].handicap.in_wind(wind)
  List.filled_by(boats.size, boat => {
    fitted = gains[boat].map(gain => anchor + gain)
    figures.revise(boats[boat].handicap.in_wind(wind), fitted, poll.max_change)
  })
}

fn disagreements_in(poll: Poll, wind: Wind, revised: [Figure]) -> List<Disagreement> {
  estimates = all_of(poll.fleet.usable_ballots(poll.casts, wind))
  disagreements.find(poll.fleet.boats, wind, estimates, revised)
}

// Returns the figures in the fleet's order.
pub fn count(poll: Poll) -> Outcome {
  claim result.figures.size == poll.fleet.boats.size
  claim every at, boat in poll.fleet.boats {
    result.figures[at].sail == boat.sail
      and is_fair(poll, :light, at, boat.handicap.light, result.figures[at].light)
      and is_fair(poll, :strong, at, boat.handicap.strong, result.figures[at].strong)
  }

  (light, strong) = (figures_for(poll, :light), figures_for(poll, :strong))
  disputed = disagreements_in(poll, :light, light) + disagreements_in(poll, :strong, strong)
  Outcome {
    figures: List.filled_by(poll.fleet.boats.size, at => BoatFigures {
      sail: poll.fleet.boats[at].sail,
      light: light[at],
      strong: strong[at],
    }),
    disagreements: disagreements.strongest(disputed),
  }
}
