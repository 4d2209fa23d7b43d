// Counts a round's ballots, and gives every boat her new figures.
part proofs/tally

import json { Json }
import ./agreement { View }
import ./chains { all_of, Estimate, has_no_chain, joined }
import ./disagreements { Disagreement, miss }
import ./eligibility { Cast, Fleet }
import ./figures { Figure }
import ./fit
import ./handicap { Handicap, MaxChange, Wind }
import ./ordering { are_alike, in_standard_order }

pub data BoatFigures is Json { sail: Text, light: Figure, strong: Figure }

pub fn BoatFigures.previous_handicap(self) -> Handicap {
  Handicap { light: @light.previous, strong: @strong.previous }
}

pub fn BoatFigures.new_handicap(self) -> Handicap {
  Handicap { light: @light.new, strong: @strong.new }
}

fn BoatFigures.in_wind(self, wind: Wind) -> Figure {
  match wind {
    :light => @light
    :strong => @strong
  }
}

pub data Outcome { figures: List<BoatFigures>, disagreements: List<Disagreement> }

// What a round's count starts from. `reference` is a position in the fleet.
pub data CountInput { fleet: Fleet, casts: List<Cast>, reference: Size, max_change: MaxChange }

// Returns the figures in the fleet's order.
pub fn count(input: CountInput) -> Outcome {
  // Until a count ends, its round can't be closed or canceled, and the fleet can't change.
  claim terminates
  claim result.figures.size == input.fleet.boats.size
  claim every at, boat in input.fleet.boats { result.figures[at].sail == boat.sail }
  claim every wind: Wind {
    follows_chains(input, wind, figures_in(result.figures, wind))
  }

  claim every wind: Wind {
    if pool_of(input).ranks_correctly(wind) {
      resists_one_rival(input.ballots(wind), figures_in(result.figures, wind))
    }
  }

  claim lists_strongest(pool_of(input), result.figures, result.disagreements)

  outcome = count_pool(pool_of(input))
  proof pool_keeps_meaning(input, outcome.figures)
  outcome
}

// A count's input with just the estimates that count, and nothing to say who gave them. The ballots
// came in order of skipper, so even that order is gone.
data Pool {
  fleet: Fleet,
  light: List<List<Estimate>>,
  strong: List<List<Estimate>>,
  reference: Size,
  max_change: MaxChange,
}

fn pool_of(input: CountInput) -> Pool {
  Pool {
    fleet: input.fleet,
    light: in_standard_order(input.fleet.usable_ballots(input.casts, :light)),
    strong: in_standard_order(input.fleet.usable_ballots(input.casts, :strong)),
    reference: input.reference,
    max_change: input.max_change,
  }
}

fn Pool.ballots(self, wind: Wind) -> [List<Estimate>] {
  match wind {
    :light => @light
    :strong => @strong
  }
}

fn count_pool(pool: Pool) -> Outcome {
  claim every wind: Wind { follows_pool(pool, wind, figures_in(result.figures, wind)) }
  claim every wind: Wind {
    if pool.ranks_correctly(wind) {
      resists_one_rival(pool.ballots(wind), figures_in(result.figures, wind))
    }
  }

  (light, strong) = (figures_for(pool, :light), figures_for(pool, :strong))
  revised = List.filled_by(pool.fleet.boats.size, at => BoatFigures {
    sail: pool.fleet.boats[at].sail,
    light: light[at],
    strong: strong[at],
  })

  Outcome { figures: revised, disagreements: strongest_disagreements(pool, revised) }
}

fn figures_for(pool: Pool, wind: Wind) -> List<Figure> {
  claim follows_pool(pool, wind, result)
  claim if pool.ranks_correctly(wind) { resists_one_rival(pool.ballots(wind), result) }

  boats = pool.fleet.boats
  gains = fit.gains_on(pool.reference, boats.size, pool.ballots(wind))

  // The reference keeps her allowance, and the others are measured from it.
  anchor = boats[pool.reference].handicap.in_wind(wind)
  List.filled_by(boats.size, boat => {
    fitted = gains[boat].map(gain => anchor + gain)
    figures.revise(boats[boat].handicap.in_wind(wind), fitted, pool.max_change)
  })
}

fn strongest_disagreements(pool: Pool, revised: [BoatFigures]) -> List<Disagreement> {
  claim lists_strongest(pool, revised, result)

  disputed = disagreements_in(pool, :light, revised) + disagreements_in(pool, :strong, revised)
  prove every wind: Wind { covers_misses(pool, wind, revised, disputed) } by { cases wind }
  disagreements.strongest(disputed)
}

fn disagreements_in(pool: Pool, wind: Wind, revised: [BoatFigures]) -> List<Disagreement> {
  fitted = revised.map(boat => boat.in_wind(wind))
  disagreements.find(pool.fleet.boats, wind, all_of(pool.ballots(wind)), fitted)
}
