// Counts a round's ballots, and gives every boat her new figures.
import json { Json }
import ./agreement { View }
import ./chains { all_of, Estimate, has_no_chain, joined }
import ./disagreements { Disagreement, miss }
import ./eligibility { Cast, Fleet }
import ./figures { Figure }
import ./fit
import ./handicap { Handicap, MaxChange, Wind }
import ./ordering { are_alike, in_standard_order }

pub data BoatFigures is Json { sail: Text, light: Figure, strong: Figure }

pub fn BoatFigures.previous_handicap(self) -> Handicap {
  Handicap { light: @light.previous, strong: @strong.previous }
}

pub fn BoatFigures.new_handicap(self) -> Handicap {
  Handicap { light: @light.new, strong: @strong.new }
}

pub data Outcome { figures: List<BoatFigures>, disagreements: List<Disagreement> }

// What a round's count starts from. `reference` is a position in the fleet.
pub data CountInput { fleet: Fleet, casts: List<Cast>, reference: Size, max_change: MaxChange }

// A count's input with just the estimates that count, and nothing to say who gave them. The ballots
// came in order of skipper, so even that order is gone.
data Pool {
  fleet: Fleet,
  light: List<List<Estimate>>,
  strong: List<List<Estimate>>,
  reference: Size,
  max_change: MaxChange,
}

fn pool_of(input: CountInput) -> Pool {
  Pool {
    fleet: input.fleet,
    light: in_standard_order(input.fleet.usable_ballots(input.casts, :light)),
    strong: in_standard_order(input.fleet.usable_ballots(input.casts, :strong)),
    reference: input.reference,
    max_change: input.max_change,
  }
}

fn Pool.ballots(self, wind: Wind) -> [List<Estimate>] {
  match wind {
    :light => @light
    :strong => @strong
  }
}

// A boat moves by no more than the limit. She's fitted just if a chain of the comparisons that
// count links her to the reference, and otherwise she doesn't move at all. If she's fitted, she
// goes as near to the fit as the limit allows. The reference is fitted where she is, and stays
// there.
spec fn is_fair(input: CountInput, wind: Wind, boat: Int, previous: Int, figure: Figure) -> Bool {
  estimates = joined(input.fleet.usable_ballots(input.casts, wind))
  is_unlinked = has_no_chain(estimates, input.reference, boat)
  previous - input.max_change <= figure.new <= previous + input.max_change
    and (figure.fitted is none) == is_unlinked
    and (if is_unlinked { figure.new == previous })
    and figure.previous == previous
    and figure.follows_fit(input.max_change)
    and (if boat == input.reference { figure.fitted == previous and figure.new == previous })
}

// If all the ballots but one agree exactly, and two of those compare a pair of linked boats, the
// pair's fitted gain is within 15 of what they say.
spec fn resists_one_rival(input: CountInput, wind: Wind, revised: [Figure]) -> Bool {
  every view: View {
    every boat, figure in revised {
      every rival, other in revised {
        if view.prevails(input.fleet.usable_ballots(input.casts, wind), boat, rival)
            and figure.fitted is some(a)
            and other.fitted is some(b) {
          -15 <= (a - b) - view.gain(boat, rival) <= 15
        }
      }
    }
  }
}

spec fn Pool.ranks_correctly(self, wind: Wind) -> Bool {
  fit.every_section_ranks_correctly(@reference, @fleet.boats.size, @ballots(wind))
}

// What's listed for this wind is true. An estimate that differs from the fit is only left out if
// twenty pairs are listed that differ as much.
spec fn lists_strongest(pool: Pool, wind: Wind, revised: [Figure], listed: [Disagreement]) -> Bool {
  (boats, estimates) = (pool.fleet.boats, all_of(pool.ballots(wind)))
  (every it in listed { it.wind != wind or it.is_true_of(boats, estimates, revised) })
    and every estimate in estimates {
      miss(estimate, revised) == 0
        or (any it in listed { it.wind == wind and it.is_about(estimate, boats) })
        or (listed.size == 20 and every it in listed { it.gap >= miss(estimate, revised) })
    }
}

// There are at most twenty, none comes twice, and the widest gap is first.
spec fn is_ranked(listed: [Disagreement]) -> Bool {
  listed.size <= 20
    and listed.all_distinct(it => it.subject())
    and every i in 1..listed.size { listed[i - 1].gap >= listed[i].gap }
}

fn figures_for(pool: Pool, wind: Wind) -> List<Figure> {
  claim result.size == pool.fleet.boats.size
  claim every at, boat in pool.fleet.boats {
    result[at].previous == boat.handicap.in_wind(wind)
      and result[at].follows_fit(pool.max_change)
      and (result[at].fitted is none)
        == has_no_chain(all_of(pool.ballots(wind)), pool.reference, at)
      and (if at == pool.reference { result[at].fitted == result[at].previous })
  }

  claim every view: View {
    every boat, figure in result {
      every rival, other in result {
        if pool.ranks_correctly(wind)
            and view.prevails(pool.ballots(wind), boat, rival)
            and figure.fitted is some(a)
            and other.fitted is some(b) {
          -15 <= (a - b) - view.gain(boat, rival) <= 15
        }
      }
    }
  }

  boats = pool.fleet.boats
  gains = fit.gains_on(pool.reference, boats.size, pool.ballots(wind))

  // The reference keeps her allowance, and the others are measured from it.
  anchor = boats[pool.reference].handicap.in_wind(wind)
  List.filled_by(boats.size, boat => {
    fitted = gains[boat].map(gain => anchor + gain)
    figures.revise(boats[boat].handicap.in_wind(wind), fitted, pool.max_change)
  })
}

fn disagreements_in(pool: Pool, wind: Wind, revised: [Figure]) -> List<Disagreement> {
  disagreements.find(pool.fleet.boats, wind, all_of(pool.ballots(wind)), revised)
}

fn strongest_disagreements(pool: Pool, light: [Figure], strong: [Figure]) -> List<Disagreement> {
  claim lists_strongest(pool, :light, light, result)
  claim lists_strongest(pool, :strong, strong, result)
  claim is_ranked(result)

  disputed = disagreements_in(pool, :light, light) + disagreements_in(pool, :strong, strong)
  prove every estimate in all_of(pool.ballots(:light)) {
    miss(estimate, light) == 0 or any it in disputed {
      it.wind is :light
        and it.is_about(estimate, pool.fleet.boats)
        and it.gap >= miss(estimate, light)
    }
  }

  prove every estimate in all_of(pool.ballots(:strong)) {
    miss(estimate, strong) == 0 or any it in disputed {
      it.wind is :strong
        and it.is_about(estimate, pool.fleet.boats)
        and it.gap >= miss(estimate, strong)
    }
  }

  disagreements.strongest(disputed)
}

fn count_pool(pool: Pool) -> Outcome {
  (light, strong) = (figures_for(pool, :light), figures_for(pool, :strong))
  Outcome {
    figures: List.filled_by(pool.fleet.boats.size, at => BoatFigures {
      sail: pool.fleet.boats[at].sail,
      light: light[at],
      strong: strong[at],
    }),
    disagreements: strongest_disagreements(pool, light, strong),
  }
}

// Returns the figures in the fleet's order.
pub fn count(input: CountInput) -> Outcome {
  // Until a count ends, its round can't be closed or canceled, and the fleet can't change.
  claim terminates
  claim result.figures.size == input.fleet.boats.size
  claim every at, boat in input.fleet.boats {
    result.figures[at].sail == boat.sail
      and is_fair(input, :light, at, boat.handicap.light, result.figures[at].light)
      and is_fair(input, :strong, at, boat.handicap.strong, result.figures[at].strong)
  }

  claim lists_strongest(
    pool_of(input),
    :light,
    result.figures.map(it => it.light),
    result.disagreements,
  )
  claim lists_strongest(
    pool_of(input),
    :strong,
    result.figures.map(it => it.strong),
    result.disagreements,
  )
  claim is_ranked(result.disagreements)
  claim if pool_of(input).ranks_correctly(:light) {
    resists_one_rival(input, :light, result.figures.map(it => it.light))
  }

  claim if pool_of(input).ranks_correctly(:strong) {
    resists_one_rival(input, :strong, result.figures.map(it => it.strong))
  }

  pool = pool_of(input)
  outcome = count_pool(pool)
  spec light = input.fleet.usable_ballots(input.casts, :light)
  spec strong = input.fleet.usable_ballots(input.casts, :strong)
  proof ordering.views_survive(light)
  proof ordering.views_survive(strong)
  proof ordering.chains_survive(light, input.reference)
  proof ordering.chains_survive(strong, input.reference)
  prove every at, boat in input.fleet.boats {
    is_fair(input, :light, at, boat.handicap.light, outcome.figures[at].light)
  }

  prove every at, boat in input.fleet.boats {
    is_fair(input, :strong, at, boat.handicap.strong, outcome.figures[at].strong)
  }

  outcome
}

// The outcome depends only on the estimates that count from each ballot. It doesn't matter who cast
// which ballot, what order the ballots or their estimates are in, or which way round those are put.
pub proof fn only_estimates_matter(input: CountInput, casts: List<Cast>) {
  require are_alike(
    input.fleet.usable_ballots(casts, :light),
    input.fleet.usable_ballots(input.casts, :light),
  )
  require are_alike(
    input.fleet.usable_ballots(casts, :strong),
    input.fleet.usable_ballots(input.casts, :strong),
  )
  claim if count(input) returns first and count(CountInput { ..input, casts }) returns second {
    first == second
  }

  // In both winds the pool is the same, and the rest of the count sees nothing else.
  ordering.alike_ballots_agree(
    input.fleet.usable_ballots(casts, :light),
    input.fleet.usable_ballots(input.casts, :light),
  )
  ordering.alike_ballots_agree(
    input.fleet.usable_ballots(casts, :strong),
    input.fleet.usable_ballots(input.casts, :strong),
  )
  prove identical(pool_of(CountInput { ..input, casts }), pool_of(input))
}

// If two skippers had cast each other's ballots, the outcome would be the same. Neither ballot may
// name a boat of theirs, since then only one of them could have cast it.
pub proof fn swap_is_hidden(input: CountInput, a: Size, b: Size, swapped: List<Cast>) {
  require input.fleet.is_possible_swap(input.casts, swapped, a, b)
  claim if count(input) returns first
      and count(CountInput { ..input, casts: swapped }) returns second {
    first == second
  }

  fleet = input.fleet

  // In both winds, the swap only reorders the ballots that count.
  eligibility.swap_only_reorders(fleet, input.casts, swapped, a, b, :light)
  eligibility.swap_only_reorders(fleet, input.casts, swapped, a, b, :strong)
  ordering.permutations_are_alike(
    fleet.usable_ballots(swapped, :light),
    fleet.usable_ballots(input.casts, :light),
  )
  ordering.permutations_are_alike(
    fleet.usable_ballots(swapped, :strong),
    fleet.usable_ballots(input.casts, :strong),
  )
  only_estimates_matter(input, swapped)
}
