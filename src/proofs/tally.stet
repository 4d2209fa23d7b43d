// The terms that the count's claims use, and lemmas that it forgets who cast which ballot.
part of tally

// The estimates that count from each ballot.
spec fn CountInput.ballots(self, wind: Wind) -> List<List<Estimate>> {
  @fleet.usable_ballots(@casts, wind)
}

spec fn figures_in(revised: [BoatFigures], wind: Wind) -> List<Figure> {
  revised.map(boat => if wind is :light { boat.light } else { boat.strong })
}

// A boat moves by no more than the limit. She's fitted just if a chain of the comparisons that
// count links her to the reference, and otherwise she doesn't move at all. If she's fitted, she
// goes as near to the fit as the limit allows. The reference is fitted where she is, and stays
// there.
spec fn follows_chains(input: CountInput, wind: Wind, revised: [Figure]) -> Bool {
  revised.size == input.fleet.boats.size and every boat, figure in revised {
    previous = input.fleet.boats[boat].handicap.in_wind(wind)
    is_unlinked = has_no_chain(joined(input.ballots(wind)), input.reference, boat)
    previous - input.max_change <= figure.new <= previous + input.max_change
      and (figure.fitted is none) == is_unlinked
      and (if is_unlinked { figure.new == previous })
      and figure.previous == previous
      and figure.follows_fit(input.max_change)
      and (if boat == input.reference { figure.fitted == previous and figure.new == previous })
  }
}

// If all the ballots but one agree exactly, and two of those compare a pair of linked boats, the
// pair's fitted gain is within 15 of what they say.
spec fn resists_one_rival(ballots: [List<Estimate>], revised: [Figure]) -> Bool {
  every view: View {
    every boat, figure in revised {
      every rival, other in revised {
        if view.prevails(ballots, boat, rival)
            and figure.fitted is some(a)
            and other.fitted is some(b) {
          -15 <= (a - b) - view.gain(boat, rival) <= 15
        }
      }
    }
  }
}

// What `follows_chains` rests on, once the ballots have been put in order.
spec fn follows_pool(pool: Pool, wind: Wind, revised: [Figure]) -> Bool {
  revised.size == pool.fleet.boats.size and every boat, figure in revised {
    figure.previous == pool.fleet.boats[boat].handicap.in_wind(wind)
      and figure.follows_fit(pool.max_change)
      and (figure.fitted is none) == has_no_chain(joined(pool.ballots(wind)), pool.reference, boat)
      and (if boat == pool.reference { figure.fitted == figure.previous })
  }
}

spec fn Pool.ranks_correctly(self, wind: Wind) -> Bool {
  fit.every_section_ranks_correctly(@reference, @fleet.boats.size, @ballots(wind))
}

// There are at most twenty, none comes twice, the widest gap is first, and each wind's are right.
spec fn lists_strongest(pool: Pool, revised: [BoatFigures], listed: [Disagreement]) -> Bool {
  listed.size <= 20
    and listed.all_distinct(it => it.subject())
    and (every i in 1..listed.size { listed[i - 1].gap >= listed[i].gap })
    and every wind: Wind { lists_truly(pool, wind, figures_in(revised, wind), listed) }
}

// What's listed for this wind is true. An estimate that differs from the fit is only left out if
// twenty pairs are listed that differ as much.
spec fn lists_truly(pool: Pool, wind: Wind, revised: [Figure], listed: [Disagreement]) -> Bool {
  (boats, estimates) = (pool.fleet.boats, all_of(pool.ballots(wind)))
  (every it in listed { it.wind != wind or it.is_true_of(boats, estimates, revised) })
    and every estimate in estimates {
      miss(estimate, revised) == 0
        or (any it in listed { it.wind == wind and it.is_about(estimate, boats) })
        or (listed.size == 20 and every it in listed { it.gap >= miss(estimate, revised) })
    }
}

// Each estimate that differs from the fit has its pair here, with a gap that's at least as wide.
spec fn covers_misses(pool: Pool, wind: Wind, revised: [BoatFigures], all: [Disagreement]) -> Bool {
  every estimate in all_of(pool.ballots(wind)) {
    missed = miss(estimate, figures_in(revised, wind))
    missed == 0 or any it in all {
      it.wind == wind and it.is_about(estimate, pool.fleet.boats) and it.gap >= missed
    }
  }
}

// Putting the ballots in order changes neither their chains nor what they agree on.
proof fn pool_keeps_meaning(input: CountInput, revised: List<BoatFigures>) {
  require every wind: Wind {
    follows_pool(pool_of(input), wind, figures_in(revised, wind))
  }

  claim every wind: Wind { follows_chains(input, wind, figures_in(revised, wind)) } by {
    ordering.chains_survive(input.ballots(wind), input.reference)
  }

  claim every wind: Wind {
    resists_one_rival(input.ballots(wind), figures_in(revised, wind))
      == resists_one_rival(pool_of(input).ballots(wind), figures_in(revised, wind))
  } by {
    ordering.views_survive(input.ballots(wind))
  }
}

// The outcome depends only on the estimates that count from each ballot. It doesn't matter who cast
// which ballot, what order the ballots or their estimates are in, or which way round those are put.
pub proof fn only_estimates_matter(input: CountInput, casts: List<Cast>) {
  require every wind: Wind {
    are_alike(input.fleet.usable_ballots(casts, wind), input.ballots(wind))
  }

  claim if count(input) returns first and count(CountInput { ..input, casts }) returns second {
    first == second
  }

  // The pool is the same, and the rest of the count sees nothing else.
  other = CountInput { ..input, casts }
  prove every wind: Wind { pool_of(other).ballots(wind) == pool_of(input).ballots(wind) } by {
    ordering.alike_ballots_agree(other.ballots(wind), input.ballots(wind))
  }
}

// If two skippers had cast each other's ballots, the outcome would be the same. Neither ballot may
// name a boat of theirs, since then only one of them could have cast it.
pub proof fn swap_is_hidden(input: CountInput, a: Size, b: Size, swapped: List<Cast>) {
  require input.fleet.is_possible_swap(input.casts, swapped, a, b)
  claim if count(input) returns first
      and count(CountInput { ..input, casts: swapped }) returns second {
    first == second
  }

  // The swap only reorders the ballots that count.
  fleet = input.fleet
  prove every wind: Wind {
    are_alike(fleet.usable_ballots(swapped, wind), input.ballots(wind))
  } by {
    eligibility.swap_only_reorders(fleet, input.casts, swapped, a, b, wind)
  }

  only_estimates_matter(input, swapped)
}
