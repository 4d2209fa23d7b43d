// Fits the comparisons for one wind.
import ./agreement { are_faithful, compares, Opinion, View }
import ./blocks { is_within_leeway }
import ./chains { all_of, Estimate, has_no_chain }
import ./consensus
import ./lineup { line_up }
import ./majority
import ./rankings { Ranking, rankings_of }
import ./sections { sections_of }
import ./ticks { Ticks, whole_seconds }

// Returns how many seconds an hour each boat gains on the reference, or none for a boat that no
// chain links to it. Each of `ballots` is one skipper's estimates.
pub fn gains_on(reference: Size, fleet_size: Size, ballots: [List<Estimate>]) -> List<Int?> {
  claim result.size == fleet_size and result[reference] == 0
  claim every boat in 0..fleet_size {
    (result[boat] is none) == has_no_chain(all_of(ballots), reference, boat)
  }

  // One rival can't outvote several who agree.
  claim every view: View {
    every boat in 0..fleet_size {
      every rival in 0..fleet_size {
        if view.prevails(ballots, boat, rival)
            and is_ranked_faithfully(reference, fleet_size, ballots)
            and result[boat] is some(a)
            and result[rival] is some(b) {
          -15 <= (a - b) - view.gain(boat, rival) <= 15
        }
      }
    }
  }

  // Each section is fitted alone, so that a dispute in it only moves the boats that it leads to.
  sections = sections_of(fleet_size, all_of(ballots), reference)
  var gains: List<Ticks?> = List.filled(fleet_size, none)
  gains[reference] = 0
  for done, boats in sections {
    invariant gains.size == fleet_size and gains[reference] == 0
    invariant every boat in 0..fleet_size {
      (gains[boat] is not none)
        == (boat == reference or any earlier in sections[..done] { earlier.has(boat) })
    }

    invariant every earlier in sections[..done] {
      if is_ranked_faithfully(reference, fleet_size, ballots) {
        follows_majority(gains, earlier, ballots)
      }
    }

    fit_section(edit gains, boats, ballots)
  }

  // A pair that skippers compare is in one section.
  prove every view: View {
    every boat in 0..fleet_size {
      every rival in 0..fleet_size {
        if view.prevails(ballots, boat, rival)
            and boat != rival
            and gains[boat] is not none
            and gains[rival] is not none {
          any boats in sections { boats.has(boat) and boats.has(rival) }
        }
      }
    }
  }

  gains.map(gain => whole_seconds(try gain))
}

pub spec fn is_ranked_faithfully(
  reference: Size,
  fleet_size: Size,
  ballots: [List<Estimate>],
) -> Bool {
  every boats in sections_of(fleet_size, all_of(ballots), reference) {
    is_faithful(line_up(boats, fleet_size, ballots))
  }
}

spec fn is_faithful(ballots: [List<Estimate>]) -> Bool {
  are_faithful(opinions_of(ballots), ballots)
}

// Wherever a view prevails on two of these boats, their gains in ticks are near it.
spec fn follows_majority(gains: [Int?], boats: [Size], ballots: [List<Estimate>]) -> Bool {
  every view: View {
    every boat in boats {
      every rival in boats {
        if view.prevails(ballots, boat, rival)
            and gains.get(boat) is some(some(a))
            and gains.get(rival) is some(some(b)) {
          is_within_leeway((a - b) - view.gain(boat, rival) * ticks.per_second)
        }
      }
    }
  }
}

// Gives a section's boats their gains on the reference, in ticks. Its gate, which comes first,
// already has hers.
fn fit_section(edit gains: List<Ticks?>, boats: [Size], ballots: [List<Estimate>]) {
  proved require boats.all_distinct(boat => boat)
  claim gains.size == (old gains).size
  claim every boat, gain in gains {
    (boats[1..].has(boat) or gain == (old gains)[boat])
      and (if boats.has(boat) { gain is not none })
  }

  claim if is_faithful(line_up(boats, gains.size, ballots)) {
    follows_majority(gains, boats, ballots)
  }

  at_gate = gains[boats[0]] else panic("a gate is fitted before its section")
  on_gate = fit_all(boats.size, line_up(boats, gains.size, ballots))
  for point, boat in boats {
    invariant every i in 0..point {
      gains.get(boats[i]) == some(some(at_gate + on_gate[i] - on_gate[0]))
    }

    gains[boat] = at_gate + on_gate[point] - on_gate[0]
  }

  prove every view: View {
    every a, boat in boats {
      every b, rival in boats {
        if view.prevails(ballots, boat, rival)
            and is_faithful(line_up(boats, gains.size, ballots)) {
          is_within_leeway((on_gate[a] - on_gate[b]) - view.gain(boat, rival) * ticks.per_second)
        }
      }
    }
  } by {
    prove boats.find(boat) == a and boats.find(rival) == b
    prove view.among(boats).gain(a, b) == view.gain(boat, rival)
  }
}

fn rank_all(ballots: [List<Estimate>]) -> List<List<Ranking>> {
  ballots.map(ballot => rankings_of(ballot))
}

fn opinions_of(ballots: [List<Estimate>]) -> List<Opinion> {
  majority.opinions_in(rank_all(ballots))
}

// Returns each boat's gain on boat 0, in ticks. The ballots have to link her to all the others.
fn fit_all(boats: Size, ballots: [List<Estimate>]) -> List<Ticks> {
  claim result.size == boats
  claim every view: View {
    every boat in 0..boats {
      every rival in 0..boats {
        if view.prevails(ballots, boat, rival) and is_faithful(ballots) {
          is_within_leeway(
            (result[boat] - result[rival]) - view.gain(boat, rival) * ticks.per_second
          )
        }
      }
    }
  }

  ranked = rank_all(ballots)
  agreed = consensus.agreed_gains(boats, ranked.flat_map(own => own))
  opinions = majority.opinions_in(ranked)
  voted = majority.places(boats, opinions)
  prove every view: View {
    every boat in 0..boats {
      every rival in 0..boats {
        if view.prevails(ballots, boat, rival) and are_faithful(opinions, ballots) {
          voted[boat].block == voted[rival].block
            and voted[boat].gain - voted[rival].gain == view.gain(boat, rival) * ticks.per_second
        }
      }
    }
  } by {
    agreement.prevailing_view_is_accord(view, ballots, opinions, boat, rival)
  }

  blocks.fit(voted, agreed, ballots)
}
