// Fits the comparisons for one wind.
import ./agreement { are_faithful, compares, Opinion, View }
import ./chains { Estimate, has_no_chain, joined }
import ./consensus
import ./majority { Place }
import ./ordering { in_standard_order }
import ./rankings { Ranking, rankings_of, rankings_of_ticks, TickEstimate }
import ./sections { sections_of }
import ./ticks { Ticks, whole_seconds }

// How far the consensus may put a boat from where the vote does, to the nearest second an hour.
const leeway = 7

// Rounding would take a boat that had strayed this far to 8 seconds, so every boat strays less.
const stray_limit: Ticks = (leeway + 1) * ticks.per_second - ticks.max_rounding

// The two boats of a pair may stray opposite ways, and then each is rounded. That comes to less
// than 16 seconds, and so to at most the 15 of rule 5 in NOTES.md.
expect 2 * stray_limit + 2 * ticks.max_rounding == 16 * ticks.per_second

// Whether a pair's gain is out by no more ticks than its boats' straying allows.
spec fn is_within_leeway(miss: Int) -> Bool { -2 * stray_limit < miss < 2 * stray_limit }

// Returns how many seconds an hour each boat gains on the reference, or none for a boat that no
// chain links to it. Each of `ballots` is one skipper's estimates.
pub fn gains_on(reference: Size, fleet_size: Size, ballots: [List<Estimate>]) -> List<Int?> {
  claim result.size == fleet_size and result[reference] == 0
  claim every boat in 0..fleet_size {
    (result[boat] is none) == has_no_chain(all_of(ballots), reference, boat)
  }

  // One rival can't outvote several who agree.
  claim every view: View {
    every boat in 0..fleet_size {
      every rival in 0..fleet_size {
        if view.prevails(ballots, boat, rival)
            and is_ranked_faithfully(reference, fleet_size, ballots)
            and result[boat] is some(a)
            and result[rival] is some(b) {
          -15 <= (a - b) - view.gain(boat, rival) <= 15
        }
      }
    }
  }

  // Each section is fitted alone, so that a dispute in it only moves the boats that it leads to.
  sections = sections_of(fleet_size, all_of(ballots), reference)
  var gains: List<Ticks?> = List.filled(fleet_size, none)
  gains[reference] = 0
  for done, boats in sections {
    invariant gains.size == fleet_size and gains[reference] == 0
    invariant every boat in 0..fleet_size {
      (gains[boat] is not none)
        == (boat == reference or any earlier in sections[..done] { earlier.has(boat) })
    }

    invariant every earlier in sections[..done] {
      if is_ranked_faithfully(reference, fleet_size, ballots) {
        follows_majority(gains, earlier, ballots)
      }
    }

    fit_section(edit gains, boats, ballots)
  }

  // A pair that skippers compare is in one section.
  prove every view: View {
    every boat in 0..fleet_size {
      every rival in 0..fleet_size {
        if view.prevails(ballots, boat, rival)
            and boat != rival
            and gains[boat] is not none
            and gains[rival] is not none {
          any boats in sections { boats.has(boat) and boats.has(rival) }
        }
      }
    }
  }

  gains.map(gain => whole_seconds(try gain))
}

pub spec fn is_ranked_faithfully(
  reference: Size,
  fleet_size: Size,
  ballots: [List<Estimate>],
) -> Bool {
  every boats in sections_of(fleet_size, all_of(ballots), reference) {
    is_faithful(line_up(boats, fleet_size, ballots))
  }
}

spec fn is_faithful(ballots: [List<Estimate>]) -> Bool {
  are_faithful(opinions_of(ballots), ballots)
}

// Wherever a view prevails on two of these boats, their gains in ticks are near it.
spec fn follows_majority(gains: [Int?], boats: [Size], ballots: [List<Estimate>]) -> Bool {
  every view: View {
    every boat in boats {
      every rival in boats {
        if view.prevails(ballots, boat, rival)
            and gains.get(boat) is some(some(a))
            and gains.get(rival) is some(some(b)) {
          is_within_leeway((a - b) - view.gain(boat, rival) * ticks.per_second)
        }
      }
    }
  }
}

// Gives a section's boats their gains on the reference, in ticks. Its gate, which comes first,
// already has hers.
fn fit_section(edit gains: List<Ticks?>, boats: [Size], ballots: [List<Estimate>]) {
  proved require boats.all_distinct(boat => boat)
  claim gains.size == (old gains).size
  claim every boat, gain in gains {
    (boats[1..].has(boat) or gain == (old gains)[boat])
      and (if boats.has(boat) { gain is not none })
  }

  claim if is_faithful(line_up(boats, gains.size, ballots)) {
    follows_majority(gains, boats, ballots)
  }

  at_gate = gains[boats[0]] else panic("a gate is fitted before its section")
  on_gate = fit_all(boats.size, line_up(boats, gains.size, ballots))
  for point, boat in boats {
    invariant every i in 0..point {
      gains.get(boats[i]) == some(some(at_gate + on_gate[i] - on_gate[0]))
    }

    gains[boat] = at_gate + on_gate[point] - on_gate[0]
  }

  prove every view: View {
    every a, boat in boats {
      every b, rival in boats {
        if view.prevails(ballots, boat, rival)
            and is_faithful(line_up(boats, gains.size, ballots)) {
          is_within_leeway((on_gate[a] - on_gate[b]) - view.gain(boat, rival) * ticks.per_second)
        }
      }
    }
  } by {
    prove boats.find(boat) == a and boats.find(rival) == b
    prove renumbered(view, boats).gain(a, b) == view.gain(boat, rival)
  }
}

pub fn all_of(ballots: [List<Estimate>]) -> List<Estimate> {
  claim result == joined(ballots)

  // The claims about chains rest on this, so it mustn't lose an estimate or make one up.
  claim every ballot in ballots {
    every estimate in ballot { result.has(estimate) }
  }

  claim every estimate in result {
    any ballot in ballots { ballot.has(estimate) }
  }

  ballots.flat_map(ballot => ballot)
}

spec fn renumbered(view: View, boats: [Size]) -> View {
  View { gains: boats.map(boat => view.gains.get(boat) else 0) }
}

// Returns what each ballot says among these boats. The fit knows each by her position in `boats`,
// which is her *point*, and so does the result.
fn line_up(boats: [Size], fleet_size: Size, ballots: [List<Estimate>]) -> List<List<Estimate>> {
  claim every view: View {
    every boat in 0..fleet_size {
      every rival in 0..fleet_size {
        if view.prevails(ballots, boat, rival)
            and boats.find(boat) is some(a)
            and boats.find(rival) is some(b) {
          renumbered(view, boats).prevails(result, a, b)
        }
      }
    }
  }

  points = List.filled_by(fleet_size, boat => boats.find(boat))
  by_point = ballots.map(ballot => renumber(ballot, points))

  prove every view: View {
    every boat in 0..fleet_size {
      every rival in 0..fleet_size {
        if view.prevails(ballots, boat, rival)
            and points[boat] is some(a)
            and points[rival] is some(b) {
          renumbered(view, boats).prevails(in_standard_order(by_point), a, b)
        }
      }
    }
  } by {
    (a, b) = (points[boat] else 0, points[rival] else 0)
    prove every i in 0..ballots.size {
      if view.is_held_by(ballots[i]) { renumbered(view, boats).is_held_by(by_point[i]) }
    }

    agreement.still_prevails(
      view,
      ballots,
      (boat, rival),
      renumbered(view, boats),
      by_point,
      (a, b),
    )
    ordering.view_survives(renumbered(view, boats), by_point, a, b)
  }

  // Rounding depends on which boat or ballot comes first, and can tip a close vote.
  in_standard_order(by_point)
}

fn renumber(ballot: [Estimate], points: [Int?]) -> List<Estimate> {
  ballot.filter_map(estimate => Estimate {
    ..estimate,
    boat: try points[estimate.boat],
    rival: try points[estimate.rival],
  })
}

fn rank_all(ballots: [List<Estimate>]) -> List<List<Ranking>> {
  ballots.map(ballot => rankings_of(ballot))
}

fn opinions_of(ballots: [List<Estimate>]) -> List<Opinion> {
  majority.opinions_in(rank_all(ballots))
}

// Returns each boat's gain on boat 0, in ticks. The ballots have to link her to all the others.
fn fit_all(boats: Size, ballots: [List<Estimate>]) -> List<Ticks> {
  claim result.size == boats
  claim every view: View {
    every boat in 0..boats {
      every rival in 0..boats {
        if view.prevails(ballots, boat, rival) and is_faithful(ballots) {
          is_within_leeway(
            (result[boat] - result[rival]) - view.gain(boat, rival) * ticks.per_second
          )
        }
      }
    }
  }

  ranked = rank_all(ballots)
  agreed = consensus.agreed_gains(boats, ranked.flat_map(own => own))
  opinions = majority.opinions_in(ranked)
  voted = majority.places(boats, opinions)
  prove every view: View {
    every boat in 0..boats {
      every rival in 0..boats {
        if view.prevails(ballots, boat, rival) and are_faithful(opinions, ballots) {
          voted[boat].block == voted[rival].block
            and voted[boat].gain - voted[rival].gain == view.gain(boat, rival) * ticks.per_second
        }
      }
    }
  } by {
    agreement.prevailing_view_is_accord(view, ballots, opinions, boat, rival)
  }

  (blocks, places) = fit_within_blocks(voted, agreed)

  // Each block now moves as one boat. The estimates within it are left out, so that one which was
  // outvoted doesn't bend what its skipper says about other boats.
  between = ballots.flat_map(ballot => {
    across = ballot.filter_map(estimate => {
      (boat, rival) = (places[estimate.boat], places[estimate.rival])
      if boat.block == rival.block { return none }
      gain = estimate.gain * ticks.per_second - boat.gain + rival.gain
      TickEstimate { boat: boat.block, rival: rival.block, gain }
    })

    rankings_of_ticks(across)
  })

  gains = consensus.agreed_gains(blocks, between)
  places.map(place => ticks.from_seconds(gains[place.block]) + place.gain)
}

// Two boats that were voted into one block are still in one, and about as far apart as was voted.
spec fn is_near(voted: [Place], places: [Place]) -> Bool {
  places.size == voted.size and every a in 0..voted.size {
    every b in 0..voted.size {
      if voted[a].block == voted[b].block {
        places[a].block == places[b].block
          and is_within_leeway((places[a].gain - places[b].gain) - (voted[a].gain - voted[b].gain))
      }
    }
  }
}

// Returns the number of blocks, and each boat's place. Boat 0 is in block 0, with a gain of 0.
fn fit_within_blocks(voted: [Place], agreed: [F64]) -> (Size, List<Place>) {
  claim is_near(voted, result.1)

  var places = copy voted
  boats: List<Size> = List.filled_by(voted.size, boat => boat)
  blocks = boats.group_by(boat => voted[boat].block).values()
  for block, members in blocks {
    invariant is_near(voted, places)

    gains = refine(
      members.map(boat => voted[boat].gain - voted[members[0]].gain),
      members.map(boat => ticks.from_seconds(agreed[boat] - agreed[members[0]])),
    )

    prove every boat in 0..voted.size {
      if voted[boat].block == voted[members[0]].block { members.has(boat) }
    }

    spec earlier = places
    for i, boat in members {
      invariant every other in 0..voted.size {
        if members[..i].has(other) {
          any j in 0..i {
            members[j] == other
              and places[other].block == block
              and places[other].gain == gains[j] - gains[0]
          }
        } else {
          places[other] == earlier[other]
        }
      }

      places[boat] = Place { block, gain: gains[i] - gains[0] }
    }
  }

  (blocks.size, places)
}

// Chooses the gains of one block's boats. The consensus averages out small errors better than the
// vote does, but a skipper who rates many boats can drag it anywhere. So it's only followed for the
// boats that it puts near their voted places.
fn refine(voted: [Ticks], agreed: [Ticks]) -> List<Ticks> {
  claim result.size == voted.size
  claim every a in 0..voted.size {
    every b in 0..voted.size {
      is_within_leeway((result[a] - result[b]) - (voted[a] - voted[b]))
    }
  }

  // Which boats are near is decided in whole seconds, but their gains aren't rounded.
  offsets = List.filled_by(voted.size, boat => whole_seconds(agreed[boat] - voted[boat]))
  slide = majority.median(offsets) * ticks.per_second
  List.filled_by(voted.size, boat => {
    proposed = agreed[boat] - slide
    if whole_seconds(proposed - voted[boat]).abs() <= leeway { proposed } else { voted[boat] }
  })
}
