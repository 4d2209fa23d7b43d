// The terms and lemmas that the claims on fit.stet's helpers use.
part of fit

// The rankings that `fit_section` makes of these ballots match them.
spec fn section_ranks_correctly(ballots: [List<Estimate>]) -> Bool {
  match_ballots(in_ticks(rank_all(ballots)), ballots)
}

// The reference is at 0, and just she and these sections' boats have a gain.
spec fn has_reached(gains: [Int?], reference: Size, sections: [List<Size>]) -> Bool {
  gains.get(reference) == some(some(0)) and every boat in 0..gains.size {
    (gains[boat] is not none) == (boat == reference or any boats in sections { boats.has(boat) })
  }
}

// Wherever a view prevails on two of these boats, their gains in ticks are near it.
spec fn follows_majority(gains: [Int?], boats: [Size], ballots: [List<Estimate>]) -> Bool {
  every view: View {
    every boat in boats {
      every rival in boats {
        if view.prevails(ballots, boat, rival)
            and gains.get(boat) is some(some(a))
            and gains.get(rival) is some(some(b)) {
          is_within_leeway((a - b) - view.ticks(boat, rival))
        }
      }
    }
  }
}

// A pair that skippers compare is in one section, so what holds in each holds for the fleet. A pair
// that's within the leeway is within 15 seconds once each boat has been rounded.
proof fn bound_holds_for_fleet(
  reference: Size,
  ballots: List<List<Estimate>>,
  sections: List<List<Size>>,
  gains: List<Ticks?>,
  rounded: List<Int?>,
) {
  require sections == sections_of(gains.size, all_of(ballots), reference)
  require has_reached(gains, reference, sections) and rounded.size == gains.size
  require every boat, gain in gains { rounded[boat] == gain.map(own => whole_seconds(own)) }
  claim every view: View {
    every boat in 0..gains.size {
      every rival in 0..gains.size {
        if (every boats in sections { follows_majority(gains, boats, ballots) })
            and view.prevails(ballots, boat, rival)
            and rounded[boat] is some(a)
            and rounded[rival] is some(b) {
          -15 <= (a - b) - view.gain(boat, rival) <= 15
        }
      }
    }
  } by {
    prove boat == rival or any boats in sections { boats.has(boat) and boats.has(rival) }
  }
}

// Two boats are as far apart in a view under their numbers in a section as they are in the fleet.
proof fn numbers_keep_views(boats: List<Size>) {
  require boats.all_distinct(boat => boat)
  claim every at, boat in boats { boats.find(boat) == at }
  claim every view: View {
    every a, boat in boats {
      every b, rival in boats { view.among(boats).gain(a, b) == view.gain(boat, rival) }
    }
  }
}

// The vote puts a pair in one block, and just as far apart as a view that prevails on it says.
proof fn vote_follows_views(
  boats: Size,
  ballots: List<List<Estimate>>,
  rankings: List<TickRanking>,
  voted: List<Berth>,
) {
  require voted == majority.berths(boats, rankings)
  claim every view: View {
    every boat in 0..boats {
      every rival in 0..boats {
        if view.prevails(ballots, boat, rival) and match_ballots(rankings, ballots) {
          voted[boat].block == voted[rival].block
            and voted[boat].gain - voted[rival].gain == view.ticks(boat, rival)
        }
      }
    }
  } by {
    agreement.prevailing_view_is_accord(view, ballots, rankings, boat, rival)
  }
}
