// Turns one skipper's comparisons into that skipper's own rating of each boat.
//
// The fit weighs ratings and not comparisons. Otherwise a skipper who compared one rival with
// twenty boats would have twenty votes on her, and could outvote everyone else.
import graph
import ./chains { Estimate }
import ./springs { Springs }
import ./ticks { Ticks }

// `gain` is in seconds an hour.
pub data Rating { boat: Size, gain: F64 }

// Boats that one skipper has linked to one another. Only the differences between their gains mean
// anything.
pub data Ranking { ratings: List<Rating> }

// Returns a ranking for each group of boats that the estimates link.
pub fn rankings_of(estimates: [Estimate]) -> List<Ranking> {
  seconds = estimates.map(it => Difference { boat: it.boat, rival: it.rival, amount: F64(it.gain) })
  linked_groups(seconds).map((_, group) => Ranking {
    ratings: least_squares(group).map(((boat, gain)) => Rating { boat, gain }),
  })
}

// An estimate that has been worked out from others, and so isn't in whole seconds.
pub data TickEstimate { boat: Size, rival: Size, gain: Ticks }

// Does what `rankings_of` does. The ratings are still in seconds an hour.
pub fn rankings_of_ticks(estimates: [TickEstimate]) -> List<Ranking> {
  exact = estimates.map(it => Difference { boat: it.boat, rival: it.rival, amount: F64(it.gain) })
  linked_groups(exact).map((_, group) => Ranking {
    ratings: least_squares(group)
      .map(((boat, gain)) => Rating { boat, gain: gain / F64(ticks.per_second) }),
  })
}

// A ranking as the vote takes it: whose it is, and each boat with her gain in ticks.
pub data TickRanking { skipper: Size, gains: List<(Size, Ticks)> }

pub spec fn TickRanking.rates(self, boat: Int) -> Bool {
  any rating in @gains { rating.0 == boat }
}

// Each of `ballots` is one skipper's rankings.
pub fn in_ticks(ballots: [List<Ranking>]) -> List<TickRanking> {
  var all = List<TickRanking>()
  for skipper, ballot in ballots {
    for ranking in ballot {
      gains = ranking.ratings.map(rating => (rating.boat, ticks.from_seconds(rating.gain)))
      all.push(TickRanking { skipper, gains })
    }
  }

  all
}

// How far `boat` is above `rival`, in any unit.
data Difference { boat: Size, rival: Size, amount: F64 }

fn linked_groups(differences: [Difference]) -> Map<Int, List<Difference>> {
  var groups = graph.UnionFind()
  for it in differences { _ = groups.union(it.boat, it.rival) }
  differences.group_by(it => groups.find(it.boat))
}

// Returns how far each boat is above the first, in the differences' own unit. If they go round a
// circle and don't add up, the error is shared among them.
fn least_squares(differences: [Difference]) -> List<(Size, F64)> {
  var points = Map<Size, Size>()  // by boat
  for it in differences {
    for boat in [it.boat, it.rival] {
      if not points.has(boat) { points[boat] = points.size }
    }
  }

  var springs = Springs(points.size)
  for it in differences {
    (boat, rival) = (points[it.boat], points[it.rival])
    springs.join(boat, rival, 1.0)
    springs.push(boat, it.amount)
    springs.push(rival, -it.amount)
  }

  positions = springs.settle()
  points.map((boat, point) => (boat, positions[point]))
}
