// Turns one skipper's comparisons into that skipper's own rating of each boat.
//
// The fit weighs ratings and not comparisons. Otherwise a skipper who compared one rival with
// twenty boats would have twenty votes on her, and could outvote everyone else.
import graph
import ./chains { Estimate }
import ./springs { Springs }

pub data Rating { boat: Size, gain: F64 }

// Boats that one skipper has linked to one another. Only the differences between their gains mean
// anything.
pub data Ranking { ratings: List<Rating> }

// Returns a ranking for each group of boats that the estimates link. Its gains are in seconds an
// hour, each of which is `per_second` of the estimates' units.
pub fn rankings_of(estimates: [Estimate], per_second: Int = 1) -> List<Ranking> {
  var groups = graph.UnionFind()
  for estimate in estimates { _ = groups.union(estimate.boat, estimate.rival) }
  estimates
    .group_by(estimate => groups.find(estimate.boat))
    .map((_, group) => rank(group, per_second))
}

// If the estimates go round in a circle and don't add up, the difference is shared among them.
fn rank(estimates: [Estimate], per_second: Int) -> Ranking {
  var points = Map<Size, Size>()  // by boat
  for estimate in estimates {
    for boat in [estimate.boat, estimate.rival] {
      if not points.has(boat) { points[boat] = points.size }
    }
  }

  var springs = Springs(points.size)
  for estimate in estimates {
    (boat, rival) = (points[estimate.boat], points[estimate.rival])
    springs.join(boat, rival, 1.0)
    springs.push(boat, F64(estimate.gain))
    springs.push(rival, -F64(estimate.gain))
  }

  gains = springs.settle()
  Ranking {
    ratings: points.map((boat, point) => Rating { boat, gain: gains[point] / F64(per_second) }),
  }
}
