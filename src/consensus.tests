import random
import ./rankings { Rating }

// Returns the value that has the least total cost to these targets, by bisection.
fn best_value(targets: [F64]) -> F64 {
  var low = -1e6, high = 1e6
  for _ in 0..50 {
    middle = (low + high) / 2.0
    slope = targets.sum(target => (middle - target) / (100.0 + (middle - target).powi(2)).sqrt())
    if slope > 0.0 { high = middle } else { low = middle }
  }

  low
}

// The slope of the total cost at each boat, once every ranking has slid to its best place. The cost
// is convex, so these are all 0 at its minimum and nowhere else.
fn slopes(gains: [F64], rankings: [Ranking]) -> List<F64> {
  var totals = List.filled(gains.size, 0.0)
  for ranking in rankings {
    slide = best_value(ranking.ratings.map(rating => rating.gain - gains[rating.boat]))
    for rating in ranking.ratings {
      miss = rating.gain - gains[rating.boat] - slide
      totals[rating.boat] += miss / (100.0 + miss * miss).sqrt()
    }
  }

  totals
}

test "the search ends at the minimum, however much the skippers disagree" (seed: u32) {
  var rng = random.new(seed), rankings = List<Ranking>()
  boats = 2 + rng.below(12)
  spread = 30.0.powi(1 + rng.below(3))

  // Each ranking has two neighbors, so that all the boats are linked, and some others.
  for i in 0..boats + rng.below(20) {
    var ratings = List<Rating>()
    for boat in 0..boats {
      if 0 <= boat - i % (boats - 1) <= 1 or rng.below(5) == 0 {
        ratings.push(Rating { boat, gain: rng.float() * spread })
      }
    }

    rankings.push(Ranking { ratings })
  }

  gains = agreed_gains(boats, rankings)
  expect gains[0] == 0.0
  for slope in slopes(gains, rankings) { expect slope.abs() < 0.0001 }
}

// Two skippers each chain all the boats in a drawn order, with the largest gain at every link. That
// makes the widest ties that a fleet can have.
fn draw_wild_chains(seed: Int, boats: Size) -> List<Ranking> {
  var rng = random.new(seed), order: List<Size> = List.filled_by(boats, boat => boat)
  List.filled_by(2, _ => {
    rng.shuffle(edit order)
    Ranking {
      ratings: List.filled_by(boats, i => Rating { boat: order[i], gain: F64(i * 13_500) }),
    }
  })
}

test "the search ends at the minimum of the widest ties, and long before its limit" {
  for seed in 0..1000 {
    boats = 6 + seed % 15
    rankings = draw_wild_chains(seed, boats)
    gains = agreed_gains(boats, rankings)
    for slope in slopes(gains, rankings) { expect slope.abs() < 0.0001 }

    // A search that only went to and fro would be somewhere else after one of these.
    for max_steps in [50, 51] { expect agreed_gains(boats, rankings, max_steps) == gains }
  }
}
