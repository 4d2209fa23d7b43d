// Fits the comparisons for one wind.
import ./chains { Estimate, has_no_chain }
import ./consensus
import ./rankings { Ranking, Rating, whole_seconds }

// Returns how many seconds an hour each boat gains on the reference, or none for a boat that no
// chain links to it. Each of `ballots` is one skipper's estimates.
pub fn gains_on(reference: Size, fleet_size: Size, ballots: [List<Estimate>]) -> List<Int?> {
  claim result.size == fleet_size
  claim every boat in 0..fleet_size {
    (result[boat] is none) == has_no_chain(all_of(ballots), reference, boat)
  }

  linked = chains.linked_boats(fleet_size, all_of(ballots), reference)
  gains = fit_linked(reference, linked, ballots)
  List.filled_by(fleet_size, boat => if linked[boat] { whole_seconds(gains[boat]) } else { none })
}

pub fn all_of(ballots: [List<Estimate>]) -> List<Estimate> {
  // The claims about chains rest on this, so it mustn't lose an estimate or make one up.
  claim every ballot in ballots {
    every estimate in ballot { result.has(estimate) }
  }

  claim every estimate in result {
    any ballot in ballots { ballot.has(estimate) }
  }

  ballots.flat_map(ballot => ballot)
}

// Returns the gains of the linked boats, by boat.
fn fit_linked(reference: Size, linked: [Bool], ballots: [List<Estimate>]) -> Map<Size, F64> {
  var points = Map<Size, Size>()  // by boat
  points[reference] = 0
  for boat, is_linked in linked {
    if is_linked and boat != reference { points[boat] = points.size }
  }

  var all_rankings = List<Ranking>()
  for ballot in ballots {
    for ranking in rankings.rankings_of(ballot.filter(estimate => linked[estimate.boat])) {
      ratings = ranking.ratings.map(rating => Rating { ..rating, boat: points[rating.boat] })
      all_rankings.push(Ranking { ratings })
    }
  }

  gains = consensus.agreed_gains(points.size, all_rankings)
  Map.of_pairs(points.map((boat, point) => (boat, gains[point])))
}
