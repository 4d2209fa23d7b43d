// What it means for all the skippers but one to agree. These are the terms of rule 5's proof.
part proofs/agreement

import ./chains { Estimate }
import ./rankings { TickRanking }
import ./ticks

// A gain in ticks for each boat, and the one skipper who needn't agree with them.
pub spec data Accord { gains: List<Int>, dissenter: Int }

// How far this gain is above the boat's agreed one.
pub spec fn Accord.excess(self, boat: Int, gain: Int) -> Int { gain - (@gains.get(boat) else 0) }

// Every other skipper has the agreed difference between any two boats that they rank together.
pub spec fn Accord.is_shared_by(self, rankings: [TickRanking]) -> Bool {
  every ranking in rankings {
    ranking.skipper == @dissenter or every a in ranking.gains {
      every b in ranking.gains { @excess(a.0, a.1) == @excess(b.0, b.1) }
    }
  }
}

// Two boats, and the positions of two rankings.
pub spec data Pair { boat: Size, rival: Size, first: Size, second: Size }

// The rankings are from two skippers who share the accord, and each ranks the two boats together.
pub spec fn Accord.covers(self, rankings: [TickRanking], pair: Pair) -> Bool {
  pair.first < rankings.size
    and pair.second < rankings.size
    and rankings[pair.first].skipper != rankings[pair.second].skipper
    and rankings[pair.first].skipper != @dissenter
    and rankings[pair.second].skipper != @dissenter
    and rankings[pair.first].rates(pair.boat)
    and rankings[pair.first].rates(pair.rival)
    and rankings[pair.second].rates(pair.boat)
    and rankings[pair.second].rates(pair.rival)
}

// A gain in seconds an hour for each boat.
pub spec data View { gains: List<Int> }

pub spec fn View.gain(self, boat: Int, rival: Int) -> Int {
  (@gains.get(boat) else 0) - (@gains.get(rival) else 0)
}

pub spec fn View.ticks(self, boat: Int, rival: Int) -> Int { @gain(boat, rival) * ticks.per_second }

// The same view of just these boats, each numbered by her position in the list.
pub spec fn View.among(self, boats: [Size]) -> View {
  View { gains: boats.map(boat => @gains.get(boat) else 0) }
}

pub spec fn View.is_held_by(self, ballot: [Estimate]) -> Bool {
  every estimate in ballot { estimate.gain == @gain(estimate.boat, estimate.rival) }
}

pub spec fn compares(ballot: [Estimate], boat: Int, rival: Int) -> Bool {
  any it in ballot {
    (it.boat == boat and it.rival == rival) or (it.boat == rival and it.rival == boat)
  }
}

// All the ballots but one hold this view exactly, and at least two of those compare the pair.
pub spec fn View.prevails(self, ballots: [List<Estimate>], boat: Int, rival: Int) -> Bool {
  ballots.count(ballot => not @is_held_by(ballot)) <= 1
    and ballots.count(ballot => @is_held_by(ballot) and compares(ballot, boat, rival)) >= 2
}

// Each pair on a ballot is ranked together, and a ballot that adds up is ranked just as it says.
pub spec fn match_ballots(rankings: [TickRanking], ballots: [List<Estimate>]) -> Bool {
  (every skipper, ballot in ballots {
    every estimate in ballot {
      any ranking in rankings {
        ranking.skipper == skipper
          and ranking.rates(estimate.boat)
          and ranking.rates(estimate.rival)
      }
    }
  })
    and every ranking in rankings {
      ranking.skipper < ballots.size and every view: View {
        if view.is_held_by(ballots[ranking.skipper]) {
          every a in ranking.gains {
            every b in ranking.gains { a.1 - b.1 == view.ticks(a.0, b.0) }
          }
        }
      }
    }
}
