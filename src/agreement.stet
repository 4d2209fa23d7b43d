// What the vote starts from, and what it means for all the skippers but one to agree.

// One of a skipper's rankings, as (boat, gain). It's in whole seconds so that equal votes are
// equal.
pub data Opinion { skipper: Size, gains: List<(Size, Int)> }

// A gain for each boat, and the one skipper who needn't agree with them.
pub spec data Accord { gains: List<Int>, dissenter: Int }

// How far this gain is above the boat's agreed one.
pub spec fn Accord.excess(self, boat: Int, gain: Int) -> Int { gain - (@gains.get(boat) else 0) }

// Every other skipper has the agreed difference between any two boats that they rank together.
pub spec fn Accord.is_shared_by(self, opinions: [Opinion]) -> Bool {
  every opinion in opinions {
    opinion.skipper == @dissenter or every a in opinion.gains {
      every b in opinion.gains { @excess(a.0, a.1) == @excess(b.0, b.1) }
    }
  }
}

pub spec fn Opinion.rates(self, boat: Int) -> Bool {
  any rating in @gains { rating.0 == boat }
}

// Two boats, and the positions of two opinions.
pub spec data Pair { boat: Size, rival: Size, first: Size, second: Size }

// The opinions are from two skippers who share the accord, and each ranks the two boats together.
pub spec fn Accord.covers(self, opinions: [Opinion], pair: Pair) -> Bool {
  pair.first < opinions.size
    and pair.second < opinions.size
    and opinions[pair.first].skipper != opinions[pair.second].skipper
    and opinions[pair.first].skipper != @dissenter
    and opinions[pair.second].skipper != @dissenter
    and opinions[pair.first].rates(pair.boat)
    and opinions[pair.first].rates(pair.rival)
    and opinions[pair.second].rates(pair.boat)
    and opinions[pair.second].rates(pair.rival)
}
