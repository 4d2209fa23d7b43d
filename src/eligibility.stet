// Which comparisons count. This goes by the fleet at closing, since a boat may have changed hands
// or been removed after a ballot was cast.
part proofs/eligibility

import ./chains { Estimate }
import ./comparisons { Comparison }
import ./handicap { Handicap, Wind }

pub data Entrant { sail: Text, skipper_id: Text?, handicap: Handicap }

pub type Fleet { pub readonly boats: List<Entrant>, positions: Map<Text, Size> }
  claim every sail, at in @positions { at < @boats.size and @boats[at].sail == sail }
  claim every at, boat in @boats { @positions.get(boat.sail) == at }

pub fn Fleet.new(boats: [Entrant]) -> Fleet {
  proved require boats.all_distinct(boat => boat.sail)
  claim result.boats == boats

  var positions = Map<Text, Size>()
  for at, boat in boats { positions[boat.sail] = at }
  Fleet { boats: copy boats, positions }
}

pub fn Fleet.position(self, sail: Str) -> Size? {
  claim if result is some(at) { at < @boats.size and @boats[at].sail == sail }
  claim if result is none {
    every boat in @boats { boat.sail != sail }
  }

  @positions.get(sail)
}

// A ballot, and who cast it.
pub data Cast { skipper_id: Text, comparisons: List<Comparison> }

fn Fleet.rival_of(self, skipper_id: Str, sail: Str) -> Size? {
  at = try @position(sail)
  if @boats[at].skipper_id == skipper_id { none } else { at }
}

fn Fleet.usable_estimates(self, cast: Cast, wind: Wind) -> List<Estimate> {
  claim @is_all_usable(result, cast, wind)

  cast.comparisons.filter_map(comparison => Estimate {
    boat: try @rival_of(cast.skipper_id, comparison.boat),
    rival: try @rival_of(cast.skipper_id, comparison.rival),
    gain: try comparison.gain_in(wind),
  })
}

spec fn Fleet.is_rival(self, skipper_id: Text, sail: Text) -> Bool {
  any boat in @boats { boat.sail == sail and boat.skipper_id != skipper_id }
}

// This is about two rivals in the fleet, and for this wind. Its author needn't still have a boat.
spec fn Fleet.is_usable(self, skipper_id: Text, said: Comparison, wind: Wind) -> Bool {
  @is_rival(skipper_id, said.boat)
    and @is_rival(skipper_id, said.rival)
    and (if wind is :light { said.light } else { said.strong }) is not none
}

spec fn Fleet.restates(self, estimate: Estimate, said: Comparison, wind: Wind) -> Bool {
  @boats.get(estimate.boat)?.sail == said.boat
    and @boats.get(estimate.rival)?.sail == said.rival
    and (if wind is :light { said.light } else { said.strong }) == estimate.gain
}

// The estimates are just the ballot's usable comparisons, each once.
spec fn Fleet.is_all_usable(self, estimates: [Estimate], cast: Cast, wind: Wind) -> Bool {
  usable = cast.comparisons.filter(said => @is_usable(cast.skipper_id, said, wind))
  estimates.size == usable.size and every i, said in usable { @restates(estimates[i], said, wind) }
}

// Returns the estimates that count from each ballot.
pub fn Fleet.usable_ballots(self, casts: [Cast], wind: Wind) -> List<List<Estimate>> {
  claim result.size == casts.size

  // No estimate is about a boat of the skipper who gave it.
  claim every i in 0..casts.size {
    every estimate in result[i] {
      estimate.boat < @boats.size
        and estimate.rival < @boats.size
        and @boats[estimate.boat].skipper_id != casts[i].skipper_id
        and @boats[estimate.rival].skipper_id != casts[i].skipper_id
    }
  }

  // Each is something that this skipper said about those two boats, in this wind.
  claim every i in 0..casts.size {
    every estimate in result[i] {
      any said in casts[i].comparisons { @restates(estimate, said, wind) }
    }
  }

  // Nothing else is dropped, and nothing is counted twice.
  claim every i in 0..casts.size { @is_all_usable(result[i], casts[i], wind) }

  casts.map(cast => @usable_estimates(cast, wind))
}

// The comparisons name none of this member's boats.
spec fn Fleet.could_cast(self, cast: Cast) -> Bool {
  every said in cast.comparisons {
    every boat in @boats {
      if boat.skipper_id == cast.skipper_id { boat.sail != said.boat and boat.sail != said.rival }
    }
  }
}

// The skippers at `a` and `b` have exchanged ballots, and each could have cast either.
pub spec fn Fleet.is_possible_swap(self, casts: [Cast], swapped: [Cast], a: Size, b: Size) -> Bool {
  a < b < casts.size
    and swapped
      == casts
        .with_item_at(a, Cast { ..casts[a], comparisons: casts[b].comparisons })
        .with_item_at(b, Cast { ..casts[b], comparisons: casts[a].comparisons })
    and @could_cast(casts[a])
    and @could_cast(casts[b])
    and @could_cast(swapped[a])
    and @could_cast(swapped[b])
}
