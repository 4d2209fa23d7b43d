// Which comparisons count. This goes by the fleet at closing, since a boat may have changed hands
// or been removed after a ballot was cast.
import ./chains { Estimate }
import ./handicap { Handicap, Wind }
import ./opinions { Comparison }

pub data Entrant { sail: Text, skipper_id: Text?, handicap: Handicap }

pub type Fleet { pub readonly boats: List<Entrant>, positions: Map<Text, Size> }
  claim every sail, at in @positions { at < @boats.size and @boats[at].sail == sail }
  claim every boat in @boats { @positions.has(boat.sail) }

pub fn Fleet.new(boats: [Entrant]) -> Fleet {
  claim result.boats == boats

  var positions = Map<Text, Size>()
  for at, boat in boats { positions[boat.sail] = at }
  Fleet { boats: copy boats, positions }
}

pub fn Fleet.position(self, sail: Str) -> Size? {
  claim if result is some(at) { at < @boats.size and @boats[at].sail == sail }
  claim if result is none {
    every boat in @boats { boat.sail != sail }
  }

  @positions.get(sail)
}

// A ballot, and who cast it.
pub data Cast { skipper_id: Text, comparisons: List<Comparison> }

fn Fleet.rival_of(self, skipper_id: Str, sail: Str) -> Size? {
  at = try @position(sail)
  if @boats[at].skipper_id == skipper_id { none } else { at }
}

fn Fleet.usable_estimates(self, cast: Cast, wind: Wind) -> List<Estimate> {
  if not @boats.any(boat => boat.skipper_id == cast.skipper_id) { return [] }

  cast.comparisons.filter_map(comparison => Estimate {
    boat: try @rival_of(cast.skipper_id, comparison.boat),
    rival: try @rival_of(cast.skipper_id, comparison.rival),
    gain: try comparison.gain_in(wind),
  })
}

// Returns the estimates that count from each ballot.
pub fn Fleet.usable_ballots(self, casts: [Cast], wind: Wind) -> List<List<Estimate>> {
  claim result.size == casts.size

  // No estimate is about a boat of the skipper who gave it.
  claim every i in 0..casts.size {
    every estimate in result[i] {
      estimate.boat < @boats.size
        and estimate.rival < @boats.size
        and @boats[estimate.boat].skipper_id != casts[i].skipper_id
        and @boats[estimate.rival].skipper_id != casts[i].skipper_id
    }
  }

  // Each is something that this skipper said about those two boats, in this wind.
  claim every i in 0..casts.size {
    every estimate in result[i] {
      any said in casts[i].comparisons {
        @boats.get(estimate.boat)?.sail == said.boat
          and @boats.get(estimate.rival)?.sail == said.rival
          and (if wind is :light { said.light } else { said.strong }) == estimate.gain
      }
    }
  }

  casts.map(cast => @usable_estimates(cast, wind))
}
