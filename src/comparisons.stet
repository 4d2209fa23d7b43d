// What skippers say about one another's boats.
import json { Json }
import ./handicap { Sail, widest_gap, Wind }

// Seconds an hour. It's negative for a boat that loses time.
pub type Gain = Int where -widest_gap <= it <= widest_gap

// How much `boat` gains on `rival`, in one wind or both.
pub data Comparison { boat: Sail, rival: Sail, light: Gain?, strong: Gain? }
  where @boat != @rival, "must compare two different boats",
    @light is not none or @strong is not none, "needs a gain for light or strong wind"

pub Comparison is Json

pub type Comparisons = List<Comparison> where 1 <= it.size <= 200, "must have 1 to 200 comparisons"

pub data Ballot is Json { comparisons: Comparisons }

// The two sail numbers in order, whichever way round they were compared.
pub fn Comparison.pair(self) -> (Text, Text) {
  if @boat < @rival { (@boat, @rival) } else { (@rival, @boat) }
}

pub fn Comparison.gain_in(self, wind: Wind) -> Gain? {
  match wind {
    :light => @light
    :strong => @strong
  }
}
