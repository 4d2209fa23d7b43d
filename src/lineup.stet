// Renumbers a section's boats from 0, so that it can be fitted as if it were the whole fleet.
part proofs/lineup

import ./agreement { View }
import ./chains { Estimate }
import ./ordering { in_standard_order }

// Returns what each ballot says among these boats, with each numbered by her position in `boats`.
pub fn line_up(boats: [Size], fleet_size: Size, ballots: [List<Estimate>]) -> List<List<Estimate>> {
  claim every view: View {
    every boat in 0..fleet_size {
      every rival in 0..fleet_size {
        if view.prevails(ballots, boat, rival)
            and boats.find(boat) is some(a)
            and boats.find(rival) is some(b) {
          view.among(boats).prevails(result, a, b)
        }
      }
    }
  }

  numbers = List.filled_by(fleet_size, boat => boats.find(boat))
  renumbered = ballots.map(ballot => renumber(ballot, numbers))
  proof views_survive(boats, fleet_size, ballots, renumbered)

  // Rounding depends on which boat or ballot comes first, and can tip a close vote.
  in_standard_order(renumbered)
}

fn renumber(ballot: [Estimate], numbers: [Int?]) -> List<Estimate> {
  ballot.filter_map(estimate => Estimate {
    ..estimate,
    boat: try numbers[estimate.boat],
    rival: try numbers[estimate.rival],
  })
}
