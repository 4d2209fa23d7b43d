// Fits the boats within each block that the vote has made, and then the blocks to one another.
part proofs/blocks

import ./chains { Estimate }
import ./consensus
import ./majority { Berth }
import ./rankings { rankings_of_ticks, TickEstimate }
import ./ticks { Ticks, whole_seconds }

// How far the consensus may put a boat from where the vote does, to the nearest second an hour.
const leeway = 7

// Rounding would take a boat that had strayed this far to 8 seconds, so every boat strays less.
const stray_limit: Ticks = (leeway + 1) * ticks.per_second - ticks.max_rounding

// The two boats of a pair may stray opposite ways, and then each is rounded. That comes to less
// than 16 seconds, and so to at most the 15 of rule 5 in NOTES.md.
expect 2 * stray_limit + 2 * ticks.max_rounding == 16 * ticks.per_second

// Whether a pair's gain is out by no more ticks than its boats' straying allows.
pub spec fn is_within_leeway(miss: Int) -> Bool { -2 * stray_limit < miss < 2 * stray_limit }

// Returns each boat's gain on boat 0. `voted` is what the vote makes of the ballots, and `agreed`
// is their consensus, in seconds an hour.
pub fn fit(voted: [Berth], agreed: [F64], ballots: [List<Estimate>]) -> List<Ticks> {
  claim result.size == voted.size
  claim every a in 0..voted.size {
    every b in 0..voted.size {
      if voted[a].block == voted[b].block {
        is_within_leeway((result[a] - result[b]) - (voted[a].gain - voted[b].gain))
      }
    }
  }

  (blocks, berths) = fit_within_blocks(voted, agreed)

  // Each block now moves as one boat.
  between = ballots.flat_map(ballot => rankings_of_ticks(between_blocks(ballot, berths)))
  gains = consensus.agreed_gains(blocks, between)
  berths.map(berth => ticks.from_seconds(gains[berth.block]) + berth.gain)
}

// What a ballot says that one block gains on another. The estimates within a block are left out, so
// that one which was outvoted doesn't bend what its skipper says about other boats.
fn between_blocks(ballot: [Estimate], berths: [Berth]) -> List<TickEstimate> {
  ballot.filter_map(estimate => {
    (boat, rival) = (berths[estimate.boat], berths[estimate.rival])
    if boat.block == rival.block { return none }
    gain = estimate.gain * ticks.per_second - boat.gain + rival.gain
    TickEstimate { boat: boat.block, rival: rival.block, gain }
  })
}

// Returns the number of blocks, and each boat's berth. Boat 0 is in block 0, with a gain of 0.
fn fit_within_blocks(voted: [Berth], agreed: [F64]) -> (Size, List<Berth>) {
  claim is_near(voted, result.1)

  var berths = copy voted
  boats: List<Size> = List.filled_by(voted.size, boat => boat)
  blocks = boats.group_by(boat => voted[boat].block).values()
  for block, members in blocks {
    gains = refine(
      members.map(boat => voted[boat].gain - voted[members[0]].gain),
      members.map(boat => ticks.from_seconds(agreed[boat] - agreed[members[0]])),
    )

    prove every boat in 0..voted.size {
      if voted[boat].block == voted[members[0]].block { members.has(boat) }
    }

    put_in_block(edit berths, block, members, gains)
  }

  (blocks.size, berths)
}

// Gives each member her gain on the first.
fn put_in_block(edit berths: List<Berth>, block: Size, members: [Size], gains: [Ticks]) {
  claim are_put_in(old berths, berths, block, members, gains)

  for i, boat in members { berths[boat] = Berth { block, gain: gains[i] - gains[0] } }
}

// Chooses the gains of one block's boats. The consensus averages out small errors better than the
// vote does, but a skipper who rates many boats can drag it anywhere. So it's only followed for the
// boats that it puts near their voted berths.
fn refine(voted: [Ticks], agreed: [Ticks]) -> List<Ticks> {
  claim result.size == voted.size
  claim every a in 0..voted.size {
    every b in 0..voted.size {
      is_within_leeway((result[a] - result[b]) - (voted[a] - voted[b]))
    }
  }

  // Which boats are near is decided in whole seconds, but their gains aren't rounded.
  offsets = List.filled_by(voted.size, boat => whole_seconds(agreed[boat] - voted[boat]))
  slide = majority.median(offsets) * ticks.per_second
  List.filled_by(voted.size, boat => {
    proposed = agreed[boat] - slide
    if whole_seconds(proposed - voted[boat]).abs() <= leeway { proposed } else { voted[boat] }
  })
}
