// Fits the comparisons for one wind, a section at a time.
part proofs/fit

import ./agreement { match_ballots, View }
import ./blocks { is_within_leeway }
import ./chains { all_of, Estimate, has_no_chain }
import ./consensus
import ./lineup { line_up }
import ./majority { Berth }
import ./rankings { in_ticks, Ranking, rankings_of, TickRanking }
import ./sections { sections_of }
import ./ticks { Ticks, whole_seconds }

// Returns how many seconds an hour each boat gains on the reference, or none for a boat that no
// chain links to it. Each of `ballots` is one skipper's estimates.
pub fn gains_on(reference: Size, fleet_size: Size, ballots: [List<Estimate>]) -> List<Int?> {
  claim result.size == fleet_size and result[reference] == 0
  claim every boat in 0..fleet_size {
    (result[boat] is none) == has_no_chain(all_of(ballots), reference, boat)
  }

  // One rival can't outvote several who agree.
  claim every view: View {
    every boat in 0..fleet_size {
      every rival in 0..fleet_size {
        if view.prevails(ballots, boat, rival)
            and every_section_ranks_correctly(reference, fleet_size, ballots)
            and result[boat] is some(a)
            and result[rival] is some(b) {
          -15 <= (a - b) - view.gain(boat, rival) <= 15
        }
      }
    }
  }

  // Each section is fitted alone, so that a dispute in it only moves the boats that it leads to.
  sections = sections_of(fleet_size, all_of(ballots), reference)
  var gains: List<Ticks?> = List.filled(fleet_size, none)
  gains[reference] = 0
  for done, boats in sections {
    invariant gains.size == fleet_size and has_reached(gains, reference, sections[..done])
    invariant if every_section_ranks_correctly(reference, fleet_size, ballots) {
      every earlier in sections[..done] { follows_majority(gains, earlier, ballots) }
    }

    add_section(edit gains, boats, ballots)
  }

  rounded: List<Int?> = gains.map(gain => whole_seconds(try gain))
  proof bound_holds_for_fleet(reference, ballots, sections, gains, rounded)
  rounded
}

// Gives a section's boats their gains on the reference. Its gate, which comes first, already has
// hers.
fn add_section(edit gains: List<Ticks?>, boats: [Size], ballots: [List<Estimate>]) {
  proved require boats.all_distinct(boat => boat)
  claim gains.size == (old gains).size
  claim every boat, gain in gains {
    (boats[1..].has(boat) or gain == (old gains)[boat])
      and (if boats.has(boat) { gain is not none })
  }

  claim if section_ranks_correctly(line_up(boats, gains.size, ballots)) {
    follows_majority(gains, boats, ballots)
  }

  at_gate = gains[boats[0]] else panic("a gate is fitted before its section")
  on_gate = fit_section(boats.size, line_up(boats, gains.size, ballots))
  for at, boat in boats {
    invariant every i in 0..at {
      gains.get(boats[i]) == some(some(at_gate + on_gate[i] - on_gate[0]))
    }

    gains[boat] = at_gate + on_gate[at] - on_gate[0]
  }

  proof numbers_keep_views(boats)
}

// Returns each boat's gain on the gate, which is boat 0. The ballots have to link her to them all.
fn fit_section(boats: Size, ballots: [List<Estimate>]) -> List<Ticks> {
  claim result.size == boats
  claim every view: View {
    every boat in 0..boats {
      every rival in 0..boats {
        if view.prevails(ballots, boat, rival) and section_ranks_correctly(ballots) {
          is_within_leeway((result[boat] - result[rival]) - view.ticks(boat, rival))
        }
      }
    }
  }

  ranked = rank_all(ballots)
  agreed = consensus.agreed_gains(boats, ranked.flat_map(own => own))
  rankings = in_ticks(ranked)
  voted = majority.berths(boats, rankings)
  proof vote_follows_views(boats, ballots, rankings, voted)
  blocks.fit(voted, agreed, ballots)
}

fn rank_all(ballots: [List<Estimate>]) -> List<List<Ranking>> {
  ballots.map(ballot => rankings_of(ballot))
}

// The condition on the proof of rule 5. Ranking uses floating point, so this is only tested.
pub spec fn every_section_ranks_correctly(
  reference: Size,
  fleet_size: Size,
  ballots: [List<Estimate>],
) -> Bool {
  every boats in sections_of(fleet_size, all_of(ballots), reference) {
    section_ranks_correctly(line_up(boats, fleet_size, ballots))
  }
}
