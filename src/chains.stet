// Which boats a chain of comparisons links to the reference boat.

// Seconds an hour. It's any number that can be negated, to put it the other way round.
pub type Lead = Int where it > Int.min_value()

// One comparison in one wind. Boats are numbered by their position in the fleet.
pub data Estimate { boat: Size, rival: Size, gain: Lead }

pub spec fn joined(ballots: [List<Estimate>]) -> List<Estimate> {
  ballots.flat_map(ballot => ballot)
}

pub fn all_of(ballots: [List<Estimate>]) -> List<Estimate> {
  claim result == joined(ballots)

  // The claims about chains rest on this, so it mustn't lose an estimate or make one up.
  claim every ballot in ballots {
    every estimate in ballot { result.has(estimate) }
  }

  claim every estimate in result {
    any ballot in ballots { ballot.has(estimate) }
  }

  ballots.flat_map(ballot => ballot)
}

// No estimate compares a boat inside this group with one outside it.
pub spec fn is_cut_off(group: [Bool], estimates: [Estimate]) -> Bool {
  every estimate in estimates { group.get(estimate.boat) == group.get(estimate.rival) }
}

// No chain leads from the reference to this boat, as a group that's cut off has one and not the
// other.
pub spec fn has_no_chain(estimates: [Estimate], reference: Int, boat: Int) -> Bool {
  any group: List<Bool> {
    is_cut_off(group, estimates) and group.get(reference) == true and group.get(boat) == false
  }
}

// Returns the reference, and then each boat that's linked to her, after some boat that she's
// compared with. A comparison links its boats in both directions.
pub fn linked_boats(fleet_size: Size, estimates: [Estimate], reference: Size) -> List<Size> {
  claim result.first() == reference
  claim result.all_distinct(boat => boat) and every boat in result { boat < fleet_size }
  claim every it in estimates { result.has(it.boat) == result.has(it.rival) }
  claim every boat in 0..fleet_size {
    result.has(boat) == not has_no_chain(estimates, reference, boat)
  }

  var linked = List.filled(fleet_size, false), found: List<Size> = [reference]
  linked[reference] = true
  loop {
    decreases unmarked(linked)

    // A boat is only marked if she has a chain. Once a pass marks none, the marked boats are cut
    // off.
    invariant every boat in 0..fleet_size {
      if linked[boat] { not has_no_chain(estimates, reference, boat) }
    }

    invariant every boat in 0..fleet_size { found.has(boat) == linked[boat] }

    spec at_first = unmarked(linked)
    var has_grown = false
    for estimate in estimates {
      invariant unmarked(linked) <= at_first - if has_grown { 1 } else { 0 }

      if linked[estimate.boat] != linked[estimate.rival] {
        boat = if linked[estimate.boat] { estimate.rival } else { estimate.boat }
        linked[boat] = true
        found.push(boat)
        has_grown = true
      }
    }

    if not has_grown {
      prove is_cut_off(linked, estimates)
      return found
    }
  }
}

spec fn unmarked(linked: [Bool]) -> Int { linked.count(is_linked => not is_linked) }

test "a chain is followed in either direction and in any order" {
  estimates =
    [(2, 3), (5, 4), (2, 1), (0, 1)].map(((boat, rival)) => Estimate { boat, rival, gain: 0 })
  expect linked_boats(7, estimates, 0) == [0, 1, 2, 3]
  expect linked_boats(7, estimates, 6) == [6]
}
