// Splits the linked boats into sections, which can be fitted apart.
//
// Two comparisons are in one *section* if they're of one pair, or some circle has them both. That's
// a biconnected component. Every chain from the reference enters a section through the same boat,
// its *gate*. So all of a boat's chains cross the same sections, and they use every comparison in
// those and no other.
import ./chains { Estimate, has_no_chain, linked_boats }

// This knows each boat by her position in `linked_boats`, so the reference is 0.
type Sections {
  first_rivals: List<Size>,  // the earliest boat that each is compared with
  heads: List<Size>,         // the earliest boat in her section, apart from its gate
}
  claim @heads.size == @first_rivals.size
  claim every boat, rival in @first_rivals { rival < boat or rival == 0 }
  claim every boat, head in @heads { head <= boat and (head > 0 or boat == 0) }

fn Sections.gate(self, boat: Size) -> Size { @first_rivals[@heads[boat]] }

fn Sections.are_together(self, a: Size, b: Size) -> Bool {
  @heads[a] == @heads[b] or @gate(a) == b or @gate(b) == a
}

// Any two boats that were together still are.
spec fn keeps_together(before: Sections, after: Sections) -> Bool {
  after.first_rivals == before.first_rivals and every a in 0..before.heads.size {
    every b in 0..before.heads.size {
      if before.are_together(a, b) { after.are_together(a, b) }
    }
  }
}

fn Sections.merge(edit self, a: Size, b: Size) {
  proved require a > 0 and b > 0

  (kept, merged) = (min(@heads[a], @heads[b]), max(@heads[a], @heads[b]))
  for edit head in @heads {
    if head == merged { head = kept }
  }
}

// Merges the sections on the way from `a` to `b`, since comparing those two makes a circle.
fn Sections.close_circle(edit self, a: Size, b: Size) {
  claim @are_together(a, b) and keeps_together(old self, self)

  while not @are_together(a, b) {
    decreases @heads[a] + @heads[b]

    (near, far) = if @gate(a) < @gate(b) { (a, b) } else { (b, a) }
    @merge(far, if @gate(near) == @gate(far) { near } else { @gate(far) })
  }
}

// The pairs have to link each boat but the first to an earlier one.
fn Sections.new(boats: Size, pairs: [(Size, Size)]) -> Sections {
  claim result.heads.size == boats
  claim every (a, b) in pairs { result.are_together(a, b) }

  var first_rivals: List<Size> = List.filled_by(boats, boat => max(boat - 1, 0))
  for (a, b) in pairs {
    first_rivals[max(a, b)] = min(first_rivals[max(a, b)], min(a, b))
  }

  // Each boat starts in a section with just her first rival.
  var sections = Sections { first_rivals, heads: List.filled_by(boats, boat => boat) }
  for (a, b) in pairs { sections.close_circle(a, b) }
  sections
}

// Returns the boats of each section: its gate, and then the rest in the fleet's order. A gate is
// the reference, or is in an earlier section.
pub fn sections_of(fleet_size: Size, estimates: [Estimate], reference: Size) -> List<List<Size>> {
  // The sections have just the linked boats.
  claim every boat in 0..fleet_size {
    (boat == reference or any boats in result { boats.has(boat) })
      == not has_no_chain(estimates, reference, boat)
  }

  claim every boats in result {
    boats.size > 1
      and boats.all_distinct(boat => boat)
      and every boat in boats { boat < fleet_size }
  }

  // No comparison of linked boats is left out.
  claim every it in estimates {
    if it.boat != it.rival and not has_no_chain(estimates, reference, it.boat) {
      any boats in result { boats.has(it.boat) and boats.has(it.rival) }
    }
  }

  // Only a section's gate has come up before.
  claim every at, boats in result {
    every boat in boats[1..] {
      boat != reference and every earlier in result[..at] { not earlier.has(boat) }
    }
  }

  linked = linked_boats(fleet_size, estimates, reference)
  fleet: List<Size> = List.filled_by(fleet_size, boat => boat)
  positions: List<Size?> = fleet.map(boat => linked.find(boat))
  pairs = estimates.filter_map(it => (try positions[it.boat], try positions[it.rival]))
  sections = Sections(linked.size, pairs)
  by_head: List<List<Size>> = List.filled_by(linked.size, head => {
    rest =
      fleet.filter(boat => positions[boat] is some(at) and at > 0 and sections.heads[at] == head)
    [linked[sections.first_rivals[head]]] + rest
  })

  // A boat is listed under her head, and may be the gate of later sections.
  prove every at, boat in linked { positions[boat] == at }
  prove every head, boats in by_head {
    boats.size > 0
      and boats[0] == linked[sections.first_rivals[head]]
      and every boat in boats[1..] {
        boat < fleet_size and positions[boat] is some(at) and at > 0 and sections.heads[at] == head
      }
  }

  prove every boats in by_head { boats[1..].all_distinct(boat => boat) }
  prove every boats in by_head { not boats[1..].has(boats[0]) }
  prove every boats in by_head { boats.all_distinct(boat => boat) }
  prove every at, boat in linked { at == 0 or by_head[sections.heads[at]][1..].has(boat) }

  prove every head, boats in by_head {
    every boat in boats {
      boat < fleet_size and positions[boat] is some(at) and sections.heads[at] <= head
    }
  }

  prove every at, boats in by_head {
    every boat in boats[1..] {
      boat != reference and every earlier in by_head[..at] { not earlier.has(boat) }
    }
  }

  found = by_head.filter(boats => boats.size > 1)
  prove every at, boat in linked {
    at == 0 or (found.has(by_head[sections.heads[at]]) and by_head[sections.heads[at]].has(boat))
  }

  prove every it in estimates {
    if positions[it.boat] is some(a) and positions[it.rival] is some(b) {
      pairs.has((a, b)) and sections.are_together(a, b)
    }
  }

  found
}

test "circles that share a pair are one section, and those that share a boat are two" {
  pairs = [(5, 6), (4, 2), (7, 3), (3, 0), (8, 9), (1, 4), (2, 1), (3, 5), (2, 3), (0, 7), (3, 6)]
  estimates = pairs.map(((boat, rival)) => Estimate { boat, rival, gain: 0 })
  expect sections_of(11, estimates, 4) == [[4, 1, 2], [2, 3], [3, 5, 6], [3, 0, 7]]
  expect sections_of(11, estimates + [Estimate { boat: 7, rival: 1, gain: 0 }], 4)
    == [[4, 0, 1, 2, 3, 7], [3, 5, 6]]
  expect sections_of(11, estimates, 10).is_empty()
}
