// A term and a lemma, to show that renumbering the boats keeps what the skippers agree on.
part of lineup

// The new ballot has just the old one's estimates among these boats, under their new numbers.
spec fn is_renumbered(ballot: [Estimate], boats: [Size], new: [Estimate]) -> Bool {
  (every it in new {
    any was in ballot {
      boats.get(it.boat) == was.boat and boats.get(it.rival) == was.rival and it.gain == was.gain
    }
  })
    and every was in ballot {
      if boats.find(was.boat) is some(a) and boats.find(was.rival) is some(b) {
        any it in new { it.boat == a and it.rival == b }
      }
    }
}

proof fn views_survive(
  boats: List<Size>,
  fleet_size: Size,
  ballots: List<List<Estimate>>,
  renumbered: List<List<Estimate>>,
) {
  require renumbered.size == ballots.size
  require every i, ballot in ballots { is_renumbered(ballot, boats, renumbered[i]) }
  claim every view: View {
    every boat in 0..fleet_size {
      every rival in 0..fleet_size {
        if view.prevails(ballots, boat, rival)
            and boats.find(boat) is some(a)
            and boats.find(rival) is some(b) {
          view.among(boats).prevails(in_standard_order(renumbered), a, b)
        }
      }
    }
  } by {
    (a, b) = (boats.find(boat) else 0, boats.find(rival) else 0)

    agreement.still_prevails(view, ballots, (boat, rival), view.among(boats), renumbered, (a, b))
    ordering.view_survives(view.among(boats), renumbered, a, b)
  }
}
