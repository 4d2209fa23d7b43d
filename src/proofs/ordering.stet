// Lemmas that the standard order forgets how the ballots were given, and keeps what they say.
part of ordering

// What `in_standard_order` makes of one ballot. Only proofs call this.
pub fn in_order(ballot: [Estimate]) -> List<Estimate> {
  claim say_the_same(result, ballot)
  claim is_within(result, ballot) and is_within(ballot, result)

  keys = keys_of(ballot)
  ordered = ballot_of(keys)
  prove ordered.map(it => meaning(it)) == keys

  ordered
}

pub proof fn alike_ballots_agree(a: List<List<Estimate>>, b: List<List<Estimate>>) {
  require are_alike(a, b)
  claim in_standard_order(a) == in_standard_order(b)

  prove every matched: List<List<Estimate>> {
    if is_permutation(a, matched) and match_up(matched, b) {
      in_standard_order(a) == in_standard_order(b)
    }
  } by {
    order_of_ballots_is_lost(a, matched)
    order_of_estimates_is_lost(matched, b)
  }
}

proof fn order_of_ballots_is_lost(a: List<List<Estimate>>, b: List<List<Estimate>>) {
  require is_permutation(a, b)
  claim in_standard_order(a) == in_standard_order(b)

  (x, y) = (sorted_keys(a), sorted_keys(b))
  permutation_map(a, b, ballot => keys_of(ballot))
  prove is_permutation(x, y)
  prove every i in 1..y.size { y[i - 1] < y[i] or y[i - 1] == y[i] }

  permutation_sorted(x, y, (p, q) => p < q)
}

proof fn order_of_estimates_is_lost(a: List<List<Estimate>>, b: List<List<Estimate>>) {
  require a.size == b.size, every i in 0..a.size { say_the_same(a[i], b[i]) }
  claim in_standard_order(a) == in_standard_order(b)

  prove every i in 0..a.size { keys_of(a[i]) == keys_of(b[i]) } by { same_keys(a[i], b[i]) }
}

proof fn same_keys(a: List<Estimate>, b: List<Estimate>) {
  require say_the_same(a, b)
  claim keys_of(a) == keys_of(b)
}

pub proof fn chains_survive(ballots: List<List<Estimate>>, reference: Size) {
  claim every boat: Int {
    has_no_chain(joined(in_standard_order(ballots)), reference, boat)
      == has_no_chain(joined(ballots), reference, boat)
  }

  ordered = in_standard_order(ballots)

  stays_cut_off(ordered, ballots)
  stays_cut_off(ballots, ordered)
}

proof fn stays_cut_off(a: [List<Estimate>], b: [List<Estimate>]) {
  require every ballot in a {
    any other in b { is_within(ballot, other) }
  }

  claim every group: List<Bool> {
    if is_cut_off(group, joined(b)) { is_cut_off(group, joined(a)) }
  }

  prove every ballot in b {
    every it in ballot { joined(b).has(it) }
  }

  prove every it in joined(a) {
    any ballot in a { ballot.has(it) }
  }
}

pub proof fn view_survives(view: View, ballots: List<List<Estimate>>, boat: Int, rival: Int) {
  claim view.prevails(in_standard_order(ballots), boat, rival)
    == view.prevails(ballots, boat, rival)

  (ordered, tidied) = (in_standard_order(ballots), ballots.map(ballot => in_order(ballot)))
  prove every i in 0..ballots.size { view.is_held_by(tidied[i]) == view.is_held_by(ballots[i]) }
  prove every i in 0..ballots.size {
    compares(tidied[i], boat, rival) == compares(ballots[i], boat, rival)
  }
}

pub proof fn views_survive(ballots: List<List<Estimate>>) {
  claim every view: View {
    every boat: Int {
      every rival: Int {
        view.prevails(in_standard_order(ballots), boat, rival)
          == view.prevails(ballots, boat, rival)
      }
    }
  } by {
    view_survives(view, ballots, boat, rival)
  }
}
