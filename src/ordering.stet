// One order for the ballots and their estimates, which depends only on what they say.
part proofs/ordering

import ./agreement { compares, View }
import ./chains { Estimate, has_no_chain, is_cut_off, joined, Lead }

// An estimate's boat, rival and gain, with the lower boat first.
type Key = (Size, Size, Lead)

// Each estimate in `a` is also in `b`, though perhaps the other way round.
pub spec fn is_within(a: [Estimate], b: [Estimate]) -> Bool {
  every it in a {
    any other in b { meaning(it) == meaning(other) }
  }
}

// The ballots have the same estimates, as many times each, in any order and either way round.
pub spec fn say_the_same(a: [Estimate], b: [Estimate]) -> Bool {
  is_permutation(a.map(it => meaning(it)), b.map(it => meaning(it)))
}

spec fn meaning(it: Estimate) -> Key {
  if it.boat < it.rival or (it.boat == it.rival and it.gain <= 0) {
    (it.boat, it.rival, it.gain)
  } else {
    (it.rival, it.boat, 0 - it.gain)
  }
}

fn keys_of(ballot: [Estimate]) -> List<Key> {
  claim result.is_sorted() and is_permutation(result, ballot.map(it => meaning(it)))

  ballot.map(it => key_of(it)).sorted()
}

fn key_of(estimate: Estimate) -> Key {
  forward: Key = (estimate.boat, estimate.rival, estimate.gain)
  backward: Key = (estimate.rival, estimate.boat, -estimate.gain)
  if forward <= backward { forward } else { backward }
}

fn ballot_of(keys: [Key]) -> List<Estimate> {
  keys.map(((boat, rival, gain)) => Estimate { boat, rival, gain })
}

fn sorted_keys(ballots: [List<Estimate>]) -> List<List<Key>> {
  claim result.is_sorted() and is_permutation(result, ballots.map(ballot => keys_of(ballot)))

  ballots.map(ballot => keys_of(ballot)).sorted()
}

pub fn in_standard_order(ballots: [List<Estimate>]) -> List<List<Estimate>> {
  claim is_permutation(result, ballots.map(ballot => in_order(ballot)))

  sorted = sorted_keys(ballots)
  proof permutation_map(sorted, ballots.map(ballot => keys_of(ballot)), keys => ballot_of(keys))
  sorted.map(keys => ballot_of(keys))
}

// The two have the same ballots, in any order, and each says the same as its match.
pub spec fn are_alike(a: [List<Estimate>], b: [List<Estimate>]) -> Bool {
  any matched: List<List<Estimate>> { is_permutation(a, matched) and match_up(matched, b) }
}

spec fn match_up(a: [List<Estimate>], b: [List<Estimate>]) -> Bool {
  a.size == b.size and every i in 0..a.size { say_the_same(a[i], b[i]) }
}
