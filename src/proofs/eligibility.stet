// Lemmas that an estimate which counts doesn't depend on who gave it.
part of eligibility

pub proof fn swap_only_reorders(
  fleet: Fleet,
  casts: List<Cast>,
  swapped: List<Cast>,
  a: Size,
  b: Size,
  wind: Wind,
) {
  require fleet.is_possible_swap(casts, swapped, a, b)
  claim is_permutation(fleet.usable_ballots(swapped, wind), fleet.usable_ballots(casts, wind))

  // The first ballot counts the same under the second skipper's name.
  author_is_ignored(fleet, casts[a], swapped[b], wind)

  // So does the second under the first's.
  author_is_ignored(fleet, casts[b], swapped[a], wind)
}

proof fn author_is_ignored(fleet: Fleet, a: Cast, b: Cast, wind: Wind) {
  require a.comparisons == b.comparisons, fleet.could_cast(a), fleet.could_cast(b)
  claim fleet.usable_estimates(a, wind) == fleet.usable_estimates(b, wind)

  prove every said in a.comparisons {
    fleet.is_usable(a.skipper_id, said, wind) == fleet.is_usable(b.skipper_id, said, wind)
  }

  (x, y) = (fleet.usable_estimates(a, wind), fleet.usable_estimates(b, wind))
  prove x.size == y.size
  prove every i in 0..x.size { x[i] == y[i] }
}
