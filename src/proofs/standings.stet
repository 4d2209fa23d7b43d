// Lemmas that a boat who outsails her rival ranks ahead of her.
part of standings

proof fn lower_merit_ranks_first(merits: [Merit], a: Merit, b: Merit) {
  require a < b
  claim merits.count(it => it < a) + merits.count(it => it == a) <= merits.count(it => it < b)

  if merits.last() is some(last) {
    lower_merit_ranks_first(merits[..merits.size - 1], a, b)
    prove if last < a { last < b }
  }
}

proof fn sorted_counts(kept: [Points], at: Int, limit: Points) {
  require 0 <= at < kept.size, kept.sorted((a, b) => a < b)
  claim (kept[at] <= limit) == (kept.count(it => it <= limit) > at)

  // If this score is within the limit, so are all before it.
  count_range(kept[..at], it => it <= limit)

  // If it isn't, nor is any after it.
  count_range(kept[at + 1..], it => it <= limit)
}

// Her kept scores are her best, so they can be told from her points without knowing the discards.
proof fn best_are_kept(scores: List<RaceScore>, discards: Int, at: Int, limit: Points) {
  require discards_worst(scores, discards), 0 <= at < scores.size - discards
  claim merit_of(scores).kept_from_best.size == scores.size - discards
  claim (merit_of(scores).kept_from_best[at] <= limit)
    == (scores.count(it => it.points <= limit) > at)

  kept = merit_of(scores).kept_from_best
  prove kept.size == scores.size - discards
  sorted_counts(kept, at, limit)
  unsorted = scores.filter(it => not it.discarded).map(it => it.points)
  permutation_sum(kept, unsorted, it => Int(it <= limit))
  prove kept.count(it => it <= limit) == unsorted.count(it => it <= limit)
  prove kept.count(it => it <= limit) == scores.count(it => not it.discarded and it.points <= limit)
  if scores.any(it => it.discarded and it.points <= limit) {
    prove every it in scores { it.discarded or it.points <= limit }
    prove kept.count(it => it <= limit) == kept.size
  } else {
    count_same(scores, it => it.points <= limit, it => not it.discarded and it.points <= limit)
  }
}

proof fn more_low_scores(mine: [RaceScore], hers: [RaceScore], limit: Points) {
  require mine.size == hers.size,
    every race in 0..mine.size { mine[race].points <= hers[race].points }
  claim mine.count(it => it.points <= limit) >= hers.count(it => it.points <= limit)
}

proof fn no_higher_anywhere(a: List<Points>, b: List<Points>) {
  require a.size == b.size, every at in 0..a.size { a[at] <= b[at] }
  claim a < b or a == b
  claim a.sum(it => it.units) <= b.sum(it => it.units)
}

proof fn net_is_sum_of_kept(scores: List<RaceScore>) {
  claim merit_of(scores).net.units == merit_of(scores).kept_from_best.sum(it => it.units)

  unsorted = scores.filter(it => not it.discarded).map(it => it.points)
  permutation_sum(merit_of(scores).kept_from_best, unsorted, it => it.units)
}

proof fn outsailing_lowers_merit(mine: List<RaceScore>, hers: List<RaceScore>, discards: Int) {
  require discards_worst(mine, discards), discards_worst(hers, discards), outsails(mine, hers)
  claim merit_of(mine) < merit_of(hers)

  (a, b) = (merit_of(mine), merit_of(hers))
  prove a.kept_from_best.size == mine.size - discards
    and b.kept_from_best.size == mine.size - discards
  prove every at in 0..mine.size - discards { a.kept_from_best[at] <= b.kept_from_best[at] } by {
    best_are_kept(mine, discards, at, b.kept_from_best[at])
    best_are_kept(hers, discards, at, b.kept_from_best[at])
    more_low_scores(mine, hers, b.kept_from_best[at])
  }

  no_higher_anywhere(a.kept_from_best, b.kept_from_best)
  net_is_sum_of_kept(mine)
  net_is_sum_of_kept(hers)
  prove a.net <= b.net
  no_higher_anywhere(a.all_from_last, b.all_from_last)
  prove a.all_from_last != b.all_from_last
}
