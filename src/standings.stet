// A series' standings: discards, totals, ties and ranks.
part proofs/standings

import format { Flat }
import json { Json }
import ./points { boats_in, Earned, earned_in, Places, Points, Status }

pub data RaceScore is Json { points: Points, status: Status, discarded: Bool }

// `scores` are in the series' order.
pub data Standing is Json { rank: Int, total: Points, net: Points, scores: List<RaceScore> }

pub data BoatStanding is Json { sail: Text, standing: Flat<Standing> }

// Just her `discards` worst scores are discarded, and among equal ones the earliest first.
pub spec fn discards_worst(scores: [RaceScore], discards: Int) -> Bool {
  scores.count(it => it.discarded) == discards and every i, gone in scores {
    every j, kept in scores {
      if gone.discarded and not kept.discarded {
        gone.points > kept.points or (gone.points == kept.points and i < j)
      }
    }
  }
}

// She scores no more than her rival in every race, and less in one.
pub spec fn outsails(mine: [RaceScore], hers: [RaceScore]) -> Bool {
  mine.size == hers.size
    and (every race in 0..mine.size { mine[race].points <= hers[race].points })
    and (any race in 0..mine.size { mine[race].points < hers[race].points })
}

fn with_discards(earned: [Earned], discards: Int) -> List<RaceScore> {
  require 0 <= discards <= earned.size
  claim result.size == earned.size and discards_worst(result, discards)
  claim every race, it in earned {
    result[race].points == it.points and result[race].status == it.status
  }

  var scores =
    earned.map(it => RaceScore { points: it.points, status: it.status, discarded: false })
  for done in 0..discards {
    invariant scores.size == earned.size and discards_worst(scores, done)

    worst = scores.find_max_by(it => (not it.discarded, it.points)) else panic("one is still kept")
    scores[worst].discarded = true
  }

  scores
}

// The lower of two ranks first. Each field only counts if those before it are equal.
data Merit { net: Points, kept_from_best: List<Points>, all_from_last: List<Points> }
Merit is Ordered

fn merit_of(scores: [RaceScore]) -> Merit {
  kept = scores.filter(it => not it.discarded).map(it => it.points)
  Merit {
    net: kept.sum(),
    kept_from_best: kept.sorted(),
    all_from_last: scores.map(it => it.points).reversed(),
  }
}

pub spec fn adds_up(standing: Standing) -> Bool {
  standing.total.units == standing.scores.sum(it => it.points.units)
    and standing.net.units
      == standing.scores.sum(it => if it.discarded { 0 } else { it.points.units })
}

// Returns a standing for each boat's scores, in the same order. After a shared rank the next is
// skipped, as in 1, 1, 3.
fn ranked(cards: [List<RaceScore>]) -> List<Standing> {
  claim result.size == cards.size
  claim every i, it in result { it.scores == cards[i] and adds_up(it) }
  claim every it in result {
    it.rank == 1 + result.count(other => merit_of(other.scores) < merit_of(it.scores))
  }

  claim every a in result {
    every b in result {
      if merit_of(a.scores) < merit_of(b.scores) { a.rank < b.rank }
    }
  }

  merits = cards.map(scores => merit_of(scores))
  prove every a in merits {
    every b in merits {
      if a < b {
        merits.count(other => other < a) < merits.count(other => other < b)
      }
    }
  } by {
    if a < b { lower_merit_ranks_first(merits, a, b) }
  }

  List.filled_by(cards.size, i => Standing {
    rank: 1 + merits.count(other => other < merits[i]),
    total: cards[i].sum(it => it.points),
    net: merits[i].net,
    scores: cards[i],
  })
}

// She has the points and the status that she earned in each race.
pub spec fn is_scored_from(races: [Places], sail: Text, scores: [RaceScore]) -> Bool {
  scores.size == races.size and every at, race in races {
    earned_in(race, sail, boats_in(races).size)
      == Earned { points: scores[at].points, status: scores[at].status }
  }
}

// The best comes first, and boats that share a rank are in order of sail number.
pub fn of_series(races: [Places], discards: Int) -> List<BoatStanding> {
  require 0 <= discards <= races.size
  claim is_permutation(result.map(it => it.sail), boats_in(races).keys())
  claim every it in result { is_scored_from(races, it.sail, it.standing.value.scores) }
  claim every it in result {
    discards_worst(it.standing.value.scores, discards) and adds_up(it.standing.value)
  }

  claim result.sorted((a, b) => a.standing.value.rank < b.standing.value.rank)
  claim every a in result {
    every b in result {
      if a.standing.value.net < b.standing.value.net
          or outsails(a.standing.value.scores, b.standing.value.scores) {
        a.standing.value.rank < b.standing.value.rank
      }
    }
  }

  sails = boats_in(races).keys()
  standings = ranked(sails.map(sail => {
    with_discards(races.map(race => earned_in(race, sail, sails.size)), discards)
  }))

  prove every a in standings {
    every b in standings {
      if outsails(a.scores, b.scores) { a.rank < b.rank }
    }
  } by {
    if outsails(a.scores, b.scores) { outsailing_lowers_merit(a.scores, b.scores, discards) }
  }

  List
    .filled_by(sails.size, i => BoatStanding { sail: sails[i], standing: Flat(standings[i]) })
    .sorted_by(it => (it.standing.value.rank, it.sail[..]))
}
