// A series' standings: discards, totals, ties and ranks.
import format { Flat }
import json { Json }
import ./points { boats_in, Earned, earned_in, Places, Points, Status }

pub data RaceScore is Json { points: Points, status: Status, discarded: Bool }

// `scores` are in the series' order.
pub data Standing is Json { rank: Int, total: Points, net: Points, scores: List<RaceScore> }

pub data BoatStanding is Json { sail: Text, standing: Flat<Standing> }

// Discards her worst scores, and among equal ones the earliest first.
fn with_discards(earned: [Earned], discards: Int) -> List<RaceScore> {
  require 0 <= discards <= earned.size

  var scores =
    earned.map(it => RaceScore { points: it.points, status: it.status, discarded: false })
  for _ in 0..discards {
    worst = scores.find_max_by(it => (not it.discarded, it.points)) else panic("one is still kept")
    scores[worst].discarded = true
  }

  scores
}

// The lower of two ranks first. Each field only counts if those before it are equal.
data Merit { net: Points, kept_from_best: List<Points>, all_from_last: List<Points> }
Merit is Ordered

fn merit_of(scores: [RaceScore]) -> Merit {
  kept = scores.filter(it => not it.discarded).map(it => it.points)
  Merit {
    net: kept.sum(),
    kept_from_best: kept.sorted(),
    all_from_last: scores.map(it => it.points).reversed(),
  }
}

// Returns a standing for each boat's scores, in the same order. After a shared rank the next is
// skipped, as in 1, 1, 3.
fn ranked(cards: [List<RaceScore>]) -> List<Standing> {
  merits = cards.map(scores => merit_of(scores))
  List.filled_by(cards.size, i => Standing {
    rank: 1 + merits.count(other => other < merits[i]),
    total: cards[i].sum(it => it.points),
    net: merits[i].net,
    scores: cards[i],
  })
}

// The best comes first, and boats that share a rank are in order of sail number.
pub fn of_series(races: [Places], discards: Int) -> List<BoatStanding> {
  require 0 <= discards <= races.size

  sails = boats_in(races).keys()
  standings = ranked(sails.map(sail => {
    with_discards(races.map(race => earned_in(race, sail, sails.size)), discards)
  }))

  List
    .filled_by(sails.size, i => BoatStanding { sail: sails[i], standing: Flat(standings[i]) })
    .sorted_by(it => (it.standing.value.rank, it.sail[..]))
}
