// Lemmas that carry an agreement from one form of the ballots to the next.
part of agreement

pub spec fn View.accord(self, ballots: [List<Estimate>]) -> Accord {
  Accord {
    gains: @gains.map(gain => gain * ticks.per_second),
    dissenter: ballots.find_where(ballot => not @is_held_by(ballot)) else -1,
  }
}

// What prevails on the ballots is an accord among the rankings.
pub proof fn prevailing_view_is_accord(
  view: View,
  ballots: [List<Estimate>],
  rankings: [TickRanking],
  boat: Size,
  rival: Size,
) {
  require view.prevails(ballots, boat, rival), match_ballots(rankings, ballots)
  require rankings.size <= Size.max_items()
  claim view.accord(ballots).is_shared_by(rankings)
  claim any pair: Pair {
    pair.boat == boat and pair.rival == rival and view.accord(ballots).covers(rankings, pair)
  }

  accord = view.accord(ballots)
  prove every i in 0..ballots.size { view.is_held_by(ballots[i]) == (i != accord.dissenter) }
  two_pass(ballots, ballot => view.is_held_by(ballot) and compares(ballot, boat, rival))
  prove every j in 0..ballots.size {
    every i in 0..j {
      if view.is_held_by(ballots[i])
          and compares(ballots[i], boat, rival)
          and view.is_held_by(ballots[j])
          and compares(ballots[j], boat, rival) {
        any pair: Pair {
          pair.boat == boat and pair.rival == rival and accord.covers(rankings, pair)
        }
      }
    }
  } by {
    first = rankings.find_where(it => it.skipper == i and it.rates(boat) and it.rates(rival)) else 0
    second =
      rankings.find_where(it => it.skipper == j and it.rates(boat) and it.rates(rival)) else 0
    prove accord.covers(rankings, Pair { boat, rival, first, second })
  }
}

proof fn two_pass<T: Exact>(items: [T], passes: fn(T) -> Bool) {
  claim (items.count(passes) >= 2) == any j in 0..items.size {
    any i in 0..j { passes(items[i]) and passes(items[j]) }
  }

  if items.size > 0 { two_pass(items[..items.size - 1], passes) }
}

// A view still prevails if each ballot is put another way that counts the same.
pub proof fn still_prevails(
  view: View,
  ballots: [List<Estimate>],
  pair: (Int, Int),
  new_view: View,
  new_ballots: [List<Estimate>],
  new_pair: (Int, Int),
) {
  require new_ballots.size == ballots.size
  require every i, ballot in ballots {
    if view.is_held_by(ballot) { new_view.is_held_by(new_ballots[i]) }
  }

  require every i, ballot in ballots {
    if compares(ballot, pair.0, pair.1) { compares(new_ballots[i], new_pair.0, new_pair.1) }
  }

  claim if view.prevails(ballots, pair.0, pair.1) {
    new_view.prevails(new_ballots, new_pair.0, new_pair.1)
  }

  // Each of the four counts is only a question of whether two ballots pass.
  two_pass(ballots, ballot => not view.is_held_by(ballot))
  two_pass(new_ballots, ballot => not new_view.is_held_by(ballot))

  // The pair had two witnesses.
  two_pass(ballots, ballot => view.is_held_by(ballot) and compares(ballot, pair.0, pair.1))

  // It still has them.
  two_pass(
    new_ballots,
    ballot => new_view.is_held_by(ballot) and compares(ballot, new_pair.0, new_pair.1),
  )
}
