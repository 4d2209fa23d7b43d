// Compares the standings of drawn series with a plain model of the rules in README.md. The model
// starts from the boats' times, counts in half points, and shares no code with what it checks.

type Time = Int where 1 <= it <= 3  // There are so few that boats often tie.
type Outing = absent | retired | took(Time)
type Races = List<[Outing; 4]> where 1 <= it.size <= 6

const sails: List<Text> = ["9", "B", "10", "A"]
const in_fleet_order = [2, 0, 3, 1]

// The places that the race's own results would show.
fn places_of(race: [Outing; 4]) -> Places {
  var places = Map<Text, Int?>()
  for boat, outing in race {
    match outing {
      :absent => {}
      :retired => places[sails[boat]] = none
      :took(time) => places[sails[boat]] = 1 + race.count(it => it is :took(other) and other < time)
    }
  }

  places
}

data Line {
  sail: Text,
  rank: Int,
  total: Int,
  net: Int,
  scores: List<(Int, Text)>,
  discarded: List<Int>,
}

fn model_score(race: [Outing; 4], boat: Int, boats_in_series: Int) -> (Int, Text) {
  match race[boat] {
    :absent => (2 * (boats_in_series + 1), "dnc")
    :retired => (2 * (race.count(it => it is not :absent) + 1), "dnf")
    :took(mine) => {
      var times = List<Int>(), covered = List<Int>()
      for outing in race {
        if outing is :took(time) { times.push(time) }
      }

      for at, time in times.sorted() {
        if time == mine { covered.push(at + 1) }
      }

      (2 * covered.sum() / covered.size, "finished")
    }
  }
}

fn model_line(races: Races, boat: Int, boats_in_series: Int, discards: Int) -> Line {
  scores = races.map(race => model_score(race, boat, boats_in_series))
  worst_first = List.filled_by(races.size, race => Int(race)).sorted_by(race => -scores[race].0)
  Line {
    sail: sails[boat],
    rank: 0,
    total: scores.sum(score => score.0),
    net: worst_first[discards..].sum(race => scores[race].0),
    scores,
    discarded: worst_first[..discards].sorted(),
  }
}

fn beats(a: Line, b: Line) -> Bool {
  if a.net != b.net { return a.net < b.net }

  (mine, hers) = (a.scores.map(score => score.0), b.scores.map(score => score.0))
  (my_best, her_best) = (mine.sorted(), hers.sorted())
  for at in 0..mine.size - a.discarded.size {
    if my_best[at] != her_best[at] { return my_best[at] < her_best[at] }
  }

  for race in reverse 0..mine.size {
    if mine[race] != hers[race] { return mine[race] < hers[race] }
  }

  false
}

fn model(races: Races, discards: Int) -> List<Line> {
  boats = in_fleet_order.filter(boat => races.any(race => race[boat] is not :absent))
  var lines = boats.map(boat => model_line(races, boat, boats.size, discards))
  lines.sort_with((a, b) => beats(a, b))
  for at in 0..lines.size {
    is_level = at > 0 and not beats(lines[at - 1], lines[at])
    lines[at].rank = if is_level { lines[at - 1].rank } else { at + 1 }
  }

  lines
}

fn halves(points: Points) -> Int {
  expect points.units % 5 == 0
  points.units / 5
}

fn line_of(boat: BoatStanding) -> Line {
  Standing { rank, total, net, scores } = boat.standing.value
  Line {
    sail: boat.sail,
    rank,
    total: halves(total),
    net: halves(net),
    scores: scores.map(it => (halves(it.points), "{it.status}")),
    discarded: List.filled_by(scores.size, race => Int(race)).filter(at => scores[at].discarded),
  }
}

fn check_against_model(races: Races) {
  for discards in 0..races.size {
    expect of_series(races.map(places_of), discards).map(line_of) == model(races, discards)
  }
}

test "the standings agree with a plain model, whatever is discarded" (races: Races) {
  check_against_model(races)
}

// Drawn series seldom get as far as the second way of breaking a tie.
test "the standings agree with the model in every series of three races that three boats finish" {
  var orders = List<[Outing; 4]>()
  for a in 1..=3 {
    for b in 1..=3 {
      for c in 1..=3 { orders.push([:took(a), :took(b), :took(c), :absent]) }
    }
  }

  for first in orders {
    for second in orders {
      for third in orders { check_against_model([first, second, third]) }
    }
  }
}
