// What a boat scores in each race of a series. Low points are good.

// A shared place can give half a point.
pub type Points = Decimal(1)

// By sail number, the place of each boat that was entered in a race. She has none if she didn't
// finish.
pub type Places = Map<Text, Int?>

// `dnf` is entered with no time, and `dnc` is not entered.
pub type Status = finished | dnf | dnc

pub data Earned { points: Points, status: Status }

// A series' boats are those that were entered in any of its races.
pub fn boats_in(races: [Places]) -> Set<Text> {
  claim every sail: Text { result.has(sail) == races.any(race => race.has(sail)) }

  var boats = Set<Text>()
  for race in races {
    for sail, _ in race { boats.add(sail) }
  }

  boats
}

// Boats that share a place split the points of the places that they cover.
fn split_points(place: Int, sharing: Int) -> Points {
  // Between them, they get just what those places add up to. A unit is a tenth of a point.
  claim if sharing >= 0 {
    result.units * sharing == 10 * range_list(place, place + sharing).sum(covered => covered)
  }

  proof sum_of_places(place, sharing)
  last_covered = place + sharing - 1
  Points(0.5) * (place + last_covered)
}

proof fn sum_of_places(first: Int, count: Int) {
  claim if count >= 0 {
    2 * range_list(first, first + count).sum(place => place) == count * (2 * first + count - 1)
  }

  if count > 0 { sum_of_places(first, count - 1) }
}

pub fn earned_in(race: Places, sail: Str, boats_in_series: Size) -> Earned {
  claim match result.status {
    :finished => race.get(sail) is some(some(place))
      and result.points == split_points(place, race.values().count(other => other == place))
    :dnf => race.get(sail) is some(none) and result.points == Points(race.size + 1)
    :dnc => not race.has(sail) and result.points == Points(boats_in_series + 1)
  }

  match race.get(sail) {
    some(some(place)) => {
      sharing = race.count((_, other) => other == place)
      Earned { points: split_points(place, sharing), status: :finished }
    }
    some(none) => Earned { points: Points(race.size + 1), status: :dnf }
    none => Earned { points: Points(boats_in_series + 1), status: :dnc }
  }
}
