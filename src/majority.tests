import ./chains { Estimate }

type Said = List<(Size, Size, Int)>

// What each boat gains on boat 0, if they end up in one block.
fn voted(boats: Size, ballots: [Said]) -> List<Int?> {
  found = places(boats, ballots.map(said => {
    rankings.rankings_of(said.map(((boat, rival, gain)) => Estimate { boat, rival, gain }))
  }))

  found.map(place => if place.block == found[0].block { place.gain - found[0].gain } else { none })
}

fn voted_gain(gains: [Int]) -> Int? { voted(2, gains.map(gain => [(Size(1), Size(0), gain)]))[1] }

test "three votes join two boats at the median, and two only if they're close" {
  expect voted_gain([900, 40, -5]) == 40
  expect voted_gain([40, 900, 50, -5]) == 45
  expect voted_gain([40, 70]) == 55
  expect voted_gain([40, 71]) is none
  expect voted_gain([40]) is none
}

test "a skipper has one vote between two blocks, whichever of their boats are compared" {
  classes: Said = [(1, 0, 0), (2, 0, 0), (4, 3, 0), (5, 3, 0)]
  star: Said = [(3, 0, 300), (4, 0, 300), (5, 0, 300)]
  pairs: Said = [(3, 0, 300), (4, 1, 300), (5, 2, 300)]
  expect voted(6, [classes, classes, [(3, 1, 20)], [(2, 4, -20)], each(star, pairs)])
    == [some(0), some(0), some(0), some(20), some(20), some(20)]
}

test "more votes go before fewer, and equal votes before close ones" {
  (first, second, across): (Said, Said, Said) = ([(1, 0, 0)], [(2, 1, 0)], [(2, 0, 300)])
  expect voted(3, [across, across, first, first, first, second, second, second])[2] == 0
  expect voted(3, [across, across, first, [(1, 0, 1)], second, second])[2] == 300
}
