import ./chains { Estimate }

type Said = List<(Size, Size, Int)>

// What each boat gains on boat 0, if they end up in one block.
fn voted(boats: Size, ballots: [Said]) -> List<Int?> {
  ranked = ballots.map(said => {
    rankings.rankings_of(said.map(((boat, rival, gain)) => Estimate { boat, rival, gain }))
  })

  found = places(boats, opinions_in(ranked))
  found.map(place => {
    if place.block != found[0].block { return none }
    ticks.whole_seconds(place.gain - found[0].gain)
  })
}

fn voted_gain(gains: [Int]) -> Int? { voted(2, gains.map(gain => [(Size(1), Size(0), gain)]))[1] }

test "three votes join two boats at the median, and two only if they're close" {
  expect voted_gain([900, 40, -5]) == 40
  expect voted_gain([40, 900, 50, -5]) == 45
  expect voted_gain([40, 70]) == 55
  expect voted_gain([40, 71]) is none
  expect voted_gain([40]) is none
}

test "a skipper has one vote between two blocks, whichever of their boats are compared" {
  classes: Said = [(1, 0, 0), (2, 0, 0), (4, 3, 0), (5, 3, 0)]
  star: Said = [(3, 0, 300), (4, 0, 300), (5, 0, 300)]
  pairs: Said = [(3, 0, 300), (4, 1, 300), (5, 2, 300)]
  expect voted(6, [classes, classes, [(3, 1, 20)], [(2, 4, -20)], each(star, pairs)])
    == [some(0), some(0), some(0), some(20), some(20), some(20)]
}

test "more votes go before fewer, and equal votes before close ones" {
  (first, second, across): (Said, Said, Said) = ([(1, 0, 0)], [(2, 1, 0)], [(2, 0, 300)])
  expect voted(3, [across, across, first, first, first, second, second, second])[2] == 0

  (equal, unfair): (Said, Said) = ([(2, 0, 0), (3, 1, 0)], [(1, 0, 30), (3, 2, -30)])
  expect voted(4, [equal, equal, first, [(3, 2, 0)], unfair]).all(gain => gain == 0)
}

test "a majority on one pair doesn't stand against more skippers who compare the boat with others" {
  class: Said = [(1, 0, 0), (2, 0, 0), (3, 0, 0)]
  wild: Said = [(4, 0, 300)]
  fair: List<Said> = List.filled_by(4, rival => [(4, rival, 0)])
  expect voted(5, fair + [class, class, wild, wild])[4] == 0
}

test "nor does it when no two votes are equal" {
  classes: List<Said> = [0, 2].map(step => List.filled_by(4, i => (i + 1, 0, step * (i + 1))))
  wild: List<Said> = [[(5, 0, 300)], [(5, 0, 301)]]
  fair: List<Said> = List.filled_by(4, i => [(5, i + 1, 0)])
  gains = voted(6, classes + wild + fair).map(gain => gain else panic("they're all joined"))
  expect 0 <= gains[1] <= gains[5] <= gains[4] <= 15
}
