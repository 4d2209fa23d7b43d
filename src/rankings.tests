fn ranked(gains: [(Size, Size, Int)]) -> List<List<Text>> {
  rankings = rankings_of(gains.map(((boat, rival, gain)) => Estimate { boat, rival, gain }))
  rankings.map(ranking => ranking.ratings.map(it => "{it.boat} at {it.gain.to_fixed(3)}"))
}

test "gains add up along a chain, and boats that a skipper didn't link are ranked apart" {
  expect ranked([(7, 3, 10), (1, 2, -5), (4, 3, 25)])
    == [["7 at 0.000", "3 at -10.000", "4 at 15.000"], ["1 at 0.000", "2 at 5.000"]]
  expect ranked([]).is_empty()
}

test "estimates that don't add up share the difference" {
  expect ranked([(0, 1, 10), (1, 2, 10), (0, 2, 50)])
    == [["0 at 0.000", "1 at -20.000", "2 at -40.000"]]
}
