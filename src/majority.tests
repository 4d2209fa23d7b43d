import ./notation { estimates_by_ballot }

// What each boat gains on A, if they end up in one block.
fn voted(boats: Size, said: Str) -> List<Int?> {
  ranked = estimates_by_ballot(said).map(ballot => rankings.rankings_of(ballot))
  found = berths(boats, rankings.in_ticks(ranked))
  found.map(berth => {
    if berth.block != found[0].block { return none }
    ticks.whole_seconds(berth.gain - found[0].gain)
  })
}

fn voted_gain(gains: [Int]) -> Int? { voted(2, gains.map(gain => "B-A {gain}").join("; "))[1] }

test "three votes join two boats at the median, and two only if they're close" {
  expect voted_gain([900, 40, -5]) == 40
  expect voted_gain([40, 900, 50, -5]) == 45
  expect voted_gain([40, 70]) == 55
  expect voted_gain([40, 71]) is none
  expect voted_gain([40]) is none
}

test "a skipper has one vote between two blocks, whichever of their boats are compared" {
  classes = "B-A 0, C-A 0, E-D 0, F-D 0"
  unfair = each("D-A 300, E-A 300, F-A 300", "D-A 300, E-B 300, F-C 300")
  expect voted(6, "{classes}; {classes}; D-B 20; C-E -20; {unfair}")
    == [some(0), some(0), some(0), some(20), some(20), some(20)]
}

test "more votes go before fewer, and equal votes before close ones" {
  expect voted(3, "C-A 300; C-A 300; B-A 0; B-A 0; B-A 0; C-B 0; C-B 0; C-B 0")[2] == 0
  expect voted(4, "C-A 0, D-B 0; C-A 0, D-B 0; B-A 0; D-C 0; B-A 30, D-C -30")
    .all(gain => gain == 0)
}

test "a majority on one pair doesn't stand against more skippers who compare the boat with others" {
  (class, fair) = ("B-A 0, C-A 0, D-A 0", "E-A 0; E-B 0; E-C 0; E-D 0")
  expect voted(5, "{fair}; {class}; {class}; E-A 300; E-A 300")[4] == 0
}

test "two skippers on one pair don't outvote four who compare her with others, all unequally" {
  classes = "B-A 0, C-A 0, D-A 0, E-A 0; B-A 2, C-A 4, D-A 6, E-A 8"
  (wild, fair) = ("F-A 300; F-A 301", "F-B 0; F-C 0; F-D 0; F-E 0")
  gains = voted(6, "{classes}; {wild}; {fair}").map(gain => gain else panic("they're all joined"))
  expect 0 <= gains[1] <= gains[5] <= gains[4] <= 15
}
