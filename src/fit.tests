import ./opinions { Gain }

fn ballot(gains: [(Size, Size, Int)]) -> List<Estimate> {
  gains.map(((boat, rival, gain)) => Estimate { boat, rival, gain })
}

// What boat 1 gains on boat 0, when each skipper gives one estimate of it.
fn agreed(gains: [Int]) -> Int {
  gains_on(0, 2, gains.map(gain => ballot([(1, 0, gain)])))[1] else panic("she is linked")
}

test "gains add up along a chain through several skippers, and other boats aren't fitted" {
  ballots = [ballot([(0, 1, 40), (4, 5, 9)]), ballot([(2, 1, -15)]), ballot([(3, 2, 100)])]
  expect gains_on(1, 7, ballots) == [some(40), some(0), some(-15), some(85), none, none, none]
  expect gains_on(0, 2, []) == [some(0), none]
}

test "close estimates are averaged, and an even split meets in the middle" {
  expect agreed([58, 59, 63]) == 60
  expect agreed([10, 11]) == 11 and agreed([11, 10]) == 11 and agreed([-10, -11]) == -11
  expect agreed([0, 600]) == 300
  expect agreed([-13_500, 13_500]) == 0
}

test "one wild estimate moves what two others agree on by at most 12 seconds" (
  fair: Gain,
  wild: Gain,
) {
  expect (agreed([fair, wild, fair]) - fair).abs() <= 12
  expect (agreed([fair, fair, fair, wild, fair, fair]) - fair).abs() <= 4
}

test "a skipper gets no more say on a boat by comparing her with every other" {
  fair = List.filled_by(20, boat => Estimate { boat: boat + 1, rival: 0, gain: 0 })
  smear = List.filled_by(20, rival => Estimate { boat: 20, rival, gain: 3000 })
  expect gains_on(0, 21, [fair, smear, fair]) == List.filled(20, some(0)) + [some(6)]
}

type Boat = Int where 0 <= it <= 5

fn ballots_from(drawn: [(Boat, Boat, Boat, Int)]) -> List<List<Estimate>> {
  var ballots = List.filled(6, List<Estimate>())
  for (skipper, boat, rival, gain) in drawn {
    if boat != rival { ballots[skipper].push(Estimate { boat, rival, gain }) }
  }

  ballots
}

test "if everyone is right, the fit is exact" (truth: [Gain; 6], pairs: List<(Boat, Boat, Boat)>) {
  drawn = pairs.map(((skipper, boat, rival)) => (skipper, boat, rival, truth[boat] - truth[rival]))
  for boat, fitted in gains_on(2, 6, ballots_from(drawn)) {
    if fitted is some(gain) { expect gain == truth[boat] - truth[2] }
  }
}

test "neither the order of the ballots nor the direction of a comparison matters" (
  drawn: List<(Boat, Boat, Boat, Gain)>,
) {
  forward = drawn.map(((skipper, boat, rival, gain)) => (skipper, boat, rival, Int(gain)))
  backward = forward.reversed().map(((skipper, boat, rival, gain)) => (skipper, rival, boat, -gain))
  expect gains_on(0, 6, ballots_from(forward)) == gains_on(0, 6, ballots_from(backward).reversed())
}
