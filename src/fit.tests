import random
import ./comparisons { Gain }
import ./notation { estimates_by_ballot, estimates_from }

// What B gains on A, when each skipper gives one estimate of it.
fn agreed(gains: [Int]) -> Int {
  gains_on(0, 2, gains.map(gain => estimates_from("B-A {gain}")))[1] else panic("she is linked")
}

test "gains add up along a chain through several skippers, and other boats aren't fitted" {
  ballots = estimates_by_ballot("A-B 40, E-F 9; C-B -15; D-C 100")
  expect gains_on(1, 7, ballots) == [some(40), some(0), some(-15), some(85), none, none, none]
  expect gains_on(0, 2, []) == [some(0), none]
}

test "close estimates are averaged, and an even split meets in the middle" {
  expect agreed([58, 59, 63]) == 60
  expect agreed([10, 11]) == 11 and agreed([11, 10]) == 11 and agreed([-10, -11]) == -11
  expect agreed([0, 600]) == 300
  expect agreed([-13_500, 13_500]) == 0
}

test "one wild estimate moves what two others agree on by at most 12 seconds" (
  fair: Gain,
  wild: Gain,
) {
  expect (agreed([fair, wild, fair]) - fair).abs() <= 12
  expect (agreed([fair, fair, fair, wild, fair, fair]) - fair).abs() <= 4
}

test "a skipper gets no more say on a boat by comparing her with every other" {
  fair = List.filled_by(20, boat => Estimate { boat: boat + 1, rival: 0, gain: 0 })
  smear = List.filled_by(20, rival => Estimate { boat: 20, rival, gain: 3000 })
  expect gains_on(0, 21, [fair, smear, fair]) == List.filled(20, some(0)) + [some(6)]
}

type Number = Int where 0 <= it <= 5  // of a skipper or a boat

fn ballots_from(drawn: [(Number, Number, Number, Int)]) -> List<List<Estimate>> {
  var ballots = List.filled(6, List<Estimate>())
  for (skipper, boat, rival, gain) in drawn {
    if boat != rival { ballots[skipper].push(Estimate { boat, rival, gain }) }
  }

  ballots
}

test "if everyone is right, the fit is exact" (
  truth: [Gain; 6],
  pairs: List<(Number, Number, Number)>,
) {
  drawn = pairs.map(((skipper, boat, rival)) => (skipper, boat, rival, truth[boat] - truth[rival]))
  for boat, fitted in gains_on(2, 6, ballots_from(drawn)) {
    if fitted is some(gain) { expect gain == truth[boat] - truth[2] }
  }
}

test "neither the order of the ballots nor the direction of a comparison matters" (
  drawn: List<(Number, Number, Number, Gain)>,
) {
  forward = drawn.map(((skipper, boat, rival, gain)) => (skipper, boat, rival, Int(gain)))
  backward = forward.reversed().map(((skipper, boat, rival, gain)) => (skipper, rival, boat, -gain))
  expect gains_on(0, 6, ballots_from(forward)) == gains_on(0, 6, ballots_from(backward).reversed())
}

test "the ballots' order and direction don't decide which way a half second is rounded" {
  forward = estimates_by_ballot("B-A -182, C-A 0; C-B 0; A-C 8305, C-B 4425, A-B 0; ; ; ")
  backward = estimates_by_ballot("; ; ; B-A 0, B-C -4425, C-A -8305; B-C 0; A-C 0, A-B 182")
  expect gains_on(0, 6, forward) == gains_on(0, 6, backward)
}

test "a tie with the far end of a wild chain is settled in the middle" {
  links = ["D-A", "E-D", "G-E", "J-G", "F-J", "H-F", "I-H", "B-I", "C-B"]
  wild = links.flat_map(pair => estimates_from("{pair} 13500"))
  fair = estimates_from("C-D 259, D-E 233")
  gains = gains_on(0, 10, [wild, fair])

  // Nobody disputes D. On her, they put C at 108,000 and 259, and E at 13,500 and -233.
  expect gains[2..5] == [some(67_630), some(13_500), some(20_134)]
}

test "an outvoted skipper is still believed about a boat that nobody else rates" {
  fair = estimates_from("B-A 0, C-A 0")
  outvoted = estimates_from("B-A 300, C-A 300, D-A 20")
  expect gains_on(0, 4, [fair, fair, outvoted])[3] == 20
}

// Pairs the boats as a star, as a chain, two by two or at random.
fn draw_pairs(edit rng: random.Rng, take boats: List<Size>) -> List<(Size, Size)> {
  rng.shuffle(edit boats)
  shape = rng.below(4)
  var pairs = List<(Size, Size)>()
  for i, boat in boats {
    for j, rival in boats[..i] {
      is_paired = match shape {
        0 => j == 0
        1 => j == i - 1
        2 => j == i - 1 and j % 2 == 0
        else => rng.below(2) == 0
      }

      if is_paired { pairs.push((max(boat, rival), min(boat, rival))) }
    }
  }

  pairs
}

// Returns the true gains, some fair ballots, and one rival's. A fair skipper mostly rates one
// class, and is out by up to `error`. The rival pushes whole classes, by a little or a lot.
fn draw_round(seed: Int, error: Int) -> (List<Int>, List<List<Estimate>>, List<Estimate>) {
  var rng = random.new(seed)
  fleet: List<Size> = List.filled_by(4 + rng.below(17), boat => boat)
  truth = fleet.map(_ => rng.below(600))
  classes = 2 + rng.below(3)
  fair = List.filled_by(2 + rng.below(12), _ => {
    class = rng.below(classes)
    rated = fleet.filter(boat => rng.below(12) < if boat % classes == class { 9 } else { 1 })
    pairs = draw_pairs(edit rng, rated)
    pairs.map(((boat, rival)) => {
      Estimate { boat, rival, gain: truth[boat] - truth[rival] + rng.below(2 * error + 1) - error }
    })
  })

  (push, scatter) = ([12, -25, 60, 300, -3000][rng.below(5)], [1, 1, 30, 3000][rng.below(4)])
  story = fleet.map(boat => truth[boat] + push * (boat % classes))
  unfair = draw_pairs(edit rng, fleet).map(((boat, rival)) => {
    Estimate { boat, rival, gain: story[boat] - story[rival] + rng.below(scatter) }
  })

  (truth, fair, unfair)
}

// How far the fit is from the truth, on each pair that at least `witnesses` fair ballots compare.
fn misses(seed: Int, error: Int, witnesses: Int) -> List<Int> {
  (truth, fair, unfair) = draw_round(seed, error)
  gains = gains_on(0, truth.size, fair + [unfair])
  all_of(fair).group_by(it => (it.boat, it.rival)).filter_map(((boat, rival), estimates) => {
    if estimates.size < witnesses { return none }
    ((try gains[boat]) - (try gains[rival]) - (truth[boat] - truth[rival])).abs()
  })
}

test "if all ballots but one agree, a pair that two of them compare is fitted within 15" (
  seed: u32,
) {
  for round in 0..10 {
    for miss in misses(Int(seed) + round, error: 0, witnesses: 2) { expect miss <= 15 }
  }
}

// No bound holds for every round of rough estimates, so these rounds are fixed.
test "ballots that are each out by up to 5 still prevail over a rival's" {
  for seed in 0..500 {
    for miss in misses(seed, error: 5, witnesses: 2) { expect miss <= 15 + 5 }
  }
}

test "a round with a rival is fitted the same when it's shuffled and turned round" (seed: u32) {
  (truth, fair, unfair) = draw_round(seed, error: 20)
  var rng = random.new(seed), shuffled = fair + [unfair]
  rng.shuffle(edit shuffled)
  for edit estimates in shuffled {
    rng.shuffle(edit estimates)
    for edit it in estimates {
      if rng.below(2) == 0 {
        it = Estimate { boat: it.rival, rival: it.boat, gain: -it.gain }
      }
    }
  }

  expect gains_on(0, truth.size, shuffled) == gains_on(0, truth.size, fair + [unfair])
}

// The proof that one rival can't outvote several takes `match_ballots` as a condition. These check
// it for a ballot that gives the true gain of each pair.
fn expect_ranked_correctly(truth: [Int], pairs: [(Size, Size)]) {
  fair = pairs.map(((boat, rival)) => Estimate { boat, rival, gain: truth[boat] - truth[rival] })
  wild = pairs.map(((boat, rival)) => Estimate { boat, rival, gain: truth[boat] })
  rankings = in_ticks(rank_all([wild, [], fair]))
  for ranking in rankings {
    expect ranking.skipper is 0 | 2
    excesses = ranking.gains.map(((boat, gain)) => gain - truth[boat] * ticks.per_second)
    if ranking.skipper == 2 { expect excesses.min() == excesses.max() }
  }

  for (boat, rival) in pairs {
    together =
      rankings.filter(it => [boat, rival].all(one => it.gains.any(rated => rated.0 == one)))
    expect together.map(it => it.skipper) == [0, 2]
  }
}

test "a ballot that adds up is ranked exactly, and each of its pairs is ranked together" (
  seed: u32,
) {
  var rng = random.new(seed)
  fleet: List<Size> = List.filled_by(2 + rng.below(20), boat => boat)
  truth = fleet.map(_ => rng.below(13_501))
  expect_ranked_correctly(truth, draw_pairs(edit rng, fleet))
}

test "the longest ballot, with the largest gains, is ranked exactly" {
  chain: List<(Size, Size)> = List.filled_by(200, boat => (boat + 1, boat))
  expect_ranked_correctly(List.filled_by(201, boat => boat * 13_500), chain)
  expect_ranked_correctly(List.filled_by(201, boat => boat * 13_499), chain.reversed())

  ring: List<(Size, Size)> = List.filled_by(200, boat => ((boat + 1) % 200, boat))
  expect_ranked_correctly(List.filled_by(200, boat => min(boat, 200 - boat) * 13_499), ring)
}

test "a long ballot in any order is ranked exactly, and is never a tick out" (seed: u32) {
  var rng = random.new(seed), order: List<Size> = List.filled_by(200, boat => boat)
  rng.shuffle(edit order)
  var truth = List.filled(200, 0), pairs = List<(Size, Size)>()
  for i in 1..200 {
    truth[order[i]] = truth[order[i - 1]] + 13_500 - rng.below(100)
    pairs.push((order[i], order[i - 1]))
  }

  rng.shuffle(edit pairs)
  expect_ranked_correctly(truth, pairs)
}

test "two ballots that say the same but don't add up share the difference, and aren't an agreement" {
  circle = estimates_from("B-A 0, C-B 0, C-A 300")
  expect gains_on(0, 3, [circle, circle]) == [some(0), some(100), some(200)]
}

// What each boat gains on A, as in "B 0, C 20".
fn fitted(said: Str) -> Text {
  gains = gains_on(0, 6, estimates_by_ballot(said))
  [1, 2, 3, 4, 5].filter_map(boat => "{"ABCDEF"[boat..boat + 1]} {try gains[boat]}").join(", ")
}

test "a dispute about one boat doesn't move another that's only compared with the reference" {
  expect fitted("C-A 20, B-A 100; C-A 20, B-A 100; C-A 20; B-A 0; B-A 0; B-A 0") == "B 0, C 20"
  expect fitted("C-A 20, B-A 200; C-A 20, D-A 200; C-A 20; B-A 0, D-A 0; B-A 0, D-A 0")
    == "B 11, C 20, D 11"
  expect fitted("B-A 0, C-A 20; B-A -200") == "B -100, C 20"
  expect fitted("B-A 0, C-A 20; B-A 200") == "B 100, C 20"
}

test "a dispute doesn't move a boat that's further along a chain, or in a circle of her own" {
  expect fitted("B-A 10; D-B 5, C-B 100; C-B -100") == "B 10, C 10, D 15"
  expect fitted("C-A 20, D-C 5, D-A 25, B-A 100; C-A 20, D-C 5, B-A 100; B-A 0; B-A 0; B-A 0")
    == "B 0, C 20, D 25"
}

test "gains are added along a chain before they're rounded" {
  expect fitted("B-A 0; B-A 41; C-B 2; C-B 3") == "B 21, C 23"
  expect fitted("B-A 0; B-A -41; C-B -2; C-B -3") == "B -21, C -23"
  expect fitted("B-A 20; C-B -2; C-B -3") == "B 20, C 18"
  expect fitted("B-A 2; B-A 3; C-B 2; C-B 3; D-C 2; D-C 3; E-D 2; E-D 3") == "B 3, C 5, D 8, E 10"
}

test "gains within a circle, and those that the vote decides, are added before they're rounded" {
  expect fitted("B-A 0; B-A 41; C-B 2; C-B 3; C-A 23") == "B 21, C 23"
  expect fitted("B-A 0; B-A 0; B-A 1001; B-A 10000; C-B 2; C-B 3") == "B 501, C 503"
}

// A half goes away from 0.
fn nearest_second(sixths: Int) -> Int { sixths.sign() * ((sixths.abs() + 3) / 6) }

// Returns some ballots on what `boat` gains on `rival`, and that gain in sixths of a second. They
// may also name `spare`.
fn draw_link(
  edit rng: random.Rng,
  boat: Size,
  rival: Size,
  spare: Size,
) -> (List<List<Estimate>>, Int) {
  (low, width) = (-rng.below(3000), rng.below([4, 60, 13_000][rng.below(3)]))
  (gains, sixths): (List<Int>, Int) = match rng.below(4) {
    0 => ([low], 6 * low)

    // Two skippers meet in the middle.
    1 => ([low, low + width], 6 * low + 3 * width)

    // The consensus is too far from the median, which stands.
    2 => ([low, low, low + 1001, low + 10_000], 6 * low + 3 * 1001)

    // A circle's three comparisons share its error.
    else => {
      circle: List<Estimate> = [
        Estimate { boat, rival, gain: low },
        Estimate { boat: spare, rival, gain: width % 91 },
        Estimate { boat, rival: spare, gain: low },
      ]
      return ([circle], 6 * low + 2 * (width % 91))
    }
  }

  (gains.map(gain => List.filled(1, Estimate { boat, rival, gain })), sixths)
}

test "a boat's figure is her exact gain on the reference, rounded once" (seed: u32) {
  var rng = random.new(seed), ballots = List<List<Estimate>>(), sixths: List<Int> = [0]
  boats = 2 + rng.below(40)
  for boat in 1..boats {
    rival = max(boat - 1 - rng.below(2), 0)
    (said, gain) = draw_link(edit rng, boat, rival, boats + boat)
    ballots += said
    sixths.push(sixths[rival] + gain)
  }

  reference = rng.below(boats)
  expect gains_on(reference, 2 * boats, ballots)[..boats]
    == sixths.map(own => some(nearest_second(own - sixths[reference])))
}

// Two skippers each give a gain for every boat on the one before. If `is_ring`, a third says just
// what all of those come to, so their widths have to add up to an even number.
fn expect_halves_add_up(links: [(Int, Int)], is_ring: Bool) {
  var ballots = List<List<Estimate>>(), sixths: List<Int> = [0]
  for rival, (low, width) in links {
    for gain in [low, low + width] { ballots.push([Estimate { boat: rival + 1, rival, gain }]) }
    sixths.push(sixths[rival] + 6 * low + 3 * width)
  }

  if is_ring {
    ballots.push([Estimate { boat: links.size, rival: 0, gain: sixths[links.size] / 6 }])
  }

  expect gains_on(0, sixths.size, ballots) == sixths.map(own => some(nearest_second(own)))
}

test "each gain is rounded once all round a ring, where the chain is one section" (seed: u32) {
  var rng = random.new(seed)
  links = List.filled_by(2 + 2 * rng.below(20), _ => (rng.below(200) - 100, 1 + 2 * rng.below(25)))
  expect_halves_add_up(links, is_ring: true)
}

test "each gain is rounded once along the longest chain, where a small error would add up" {
  // The first links put all the rest on one side of 0, and an error only shows on one side.
  first = List.filled(99, (each(-13_500, 13_500), 0))
  expect_halves_add_up(first + List.filled(900, (2, each(1, 41, 667, 13_497))), is_ring: false)
}
