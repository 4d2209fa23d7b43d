import random
import ./comparisons { Comparison, Gain }
import ./eligibility { Entrant }
import ./notation { ballot_from }

// Boats "0", "1" and so on all start on 100 and 200, and each has a skipper of the same name.
fn count_with(casts: [Cast], fleet_size: Size = 5, reference: Size = 0) -> Outcome {
  handicap = Handicap { light: 100, strong: 200 }
  boats = List.filled_by(fleet_size, i => Entrant { sail: "{i}", skipper_id: "{i}", handicap })
  count(CountInput { fleet: Fleet(boats), casts: copy casts, reference, max_change: 30 })
}

fn cast_by(skipper_id: Str, said: Str) -> Cast {
  Cast { skipper_id, comparisons: ballot_from(said).comparisons }
}

fn new_allowances(outcome: Outcome) -> List<(Int, Int)> {
  outcome.figures.map(boat => (Int(boat.light.new), Int(boat.strong.new)))
}

test "each wind is fitted from the reference's allowance, and then limited" {
  outcome = count_with([cast_by("4", "1-0 50 light -20 strong"), cast_by("3", "2-1 -45 light")])

  // Boat 2 is measured from boat 1's fitted 150, and not from her limited 130.
  expect new_allowances(outcome) == [(100, 200), (130, 180), (105, 200), (100, 200), (100, 200)]
  expect outcome.figures[1].light.fitted == 150
  expect outcome.figures[2].strong.basis == :no_chain
}

test "a skipper's word about their own boat doesn't even make a chain" {
  outcome = count_with([cast_by("1", "1-0 -20"), cast_by("3", "2-1 10")])
  expect new_allowances(outcome) == List.filled(5, (100, 200))
}

type Number = Int where 0 <= it <= 4

test "nothing that skippers say about their own boats changes the outcome" (
  said: List<(Number, Number, Number, Gain)>,
) {
  var all = List.filled_by(5, i => Cast { skipper_id: "{i}", comparisons: [] }), fair = copy all
  for (skipper, boat, rival, gain) in said {
    if boat == rival { continue }
    comparison = Comparison { boat: "{boat}", rival: "{rival}", light: gain, strong: -gain }
    all[skipper].comparisons.push(comparison)
    if skipper != boat and skipper != rival { fair[skipper].comparisons.push(comparison) }
  }

  outcome = count_with(all)
  expect outcome == count_with(fair)
  expect new_allowances(outcome)[0] == (100, 200)
}

// The pairs that are on some chain from the end of `chain` to `goal`. This tries every chain.
fn pairs_on_chains(chain: [Text], goal: Str, pairs: Set<(Text, Text)>) -> Set<(Text, Text)> {
  last = chain[chain.size - 1]
  var found = Set<(Text, Text)>()
  for (boat, rival) in pairs {
    next = if boat == last { rival } else if rival == last { boat } else { continue }
    if chain.has(next) { continue }
    onward = pairs_on_chains(chain + [next], goal, pairs)
    if next == goal or not onward.is_empty() { found.add((boat, rival)) }
    found.add_all(onward)
  }

  found
}

// Skippers compare some of a few pairs, so that they often dispute one, and the pairs make circles
// with branches.
fn draw_casts(edit rng: random.Rng, fleet_size: Size) -> List<Cast> {
  pairs = List.filled_by(fleet_size + rng.below(4), _ => {
    boat = rng.below(fleet_size)
    (boat, (boat + 1 + rng.below(fleet_size - 1)) % fleet_size)
  })

  step = [1, 7, 100][rng.below(3)]
  List.filled_by(2 + rng.below(6), skipper => Cast {
    skipper_id: "{skipper}",
    comparisons: pairs.filter_map(((boat, rival)) => {
      (winds, light, strong) = (rng.below(6), step * rng.below(5), step * rng.below(5))
      if winds > 2 { return none }
      Comparison {
        boat: "{boat}",
        rival: "{rival}",
        light: if winds == 0 { none } else { light },
        strong: if winds == 1 { none } else { strong },
      }
    }),
  })
}

test "a comparison on no chain between a boat and the reference makes no difference to her" (
  seed: u32,
) {
  var rng = random.new(seed)
  fleet_size = 3 + rng.below(7)
  (casts, reference) = (draw_casts(edit rng, fleet_size), rng.below(fleet_size))
  outcome = count_with(casts, fleet_size, reference)
  for wind in Wind.all {
    counted = casts.map(cast => Cast {
      ..cast,
      comparisons: cast.comparisons.filter(it => {
        it.gain_in(wind) is not none and it.boat != cast.skipper_id and it.rival != cast.skipper_id
      }),
    })

    pairs = Set.of(counted.flat_map(cast => cast.comparisons.map(it => it.pair())))
    for boat, all in outcome.figures {
      hers = pairs_on_chains([all.sail], "{reference}", pairs)
      kept = counted.map(cast => {
        Cast { ..cast, comparisons: cast.comparisons.filter(it => hers.has(it.pair())) }
      })

      alone = count_with(kept, fleet_size, reference).figures[boat]
      expect if wind is :light { alone.light == all.light } else { alone.strong == all.strong }
    }
  }
}

// The rest is about a fleet of two classes, P1, P2, … and Q1, Q2, …, in which every boat starts on
// 0 and has a skipper of the same name. P1 is the reference. Each cast has one comparison, and
// `count_classes` puts a skipper's together.

// Each skipper says that their classmates are level, and from P2 on, `witnesses` of them say that
// Q1 is level with P1.
fn fair_ballots(class_size: Size, witnesses: Size) -> List<Cast> {
  var said = List<Cast>()
  for letter in ["P", "Q"] {
    sails = List.filled_by(class_size, i => "{letter}{i + 1}")
    for skipper in sails {
      others = sails.filter(sail => sail != skipper)
      for boat in others[1..] { said.push(cast_by(skipper, "{boat}-{others[0]} 0")) }
    }
  }

  said + List.filled_by(witnesses, i => cast_by("P{i + 2}", "Q1-P1 0"))
}

// The last P boat's skipper says that every Q boat gains this much on P1.
fn smear(class_size: Size, gain: Int) -> List<Cast> {
  List.filled_by(class_size, i => cast_by("P{class_size}", "Q{i + 1}-P1 {gain}"))
}

// Returns the figures of the P boats, and then of the Q boats.
fn count_classes(class_size: Size, said: [Cast], wind: Wind = :light) -> List<Figure> {
  sails = ["P", "Q"].flat_map(letter => List.filled_by(class_size, i => "{letter}{i + 1}"))
  handicap = Handicap { light: 0, strong: 0 }
  fleet = Fleet(sails.map(sail => Entrant { sail, skipper_id: sail, handicap }))
  casts = said.group_by(it => it.skipper_id).map((skipper_id, own) => Cast {
    skipper_id,
    comparisons: own.flat_map(it => it.comparisons).map(it => match wind {
      :light => Comparison { ..it, strong: none }
      :strong => Comparison { ..it, light: none }
    }),
  })

  outcome = count(CountInput { fleet, casts, reference: 0, max_change: 30 })
  outcome.figures.map(boat => if wind is :light { boat.light } else { boat.strong })
}

test "two classes that everyone calls level are fitted level" {
  expect count_classes(5, fair_ballots(5, 3)).all(figure => figure.fitted == 0)
}

test "one skipper who smears a whole class doesn't outvote two or three" {
  said = fair_ballots(5, each(3, 2)) + smear(5, each(300, 60, -3000))
  for figure in count_classes(5, said, each(Wind.all)) {
    expect figure.fitted is some(-15..=15) and figure.basis == :fitted
  }
}

test "one skipper who smears a class in separate pairs doesn't outvote three" {
  pairs = [1, 2, 3, 4].map(i => cast_by("P5", "Q{i}-P{i} 300"))
  said = fair_ballots(5, 3).filter(it => it.skipper_id != "P5") + pairs
  for figure in count_classes(5, said) { expect figure.fitted is some(-15..=15) }
}

test "skippers who agree only roughly still outvote one who smears a class" {
  fits = List
    .filled_by(20, seed => {
      var rng = random.new(seed), said = fair_ballots(8, 5) + smear(8, 300)
      for edit it in said {
        gain = it.comparisons[0].light else panic("it's for both winds")
        it.comparisons[0].light = gain + rng.below(21) - 10
      }

      count_classes(8, said)[8].fitted else panic("Q1 is linked")
    })
    .sorted()

  expect -15 <= fits[9] and fits[10] <= 15
}

test "a skipper whom nobody contradicts is believed about a whole class, up to the limit" {
  for figure in count_classes(5, fair_ballots(5, 0) + smear(5, 300))[5..] {
    expect figure == Figure { previous: 0, fitted: 300, new: 30, basis: :limited }
  }
}

test "skippers outvote a smear even if each compares a different pair across the classes" {
  across = [2, 3].map(i => cast_by("P{i}", "Q{i}-P{i + 1} 0"))
  for figure in count_classes(5, fair_ballots(5, 0) + across + smear(5, 300)) {
    expect figure.fitted is some(-15..=15)
  }
}

test "two skippers who disagree about a class meet in the middle, though one names more boats" {
  for figure in count_classes(5, fair_ballots(5, 1) + smear(5, 300))[5..] {
    expect figure.fitted is some(135..=165)
  }
}
