import ./eligibility { Entrant }
import ./opinions { Comparison, Gain }

// Boats "0" to "4" all start on 100 and 200, and each has a skipper of the same name. "0" is the
// reference.
fn count_with(casts: [Cast]) -> Outcome {
  handicap = Handicap { light: 100, strong: 200 }
  boats = List.filled_by(5, i => Entrant { sail: "{i}", skipper_id: "{i}", handicap })
  count(Poll { fleet: Fleet(boats), casts: copy casts, reference: 0, max_change: 30 })
}

fn says(skipper_id: Str, boat: Str, rival: Str, light: Gain?, strong: Gain?) -> Cast {
  Cast { skipper_id, comparisons: [Comparison { boat, rival, light, strong }] }
}

fn new_allowances(outcome: Outcome) -> List<(Int, Int)> {
  outcome.figures.map(boat => (Int(boat.light.new), Int(boat.strong.new)))
}

test "each wind is fitted from the reference's allowance, and then limited" {
  outcome = count_with([says("4", "1", "0", 50, -20), says("3", "2", "1", -45, none)])

  // Boat 2 is measured from boat 1's fitted 150, and not from her limited 130.
  expect new_allowances(outcome) == [(100, 200), (130, 180), (105, 200), (100, 200), (100, 200)]
  expect outcome.figures[1].light.fitted == 150
  expect outcome.figures[2].strong.basis == :no_chain
}

test "a skipper's word about their own boat doesn't even make a chain" {
  outcome = count_with([says("1", "1", "0", -20, -20), says("3", "2", "1", 10, 10)])
  expect new_allowances(outcome) == List.filled(5, (100, 200))
}

type Number = Int where 0 <= it <= 4

test "nothing that skippers say about their own boats changes the outcome" (
  said: List<(Number, Number, Number, Gain)>,
) {
  var all = List.filled_by(5, i => Cast { skipper_id: "{i}", comparisons: [] }), fair = copy all
  for (skipper, boat, rival, gain) in said {
    if boat == rival { continue }
    comparison = Comparison { boat: "{boat}", rival: "{rival}", light: gain, strong: -gain }
    all[skipper].comparisons.push(comparison)
    if skipper != boat and skipper != rival { fair[skipper].comparisons.push(comparison) }
  }

  outcome = count_with(all)
  expect outcome == count_with(fair)
  expect new_allowances(outcome)[0] == (100, 200)
}
