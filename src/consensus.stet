// Finds the gains that best agree with all of the skippers' rankings, without trusting outliers.
//
// Each ranking may slide up or down as a whole. A rating's *miss* is then how far it is from its
// boat's gain, and it costs sqrt(tolerance² + miss²). That's the pseudo-Huber loss: small misses
// are averaged, but a large one pulls no harder for being larger. The total cost has just one
// minimum, apart from sliding everything together.
//
// It's found by Newton's method, in the primal-dual form of Chan, Golub and Mulet. The plain form
// overshoots wildly on large misses, and reweighted least squares can take thousands of passes.
import ./rankings { Ranking }
import ./springs { Springs }

// In seconds an hour. A miss of this size pulls 70% as hard as any can.
const tolerance = 10.0

// The search ends once no step of this many seconds an hour lowers the cost. It's under a tick,
// since the errors in a chain of 1,000 boats may all add up.
const precision = 1e-7

// A fall in the cost only counts if it's more than this share of the changes that add up to it.
// Between two estimates that are far apart, the cost is so flat that rounding can make both a step
// and the step back seem to lower it.
const rounding = 1e-15

// Ordinary ballots take a few dozen steps. If wild ones would take more than this, the search ends
// with the best gains that it has found, so that even the largest round closes within minutes.
const step_limit = 500

// Enough to bring a step of 10^23 down to `precision`.
const max_halvings = 100

// One rating's miss. `expected_pull` is the dual variable, which trails `pull()` and meets it at
// the minimum.
type Residual { boat: Size, miss: F64, expected_pull: F64 = 0.0 }

fn cost(miss: F64) -> F64 { (tolerance * tolerance + miss * miss).sqrt() }

// The slope of the cost, which is between -1 and 1.
fn Residual.pull(self) -> F64 { @miss / cost(@miss) }

fn Residual.stiffness(self) -> F64 { (1.0 - @expected_pull * @pull()) / cost(@miss) }

// How much the cost changes if the miss shrinks by `shift`. Subtracting one cost from the other
// would lose the small changes near the minimum.
fn Residual.cost_change(self, shift: F64) -> F64 {
  shift * (shift - 2.0 * @miss) / (cost(@miss - shift) + cost(@miss))
}

// The residuals of one ranking.
type Panel { residuals: List<Residual> }

// Adds the springs that the panel's residuals amount to, given that it's free to slide.
fn Panel.add_springs(self, edit springs: Springs) {
  stiffnesses = @residuals.map(it => it.stiffness())
  (total_stiffness, total_pull) = (stiffnesses.sum(), @residuals.sum(it => it.pull()))
  for i, residual in @residuals {
    share = stiffnesses[i] / total_stiffness
    springs.push(residual.boat, residual.pull() - share * total_pull)
    for j in 0..i {
      springs.join(residual.boat, @residuals[j].boat, share * stiffnesses[j])
    }
  }
}

// How much each residual's miss shrinks if the boats make these moves, and the panel slides to
// suit.
fn Panel.shifts(self, moves: [F64]) -> List<F64> {
  slide = @residuals.sum(it => it.pull() - it.stiffness() * moves[it.boat])
    / @residuals.sum(it => it.stiffness())
  @residuals.map(residual => slide + moves[residual.boat])
}

// Returns how much of a step to take so that the cost falls, or none if the search is over.
fn step_fraction(panels: [Panel], shifts: [List<F64>]) -> F64? {
  var longest = 0.0
  for panel_shifts in shifts {
    for shift in panel_shifts { longest = max(longest, shift.abs()) }
  }

  var fraction = 1.0
  for _ in 0..max_halvings {
    if fraction * longest < precision { break }

    var change = 0.0, turnover = 0.0
    for p, panel in panels {
      for r, residual in panel.residuals {
        own = residual.cost_change(fraction * shifts[p][r])
        change += own
        turnover += own.abs()
      }
    }

    if change < -rounding * turnover { return fraction }
    fraction /= 2.0
  }

  none
}

// Returns each boat's gain on boat 0. The rankings have to link her to all the others.
pub fn agreed_gains(boats: Size, rankings: [Ranking], max_steps: Size = step_limit) -> List<F64> {
  var gains = List.filled(boats, 0.0)
  var panels = rankings.map(ranking => Panel {
    residuals: ranking.ratings.map(rating => Residual { boat: rating.boat, miss: rating.gain }),
  })

  for _ in 0..max_steps {
    var springs = Springs(boats)
    for panel in panels { panel.add_springs(edit springs) }
    moves = springs.settle()
    shifts = panels.map(panel => panel.shifts(moves))
    fraction = step_fraction(panels, shifts) else break

    for boat, edit gain in gains { gain += fraction * moves[boat] }
    for p, edit panel in panels {
      for r, edit residual in panel.residuals {
        // The method keeps this within the range of a pull, so that every stiffness is positive.
        residual.expected_pull =
          (residual.pull() - residual.stiffness() * shifts[p][r]).clamp(-1.0, 1.0)
        residual.miss -= fraction * shifts[p][r]
      }
    }
  }

  gains
}
