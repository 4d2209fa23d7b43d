// A boat's new allowance, from her old one and what the fit makes of her.
import json { Json }
import ./handicap { Allowance, highest_allowance, lowest_allowance, MaxChange }

// Why the new allowance is what it is.
pub type Basis = fitted | limited | no_chain

// `fitted` is what the comparisons call for, before any limit.
pub data Figure { previous: Allowance, fitted: Int?, new: Allowance, basis: Basis }
pub Figure is Json { writes_null = true }

// The new allowance is within the limit, and no other that's within it is nearer to the fit. With
// no fit, it's the previous one.
pub spec fn Figure.follows_fit(self, max_change: Int) -> Bool {
  target = @fitted else return @new == @previous and @basis is :no_chain
  distance(@new, @previous) <= max_change
    and (if @new == target { @basis is :fitted } else { @basis is :limited })
    and every other: Allowance {
      if distance(other, @previous) <= max_change {
        distance(@new, target) <= distance(other, target)
      }
    }
}

pub fn revise(previous: Allowance, fitted: Int?, max_change: MaxChange) -> Figure {
  claim result.previous == previous and result.fitted == fitted
  claim previous - max_change <= result.new <= previous + max_change
  claim result.follows_fit(max_change)

  target = fitted else return Figure { previous, fitted, new: previous, basis: :no_chain }
  low = max(previous - max_change, lowest_allowance)
  high = min(previous + max_change, highest_allowance)
  new = target.clamp(low, high)
  Figure { previous, fitted, new, basis: if new == target { :fitted } else { :limited } }
}

spec fn distance(a: Int, b: Int) -> Int { max(a - b, b - a) }

expect revise(100, 130, 30) == Figure { previous: 100, fitted: 130, new: 130, basis: :fitted }
expect revise(100, 131, 30) == Figure { previous: 100, fitted: 131, new: 130, basis: :limited }
expect revise(100, none, 30) == Figure { previous: 100, fitted: none, new: 100, basis: :no_chain }
expect revise(100, -500, 30).new == 70
expect revise(-2690, -9000, 30).new == -2700
