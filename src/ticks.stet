// The unit in which the fit adds gains.

// Millionths of a second an hour. Ticks are whole numbers so that equal votes are equal, and small
// so that a chain of them loses nothing.
pub type Ticks = Int

pub const per_second = 1_000_000

// The furthest that `whole_seconds` moves a gain. What's a half to three decimal places rounds as a
// half does, or else the search's last digits would decide it.
pub const max_rounding = per_second / 2 + per_second / 2000

pub fn from_seconds(gain: F64) -> Ticks {
  (gain * F64(per_second)).round().to_int() else panic("the fit isn't a number")
}

// A half rounds away from 0.
pub fn whole_seconds(gain: Ticks) -> Int {
  gain.sign() * ((gain.abs() + max_rounding) / per_second)
}

test whole_seconds {
  2_499_000  => 2
  2_499_999  => 3
  -2_499_999 => -3
  -499_000   => 0
}
