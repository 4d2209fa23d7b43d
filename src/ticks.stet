// The unit in which the fit adds gains. A *tick* is a millionth of a second an hour. Ticks are
// whole numbers so that equal votes are equal, and small so that a chain of them loses nothing.

pub const per_second = 1_000_000

pub fn from_seconds(gain: F64) -> Int {
  (gain * F64(per_second)).round().to_int() else panic("the fit isn't a number")
}

// A half rounds away from 0. So does what's a half to three places, or else the search's last
// digits would decide it.
pub fn whole_seconds(gain: Int) -> Int {
  gain.sign() * ((gain.abs() + per_second / 2 + per_second / 2000) / per_second)
}

test whole_seconds {
  2_499_000  => 2
  2_499_999  => 3
  -2_499_999 => -3
  -499_000   => 0
}
