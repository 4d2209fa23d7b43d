// Corrected times and places.
import json { Json }
import ./handicap { Allowance }

// A boat's time over the course, in seconds. The longest is a year.
pub type Elapsed = Int where 1 <= it <= 31_536_000

// One boat in one race. She has no elapsed time if she didn't finish.
pub data Run { elapsed: Elapsed?, allowance: Allowance }

pub data Score { allowance: Allowance, corrected: Int?, place: Int? }
pub Score is Json { writes_null = true }

// Whether `seconds` is the whole number that's nearest to the exact corrected time. A half goes up.
spec fn is_rounded_once(seconds: Int, elapsed: Int, allowance: Int) -> Bool {
  -1800 < seconds * 3600 - (elapsed * 3600 + elapsed * allowance) <= 1800
}

fn corrected_time(run: Run) -> Int? {
  claim (result is none) == (run.elapsed is none)
  claim if run.elapsed is some(elapsed) and result is some(seconds) {
    is_rounded_once(seconds, elapsed, run.allowance)
  }

  elapsed = try run.elapsed
  (elapsed * (3600 + run.allowance) + 1800) / 3600
}

// After a shared place the next is skipped, as in 1, 1, 3.
fn place_among(times: [Int?], time: Int) -> Int {
  1 + times.count(other => other is some(faster) and faster < time)
}

// Returns a score for each run, in the same order.
pub fn score(runs: [Run]) -> List<Score> {
  claim result.size == runs.size
  claim every i in 0..runs.size {
    match (runs[i].elapsed, result[i].corrected, result[i].place) {
      (some(elapsed), some(seconds), some(_)) =>
        is_rounded_once(seconds, elapsed, runs[i].allowance)
      (none, none, none) => true
      else => false
    }
  }

  // Equal times share a place, and a boat is never placed level with or behind a slower one.
  claim every a in result {
    every b in result {
      if (a.corrected, a.place, b.corrected, b.place)
          is (some(time_a), some(place_a), some(time_b), some(place_b)) {
        (time_a == time_b) == (place_a == place_b) and (time_a < time_b) == (place_a < place_b)
      }
    }
  }

  // A boat's place is one more than the number of boats that beat her.
  claim every scored in result {
    if scored.corrected is some(time) {
      scored.place == 1 + result.count(other => other.corrected is some(faster) and faster < time)
    }
  }

  claim every i, run in runs { result[i].allowance == run.allowance }

  times = runs.map(corrected_time)
  List.filled_by(runs.size, i => Score {
    allowance: runs[i].allowance,
    corrected: times[i],
    place: times[i].map(time => place_among(times, time)),
  })
}
