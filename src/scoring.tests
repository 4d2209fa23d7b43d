fn places(runs: [Run]) -> List<Int?> { score(runs).map(scored => scored.place) }

test "a corrected time is rounded to the nearest second, and a half goes up" {
  expect corrected_time(Run { elapsed: 3600, allowance: 120 }) == 3720
  expect corrected_time(Run { elapsed: 1799, allowance: 1 }) == 1799
  expect corrected_time(Run { elapsed: 1800, allowance: 1 }) == 1801
  expect corrected_time(Run { elapsed: 1800, allowance: -1 }) == 1800
  expect corrected_time(Run { elapsed: 1801, allowance: -1 }) == 1800
  expect corrected_time(Run { elapsed: 31_536_000, allowance: 10_800 }) == 126_144_000
}

test "times that round to the same second share a place, and the next place is skipped" {
  runs = [
    Run { elapsed: 1001, allowance: 0 },
    Run { elapsed: 1000, allowance: 1 },  // 1000.28
    Run { elapsed: none, allowance: 0 },
    Run { elapsed: 1000, allowance: -1 },  // 999.72
  ]

  expect places(runs) == [some(3), some(1), none, some(1)]
  expect places([]).is_empty()
}

test "a place is where the time first comes in the sorted results" (runs: List<Run>) {
  scores = score(runs)
  in_order = scores.filter_map(scored => scored.corrected).sorted()
  for scored in scores {
    time = scored.corrected else continue
    expect scored.place == in_order.find(time).map(at => at + 1)
  }
}
