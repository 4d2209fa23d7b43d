import ./notation { ballot_from }

// Ann has boats A and B, Bo has C, and D has no skipper.
fn fleet() -> Fleet {
  skippers: List<(Text, Text?)> = [("A", "ann"), ("B", "ann"), ("C", "bo"), ("D", none)]
  handicap = Handicap { light: 0, strong: 0 }
  Fleet(skippers.map(((sail, skipper_id)) => Entrant { sail, skipper_id, handicap }))
}

// The gains that count from a ballot that only covers light wind.
fn counted(skipper_id: Str, wind: Wind) -> List<Int> {
  said = "A-C 1 light, D-B 2 light, C-D 3 light, A-B 4 light, D-GONE 5 light"
  comparisons = ballot_from(said).comparisons
  fleet().usable_ballots([Cast { skipper_id, comparisons }], wind)[0].map(estimate => estimate.gain)
}

test "a ballot counts apart from its skipper's own boats, and boats that were removed" {
  expect counted("ann", :light) == [3]
  expect counted("bo", :light) == [2, 4]
}

test "a comparison counts only in the wind that it was given for" {
  expect counted("bo", :strong).is_empty()
}

test "a ballot counts even if its author no longer has a boat" {
  expect counted("cy", :light) == [1, 2, 3, 4]
}
