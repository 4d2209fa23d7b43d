import ./notation { estimates_from }

fn ranked(said: Str) -> List<List<Text>> {
  rankings = rankings_of(estimates_from(said))
  rankings.map(
    ranking => ranking.ratings.map(it => "{Char(u8(it.boat) + 'A')} at {it.gain.to_fixed(3)}")
  )
}

test "gains add up along a chain, and boats that a skipper didn't link are ranked apart" {
  expect ranked("H-D 10, B-C -5, E-D 25")
    == [["H at 0.000", "D at -10.000", "E at 15.000"], ["B at 0.000", "C at 5.000"]]
  expect ranked("").is_empty()
}

test "estimates that don't add up share the difference" {
  expect ranked("A-B 10, B-C 10, A-C 50") == [["A at 0.000", "B at -20.000", "C at -40.000"]]
}
