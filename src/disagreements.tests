import ./handicap { Handicap }

// Boats A, B and C are fitted at 0, 100 and 200, but held to 0. D and E have no chain.
fn found(gains: [(Size, Size, Int)]) -> List<Disagreement> {
  handicap = Handicap { light: 0, strong: 0 }
  boats = ["A", "B", "C", "D", "E"].map(sail => Entrant { sail, skipper_id: none, handicap })
  fitted: List<Int?> = [0, 100, 200, none, none]
  estimates = gains.map(((boat, rival, gain)) => Estimate { boat, rival, gain })
  find(boats, :light, estimates, fitted.map(it => figures.revise(0, it, 0)))
}

test "estimates of a pair are gathered whichever way round they were given" {
  expect found([(1, 0, 90), (0, 1, -100), (1, 0, 160)]) == [
    Disagreement {
      boat: "A",
      rival: "B",
      wind: :light,
      estimates: 3,
      lowest: -160,
      highest: -90,
      fitted: -100,
      gap: 60,
    },
  ]
}

test "a pair isn't listed if it agrees with the fit, or has no fit" {
  expect found([(2, 0, 200), (3, 4, 10), (3, 4, 900)]).is_empty()
}

test "the widest gap comes first, and then the lowest sail numbers" {
  listed = strongest(found([(2, 1, 105), (2, 0, 150), (1, 0, 95)]))
  expect listed.map(it => "{it.boat}{it.rival} {it.gap}") == ["AC 50", "AB 5", "BC 5"]
}

test "only the twenty strongest are kept" {
  all = List.filled_by(30, i => found([(1, 0, 101 + i)])[0])
  expect strongest(all).map(it => it.gap) == List.filled_by(20, i => 30 - i)
}
