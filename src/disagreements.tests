import ./handicap { Handicap }
import ./notation { estimates_from }

// Boats A, B and C are fitted at 0, 100 and 200, but held to 0. D and E have no chain.
fn found(said: Str) -> List<Disagreement> {
  handicap = Handicap { light: 0, strong: 0 }
  boats = ["A", "B", "C", "D", "E"].map(sail => Entrant { sail, skipper_id: none, handicap })
  fitted: List<Int?> = [0, 100, 200, none, none]
  find(boats, :light, estimates_from(said), fitted.map(it => figures.revise(0, it, 0)))
}

test "estimates of a pair are gathered whichever way round they were given" {
  expect found("B-A 90, A-B -100, B-A 160") == [
    Disagreement {
      boat: "A",
      rival: "B",
      wind: :light,
      estimates: 3,
      lowest: -160,
      highest: -90,
      fitted: -100,
      gap: 60,
    },
  ]
}

test "a pair isn't listed if it agrees with the fit, or has no fit" {
  expect found("C-A 200, D-E 10, D-E 900").is_empty()
}

test "the widest gap comes first, and then the lowest sail numbers" {
  listed = strongest(found("C-B 105, C-A 150, B-A 95"))
  expect listed.map(it => "{it.boat}{it.rival} {it.gap}") == ["AC 50", "AB 5", "BC 5"]
}

test "only the twenty strongest disagreements are kept" {
  all = List.filled_by(30, i => found("B-A {101 + i}")[0])
  expect strongest(all).map(it => it.gap) == List.filled_by(20, i => 30 - i)
}
