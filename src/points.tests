fn places(entries: [(Text, Int?)]) -> Places { Map.of_pairs(entries) }

test "a series' boats are those entered in any race, whether or not they finished" {
  races: List<Places> = [places([("B", 1), ("D", none)]), places([("A", 1), ("B", 2)])]
  expect boats_in(races).keys().sorted() == ["A", "B", "D"]
}

test "boats that share a place split the points of the places that they cover" {
  race = places([("A", 1), ("B", 1), ("C", 3), ("D", 4), ("E", 4), ("F", 4)])
  expect race.keys().map(sail => earned_in(race, sail, 9).points) == [1.5, 1.5, 3, 5, 5, 5]
  expect earned_in(race, "A", 9).status == :finished
}

test "not finishing goes by the race's entries, and not entering by the series' boats" {
  race = places([("A", 1), ("B", none), ("C", none)])
  expect earned_in(race, "B", 9) == Earned { points: 4, status: :dnf }
  expect earned_in(race, "D", 9) == Earned { points: 10, status: :dnc }
}
