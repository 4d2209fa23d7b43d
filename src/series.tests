import json
import tasks
import server/scenarios { TestClient, kill, start }
import ./club { add_boat, add_race, define_series, refusal, sail_race, sign_up, standings_of }
import ./main { with_club }

with scenarios

const spring = "/seasons/2026/series/spring"
const five_boats = "A, B, C, D, E"

fn spring_races(chair: TestClient) -> List<Text> {
  ["A B C D", "A C B D", "B C D A"].map(order => sail_race(chair, order))
}

fn definition(name: Str, races: List<Text>, discards: Int) -> Text {
  json.object().put("name", name).put("races", races).put("discards", discards).finish()
}

test "a series is defined, replaced and listed in order of name, and outlasts a restart" {
  with_club(five_boats, chair => {
    races = spring_races(chair)
    created = define_series(chair, "spring", races)
    expect created.status() == 201 and created.body == definition("spring", races, 0)
    replaced = define_series(chair, "spring", races, 2)
    expect replaced.status() == 200 and replaced.body == definition("spring", races, 2)
    expect define_series(chair, "cup-2", races.reversed()).status() == 201

    kill()
    start([])
    ann = sign_up("ann")
    expect ann.get("/seasons/2026/series").json_at("series")
      == "[{definition("cup-2", races.reversed(), 0)},{definition("spring", races, 2)}]"
    expect ann.get("/seasons/2025/series").body == `{"series":[]}`
  })
}

test "removing a series keeps its races" {
  with_club(five_boats, chair => {
    _ = define_series(chair, "spring", spring_races(chair))
    expect chair.delete("/seasons/2025/series/spring").status() == 404
    expect chair.delete(spring).status() == 204
    expect chair.delete(spring).status() == 404
    expect chair.get(spring).status() == 404
    expect chair.get("/seasons/2026/series").body == `{"series":[]}`
    expect chair.get("/seasons/2026/races").int_at("races.size") == 3
  })
}

test "a refusal leaves a series as it was" {
  with_club(five_boats, chair => {
    (races, ann) = (spring_races(chair), sign_up("ann"))
    _ = define_series(chair, "spring", races)
    before = ann.get("/seasons/2026/series").body

    other_season = add_race(chair, 2025, "light", [("A", 3600)]).text_at("id")
    for unknown in [other_season, "", "\u{0}", "x".repeat(60_000)] {
      expect refusal(define_series(chair, "spring", [races[0], unknown])) == "422 unknown_race"
    }

    expect refusal(define_series(chair, "spring", races + [races[0]])) == "422 repeated_race"
    for discards in [3, 4, Int.max_value()] {
      expect refusal(define_series(chair, "spring", races, discards)) == "422 too_many_discards"
    }

    expect define_series(chair, "spring", races, -1).status() == 400
    expect define_series(chair, "spring", []).status() == 400
    expect chair.put(spring, json.object().put("races", races).finish()).status() == 400
    expect chair.put(spring, `{"discards":0}`).status() == 400
    for discards in ["null", "0.5"] {
      body = "\{\"races\":{json.encode(races)},\"discards\":{discards}}"
      expect chair.put(spring, body).status() == 400
    }

    expect define_series(ann, "spring", races, 1).status() == 403
    expect ann.delete(spring).status() == 403
    expect ann.get("/seasons/2026/series").body == before
  })
}

test "a series' first bad id decides its refusal, ahead of too many discards" {
  with_club(five_boats, chair => {
    race = sail_race(chair, "A B")
    expect refusal(define_series(chair, "spring", [race, race, "unknown"], 3))
      == "422 repeated_race"
    expect refusal(define_series(chair, "spring", [race, "unknown", race], 3)) == "422 unknown_race"
  })
}

test "a series has up to 100 races, and a name of up to 40 lower-case letters, digits or hyphens" {
  with_club(five_boats, chair => {
    races = List.filled_by(101, _ => sail_race(chair, "A"))
    expect define_series(chair, "spring", races).status() == 400
    expect define_series(chair, "a".repeat(40), races[..100], 99).status() == 201
    for name in ["a".repeat(41), "Spring", "a_b", "%C3%A9"] {
      expect define_series(chair, name, races[..1]).status() == 404
    }
  })
}

test "a race can't be removed until it has left every series" {
  with_club(five_boats, chair => {
    races = spring_races(chair)
    _ = define_series(chair, "spring", races)
    _ = define_series(chair, "whole-year", races.reversed())
    first_race = "/seasons/2026/races/{races[0]}"

    // Like any other refusal, this one doesn't use up its idempotency key.
    keyed = chair.with_header("idempotency-key", "first race")
    expect refusal(keyed.delete(first_race)) == "409 race_in_series"
    expect chair.delete(first_race).text_at("message") == "that race is in the series spring"
    _ = define_series(chair, "spring", races[1..])
    expect chair.delete(first_race).text_at("message") == "that race is in the series whole-year"
    _ = chair.delete("/seasons/2026/series/whole-year")
    expect keyed.delete(first_race).status() == 204
  })
}

test "if a race is removed just as it's put in a series, one of the two is refused" {
  with_club(five_boats, chair => {
    race = sail_race(chair, "A B")
    statuses = simulate(only: [], () => tasks.map_index(2, i => match i {
      0 => define_series(chair, "spring", [race]).status()
      else => chair.delete("/seasons/2026/races/{race}").status()
    }))

    expect statuses is [201, 409] | [422, 204]
    left = if statuses[0] == 201 { 1 } else { 0 }
    expect chair.get("/seasons/2026/series").int_at("series.size") == left
    expect chair.get("/seasons/2026/races").int_at("races.size") == left
  })
}

test "any member sees a series' definition and standings" {
  with_club(five_boats, chair => {
    race = add_race(chair, 2026, "light", [("C", none), ("B", 3600), ("A", 3600)]).text_at("id")
    _ = define_series(chair, "spring", [race])
    shared_first = `"rank":1,"total":1.5,"net":1.5,`
      + `"scores":[{"points":1.5,"status":"finished","discarded":false}]}`
    expect sign_up("ann").get(spring).body
      == `{"name":"spring","races":["`
        + race
        + `"],"discards":0,"standings":[`
        + `{"sail":"A",`
        + shared_first
        + `,{"sail":"B",`
        + shared_first
        + `,{"sail":"C","rank":3,"total":4.0,"net":4.0,`
        + `"scores":[{"points":4.0,"status":"dnf","discarded":false}]}]}`

    expect chair.get("/seasons/2025/series/spring").status() == 404
  })
}

test "the best kept scores break a tie, and the earliest of equal scores is discarded" {
  with_club(five_boats, chair => {
    races = spring_races(chair)
    _ = define_series(chair, "spring", races)
    expect standings_of(chair, "spring") == [
      "A 1: 1, 1, 4 = 6, net 6",
      "B 2: 2, 3, 1 = 6, net 6",
      "C 3: 3, 2, 2 = 7, net 7",
      "D 4: 4, 4, 3 = 11, net 11",
    ]

    expect define_series(chair, "spring", races, 1).status() == 200
    expect standings_of(chair, "spring") == [
      "A 1: 1, 1, (4) = 6, net 2",
      "B 2: 2, (3), 1 = 6, net 3",
      "C 3: (3), 2, 2 = 7, net 4",
      "D 4: (4), 4, 3 = 11, net 7",
    ]
  })
}

test "boats score for a tie, for no time and for no entry, even once they've left the fleet" {
  with_club(five_boats, chair => {
    first = add_race(chair, 2026, "light", [("A", 3600), ("B", 3600), ("C", 3700), ("D", none)])
    second = add_race(chair, 2026, "light", [("A", none), ("C", 3600)])
    _ = define_series(chair, "spring", [first.text_at("id"), second.text_at("id")])
    expected: List<Text> = [
      "C 1: 3, 1 = 4, net 4",
      "A 2: 1.5, 3 dnf = 4.5, net 4.5",
      "B 3: 1.5, 5 dnc = 6.5, net 6.5",
      "D 4: 5 dnf, 5 dnc = 10, net 10",
    ]

    expect standings_of(chair, "spring") == expected
    expect chair.delete("/boats/D").status() == 204
    expect standings_of(chair, "spring") == expected
  })
}

test "the series' last race breaks a tie that the kept scores don't" {
  with_club(five_boats, chair => {
    races = ["B C D A", "C A B D", "A B C D"].map(order => sail_race(chair, order))
    _ = define_series(chair, "spring", races, 1)
    expect standings_of(chair, "spring") == [
      "A 1: (4), 2, 1 = 7, net 3",
      "B 2: 1, (3), 2 = 6, net 3",
      "C 3: 2, 1, (3) = 6, net 3",
      "D 4: 3, (4), 4 = 11, net 7",
    ]

    _ = define_series(chair, "reverse", races.reversed(), 1)
    expect standings_of(chair, "reverse").map(line => line[..3]) == ["B 1", "C 2", "A 3", "D 4"]
  })
}

test "boats that are still level share a rank" {
  with_club(five_boats, chair => {
    times: List<(Str, Int?)> = [("D", 3700), ("C", 3600), ("A", 3600), ("B", 3600)]
    race = add_race(chair, 2026, "light", times).text_at("id")
    _ = define_series(chair, "spring", [race])
    expect standings_of(chair, "spring")
      == ["A 1: 2 = 2, net 2", "B 1: 2 = 2, net 2", "C 1: 2 = 2, net 2", "D 4: 4 = 4, net 4"]
    expect refusal(define_series(chair, "spring", [race], 1)) == "422 too_many_discards"
  })
}

test "level boats are listed as the fleet lists them" {
  with_club(five_boats, chair => {
    for sail in ["9", "10", "A-1", "A1", "-"] { _ = add_boat(chair, sail, none) }
    fleet = chair.get("/boats")
    sails = List.filled_by(fleet.int_at("boats.size"), at => fleet.text_at("boats.{at}.sail"))
    var times = List<(Str, Int?)>()
    for sail in reverse sails { times.push((sail, none)) }

    _ = define_series(chair, "spring", [add_race(chair, 2026, "light", times).text_at("id")])
    expect standings_of(chair, "spring") == sails.map(sail => "{sail} 1: 11 dnf = 11, net 11")
  })
}

test "a corrected race is swapped in before the old one goes" {
  with_club(five_boats, chair => {
    races = spring_races(chair)
    _ = define_series(chair, "spring", races)
    old_race = "/seasons/2026/races/{races[0]}"
    expect refusal(chair.delete(old_race)) == "409 race_in_series"

    _ = define_series(chair, "spring", [sail_race(chair, "B A C D"), races[1], races[2]])
    expect chair.delete(old_race).status() == 204
    expected: List<Text> = [
      "B 1: 1, 3, 1 = 5, net 5",
      "A 2: 2, 1, 4 = 7, net 7",
      "C 3: 3, 2, 2 = 7, net 7",
      "D 4: 4, 4, 3 = 11, net 11",
    ]

    expect standings_of(chair, "spring") == expected
    kill()
    start([])
    expect standings_of(chair, "spring") == expected
  })
}
