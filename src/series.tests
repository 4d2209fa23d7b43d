import json
import tasks
import server/scenarios { TestClient, kill, start }
import ./club { add_boat, add_race, log_in, define_series, refusal, sail_race, sign_up }
import ./main { with_server }

with scenarios

const spring = "/seasons/2026/series/spring"

// A club with the boats A to E, which have allowances of 0.
fn with_fleet(scene: fn(TestClient)) {
  with_server(() => {
    chair = log_in("chair")
    for sail in "A B C D E".words() { _ = add_boat(chair, sail, none) }
    scene(chair)
  })
}

fn spring_races(chair: TestClient) -> List<Text> {
  ["A B C D", "A C B D", "B C D A"].map(order => sail_race(chair, order))
}

fn definition(name: Str, races: List<Text>, discards: Int) -> Text {
  json.object().put("name", name).put("races", races).put("discards", discards).finish()
}

test "a series is defined, replaced and listed in order of name, and outlasts a restart" {
  with_fleet(chair => {
    races = spring_races(chair)
    created = define_series(chair, "spring", races)
    expect created.status() == 201 and created.body == definition("spring", races, 0)
    replaced = define_series(chair, "spring", races, 2)
    expect replaced.status() == 200 and replaced.body == definition("spring", races, 2)
    expect define_series(chair, "cup-2", races.reversed()).status() == 201

    kill()
    start([])
    ann = sign_up("ann")
    expect ann.get("/seasons/2026/series").json_at("series")
      == "[{definition("cup-2", races.reversed(), 0)},{definition("spring", races, 2)}]"
    expect ann.get("/seasons/2025/series").body == `{"series":[]}`
  })
}

test "removing a series keeps its races" {
  with_fleet(chair => {
    _ = define_series(chair, "spring", spring_races(chair))
    expect chair.delete("/seasons/2025/series/spring").status() == 404
    expect chair.delete(spring).status() == 204
    expect chair.delete(spring).status() == 404
    expect chair.get("/seasons/2026/series").body == `{"series":[]}`
    expect chair.get("/seasons/2026/races").int_at("races.size") == 3
  })
}

test "a refusal leaves a series as it was" {
  with_fleet(chair => {
    (races, ann) = (spring_races(chair), sign_up("ann"))
    _ = define_series(chair, "spring", races)
    before = ann.get("/seasons/2026/series").body

    other_season = add_race(chair, 2025, "light", [("A", 3600)]).text_at("id")
    for unknown in [other_season, "", "\u{0}", "x".repeat(60_000)] {
      expect refusal(define_series(chair, "spring", [races[0], unknown])) == "422 unknown_race"
    }

    expect refusal(define_series(chair, "spring", races + [races[0]])) == "422 repeated_race"
    for discards in [3, 4, Int.max_value()] {
      expect refusal(define_series(chair, "spring", races, discards)) == "422 too_many_discards"
    }

    expect define_series(chair, "spring", races, -1).status() == 400
    expect define_series(chair, "spring", []).status() == 400
    expect chair.put(spring, json.object().put("races", races).finish()).status() == 400
    expect chair.put(spring, `{"discards":0}`).status() == 400
    for discards in ["null", "0.5"] {
      body = "\{\"races\":{json.encode(races)},\"discards\":{discards}}"
      expect chair.put(spring, body).status() == 400
    }

    expect define_series(ann, "spring", races, 1).status() == 403
    expect ann.delete(spring).status() == 403
    expect ann.get("/seasons/2026/series").body == before
  })
}

test "a series has up to 100 races, and a name of up to 40 lower-case letters, digits or hyphens" {
  with_fleet(chair => {
    races = List.filled_by(101, _ => sail_race(chair, "A"))
    expect define_series(chair, "spring", races).status() == 400
    expect define_series(chair, "a".repeat(40), races[..100], 99).status() == 201
    for name in ["a".repeat(41), "Spring", "a_b", "%C3%A9"] {
      expect define_series(chair, name, races[..1]).status() == 404
    }
  })
}

test "a race can't be removed until it has left every series" {
  with_fleet(chair => {
    races = spring_races(chair)
    _ = define_series(chair, "spring", races)
    _ = define_series(chair, "whole-year", races.reversed())
    first_race = "/seasons/2026/races/{races[0]}"

    // Like any other refusal, this one doesn't use up its idempotency key.
    keyed = chair.with_header("idempotency-key", "first race")
    expect refusal(keyed.delete(first_race)) == "409 race_in_series"
    expect chair.delete(first_race).text_at("message") == "that race is in the series spring"
    _ = define_series(chair, "spring", races[1..])
    expect chair.delete(first_race).text_at("message") == "that race is in the series whole-year"
    _ = chair.delete("/seasons/2026/series/whole-year")
    expect keyed.delete(first_race).status() == 204
  })
}

test "if a race is removed just as it's put in a series, one of the two is refused" {
  with_fleet(chair => {
    race = sail_race(chair, "A B")
    statuses = simulate(only: [], () => tasks.map_index(2, i => match i {
      0 => define_series(chair, "spring", [race]).status()
      else => chair.delete("/seasons/2026/races/{race}").status()
    }))

    expect statuses is [201, 409] | [422, 204]
    left = if statuses[0] == 201 { 1 } else { 0 }
    expect chair.get("/seasons/2026/series").int_at("series.size") == left
    expect chair.get("/seasons/2026/races").int_at("races.size") == left
  })
}
