import server/scenarios { TestClient }
import ./club {
  add_boat, add_race, cast_ballot, close_round, log_in, refusal, results_in, skipper_of,
}
import ./main { with_open_round, with_server }

with scenarios

fn chair_of_fleet() -> TestClient {
  chair = log_in("chair")
  _ = chair.post("/boats", `{"sail":"A","name":"Skua","handicap":{"light":360,"strong":-360}}`)
  for sail in ["B", "C", "D"] { _ = add_boat(chair, sail, "chair") }
  chair
}

test "a race is scored with the allowances for its wind, and listed in finishing order" {
  with_server(() => {
    chair = chair_of_fleet()
    times: List<(Str, Int?)> = [("D", none), ("C", 1101), ("A", 1000), ("B", 1100)]
    light = add_race(chair, 2026, "light", times)
    expect light.json_at("results")
      == "["
        + `{"sail":"A","elapsed":1000,"score":{"allowance":360,"corrected":1100,"place":1}},`
        + `{"sail":"B","elapsed":1100,"score":{"allowance":0,"corrected":1100,"place":1}},`
        + `{"sail":"C","elapsed":1101,"score":{"allowance":0,"corrected":1101,"place":3}},`
        + `{"sail":"D","elapsed":null,"score":{"allowance":0,"corrected":null,"place":null}}]`

    expect add_race(chair, 2026, "strong", times).int_at("results.0.score.corrected") == 900
  })
}

test "a race with a bad entry isn't recorded" {
  with_server(() => {
    chair = chair_of_fleet()
    expect refusal(add_race(chair, 2026, "light", [])) == "422 no_entries"
    expect refusal(add_race(chair, 2026, "light", [("A", 5), ("Z", 5)])) == "422 unknown_boat"
    expect refusal(add_race(chair, 2026, "light", [("A", 5), ("A", 6)])) == "422 repeated_boat"
    expect add_race(chair, 2026, "light", [("A", 0)]).status() == 400
    expect add_race(chair, 2026, "medium", [("A", 5)]).status() == 400
    expect chair.get("/seasons/2026/races").int_at("races.size") == 0
  })
}

test "a season's races come in pages, in the order that they were recorded" {
  with_server(() => {
    chair = chair_of_fleet()
    _ = add_race(chair, 2025, "light", [("A", 5)])
    ids = List.filled_by(3, _ => add_race(chair, 2026, "light", [("A", 5)]).text_at("id"))
    expect chair.delete("/seasons/2025/races/{ids[1]}").status() == 404
    expect chair.delete("/seasons/2026/races/{ids[1]}").status() == 204

    first = chair.get("/seasons/2026/races?limit=1")
    second = chair.get("/seasons/2026/races?limit=1&from={first.text_at("next")}")
    expect first.text_at("races.0.id") == ids[0] and second.text_at("races.0.id") == ids[2]
    expect second.json_at("next") == "null"
  })
}

test "a race keeps the handicaps that it was recorded with, and a later one gets the new" {
  with_open_round(() => {
    (ann, chair) = (skipper_of("C", "ann"), log_in("chair"))
    times: List<(Str, Int?)> = [("A", 3600), ("B", 3590)]
    expect add_race(chair, 2027, "light", times).status() == 201
    expect cast_ballot(ann, "B-A 20 light").status() == 204
    expect close_round(chair).status() == 200
    expect add_race(chair, 2027, "light", times).status() == 201

    page = ann.get("/seasons/2027/races")
    expect results_in(page, 0, "score") == ["1: B 3590", "2: A 3600"]
    expect results_in(page, 1, "score") == ["1: A 3600", "2: B 3610"]
  })
}
