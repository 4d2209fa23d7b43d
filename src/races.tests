import server/scenarios { TestClient }
import ./club { add_boat_with, add_race, cast_ballot, close_round, log_in, refusal, results_in }
import ./main { with_club, with_open_round }

with scenarios

test "a race is scored with the allowances for its wind, and listed in finishing order" {
  with_club("B, C, D", chair => {
    _ = add_boat_with(chair, "A", none, 360, -360)
    times: List<(Str, Int?)> = [("D", none), ("C", 1101), ("A", 1000), ("B", 1100)]
    light = add_race(chair, 2026, "light", times)
    expect light.json_at("results")
      == "["
        + `{"sail":"A","elapsed":1000,"score":{"allowance":360,"corrected":1100,"place":1}},`
        + `{"sail":"B","elapsed":1100,"score":{"allowance":0,"corrected":1100,"place":1}},`
        + `{"sail":"C","elapsed":1101,"score":{"allowance":0,"corrected":1101,"place":3}},`
        + `{"sail":"D","elapsed":null,"score":{"allowance":0,"corrected":null,"place":null}}]`

    expect add_race(chair, 2026, "strong", times).int_at("results.0.score.corrected") == 900
  })
}

test "a race with a bad entry isn't recorded" {
  with_club("A", chair => {
    expect refusal(add_race(chair, 2026, "light", [])) == "422 no_entries"
    expect refusal(add_race(chair, 2026, "light", [("A", 5), ("Z", 5)])) == "422 unknown_boat"
    expect refusal(add_race(chair, 2026, "light", [("A", 5), ("A", 6)])) == "422 repeated_boat"
    expect add_race(chair, 2026, "light", [("A", 0)]).status() == 400
    expect add_race(chair, 2026, "medium", [("A", 5)]).status() == 400
    expect chair.get("/seasons/2026/races").int_at("races.size") == 0
  })
}

test "a season's races come in pages, in the order that they were recorded" {
  with_club("A", chair => {
    _ = add_race(chair, 2025, "light", [("A", 5)])
    ids = List.filled_by(3, _ => add_race(chair, 2026, "light", [("A", 5)]).text_at("id"))
    expect chair.delete("/seasons/2025/races/{ids[1]}").status() == 404
    expect chair.delete("/seasons/2026/races/{ids[1]}").status() == 204

    first = chair.get("/seasons/2026/races?limit=1")
    second = chair.get("/seasons/2026/races?limit=1&from={first.text_at("next")}")
    expect first.text_at("races.0.id") == ids[0] and second.text_at("races.0.id") == ids[2]
    expect second.json_at("next") == "null"
  })
}

test "a race keeps the handicaps that it was recorded with, and a later one gets the new" {
  with_open_round("A, B, C ann", chair => {
    ann = log_in("ann")
    times: List<(Str, Int?)> = [("A", 3600), ("B", 3590)]
    expect add_race(chair, 2027, "light", times).status() == 201
    expect cast_ballot(ann, "B-A 20 light").status() == 204
    expect close_round(chair).status() == 200
    expect add_race(chair, 2027, "light", times).status() == 201

    page = ann.get("/seasons/2027/races")
    expect results_in(page, 0, "score") == ["1: B 3590", "2: A 3600"]
    expect results_in(page, 1, "score") == ["1: A 3600", "2: B 3610"]
  })
}
