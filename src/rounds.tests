import tasks
import server/scenarios
import ./club { add_boat, cast_ballot, close_round, log_in, open_round, refusal }
import ./main { with_club, with_open_round }

// A scene starts on 1 March 2027.
with scenarios

test "the committee opens a round, changes its terms and cancels it" {
  with_club("", chair => {
    expect refusal(open_round(chair, 2027, "A")) == "422 unknown_boat"

    for sail in ["A", "B"] { _ = add_boat(chair, sail, "chair") }
    expect chair.put("/rounds/2027", `{"reference":"A"}`).body
      == `{"season":2027,"status":"open","reference":"A","max_change":30,"ballots":0}`
    expect refusal(chair.delete("/boats/A")) == "409 reference_boat"

    expect open_round(chair, 2027, "B", max_change: -1).status() == 400
    expect open_round(chair, 2027, "B", max_change: 45).status() == 200
    expect chair.get("/rounds").json_at("rounds")
      == `[{"season":2027,"status":"open","reference":"B","max_change":45,"ballots":0}]`

    expect chair.delete("/rounds/2027").status() == 204
    expect chair.get("/rounds").int_at("rounds.size") == 0
  })
}

test "an open round keeps its limit when only its reference is changed, and a new one gets 30" {
  with_open_round("A, B, C, D dan", chair => {
    dan = log_in("dan")
    expect open_round(chair, 2027, "A", max_change: 10).status() == 200
    expect chair.put("/rounds/2027", `{"reference":"C"}`).body
      == `{"season":2027,"status":"open","reference":"C","max_change":10,"ballots":0}`
    expect chair.put("/rounds/2027", `{"reference":"C","max_change":null}`).status() == 400

    expect cast_ballot(dan, "B-C 25 light").status() == 204
    expect close_round(chair).status() == 200
    expect chair.get("/rounds/2027/report").json_at("figures.1.light")
      == `{"previous":0,"fitted":25,"new":10,"basis":"limited"}`
    expect chair.put("/rounds/2028", `{"reference":"A"}`).int_at("max_change") == 30

    _ = open_round(chair, 2028, "A", max_change: 0)
    expect chair.put("/rounds/2028", `{"reference":"B"}`).int_at("max_change") == 0
    expect chair.delete("/rounds/2028").status() == 204
    expect chair.put("/rounds/2028", `{"reference":"B"}`).int_at("max_change") == 30
  })
}

test "a round is for this year or the next, and only one is open at a time" {
  with_club("A", chair => {
    for season in [2026, 2029] {
      expect refusal(open_round(chair, season, "A")) == "422 wrong_season"
    }

    statuses = simulate(only: [], () => {
      tasks.map_index(2, i => open_round(chair, 2027 + i, "A").status())
    })

    expect statuses.sorted() == [201, 409]
  })
}
