import tasks
import server/scenarios
import ./club { add_boat, log_in, open_round, refusal }
import ./main { with_server }

// A scene starts on 1 March 2027.
with scenarios

test "the committee opens a round, changes its terms and cancels it" {
  with_server(() => {
    chair = log_in("chair")
    expect refusal(open_round(chair, 2027, "A")) == "422 unknown_boat"

    for sail in ["A", "B"] { _ = add_boat(chair, sail, "chair") }
    expect chair.put("/rounds/2027", `{"reference":"A"}`).body
      == `{"season":2027,"status":"open","reference":"A","max_change":30,"ballots":0}`
    expect refusal(chair.delete("/boats/A")) == "409 reference_boat"

    expect open_round(chair, 2027, "B", max_change: -1).status() == 400
    expect open_round(chair, 2027, "B", max_change: 45).status() == 200
    expect chair.get("/rounds").json_at("rounds")
      == `[{"season":2027,"status":"open","reference":"B","max_change":45,"ballots":0}]`

    expect chair.delete("/rounds/2027").status() == 204
    expect chair.get("/rounds").int_at("rounds.size") == 0
  })
}

test "a round is for this year or the next, and only one is open at a time" {
  with_server(() => {
    chair = log_in("chair")
    _ = add_boat(chair, "A", "chair")
    for season in [2026, 2029] {
      expect refusal(open_round(chair, season, "A")) == "422 wrong_season"
    }

    statuses = simulate(only: [], () => {
      tasks.map_index(2, i => open_round(chair, 2027 + i, "A").status())
    })

    expect statuses.sorted() == [201, 409]
  })
}
