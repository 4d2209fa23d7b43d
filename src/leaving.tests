// Scenes in which a boat that has been through a closing leaves the fleet, and may come back.
import server/scenarios { TestClient, kill, start }
import ./club {
  add_boat, add_boat_with, add_race, close_round, define_series, log_in, open_round, refusal, say,
  skipper_of,
}
import ./main { with_server }

with scenarios

// Boats A to D, each with her own skipper. B beat A in last year's only race, which is the series
// `spring`. This year's round has closed, and gave B 20 in light wind.
fn with_closed_round(scene: fn(TestClient)) {
  with_server(() => {
    for name in ["ann", "bob", "cat", "dan"] {
      _ = skipper_of(name.first_bytes(1).upper_ascii(), name)
    }

    chair = log_in("chair")
    race_id = add_race(chair, 2026, "light", [("A", 3600), ("B", 3590)]).text_at("id")
    expect define_series(chair, "spring", [race_id]).status() == 201
    expect open_round(chair, 2027, "A").status() == 201
    expect say(log_in("dan"), "B", 20, "A").status() == 204
    expect close_round(chair).status() == 200
    scene(chair)
  })
}

// The sail numbers in one of a reply's lists, as in "A C D".
fn sails_in(client: TestClient, path: Str, list: Str) -> Text {
  reply = client.get(path)
  List.filled_by(reply.int_at("{list}.size"), at => reply.text_at("{list}.{at}.sail")).join(" ")
}

test "a boat that has been through a closing can leave, and is still gone after a restart" {
  restarts = each(false, true)
  with_closed_round(chair => {
    expect chair.delete("/boats/B").status() == 204
    if restarts {
      kill()
      start([])
    }

    expect sails_in(chair, "/boats", "boats") == "A C D"
    expect chair.get("/boats/B").status() == 404
    expect chair.put("/boats/B", `{"name":"Skua","skipper":null}`).status() == 404
    expect chair.delete("/boats/B").status() == 404
  })
}

test "a boat that comes back can race and be compared again" {
  with_closed_round(chair => {
    expect chair.delete("/boats/B").status() == 204
    expect add_boat_with(chair, "B", "bob", 20, 0).status() == 201
    expect sails_in(chair, "/boats", "boats") == "A B C D"
    expect add_race(chair, 2027, "light", [("B", 3590)]).int_at("results.0.score.corrected") == 3610

    expect open_round(chair, 2028, "A").status() == 201
    expect say(log_in("dan"), "B", 25, "A", 2028).status() == 204
  })
}

test "leaving and coming back can't change a handicap, or erase its history" {
  with_closed_round(chair => {
    before = chair.get("/boats/B").body
    for _ in 0..2 {
      expect chair.delete("/boats/B").status() == 204
      kill()
      start([])

      for (light, strong) in [(0, 0), (21, 0), (20, -1), (500, 500)] {
        reply = add_boat_with(chair, "B", "bob", light, strong)
        expect refusal(reply) == "409 handicap_differs"
        expect reply.text_at("message")
          == "she has to come back with 20 in light wind and 0 in strong"
      }

      expect chair.get("/boats/B").status() == 404
      expect add_boat_with(chair, "B", "bob", 20, 0).body == before
    }

    expect add_race(chair, 2026, "light", [("B", 3590)]).int_at("results.0.score.allowance") == 0
  })
}

test "a boat that missed a closing comes back as she left, under a new name and skipper" {
  with_closed_round(chair => {
    expect chair.put("/boats/B", `{"name":"Skua","skipper":"bob"}`).status() == 200
    expect chair.delete("/boats/B").status() == 204
    expect open_round(chair, 2028, "A").status() == 201
    expect close_round(chair, 2028).status() == 200
    expect add_boat_with(chair, "B", "cat", 20, 0).body
      == `{"sail":"B","name":"Tern","skipper":"cat","handicap":{"light":20,"strong":0},`
        + `"revisions":[{"season":2027,"handicap":{"light":20,"strong":0}}]}`
  })
}

test "a boat's handicap can still be corrected before her first closing" {
  with_closed_round(chair => {
    expect add_boat(chair, "E", none, 10).status() == 201
    expect chair.delete("/boats/E").status() == 204
    expect add_boat(chair, "E", none, 100).int_at("handicap.light") == 100
  })
}
