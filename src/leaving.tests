// Scenes in which a boat that has been through a closing leaves the fleet, and may come back.
import tasks
import server/scenarios { TestClient, kill, start }
import ./club {
  add_boat, add_boat_with, add_race, cast_ballot, close_round, define_series, log_in, open_round,
  refusal, standings_of,
}
import ./main { with_open_round }

with scenarios

// Boats A to D, each with her own skipper. B beat A in last year's only race, which is the series
// `spring`. This year's round has closed, and gave B 20 in light wind.
fn with_closed_round(scene: fn(TestClient)) {
  with_open_round("A ann, B bob, C cat, D dan", chair => {
    race_id = add_race(chair, 2026, "light", [("A", 3600), ("B", 3590)]).text_at("id")
    expect define_series(chair, "spring", [race_id]).status() == 201
    expect cast_ballot(log_in("dan"), "B-A 20 light").status() == 204
    expect close_round(chair).status() == 200
    scene(chair)
  })
}

// The sail numbers in one of a reply's lists, as in "A C D".
fn sails_in(client: TestClient, path: Str, list: Str) -> Text {
  reply = client.get(path)
  List.filled_by(reply.int_at("{list}.size"), at => reply.text_at("{list}.{at}.sail")).join(" ")
}

test "a boat that has been through a closing can leave, and is still gone after a restart" {
  restarts = each(false, true)
  with_closed_round(chair => {
    expect chair.delete("/boats/B").status() == 204
    if restarts {
      kill()
      start([])
    }

    expect sails_in(chair, "/boats", "boats") == "A C D"
    expect chair.get("/boats/B").status() == 404
    expect chair.put("/boats/B", `{"name":"Skua","skipper":null}`).status() == 404
    expect chair.delete("/boats/B").status() == 404
  })
}

test "a boat that comes back can race and be compared again" {
  with_closed_round(chair => {
    expect chair.delete("/boats/B").status() == 204
    expect add_boat_with(chair, "B", "bob", 20, 0).status() == 201
    expect sails_in(chair, "/boats", "boats") == "A B C D"
    expect add_race(chair, 2027, "light", [("B", 3590)]).int_at("results.0.score.corrected") == 3610

    expect open_round(chair, 2028, "A").status() == 201
    expect cast_ballot(log_in("dan"), "B-A 25 light", 2028).status() == 204
  })
}

test "leaving and coming back can't change a handicap, or erase its history" {
  with_closed_round(chair => {
    before = chair.get("/boats/B").body
    for _ in 0..2 {
      expect chair.delete("/boats/B").status() == 204
      kill()
      start([])

      for (light, strong) in [(0, 0), (21, 0), (20, -1), (500, 500)] {
        reply = add_boat_with(chair, "B", "bob", light, strong)
        expect refusal(reply) == "409 handicap_differs"
        expect reply.text_at("message")
          == "she has to come back with 20 in light wind and 0 in strong"
      }

      expect chair.get("/boats/B").status() == 404
      expect add_boat_with(chair, "B", "bob", 20, 0).body == before
    }

    expect add_race(chair, 2026, "light", [("B", 3590)]).int_at("results.0.score.allowance") == 0
  })
}

test "a boat that missed a closing comes back as she left, under a new name and skipper" {
  with_closed_round(chair => {
    expect chair.put("/boats/B", `{"name":"Skua","skipper":"bob"}`).status() == 200
    expect chair.delete("/boats/B").status() == 204
    expect open_round(chair, 2028, "A").status() == 201
    expect close_round(chair, 2028).status() == 200
    expect add_boat_with(chair, "B", "cat", 20, 0).body
      == `{"sail":"B","name":"Tern","skipper":"cat","handicap":{"light":20,"strong":0},`
        + `"revisions":[{"season":2027,"handicap":{"light":20,"strong":0}}]}`
  })
}

test "a boat's handicap can still be corrected before her first closing" {
  with_closed_round(chair => {
    expect add_boat(chair, "E", none, 10).status() == 201
    expect chair.delete("/boats/E").status() == 204
    expect add_boat(chair, "E", none, 100).int_at("handicap.light") == 100
  })
}

fn results_seen_by(chair: TestClient) -> List<Text> {
  paths = [
    "/seasons/2026/races", "/seasons/2026/series/spring", "/rounds/2027/report",
    "/rounds/2027/report/races", "/rounds/2027/report/series/spring",
  ]
  paths.map(path => chair.get(path).body)
}

test "a boat that has left stays in her races, series and closed reports" {
  with_closed_round(chair => {
    before = results_seen_by(chair)
    expect chair.delete("/boats/B").status() == 204
    expect results_seen_by(chair) == before

    expect chair.get("/seasons/2026/races").json_at("races.0.results.0")
      == `{"sail":"B","elapsed":3590,"score":{"allowance":0,"corrected":3590,"place":1}}`
    expect standings_of(chair, "spring") == ["B 1: 1 = 1, net 1", "A 2: 2 = 2, net 2"]

    report = chair.get("/rounds/2027/report")
    expect report.text_at("figures.1.sail") == "B" and report.int_at("figures.1.light.new") == 20

    rescored = chair.get("/rounds/2027/report/races")
    for at, (sail, corrected) in [("A", 3600), ("B", 3610)] {
      expect rescored.text_at("races.0.results.{at}.sail") == sail
      expect rescored.int_at("races.0.results.{at}.rescored.corrected") == corrected
      expect rescored.int_at("races.0.results.{at}.rescored.place") == at + 1
    }

    series = chair.get("/rounds/2027/report/series/spring")
    expect series.text_at("standings.0.sail") == "A"
    expect series.int_at("standings.0.rescored.rank") == 1
  })
}

test "a boat that has left can't be named, and her skipper has no ballot" {
  with_closed_round(chair => {
    expect chair.delete("/boats/B").status() == 204
    expect refusal(open_round(chair, 2028, "B")) == "422 unknown_boat"
    expect open_round(chair, 2028, "A").status() == 201
    expect refusal(add_race(chair, 2027, "light", [("B", 3590)])) == "422 unknown_boat"
    expect refusal(cast_ballot(log_in("dan"), "B-A 20 light", 2028)) == "422 unknown_boat"
    expect refusal(cast_ballot(log_in("bob"), "C-A 20 light", 2028)) == "403 not_a_skipper"
  })
}

test "a closing drops what was said about a boat that has left, unless she's back" {
  is_back = each(false, true)
  with_closed_round(chair => {
    expect open_round(chair, 2028, "A").status() == 201
    expect cast_ballot(log_in("dan"), "B-A 25 light, C-B 10 light", 2028).status() == 204
    expect chair.delete("/boats/B").status() == 204
    if is_back {
      expect add_boat_with(chair, "B", "bob", 20, 0).status() == 201
    }

    expect close_round(chair, 2028).status() == 200

    report = chair.get("/rounds/2028/report")
    sails = sails_in(chair, "/rounds/2028/report", "figures")
    if is_back {
      expect sails == "A B C D"
      expect report.json_at("figures.1.light")
        == `{"previous":20,"fitted":25,"new":25,"basis":"fitted"}`
    } else {
      expect sails == "A C D"
      expect report.json_at("figures.1.light")
        == `{"previous":0,"fitted":null,"new":0,"basis":"no_chain"}`
    }
  })
}

test "only the committee removes a boat, and not the latest round's reference" {
  with_closed_round(chair => {
    before = results_seen_by(chair)
    expect log_in("bob").delete("/boats/B").status() == 403
    expect refusal(chair.delete("/boats/A")) == "409 reference_boat"
    expect open_round(chair, 2028, "C").status() == 201
    expect chair.delete("/boats/A").status() == 204
    expect results_seen_by(chair) == before

    // The latest round is then this year's again, though its reference has gone.
    expect chair.delete("/rounds/2028").status() == 204
    expect chair.delete("/boats/A").status() == 404
    expect close_round(chair).status() == 200
    expect results_seen_by(chair) == before
  })
}

test "a boat that has left takes no place in the fleet, and needs one to come back" {
  set_time_limit(5m)
  with_closed_round(chair => {
    for number in 0..996 { expect add_boat(chair, "{number}", none).status() == 201 }
    expect add_boat(chair, "E", none).status() == 409
    expect chair.delete("/boats/B").status() == 204
    expect add_boat(chair, "E", none).status() == 201

    expect add_boat_with(chair, "B", "bob", 20, 0).text_at("message") == "The fleet is full."
    expect chair.delete("/boats/E").status() == 204
    expect add_boat_with(chair, "B", "bob", 20, 0).int_at("revisions.size") == 1
  })
}

test "as a round closes, a boat either leaves with no new figure or has hers first" {
  with_closed_round(chair => {
    expect open_round(chair, 2028, "A").status() == 201
    expect cast_ballot(log_in("dan"), "B-A 25 light", 2028).status() == 204
    replies = simulate(only: [], () => tasks.map_index(2, i => match i {
      0 => chair.delete("/boats/B")
      else => close_round(chair, 2028)
    }))

    expect replies[1].status() == 200
    was_counted = sails_in(chair, "/rounds/2028/report", "figures") == "A B C D"
    if replies[0].status() != 204 {
      expect refusal(replies[0]) == "409 counting" and was_counted
      expect chair.delete("/boats/B").status() == 204
    }

    expect add_boat_with(chair, "B", "bob", if was_counted { 25 } else { 20 }, 0).status() == 201
  })
}

test "whatever fails as a boat leaves, her history isn't lost" {
  with_closed_round(chair => {
    before = chair.get("/boats/B").body
    reply = simulate(() => chair.delete("/boats/B"))
    has_left = chair.get("/boats/B").status() == 404
    if reply.end is :status(204) { expect has_left }
    if has_left {
      expect add_boat_with(chair, "B", "bob", 20, 0).status() == 201
    }

    expect chair.get("/boats/B").body == before
  })
}
