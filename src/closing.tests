import tasks
import server/scenarios { TestClient, day, wait }
import ./club { add_boat, add_race, cast_ballot, close_round, log_in, open_round, refusal, sign_up }
import ./main { with_open_round }

with scenarios

fn allowance_of(client: TestClient, sail: Str) -> Int {
  client.get("/boats/{sail}").int_at("handicap.light")
}

test "closing sets the new handicaps, and ends the voting" {
  with_open_round("A, B", chair => {
    ann = sign_up("ann")
    _ = add_boat(chair, "C", "ann", 77)
    _ = cast_ballot(ann, "B-A 20")
    expect close_round(chair).text_at("status") == "closed"
    expect ["A", "B", "C"].map(sail => allowance_of(ann, sail)) == [0, 20, 77]
    expect ann.get("/boats/B").json_at("revisions")
      == `[{"season":2027,"handicap":{"light":20,"strong":20}}]`

    expect refusal(cast_ballot(ann, "B-A 5")) == "409 not_open"
    expect refusal(ann.delete("/rounds/2027/ballot")) == "409 not_open"
    expect refusal(open_round(chair, 2027, "A")) == "409 not_open"
    expect refusal(chair.delete("/rounds/2027")) == "409 not_open"
    expect chair.delete("/boats/B").status() == 204
    expect close_round(chair, 2028).status() == 404
  })
}

test "a closing that's refused for its idempotency key doesn't end the voting" {
  with_open_round("A, B, C ann", chair => {
    keyed = chair.with_header("idempotency-key", "round-2027")
    expect open_round(keyed, 2027, "A").status() == 200
    expect refusal(close_round(keyed)) == "409 key_reused"
    expect cast_ballot(log_in("ann"), "B-A 20").status() == 204
  })
}

test "a comparison isn't used if its skipper has since taken over one of the boats" {
  with_open_round("A, B, C ann", chair => {
    ann = log_in("ann")
    expect cast_ballot(ann, "B-A -25").status() == 204
    expect chair.put("/boats/B", `{"name":"Tern","skipper":"ann"}`).status() == 200
    expect close_round(chair).status() == 200
    expect allowance_of(chair, "B") == 0
  })
}

test "a handicap moves by one limit a season, and a race uses its own season's" {
  with_open_round("A, B, C ann", chair => {
    ann = log_in("ann")
    for season in [2027, 2028] {
      _ = open_round(chair, season, "A")
      _ = cast_ballot(ann, "B-A 500", season)
      for _ in 0..2 { expect close_round(chair, season).status() == 200 }
    }

    expect refusal(open_round(chair, 2029, "A")) == "422 wrong_season"
    for (season, allowance) in [(2026, 0), (2027, 30), (2028, 60), (2029, 60)] {
      race = add_race(chair, season, "light", [("B", 3600)])
      expect race.int_at("results.0.score.allowance") == allowance
    }

    wait(day * 310)
    expect open_round(log_in("chair"), 2029, "A").status() == 201
  })
}

test "a round can't be opened for a season before one that has closed" {
  with_open_round("A, B", chair => {
    _ = chair.delete("/rounds/2027")
    _ = open_round(chair, 2028, "A")
    _ = close_round(chair, 2028)
    expect refusal(open_round(chair, 2027, "A")) == "409 later_round_closed"
  })
}

test "as a round closes twice at once, a ballot or a new boat is either refused or counted" {
  with_open_round("A, B, C ann", chair => {
    ann = log_in("ann")
    statuses = simulate(only: [], () => tasks.map_index(4, i => match i {
      0 => cast_ballot(ann, "B-A 500").status()
      1 => add_boat(chair, "D", "chair").status()
      else => close_round(chair).status()
    }))

    expect statuses is [204 | 409, 201 | 409, 200, 200]
    expect allowance_of(chair, "B") == if statuses[0] == 204 { 30 } else { 0 }
    expect chair.get("/boats/B").int_at("revisions.size") == 1
    expect chair.get("/boats/D").status() == if statuses[1] == 201 { 200 } else { 404 }
  })
}

test "whatever fails during a closing, it can be finished, and it takes effect once" {
  has_key = each(false, true)
  with_open_round("A, B, C ann", chair => {
    ann = log_in("ann")
    closer = if has_key { chair.with_header("idempotency-key", "close-2027") } else { chair }
    _ = cast_ballot(ann, "B-A 500")
    reply = simulate(() => close_round(closer))

    status = chair.get("/rounds").text_at("rounds.0.status")
    if reply.end is :status(200) { expect status == "closed" }
    expect allowance_of(chair, "B") == if status == "closed" { 30 } else { 0 }
    if status == "counting" {
      expect refusal(add_boat(chair, "D", "chair")) == "409 counting"
      expect refusal(cast_ballot(ann, "B-A 5")) == "409 not_open"
    }

    expect close_round(closer).text_at("status") == "closed"
    expect allowance_of(chair, "B") == 30
  })
}
