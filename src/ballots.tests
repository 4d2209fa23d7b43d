import server/scenarios { TestClient, kill, start }
import ./club {
  add_boat, ballots_in, close_round, log_in, open_round, refusal, sign_up, skipper_of, vote,
}
import ./main { with_open_round }

with scenarios

test "a skipper casts a ballot, replaces it after a crash and withdraws it" {
  with_open_round(() => {
    (ann, chair) = (skipper_of("C", "ann"), log_in("chair"))
    ballot = `{"comparisons":[{"boat":"A","rival":"B","light":-40}]}`
    expect ann.put("/rounds/2027/ballot", ballot).status() == 204

    kill()
    start([])
    expect ann.get("/rounds/2027/ballot").body == ballot
    expect chair.get("/rounds/2027/ballot").status() == 404

    expect vote(ann, [("B", "A", 7)]).status() == 204
    expect ann.get("/rounds/2027/ballot").int_at("comparisons.0.light") == 7
    expect chair.get("/rounds").int_at("rounds.0.ballots") == 1

    expect ann.delete("/rounds/2027/ballot").status() == 204
    expect ann.delete("/rounds/2027/ballot").status() == 404
    expect chair.get("/rounds").int_at("rounds.0.ballots") == 0
  })
}

test "a ballot is refused whole if it involves any of the skipper's own boats" {
  with_open_round(() => {
    ann = skipper_of("C", "ann")
    _ = add_boat(log_in("chair"), "D", "ann")
    expect refusal(vote(ann, [("A", "B", 1), ("C", "A", 1)])) == "422 own_boat"
    expect refusal(vote(ann, [("A", "D", 1)])) == "422 own_boat"
    expect ann.get("/rounds/2027/ballot").status() == 404
  })
}

test "a ballot comes from a skipper, in an open round, and compares known pairs once each" {
  with_open_round(() => {
    ann = skipper_of("C", "ann")
    expect refusal(vote(sign_up("bo"), [("A", "B", 1)])) == "403 not_a_skipper"
    expect vote(ann, [("A", "B", 1)], season: 2028).status() == 404
    expect refusal(vote(ann, [("A", "Z", 1)])) == "422 unknown_boat"
    expect refusal(vote(ann, [("A", "B", 1), ("B", "A", -1)])) == "422 repeated_pair"
    expect vote(ann, []).status() == 400
    expect vote(ann, [("A", "A", 1)]).status() == 400
    expect vote(ann, [("A", "B", 13_501)]).status() == 400
    expect ann.put("/rounds/2027/ballot", `{"comparisons":[{"boat":"A","rival":"B"}]}`).status()
      == 400
  })
}

test "canceling a round destroys its ballots" {
  with_open_round(() => {
    (ann, chair) = (skipper_of("C", "ann"), log_in("chair"))
    expect vote(ann, [("A", "B", 1)]).status() == 204
    expect chair.delete("/rounds/2027").status() == 204
    expect open_round(chair, 2027, "A").int_at("ballots") == 0
    expect ann.get("/rounds/2027/ballot").status() == 404
  })
}

// Casts one ballot, and returns 204 or the refusal.
fn answer_to(skipper: TestClient, said: Str) -> Text {
  reply = vote(skipper, ballots_in(said)[0])
  if reply.status() == 204 { "204" } else { refusal(reply) }
}

test "a ballot with a wrong sign is refused, so the slip reverses no figure" {
  with_open_round(() => {
    (ann, bob, chair) = (skipper_of("X", "ann"), skipper_of("Y", "bob"), log_in("chair"))
    _ = add_boat(chair, "C", none)
    expect answer_to(ann, "B-A 20") == "204"
    first = ann.get("/rounds/2027/ballot").body

    slip = vote(ann, ballots_in("B-A 20, C-B 100, C-A -120")[0])
    expect slip.status() == 422 and slip.text_at("error") == "contradictory"
    expect slip.text_at("message")
      == "in light wind, comparisons[0], comparisons[1], comparisons[2] go round a circle and don't add up"
    expect ann.get("/rounds/2027/ballot").body == first

    expect answer_to(ann, "B-A 20, C-B 100, C-A 120") == "204"
    expect answer_to(bob, "B-A 20") == "204"
    _ = close_round(chair)
    report = chair.get("/rounds/2027/report")
    expect ["1", "2"].map(boat => report.int_at("figures.{boat}.light.fitted")) == [20, 120]
  })
}

test "a circle may be out by 30 for each of its comparisons, and no more" {
  with_open_round(() => {
    ann = skipper_of("X", "ann")
    for sail in ["C", "D"] { _ = add_boat(log_in("chair"), sail, none) }
    for third in ["C-A 30", "C-A 210", "A-C -210"] {
      expect answer_to(ann, "B-A 20, C-B 100, {third}") == "204"
    }

    for third in ["C-A 29", "C-A 211", "A-C -211"] {
      expect answer_to(ann, "B-A 20, C-B 100, {third}") == "422 contradictory"
    }

    expect answer_to(ann, "B-A 0, C-B 0, D-C 0, D-A 120") == "204"
    expect answer_to(ann, "B-A 0, C-B 0, D-C 0, D-A 121") == "422 contradictory"
  })
}

test "a circle has to be in one wind, and is refused only if nothing else is wrong" {
  with_open_round(() => {
    (ann, cy) = (skipper_of("X", "ann"), skipper_of("C", "cy"))
    all_strong = `{"comparisons":[{"boat":"B","rival":"A","strong":20},`
      + `{"boat":"C","rival":"B","strong":100},{"boat":"C","rival":"A","strong":-120}]}`
    reply = ann.put("/rounds/2027/ballot", all_strong)
    expect reply.status() == 422 and reply.text_at("message").starts_with("in strong wind")

    last_strong =
      all_strong.replace(`"strong":20`, `"light":20`).replace(`"strong":100`, `"light":100`)
    expect ann.put("/rounds/2027/ballot", last_strong).status() == 204

    slip = "B-A 20, C-B 100, C-A -120"
    expect answer_to(cy, slip) == "422 own_boat"
    expect answer_to(ann, "{slip}, Z-A 0") == "422 unknown_boat"
    expect answer_to(ann, "{slip}, A-B -20") == "422 repeated_pair"
  })
}
