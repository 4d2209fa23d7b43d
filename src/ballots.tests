import server/scenarios { kill, start }
import ./club { add_boat, log_in, open_round, refusal, sign_up, skipper_of, vote }
import ./main { with_open_round }

with scenarios

test "a skipper casts a ballot, replaces it after a crash and withdraws it" {
  with_open_round(() => {
    (ann, chair) = (skipper_of("C", "ann"), log_in("chair"))
    ballot = `{"comparisons":[{"boat":"A","rival":"B","light":-40}]}`
    expect ann.put("/rounds/2027/ballot", ballot).status() == 204

    kill()
    start([])
    expect ann.get("/rounds/2027/ballot").body == ballot
    expect chair.get("/rounds/2027/ballot").status() == 404

    expect vote(ann, [("B", "A", 7)]).status() == 204
    expect ann.get("/rounds/2027/ballot").int_at("comparisons.0.light") == 7
    expect chair.get("/rounds").int_at("rounds.0.ballots") == 1

    expect ann.delete("/rounds/2027/ballot").status() == 204
    expect ann.delete("/rounds/2027/ballot").status() == 404
    expect chair.get("/rounds").int_at("rounds.0.ballots") == 0
  })
}

test "a ballot is refused whole if it involves any of the skipper's own boats" {
  with_open_round(() => {
    ann = skipper_of("C", "ann")
    _ = add_boat(log_in("chair"), "D", "ann")
    expect refusal(vote(ann, [("A", "B", 1), ("C", "A", 1)])) == "422 own_boat"
    expect refusal(vote(ann, [("A", "D", 1)])) == "422 own_boat"
    expect ann.get("/rounds/2027/ballot").status() == 404
  })
}

test "a ballot comes from a skipper, in an open round, and compares known pairs once each" {
  with_open_round(() => {
    ann = skipper_of("C", "ann")
    expect refusal(vote(sign_up("bo"), [("A", "B", 1)])) == "403 not_a_skipper"
    expect vote(ann, [("A", "B", 1)], season: 2028).status() == 404
    expect refusal(vote(ann, [("A", "Z", 1)])) == "422 unknown_boat"
    expect refusal(vote(ann, [("A", "B", 1), ("B", "A", -1)])) == "422 repeated_pair"
    expect vote(ann, []).status() == 400
    expect vote(ann, [("A", "A", 1)]).status() == 400
    expect vote(ann, [("A", "B", 13_501)]).status() == 400
    expect ann.put("/rounds/2027/ballot", `{"comparisons":[{"boat":"A","rival":"B"}]}`).status()
      == 400
  })
}

test "canceling a round destroys its ballots" {
  with_open_round(() => {
    (ann, chair) = (skipper_of("C", "ann"), log_in("chair"))
    expect vote(ann, [("A", "B", 1)]).status() == 204
    expect chair.delete("/rounds/2027").status() == 204
    expect open_round(chair, 2027, "A").int_at("ballots") == 0
    expect ann.get("/rounds/2027/ballot").status() == 404
  })
}
