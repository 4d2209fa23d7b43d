import server/scenarios { Reply, TestClient }
import server/two_worlds
import ./club { close_round, log_in, refusal, skipper_of, vote }
import ./main { with_open_round }

with scenarios

test "after closing, the committee sees the figures and the disagreements, without names" {
  with_open_round(() => {
    (ann, bo, cy) = (skipper_of("C", "annabel"), skipper_of("D", "boris"), skipper_of("E", "cyril"))
    chair = log_in("chair")
    _ = vote(ann, [("B", "A", 40)])
    _ = vote(bo, [("A", "B", -40)])
    _ = vote(cy, [("B", "A", 900)])
    expect refusal(chair.get("/rounds/2027/report")) == "409 not_closed"
    expect chair.get("/rounds/2028/report").status() == 404

    _ = close_round(chair)
    expect ann.get("/rounds/2027/report").status() == 403
    report = chair.get("/rounds/2027/report")
    expect report.json_at("figures.1.light")
      == `{"previous":0,"fitted":52,"new":30,"basis":"limited"}`
    expect report.json_at("figures.2.light")
      == `{"previous":0,"fitted":null,"new":0,"basis":"no_chain"}`
    expect report.int_at("disagreements.size") == 2
    expect report.json_at("disagreements.1")
      == `{"boat":"A","rival":"B","wind":"strong",`
        + `"estimates":3,"lowest":-900,"highest":-40,"fitted":-52,"gap":848}`
  })
}

test "after closing, nobody else can tell which skipper gave which estimate" {
  two_worlds.run(with_open_round, worlds => {
    (ann, bo, cy) = (skipper_of("C", "ann"), skipper_of("D", "bo"), skipper_of("E", "cy"))
    chair = log_in("chair")
    _ = worlds.secretly_either(
      owner: ann,
      outsiders: [chair, cy],
      () => vote_in_turn(ann, bo),
      () => vote_in_turn(bo, ann),
    )

    _ = close_round(chair)
    for outsider in [chair, cy] {
      _ = outsider.get("/rounds/2027/report")
      for path in ["/rounds/2027", "/rounds/2027/ballot"] { _ = outsider.delete(path) }
    }
  })
}

fn vote_in_turn(first: TestClient, second: TestClient) -> Reply {
  _ = vote(first, [("B", "A", 40)])
  vote(second, [("A", "B", 300)])
}
