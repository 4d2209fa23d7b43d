// Scenes in which the committee edits the register during a round.
import tasks
import server/scenarios { Reply, TestClient, kill, start }
import ./club {
  add_boat, cast_ballot, close_round, log_in, open_round, refusal, set_skipper, sign_up,
}
import ./main { with_open_round }

with scenarios

const six_boats = "A ann, B bob, C cat, D dan, E eve, F fay"

fn cast_four_ballots() {
  for (name, gain) in [("cat", 10), ("dan", 10), ("eve", 10), ("fay", 25)] {
    expect cast_ballot(log_in(name), "B-A {gain} light").status() == 204
  }
}

fn close_and_report(chair: TestClient, season: Int = 2027) -> Reply {
  expect close_round(chair, season).status() == 200
  chair.get("/rounds/{season}/report")
}

test "ballots still count when their authors' boats are taken away or removed" {
  removes = each(false, true)
  with_open_round(six_boats, chair => {
    cast_four_ballots()
    for sail in ["C", "D", "E"] {
      if removes {
        expect chair.delete("/boats/{sail}").status() == 204
      } else {
        expect set_skipper(chair, sail, none).status() == 200
      }
    }

    report = close_and_report(chair)
    expect report.int_at("figures.1.light.fitted") == 13
    expect report.int_at("disagreements.size") == 1
    expect report.int_at("disagreements.0.estimates") == 4
  })
}

test "someone who has lost their boat can read and withdraw their ballot, but can't cast one" {
  with_open_round(six_boats, chair => {
    cast_four_ballots()
    expect set_skipper(chair, "C", none).status() == 200

    cat = log_in("cat")
    expect refusal(cast_ballot(cat, "B-A 5 light")) == "403 not_a_skipper"
    expect cat.get("/rounds/2027/ballot").int_at("comparisons.0.light") == 10
    expect cat.delete("/rounds/2027/ballot").status() == 204

    report = close_and_report(chair)
    expect report.int_at("figures.1.light.fitted") == 15
    expect report.int_at("disagreements.0.estimates") == 3
  })
}

test "when a boat is sold, the seller's ballot and the buyer's both count" {
  with_open_round(six_boats, chair => {
    expect cast_ballot(log_in("cat"), "B-A 20 light").status() == 204
    gus = sign_up("gus")
    expect set_skipper(chair, "C", "gus").status() == 200
    expect cast_ballot(gus, "D-A 10 light").status() == 204

    report = close_and_report(chair)
    expect report.json_at("figures.1.light.fitted") == "20"
    expect report.json_at("figures.3.light.fitted") == "10"
  })
}

test "a skipper who disowns a boat can't vote on her, whatever is done short of a closing" {
  with_open_round(six_boats, chair => {
    bob = log_in("bob")
    expect set_skipper(chair, "C", "bob").status() == 200
    expect set_skipper(chair, "B", none).status() == 200
    expect refusal(cast_ballot(bob, "B-A -30 light")) == "422 own_boat"
    expect refusal(cast_ballot(bob, "D-A 5, A-B 30")) == "422 own_boat"

    kill()
    start([])
    expect refusal(cast_ballot(bob, "B-A -30 light")) == "422 own_boat"

    expect chair.delete("/rounds/2027").status() == 204
    expect open_round(chair, 2027, "A").status() == 201
    expect refusal(cast_ballot(bob, "B-A -30 light")) == "422 own_boat"

    expect chair.delete("/boats/B").status() == 204
    expect refusal(cast_ballot(bob, "B-A -30 light")) == "422 own_boat"
    expect add_boat(chair, "B", none).status() == 201
    expect refusal(cast_ballot(bob, "B-A -30 light")) == "422 own_boat"

    expect bob.get("/rounds/2027/ballot").status() == 404
    expect cast_ballot(bob, "D-A 5 light").status() == 204
  })
}

test "skippers who swap boats can name neither, until a closing frees the ones that they gave up" {
  with_open_round(six_boats, chair => {
    (bob, cat) = (log_in("bob"), log_in("cat"))
    expect set_skipper(chair, "B", "cat").status() == 200
    expect set_skipper(chair, "C", "bob").status() == 200
    for skipper in [bob, cat] {
      for sail in ["B", "C"] {
        expect refusal(cast_ballot(skipper, "{sail}-A 5 light")) == "422 own_boat"
      }
    }

    expect close_round(chair).status() == 200
    expect open_round(chair, 2028, "A").status() == 201
    expect cast_ballot(bob, "B-A 5 light", 2028).status() == 204
    expect cast_ballot(cat, "C-A 5 light", 2028).status() == 204
    expect refusal(cast_ballot(bob, "C-A 5 light", 2028)) == "422 own_boat"
    expect refusal(cast_ballot(cat, "B-A 5 light", 2028)) == "422 own_boat"
  })
}

test "a boat that's given up between rounds is remembered, even if the last closing is repeated" {
  with_open_round(six_boats, chair => {
    expect close_round(chair).status() == 200
    expect set_skipper(chair, "C", "bob").status() == 200
    expect set_skipper(chair, "B", none).status() == 200
    expect close_round(chair).status() == 200
    expect open_round(chair, 2028, "A").status() == 201
    expect refusal(cast_ballot(log_in("bob"), "B-A -30 light", 2028)) == "422 own_boat"
  })
}

test "what was said about a boat outlasts a loan of her, unless the round closes during it" {
  is_returned = each(true, false)
  with_open_round(six_boats, chair => {
    dan = log_in("dan")
    expect cast_ballot(dan, "B-A 20 light").status() == 204
    expect set_skipper(chair, "B", "dan").status() == 200
    if is_returned { expect set_skipper(chair, "B", "bob").status() == 200 }
    expect refusal(cast_ballot(dan, "B-A 5 light")) == "422 own_boat"
    expect dan.get("/rounds/2027/ballot").int_at("comparisons.0.light") == 20

    expect close_and_report(chair).json_at("figures.1.light")
      == if is_returned {
        `{"previous":0,"fitted":20,"new":20,"basis":"fitted"}`
      } else {
        `{"previous":0,"fitted":null,"new":0,"basis":"no_chain"}`
      }
  })
}

test "a skipper can't slip a ballot in while their boat is being taken away" {
  with_open_round(six_boats, chair => {
    bob = log_in("bob")
    expect set_skipper(chair, "C", "bob").status() == 200
    statuses = simulate(only: [], () => tasks.map_index(2, i => match i {
      0 => set_skipper(chair, "B", none).status()
      else => cast_ballot(bob, "B-A -30 light").status()
    }))

    expect statuses == [200, 422]
  })
}
