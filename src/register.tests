// Scenes in which the committee edits the register during a round.
import server/scenarios { Reply, TestClient }
import ./club { close_round, log_in, open_round, refusal, say, set_skipper, sign_up, skipper_of }
import ./main { with_server }

with scenarios

// Boats A to F, each with her own skipper, and an open round whose reference is A.
fn with_six_boats(scene: fn(TestClient)) {
  with_server(() => {
    for name in ["ann", "bob", "cat", "dan", "eve", "fay"] {
      _ = skipper_of(name.first_bytes(1).upper_ascii(), name)
    }

    chair = log_in("chair")
    expect open_round(chair, 2027, "A").status() == 201
    scene(chair)
  })
}

fn cast_four_ballots() {
  for (name, gain) in [("cat", 10), ("dan", 10), ("eve", 10), ("fay", 25)] {
    expect say(log_in(name), "B", gain, "A").status() == 204
  }
}

fn close_and_report(chair: TestClient, season: Int = 2027) -> Reply {
  expect close_round(chair, season).status() == 200
  chair.get("/rounds/{season}/report")
}

test "ballots still count when their authors' boats are taken away or removed" {
  removes = each(false, true)
  with_six_boats(chair => {
    cast_four_ballots()
    for sail in ["C", "D", "E"] {
      if removes {
        expect chair.delete("/boats/{sail}").status() == 204
      } else {
        expect set_skipper(chair, sail, none).status() == 200
      }
    }

    report = close_and_report(chair)
    expect report.int_at("figures.1.light.fitted") == 13
    expect report.int_at("disagreements.size") == 1
    expect report.int_at("disagreements.0.estimates") == 4
  })
}

test "someone who has lost their boat can read and withdraw their ballot, but can't cast one" {
  with_six_boats(chair => {
    cast_four_ballots()
    expect set_skipper(chair, "C", none).status() == 200

    cat = log_in("cat")
    expect refusal(say(cat, "B", 5, "A")) == "403 not_a_skipper"
    expect cat.get("/rounds/2027/ballot").int_at("comparisons.0.light") == 10
    expect cat.delete("/rounds/2027/ballot").status() == 204

    report = close_and_report(chair)
    expect report.int_at("figures.1.light.fitted") == 15
    expect report.int_at("disagreements.0.estimates") == 3
  })
}

test "when a boat is sold, the seller's ballot and the buyer's both count" {
  with_six_boats(chair => {
    expect say(log_in("cat"), "B", 20, "A").status() == 204
    gus = sign_up("gus")
    expect set_skipper(chair, "C", "gus").status() == 200
    expect say(gus, "D", 10, "A").status() == 204

    report = close_and_report(chair)
    expect report.json_at("figures.1.light.fitted") == "20"
    expect report.json_at("figures.3.light.fitted") == "10"
  })
}
