import random
import tasks
import server/scenarios { TestClient, kill, start }
import ./club {
  add_boat, cast_ballot, close_round, log_in, open_round, refusal, set_skipper, sign_up,
}
import ./closing
import ./comparisons { Comparison }
import ./handicap { Wind }
import ./main { with_open_round }
import ./notation { ballot_from }
import ./stored { state_with_round, store_ballot, store_boat }

with scenarios

test "a skipper casts a ballot, replaces it after a crash and withdraws it" {
  with_open_round("A chair, B, C ann", chair => {
    ann = log_in("ann")
    expect cast_ballot(ann, "A-B -40 light").status() == 204

    kill()
    start([])
    expect ann.get("/rounds/2027/ballot").body
      == `{"comparisons":[{"boat":"A","rival":"B","light":-40}]}`
    expect chair.get("/rounds/2027/ballot").status() == 404

    expect cast_ballot(ann, "B-A 7").status() == 204
    expect ann.get("/rounds/2027/ballot").int_at("comparisons.0.light") == 7
    expect chair.get("/rounds").int_at("rounds.0.ballots") == 1

    expect ann.delete("/rounds/2027/ballot").status() == 204
    expect ann.delete("/rounds/2027/ballot").status() == 404
    expect chair.get("/rounds").int_at("rounds.0.ballots") == 0
  })
}

test "a ballot is refused whole if it involves any of the skipper's own boats" {
  with_open_round("A, B, C ann", chair => {
    ann = log_in("ann")
    _ = add_boat(chair, "D", "ann")
    expect refusal(cast_ballot(ann, "A-B 1, C-A 1")) == "422 own_boat"
    expect refusal(cast_ballot(ann, "A-D 1")) == "422 own_boat"
    expect ann.get("/rounds/2027/ballot").status() == 404
  })
}

test "a ballot comes from a skipper, in an open round, and compares known pairs once each" {
  with_open_round("A, B, C ann", _ => {
    ann = log_in("ann")
    expect refusal(cast_ballot(sign_up("bo"), "A-B 1")) == "403 not_a_skipper"
    expect cast_ballot(ann, "A-B 1", season: 2028).status() == 404
    expect refusal(cast_ballot(ann, "A-Z 1")) == "422 unknown_boat"
    expect refusal(cast_ballot(ann, "A-B 1, B-A -1")) == "422 repeated_pair"
    expect cast_ballot(ann, "").status() == 400
    expect cast_ballot(ann, "A-A 1").status() == 400
    expect cast_ballot(ann, "A-B 13501").status() == 400
    expect cast_ballot(ann, "A-B").status() == 400
  })
}

test "a ballot is refused for its first bad comparison, which the message names" {
  with_open_round("A, B, C ann", _ => {
    ann = log_in("ann")
    for (said, code, at) in [
      ("B-A 1, A-B -1, C-A 1", "422 repeated_pair", 1),
      ("B-A 1, C-A 1, A-B -1", "422 own_boat", 1),
      ("Z-A 1, C-A 1", "422 unknown_boat", 0),
    ] {
      reply = cast_ballot(ann, said)
      expect refusal(reply) == code and reply.text_at("message").starts_with("comparisons[{at}] ")
    }

    expect cast_ballot(ann, List.filled(201, "B-A 1").join(", ")).status() == 400
  })
}

test "a skipper's ballot outlasts logging out, though their token doesn't" {
  with_open_round("A, B, C ann", chair => {
    ann = log_in("ann")
    expect cast_ballot(ann, "B-A 20 light").status() == 204
    expect ann.post("/logout", "").status() == 204
    expect ann.get("/rounds/2027/ballot").status() == 401
    expect log_in("ann").get("/rounds/2027/ballot").int_at("comparisons.0.light") == 20

    expect close_round(chair).status() == 200
    expect chair.get("/boats/B").int_at("handicap.light") == 20
  })
}

test "canceling a round destroys its ballots" {
  with_open_round("A, B, C ann", chair => {
    ann = log_in("ann")
    expect cast_ballot(ann, "A-B 1").status() == 204
    expect chair.delete("/rounds/2027").status() == 204
    expect open_round(chair, 2027, "A").int_at("ballots") == 0
    expect ann.get("/rounds/2027/ballot").status() == 404
  })
}

test "a ballot with a wrong sign is refused, so the slip reverses no figure" {
  with_open_round("A, B, C, X ann, Y bob", chair => {
    (ann, bob) = (log_in("ann"), log_in("bob"))
    expect cast_ballot(ann, "B-A 20").status() == 204
    first = ann.get("/rounds/2027/ballot").body

    slip = cast_ballot(ann, "B-A 20, C-B 100, C-A -120")
    expect slip.status() == 422 and slip.text_at("error") == "contradictory"
    expect slip.text_at("message")
      == "in light wind, comparisons[0], comparisons[1], comparisons[2] go round a circle and don't add up"
    expect ann.get("/rounds/2027/ballot").body == first

    expect cast_ballot(ann, "B-A 20, C-B 100, C-A 120").status() == 204
    expect cast_ballot(bob, "B-A 20").status() == 204
    _ = close_round(chair)
    report = chair.get("/rounds/2027/report")
    expect ["1", "2"].map(boat => report.int_at("figures.{boat}.light.fitted")) == [20, 120]
  })
}

test "a circle may be out by 30 for each of its comparisons, and no more" {
  with_open_round("A, B, C, D, X ann", _ => {
    ann = log_in("ann")
    for third in ["C-A 30", "C-A 210", "A-C -210"] {
      expect cast_ballot(ann, "B-A 20, C-B 100, {third}").status() == 204
    }

    for third in ["C-A 29", "C-A 211", "A-C -211"] {
      expect refusal(cast_ballot(ann, "B-A 20, C-B 100, {third}")) == "422 contradictory"
    }

    expect cast_ballot(ann, "B-A 0, C-B 0, D-C 0, D-A 120").status() == 204
    expect refusal(cast_ballot(ann, "B-A 0, C-B 0, D-C 0, D-A 121")) == "422 contradictory"
  })
}

test "a circle has to be in one wind, and is refused only if nothing else is wrong" {
  with_open_round("A, B, X ann, C cy", _ => {
    (ann, cy) = (log_in("ann"), log_in("cy"))
    reply = cast_ballot(ann, "B-A 20 strong, C-B 100 strong, C-A -120 strong")
    expect reply.status() == 422 and reply.text_at("message").starts_with("in strong wind")
    expect cast_ballot(ann, "B-A 20 light, C-B 100 light, C-A -120 strong").status() == 204

    slip = "B-A 20, C-B 100, C-A -120"
    expect refusal(cast_ballot(cy, slip)) == "422 own_boat"
    expect refusal(cast_ballot(ann, "{slip}, Z-A 0")) == "422 unknown_boat"
    expect refusal(cast_ballot(ann, "{slip}, A-B -20")) == "422 repeated_pair"
  })
}

// The positions in each circle that's out by over 30 a comparison, and begins with these boats.
// This tries every way on from them. `used` and `total` are the positions and the gain so far.
fn bad_circles(
  ballot: Ballot,
  wind: Wind,
  boats: [Text],
  used: [Int],
  total: Int,
) -> List<List<Int>> {
  last = boats[boats.size - 1]
  var found = List<List<Int>>()
  for at, it in ballot.comparisons {
    gain = it.gain_in(wind) else continue
    if used.has(at) or (it.boat != last and it.rival != last) { continue }
    (next, sum) = if it.rival == last { (it.boat, total + gain) } else { (it.rival, total - gain) }
    if not boats.has(next) {
      found += bad_circles(ballot, wind, boats + [next], used + [at], sum)
    } else if next == boats[0] and sum.abs() > 30 * (used.size + 1) {
      found.push((used + [at]).sorted())
    }
  }

  found
}

// The gains are out by about 30, so that many circles are at the limit or just past it.
fn draw_ballot(edit rng: random.Rng, sails: [Text]) -> Ballot {
  truth = sails.map(_ => rng.below(13_000))
  var comparisons = List<Comparison>()
  for a in 0..sails.size {
    for b in 0..a {
      if a > 1 and rng.below(2) == 0 { continue }
      (boat, rival) = if rng.below(2) == 0 { (a, b) } else { (b, a) }
      gains = List.filled_by(2, _ => {
        truth[boat] - truth[rival] + [-31, -30, -30, 0, 30, 30, 31, 90][rng.below(8)]
      })

      winds = rng.below(6)
      comparisons.push(Comparison {
        boat: sails[boat],
        rival: sails[rival],
        light: if winds == 0 { none } else { gains[0] },
        strong: if winds == 1 { none } else { gains[1] },
      })
    }
  }

  rng.shuffle(edit comparisons)
  Ballot { comparisons }
}

test "a ballot is refused exactly when it has a circle that's too far out, and one is named" (
  seed: u32,
) {
  var rng = random.new(seed)
  sails = List.filled_by(3 + rng.below(5), boat => "{Char(u8(boat) + 'A')}")
  var state = state_with_round(:open, sails.join(" "))
  store_boat(edit state, "X", "ann")
  for _ in 0..10 {
    ballot = draw_ballot(edit rng, sails)
    messages = Wind.all.flat_map(wind => {
      sails.flat_map(sail => bad_circles(ballot, wind, [sail], [], 0)).map(circle => {
        listed = circle.map(at => "comparisons[{at}]").join(", ")
        "in {wind} wind, {listed} go round a circle and don't add up"
      })
    })

    _ = put_ballot(edit state, 2027, "ann", ballot) catch e {
      expect e.client_code() == "contradictory" and messages.has(e.public_message())
      continue
    }

    expect messages.is_empty()
  }
}

test "the longest circle is found, and its whole list reaches the skipper" {
  with_open_round("A, B, X ann", chair => {
    ann = log_in("ann")
    for boat in 0..200 { _ = add_boat(chair, "{boat}", none) }
    var ring = List.filled_by(200, i => "{i}-{(i + 1) % 200} 30")
    expect cast_ballot(ann, ring.join(", ")).status() == 204

    ring[77] = "77-78 31"
    listed = List.filled_by(200, at => "comparisons[{at}]").join(", ")
    expect cast_ballot(ann, ring.join(", ")).text_at("message")
      == "in light wind, {listed} go round a circle and don't add up"
  })
}

test "a contradictory ballot that was already accepted still counts" {
  var state = state_with_round(:open, "A B C")
  store_ballot(edit state, "ann", "B-A 20 light, C-B 100 light, C-A -120 light")
  store_ballot(edit state, "bob", "B-A 20 light")
  _ = closing.start_count(edit state, 2027)
  expect access.count_ballots(state, 2027).outcome.figures[1].light.fitted == -20
}

// No route can save such a round any more, so this calls the routes' functions on a State.
test "a round that was saved with over 1,000 ballots takes only replacements, and counts them all" {
  var state = state_with_round(:open, "A B C")
  for i in 0..1002 { store_ballot(edit state, "member{i}", "B-A 20 light") }
  ballot = ballot_from("B-A 25 light")

  store_boat(edit state, "C", "member0")
  expect put_ballot(edit state, 2027, "member0", ballot) succeeds
  store_boat(edit state, "C", "newcomer")
  var answer = "accepted"
  _ = put_ballot(edit state, 2027, "newcomer", ballot) catch e {
    answer = "{e.status} {e.client_code()}"
  }

  expect answer == "409 round_full"

  _ = closing.start_count(edit state, 2027)
  count = access.count_ballots(state, 2027)
  _ = closing.save_count(edit state, 2027, count)
  expect state.boats.get("B")?.latest_handicap().light == 20
  expect count.outcome.disagreements.map(it => (it.estimates, it.gap)) == [(1002, 5)]
}

// Signs up a member, and gives them boat X.
fn next_skipper(chair: TestClient, name: Str) -> TestClient {
  member = sign_up(name)
  expect set_skipper(chair, "X", name).status() == 200
  member
}

test "a round takes 1,000 ballots, and then only a replacement until one is withdrawn" {
  set_time_limit(5m)
  with_open_round("A, B, X first", chair => {
    first = log_in("first")
    expect cast_ballot(first, "B-A 20").status() == 204
    for i in 1..1000 {
      // One address may only sign up 600 members at a time, and a restart forgets that count.
      if i == 500 {
        kill()
        start([])
      }

      expect cast_ballot(next_skipper(chair, "member{i}"), "B-A 20").status() == 204
    }

    last = next_skipper(chair, "last")
    expect refusal(cast_ballot(last, "B-A 20")) == "409 round_full"
    expect chair.get("/rounds").int_at("rounds.0.ballots") == 1000

    // Every other refusal comes first.
    _ = add_boat(chair, "C", none)
    expect refusal(cast_ballot(sign_up("boatless"), "B-A 20")) == "403 not_a_skipper"
    expect refusal(cast_ballot(last, "X-A 20")) == "422 own_boat"
    expect refusal(cast_ballot(last, "B-A 20, C-B 100, C-A -120")) == "422 contradictory"

    _ = set_skipper(chair, "C", "first")
    expect cast_ballot(first, "B-A 21").status() == 204
    expect first.delete("/rounds/2027/ballot").status() == 204
    expect cast_ballot(last, "B-A 20").status() == 204

    // Only one of two who cast at once gets a free place.
    expect last.delete("/rounds/2027/ballot").status() == 204
    replies = tasks.map([first, last], it => cast_ballot(it, "B-A 20")).sorted_by(it => it.status())
    expect replies[0].status() == 204 and refusal(replies[1]) == "409 round_full"

    expect close_round(chair).int_at("ballots") == 1000
    expect chair.get("/boats/B").int_at("handicap.light") == 20

    // The next round has places of its own.
    _ = open_round(chair, 2028, "A")
    expect cast_ballot(last, "B-A 20", 2028).status() == 204
  })
}
