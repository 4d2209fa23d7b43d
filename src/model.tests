// Runs drawn sequences of edits, ballots and closings on the server, and on a plain model of the
// rules in NOTES.md. Boat A is the reference and has no skipper, and each ballot compares one other
// boat with her.
import json
import server/scenarios { Reply, day, kill, move_clock, start }
import ./club {
  add_boat_with, cast_ballot, close_round, log_in, open_round, refusal, set_skipper, sign_up,
}
import ./main { with_club }

with scenarios

type Member = ann | bo | cy
type Hull = b | c | d

fn Hull.sail(self) -> Text { @name.upper_ascii() }

// No two members give the same gain, so the report shows whose ballots counted.
fn Member.gain(self) -> Int { 10 * (Int(self) + 1) }

type Step =
  | give(Hull, Member?)  // This registers her again if she was removed.
  | remove(Hull)
  | cast(Member, Hull)
  | withdraw(Member)
  | cancel  // This and `close` also open a new round.
  | close
  | restart

type Steps = List<Step> where it.size <= 24

data Model {
  season: Int = 2027,
  fleet: Map<Hull, Member?> = Map(),
  allowances: Map<Hull, Int> = Map(),  // in light wind, from each boat's latest closing
  had_since_closing: Set<(Member, Hull)> = Set(),
  ballots: Map<Member, Hull> = Map(),
}

fn Model.is_skipper_of(self, member: Member, hull: Hull) -> Bool {
  @fleet.any((boat, skipper) => boat == hull and skipper == member)
}

fn Model.give(edit self, hull: Hull, member: Member?) {
  chair = log_in("chair")
  if @fleet.has(hull) {
    expect set_skipper(chair, hull.sail(), member?.name).status() == 200
  } else {
    allowance = @allowances.get(hull) else 0
    if @allowances.has(hull) {
      expect refusal(add_boat_with(chair, hull.sail(), member?.name, allowance + 1, 0))
        == "409 handicap_differs"
    }

    expect add_boat_with(chair, hull.sail(), member?.name, allowance, 0).status() == 201
  }

  @fleet[hull] = member
  if member is some(skipper) { @had_since_closing.add((skipper, hull)) }
}

fn Model.remove(edit self, hull: Hull) {
  status = log_in("chair").delete("/boats/{hull.sail()}").status()
  expect status == if @fleet.has(hull) { 204 } else { 404 }
  if status == 204 { _ = @fleet.swap_remove(hull) }
}

fn Model.cast(edit self, member: Member, hull: Hull) {
  reply = cast_ballot(log_in(member.name), "{hull.sail()}-A {member.gain()} light", @season)
  if not Hull.all.any(boat => @is_skipper_of(member, boat)) {
    expect refusal(reply) == "403 not_a_skipper"
  } else if @had_since_closing.has((member, hull)) {
    expect refusal(reply) == "422 own_boat"
  } else if not @fleet.has(hull) {
    expect refusal(reply) == "422 unknown_boat"
  } else {
    expect reply.status() == 204
    @ballots[member] = hull
  }
}

fn Model.withdraw(edit self, member: Member) {
  status = log_in(member.name).delete("/rounds/{@season}/ballot").status()
  expect status == if @ballots.swap_remove(member) is none { 404 } else { 204 }
}

fn Model.open(edit self) {
  expect open_round(log_in("chair"), @season, "A").status() == 201
  @ballots = Map()
}

// The number of estimates that counted for this boat, and their lowest and highest, if any did.
fn counted_for(sail: Str, report: Reply) -> (Int, Int, Int)? {
  body = json.parse(report.body)
  for pair in body.at("disagreements").items() {
    if pair.at("rival").text() == sail {
      return (pair.at("estimates").int(), -pair.at("highest").int(), -pair.at("lowest").int())
    }
  }

  figures = try body.at("figures").items().first_where(it => it.at("sail").text() == sail)
  fitted = try figures.at("light").at("fitted").opt_int()
  (1, fitted, fitted)
}

fn Model.close(edit self) {
  chair = log_in("chair")
  expect close_round(chair, @season).status() == 200
  report = chair.get("/rounds/{@season}/report")
  expect report.int_at("figures.size") == @fleet.size + 1
  for at, hull in Hull.all.filter(boat => @fleet.has(boat)) {
    gains = Member.all
      .filter(member => @ballots.get(member) == hull and not @is_skipper_of(member, hull))
      .map(member => member.gain())
    expect counted_for(hull.sail(), report)
      == if gains.is_empty() { none } else { (Int(gains.size), gains[0], gains[gains.size - 1]) }

    // She starts from her last closing's figure, even if she has been away since.
    expect report.text_at("figures.{at + 1}.sail") == hull.sail()
    expect report.int_at("figures.{at + 1}.light.previous") == (@allowances.get(hull) else 0)
    @allowances[hull] = report.int_at("figures.{at + 1}.light.new")
  }

  @had_since_closing = Set.of(@fleet.filter_map((hull, skipper) => (try skipper, hull)))
  @season += 1
  move_clock(day * 365)
}

// Everyone tries a ballot on every boat.
fn Model.try_all_ballots(edit self) {
  for member in Member.all {
    for hull in Hull.all { @cast(member, hull) }
  }
}

test "whatever is done to the register, just the right ballots are accepted and counted" (
  steps: Steps,
  ends_with_ballots: Bool,
) {
  set_time_limit(5m)
  with_club("A", _ => {
    var model = Model {}
    for member in Member.all {
      _ = sign_up(member.name)
      model.give(Hull.all[Int(member)], member)
    }

    // With ballots in from the start, even a short sequence has something to lose.
    model.open()
    for member in Member.all {
      model.cast(member, if member is :ann { :c } else { :b })
    }

    for step in steps {
      match step {
        :give(hull, member) => model.give(hull, member)
        :remove(hull) => model.remove(hull)
        :cast(member, hull) => model.cast(member, hull)
        :withdraw(member) => model.withdraw(member)
        :cancel => {
          expect log_in("chair").delete("/rounds/{model.season}").status() == 204
          model.open()
        }
        :close => {
          model.close()
          model.open()
        }
        :restart => {
          kill()
          start([])
        }
      }
    }

    if ends_with_ballots { model.try_all_ballots() }
    model.close()
  })
}
