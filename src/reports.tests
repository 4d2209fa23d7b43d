import server/scenarios { Reply, TestClient }
import server/two_worlds
import ./club {
  add_boat, add_race, cast_ballot, close_round, define_series, log_in, open_round, refusal,
  results_in, sail_race, standing_at, standings_of,
}
import ./main { with_club, with_open_round }

with scenarios

test "after closing, the committee sees the figures and the disagreements, without names" {
  with_open_round("A, B, C annabel, D boris, E cyril", chair => {
    (ann, bo, cy) = (log_in("annabel"), log_in("boris"), log_in("cyril"))
    _ = cast_ballot(ann, "B-A 40")
    _ = cast_ballot(bo, "A-B -40")
    _ = cast_ballot(cy, "B-A 900")
    expect refusal(chair.get("/rounds/2027/report")) == "409 not_closed"
    expect chair.get("/rounds/2028/report").status() == 404

    _ = close_round(chair)
    expect ann.get("/rounds/2027/report").status() == 403
    report = chair.get("/rounds/2027/report")
    expect report.json_at("figures.1.light")
      == `{"previous":0,"fitted":52,"new":30,"basis":"limited"}`
    expect report.json_at("figures.2.light")
      == `{"previous":0,"fitted":null,"new":0,"basis":"no_chain"}`
    expect report.int_at("disagreements.size") == 2
    expect report.json_at("disagreements.1")
      == `{"boat":"A","rival":"B","wind":"strong",`
        + `"estimates":3,"lowest":-900,"highest":-40,"fitted":-52,"gap":848}`
  })
}

test "the highest allowance limits a new figure, which isn't a disagreement" {
  with_club("C ann", chair => {
    ann = log_in("ann")
    _ = add_boat(chair, "A", none, 10_800)
    _ = add_boat(chair, "B", none, 10_790)
    _ = open_round(chair, 2027, "A")
    expect cast_ballot(ann, "B-A 15 light").status() == 204
    expect close_round(chair).status() == 200

    report = chair.get("/rounds/2027/report")
    expect report.json_at("figures.1.light")
      == `{"previous":10790,"fitted":10815,"new":10800,"basis":"limited"}`
    expect report.json_at("disagreements") == "[]"
  })
}

test "a boat that everyone agrees on isn't drawn into a dispute about another" {
  with_open_round("A, B, C, D ann, E bo, F cy, G di, H ed, I flo", chair => {
    for name in ["ann", "bo"] {
      expect cast_ballot(log_in(name), "C-A 20, B-A 100").status() == 204
    }

    expect cast_ballot(log_in("cy"), "C-A 20").status() == 204
    for name in ["di", "ed", "flo"] { expect cast_ballot(log_in(name), "B-A 0").status() == 204 }

    _ = close_round(chair)
    report = chair.get("/rounds/2027/report")
    expect ["1", "2"].map(boat => report.int_at("figures.{boat}.light.fitted")) == [0, 20]

    // It's listed once for each wind.
    expect report.int_at("disagreements.size") == 2
    for at in 0..2 { expect report.text_at("disagreements.{at}.rival") == "B" }
  })
}

test "a skipper can't move their own boat by disputing one that's on none of her chains" {
  with_open_round("A, B, D ann, C cy", chair => {
    (ann, cy) = (log_in("ann"), log_in("cy"))
    _ = cast_ballot(ann, "B-A 0, C-A 20")
    _ = cast_ballot(cy, "B-A -200 light")
    _ = close_round(chair)
    report = chair.get("/rounds/2027/report")
    expect report.json_at("figures.1.light")
      == `{"previous":0,"fitted":-100,"new":-30,"basis":"limited"}`
    expect report.json_at("figures.2.light")
      == `{"previous":0,"fitted":20,"new":20,"basis":"fitted"}`
  })
}

test "after closing, nobody else can tell which skipper gave which estimate" {
  fleet = "A chair, B chair, C ann, D bo, E cy"
  two_worlds.run(
    scene => with_open_round(fleet, _ => scene()),
    worlds => {
      (ann, bo, cy, chair) = (log_in("ann"), log_in("bo"), log_in("cy"), log_in("chair"))
      _ = worlds.secretly_either(
        owner: ann,
        outsiders: [chair, cy],
        () => cast_in_turn(ann, bo),
        () => cast_in_turn(bo, ann),
      )

      _ = close_round(chair)
      for outsider in [chair, cy] {
        _ = outsider.get("/rounds/2027/report")
        for path in ["/rounds/2027", "/rounds/2027/ballot"] { _ = outsider.delete(path) }
      }
    },
  )
}

fn cast_in_turn(first: TestClient, second: TestClient) -> Reply {
  _ = cast_ballot(first, "B-A 40")
  cast_ballot(second, "A-B 300")
}

// Each boat's recorded and rescored time and place, in one race of the 2027 report.
fn placings(chair: TestClient, race: Int) -> List<Text> {
  page = chair.get("/rounds/2027/report/races")
  List.filled_by(page.int_at("races.{race}.results.size"), i => {
    fields = ["recorded.corrected", "recorded.place", "rescored.corrected", "rescored.place"]
    values = fields.map(field => page.json_at("races.{race}.results.{i}.{field}"))
    "{page.text_at("races.{race}.results.{i}.sail")} {values.join(" ")}"
  })
}

test "last season's races are rescored with the new handicap for their wind" {
  with_open_round("A, B, C ann", chair => {
    ann = log_in("ann")
    times: List<(Str, Int?)> = [("B", 3600), ("C", none), ("A", 3630)]
    for wind in ["light", "strong"] { _ = add_race(chair, 2026, wind, times) }
    for season in [2025, 2027] { _ = add_race(chair, season, "light", times) }
    recorded = ann.get("/seasons/2026/races").body

    _ = cast_ballot(ann, "B-A 30 light 500 strong")
    _ = open_round(chair, 2027, "A", max_change: 50)
    expect refusal(chair.get("/rounds/2027/report/races")) == "409 not_closed"
    _ = close_round(chair)

    expect chair.get("/rounds/2027/report/races").int_at("races.size") == 2
    expect placings(chair, 0) == ["B 3600 1 3630 1", "A 3630 2 3630 1", "C null null null null"]
    expect placings(chair, 1) == ["A 3630 2 3630 1", "B 3600 1 3650 2", "C null null null null"]
    expect ann.get("/seasons/2026/races").body == recorded
  })
}

test "a later round doesn't alter a report, and a boat that missed the round keeps her allowance" {
  with_open_round("A, B, C ann", chair => {
    ann = log_in("ann")
    _ = add_boat(chair, "D", "chair", 99)
    _ = add_race(chair, 2026, "light", [("B", 3600), ("D", 3600)])
    expect chair.delete("/boats/D").status() == 204

    for season in [2027, 2028] {
      _ = open_round(chair, season, "A")
      _ = cast_ballot(ann, "B-A 500", season)
      expect close_round(chair, season).status() == 200
      expect placings(chair, 0) == ["B 3600 1 3630 1", "D 3699 2 3699 2"]
    }
  })
}

test "the report has last season's races as they now stand, even one with a boat that's new" {
  with_open_round("A, B, C ann", chair => {
    ann = log_in("ann")
    expect cast_ballot(ann, "B-A 20 light").status() == 204
    expect close_round(chair).status() == 200
    expect add_boat(chair, "D", none, 5).status() == 201
    race = add_race(chair, 2026, "light", [("A", 3600), ("B", 3590), ("D", 3600)]).text_at("id")

    page = chair.get("/rounds/2027/report/races")
    expect page.int_at("races.size") == 1 and page.text_at("races.0.id") == race
    expect results_in(page, 0, "recorded").sorted() == ["1: B 3590", "2: A 3600", "3: D 3605"]
    expect results_in(page, 0, "rescored") == ["1: A 3600", "2: D 3605", "3: B 3610"]

    expect chair.delete("/seasons/2026/races/{race}").status() == 204
    expect chair.get("/rounds/2027/report/races").json_at("races") == "[]"
  })
}

fn ids_on(page: Reply) -> List<Text> {
  List.filled_by(page.int_at("races.size"), at => page.text_at("races.{at}.id"))
}

test "a page of results or of rescored races has 20 races, or a limit of 1 to 50" {
  with_open_round("A, B", chair => {
    ids = List.filled_by(21, _ => sail_race(chair, "A B"))
    expect close_round(chair).status() == 200
    for path in ["/seasons/2026/races", "/rounds/2027/report/races"] {
      first = chair.get(path)
      expect ids_on(first) == ids[..20]

      last = chair.get("{path}?from={first.text_at("next")}")
      expect ids_on(last) == ids[20..] and last.json_at("next") == "null"
      expect ids_on(chair.get("{path}?limit=50")) == ids
      for limit in [0, 51] { expect chair.get("{path}?limit={limit}").status() == 400 }
    }
  })
}

const spring_report = "/rounds/2027/report/series/spring"

// Two lines for each boat: her recorded standing, and then her rescored one.
fn both_standings(chair: TestClient) -> List<Text> {
  reply = chair.get(spring_report)
  var lines = List<Text>()
  for at in 0..reply.int_at("standings.size") {
    sail = reply.text_at("standings.{at}.sail")
    lines.push("{sail} was {standing_at(reply, "standings.{at}.recorded")}")
    lines.push("{sail} now {standing_at(reply, "standings.{at}.rescored")}")
  }

  lines
}

fn duel(chair: TestClient, wind: Str, time_of_b: Int) -> Text {
  add_race(chair, 2026, wind, [("A", 3600), ("B", time_of_b)]).text_at("id")
}

test "the committee sees who would have won a series, and its own standings don't change" {
  with_open_round("A, B, C ann", chair => {
    ann = log_in("ann")
    ids: List<Text> = [
      duel(chair, "strong", 3590),
      duel(chair, "light", 3580),
      duel(chair, "light", 3590),
    ]
    _ = define_series(chair, "spring", ids)
    before = ann.get("/seasons/2026/series/spring")
    _ = cast_ballot(ann, "B-A 20 light")
    expect refusal(chair.get(spring_report)) == "409 not_closed"

    _ = close_round(chair)
    expect both_standings(chair) == [
      "A was 2: 2, 2, 2 = 6, net 6",
      "A now 1: 2, 1.5, 1 = 4.5, net 4.5",
      "B was 1: 1, 1, 1 = 3, net 3",
      "B now 2: 1, 1.5, 2 = 4.5, net 4.5",
    ]

    for field in ["name", "races", "discards"] {
      expect chair.get(spring_report).json_at(field) == before.json_at(field)
    }

    expect ann.get(spring_report).status() == 403
    expect standings_of(ann, "spring")[0] == "B 1: 1, 1, 1 = 3, net 3"
    expect ann.get("/seasons/2026/series/spring").body == before.body
  })
}

test "a rescored series is refused for its round first, and is only of the season before" {
  with_open_round("A, B", chair => {
    this_year = add_race(chair, 2027, "light", [("A", 3600)]).text_at("id")
    body = `{"discards":0,"races":["` + this_year + `"]}`
    expect chair.put("/seasons/2027/series/spring", body).status() == 201
    expect refusal(chair.get(spring_report)) == "409 not_closed"

    _ = close_round(chair)
    expect chair.get(spring_report).status() == 404
    expect chair.get("/rounds/2028/report/series/spring").status() == 404
  })
}

test "a series is rescored as it now stands, with fresh discards, and keeps a removed boat" {
  with_open_round("A, B, C ann", chair => {
    ann = log_in("ann")
    _ = add_boat(chair, "D", none, 99)
    first = duel(chair, "strong", 3590)
    second = add_race(chair, 2026, "light", [("A", 3600), ("B", 3590), ("D", 3590)]).text_at("id")
    _ = define_series(chair, "spring", [first])
    expect chair.delete("/boats/D").status() == 204
    _ = cast_ballot(ann, "B-A 20 light")
    _ = close_round(chair)

    _ = define_series(chair, "spring", [second, first], 1)
    expect both_standings(chair) == [
      "B was 1: (1), 1 = 2, net 1",
      "B now 1: (2), 1 = 3, net 1",
      "A was 2: (2), 2 = 4, net 2",
      "A now 2: 1, (2) = 3, net 1",
      "D was 3: 3, (4 dnc) = 7, net 3",
      "D now 3: 3, (4 dnc) = 7, net 3",
    ]
  })
}
