import server/scenarios { kill, start }
import ./club { add_boat, refusal, sign_up }
import ./main { with_club }

with scenarios

test "the committee registers a boat once, and she outlasts a crash" {
  with_club("", chair => {
    ann = sign_up("ann")
    expect add_boat(ann, "A", "ann").status() == 403
    expect add_boat(chair, "A", "Ann", 120).body
      == `{"sail":"A","name":"Tern","skipper":"ann","handicap":{"light":120,"strong":120},`
        + `"revisions":[]}`

    kill()
    start([])
    expect refusal(add_boat(chair, "A", "ann")) == "409 sail_taken"
  })
}

test "a boat needs a sail number, a known skipper and a handicap in range" {
  with_club("", chair => {
    expect add_boat(chair, "a", "chair").status() == 400
    expect refusal(add_boat(chair, "A", "nobody")) == "422 unknown_member"
    expect add_boat(chair, "A", "chair", -2701).status() == 400
    expect add_boat(chair, "A", "chair", 10_801).status() == 400
  })
}

test "the committee renames a boat and changes her skipper, but not her handicap" {
  with_club("", chair => {
    ann = sign_up("ann")
    _ = add_boat(chair, "A", "chair", 120)
    expect chair.put("/boats/A", `{"name":"Skua","skipper":"ann"}`).status() == 200
    expect ann.get("/boats/A").body
      == `{"sail":"A","name":"Skua","skipper":"ann","handicap":{"light":120,"strong":120},`
        + `"revisions":[]}`

    with_handicap = `{"name":"Skua","skipper":"ann","handicap":{"light":0,"strong":0}}`
    expect chair.put("/boats/A", with_handicap).status() == 400
    expect chair.put("/boats/A", `{"name":"Skua"}`).status() == 400
    expect chair.put("/boats/A", `{"name":"Skua","skipper":null}`).json_at("skipper") == "null"
    expect chair.put("/boats/B", `{"name":"Skua","skipper":null}`).status() == 404
  })
}

test "the fleet is listed by sail number, without a boat that was removed" {
  with_club("C, B, A", chair => {
    expect chair.delete("/boats/B").status() == 204
    expect chair.delete("/boats/B").status() == 404

    fleet = chair.get("/boats")
    expect fleet.int_at("boats.size") == 2
    expect fleet.text_at("boats.0.sail") == "A" and fleet.text_at("boats.1.sail") == "C"
  })
}
