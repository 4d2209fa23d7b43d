import server/scenarios { kill, start }
import ./club { log_in, refusal, add_boat, sign_up }
import ./main { with_server }

with scenarios

test "the committee registers a boat once, and she outlasts a crash" {
  with_server(() => {
    (ann, chair) = (sign_up("ann"), log_in("chair"))
    expect add_boat(ann, "A", "ann").status() == 403
    expect add_boat(chair, "A", "Ann", 120).body
      == `{"sail":"A","name":"Tern","skipper":"ann","handicap":{"light":120,"strong":120}}`

    kill()
    start([])
    expect refusal(add_boat(chair, "A", "ann")) == "409 sail_taken"
  })
}

test "a boat needs a sail number, a known skipper and a handicap in range" {
  with_server(() => {
    chair = log_in("chair")
    expect add_boat(chair, "a", "chair").status() == 400
    expect refusal(add_boat(chair, "A", "nobody")) == "422 unknown_member"
    expect add_boat(chair, "A", "chair", -2701).status() == 400
    expect add_boat(chair, "A", "chair", 10_801).status() == 400
  })
}
