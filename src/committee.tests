import server/scenarios
import ./club { add_boat, refusal, sign_up }
import ./main { with_club }

with scenarios

test "anyone on the committee appoints, and only the chair dismisses" {
  with_club("", chair => {
    (ann, bo) = (sign_up("ann"), sign_up("bo"))
    expect ann.put("/committee/ann", "").status() == 403
    expect chair.put("/committee/nobody", "").status() == 404
    expect chair.put("/committee/ann", "").status() == 204
    expect ann.put("/committee/bo", "").status() == 204
    expect add_boat(bo, "A", "bo").status() == 201

    expect refusal(ann.delete("/committee/bo")) == "403 outranked"
    expect refusal(chair.delete("/committee/chair")) == "403 outranked"
    expect chair.delete("/committee/bo").status() == 204
    expect add_boat(bo, "B", "bo").status() == 403
  })
}

test "a member whose name is an e-mail address can be a skipper, and be on the committee" {
  with_club("", chair => {
    ann = sign_up("ann@example.com")
    expect add_boat(chair, "A", "ann@example.com").text_at("skipper") == "ann@example.com"
    expect chair.put("/committee/ann@example.com", "").status() == 204
    expect add_boat(ann, "B", "chair").status() == 201
    expect chair.delete("/committee/ann@example.com").status() == 204
    expect add_boat(ann, "C", "chair").status() == 403
  })
}
