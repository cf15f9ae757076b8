import server/scenarios
import ./scenes { member_path, neighbor, quiet_hours, request_quiet, today, with_quarry }

with scenarios

test "only a neighbor requests quiet, and only for hours that are still to come" {
  with_quarry(manager => {
    expect scenes.join("bo").post("/quiet-periods", quiet_hours("12:00", "14:00")).status() == 403
    ann = neighbor(manager, "ann", "mill")
    expect ann.post("/quiet-periods", quiet_hours("08:00", "14:00", today)).status() == 400
    asked = ann.post("/quiet-periods", quiet_hours("12:00", "14:00", today))
    expect asked.text_at("status") == "requested" and asked.text_at("home") == "mill"
  })
}

test "a request is only seen and withdrawn by the neighbor who made it" {
  with_quarry(manager => {
    ann = neighbor(manager, "ann", "mill")
    bo = neighbor(manager, "bo", each("mill", "farm"))
    path = request_quiet(ann, "12:00", "14:00")
    expect bo.get("/quiet-periods").int_at("items.size") == 0
    expect bo.delete(path).status() == 404 and manager.delete(path).status() == 404
    expect ann.get("/quiet-periods").text_at("items.0.reason") == "A wedding"
    expect ann.delete(path).status() == 204
    expect ann.get("/quiet-periods").int_at("items.size") == 0
  })
}

test "a neighbor who has moved has no say over their old home's quiet" {
  with_quarry(manager => {
    ann = neighbor(manager, "ann", "mill")
    path = request_quiet(ann, "12:00", "14:00")
    expect manager.put(member_path(ann), `{"home":"farm"}`).status() == 200
    expect ann.get("/quiet-periods").int_at("items.size") == 0
    expect ann.delete(path).status() == 404
  })
}

test "a neighbor has at most 400 upcoming requests" {
  with_quarry(manager => {
    ann = neighbor(manager, "ann", "mill")
    for _ in 0..400 { _ = request_quiet(ann, "12:00", "14:00", today) }
    expect ann.post("/quiet-periods", quiet_hours("12:00", "14:00")).status() == 409
    scenarios.move_clock(24h)
    _ = request_quiet(ann, "12:00", "14:00")
  })
}
