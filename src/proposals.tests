import server/scenarios
import ./scenes { book, home, with_quarry, work }

with scenarios

test "refused work is offered shorter hours or another face, and either can be booked" {
  with_quarry(manager => {
    expect manager.put("/homes/mill", home(near: "north", loud_days: 0)).status() == 200
    expect manager.put("/faces/west", `{"description":"Not yet measured"}`).status() == 200
    refused = manager.post("/bookings", work("drill", "north", "08:00", "16:00"))
    expect refused.int_at("proposals.size") == 2
    expect refused.json_at("proposals.0")
      == `{"kind":"shorter_hours","face":"north","start":"08:00","end":"10:24","uses_loud_day_at":[]}`
    expect refused.json_at("proposals.1")
      == `{"kind":"another_face","face":"south","start":"08:00","end":"16:00","uses_loud_day_at":["farm"]}`

    (face, end) = each(("north", "10:24"), ("south", "16:00"))
    _ = book(manager, work("drill", face, "08:00", end))
  })
}

test "a foreman who keeps the loud days is only offered work that uses none" {
  with_quarry(manager => {
    body = scenes.keeping_loud_days(work("drill", "north", "08:00", "16:00"))
    refused = manager.post("/bookings", body)
    expect refused.text_at("error") == "needs_loud_day" and refused.json_at("homes") == `["mill"]`
    expect refused.int_at("proposals.size") == 1 and refused.text_at("proposals.0.end") == "10:24"
  })
}

test "nothing is offered once a home can take no more" {
  with_quarry(manager => {
    expect manager.put("/homes/mill", home(near: "north", loud_days: 0)).status() == 200
    _ = book(manager, work("drill", "north", "08:00", "10:24"))
    refused = manager.post("/bookings", work("crusher", "north", "08:00", "09:00"))
    expect refused.json_at("proposals") == "[]"
  })
}
