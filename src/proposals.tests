import server/scenarios
import ./scenes { book, home, offers, shift_day, with_quarry, with_shift, work }

with scenarios

test "refused work is offered shorter hours or another face, and either can be booked" {
  with_quarry(manager => {
    expect manager.put("/homes/mill", home(near: "north", loud_days: 0)).status() == 200
    expect manager.put("/faces/west", `{"description":"Not yet measured"}`).status() == 200
    refused = manager.post("/bookings", work("drill", "north", "08:00", "16:00"))
    expect refused.int_at("proposals.size") == 2
    expect refused.json_at("proposals.0")
      == `{"kind":"shorter_hours","face":"north","start":"08:00","end":"10:24","uses_loud_day_at":[]}`
    expect refused.json_at("proposals.1")
      == `{"kind":"another_face","face":"south","start":"08:00","end":"16:00","uses_loud_day_at":["farm"]}`

    (face, end) = each(("north", "10:24"), ("south", "16:00"))
    _ = book(manager, work("drill", face, "08:00", end))
  })
}

test "a foreman who keeps the loud days is only offered work that uses none" {
  with_quarry(manager => {
    body = scenes.keeping_loud_days(work("drill", "north", "08:00", "16:00"))
    refused = manager.post("/bookings", body)
    expect refused.text_at("error") == "needs_loud_day" and refused.json_at("homes") == `["mill"]`
    expect refused.int_at("proposals.size") == 1 and refused.text_at("proposals.0.end") == "10:24"
  })
}

test "nothing is offered once a home can take no more" {
  with_quarry(manager => {
    expect manager.put("/homes/mill", home(near: "north", loud_days: 0)).status() == 200
    _ = book(manager, work("drill", "north", "08:00", "10:24"))
    refused = manager.post("/bookings", work("crusher", "north", "08:00", "09:00"))
    expect refused.json_at("proposals") == "[]"
  })
}

test "nothing is offered on a reopened loud day that's no longer allowed, but is on other days" {
  with_shift((manager, _) => {
    later = "2027-03-07"
    path = scenes.booking_path(book(manager, work("drill", "north", "08:00", "09:00", later)))
    scenarios.move_clock(17h + 30m)
    expect manager.put("/homes/mill", home(near: "north", loud_days: 0)).status() == 200
    scenarios.move_clock(-17h)

    afternoon = work("drill", "north", "15:00", "17:00", shift_day)
    for refused in [manager.post("/bookings", afternoon), manager.put(path, afternoon)] {
      expect refused.status() == 409 and refused.text_at("error") == "machine_busy"
      expect offers(refused).is_empty()
    }

    expect scenes.reading(manager) == "55.3, loud, 0 left"
    busy = manager.post("/bookings", work("drill", "north", "08:00", "10:00", later))
    expect busy.text_at("error") == "machine_busy" and offers(busy) == ["north 09:00 10:00"]
    _ = book(manager, work("drill", "north", "09:00", "10:00", later))
  })
}
