import tasks
import server/scenarios { TestClient }
import ./scenes { book, booking_path, foreman, home, today, tomorrow, with_quarry, work }

with scenarios

fn level_at_mill(staff: TestClient, date: Str = tomorrow) -> Text {
  staff.get("/days/{date}").json_at("homes.mill.level_db")
}

test "two equal machines are 3 dB louder than one" {
  with_quarry(manager => {
    fred = foreman(manager, "fred")
    _ = book(fred, work("drill", "north", "08:00", "09:12"))
    expect level_at_mill(fred) == "47.0"
    second = book(fred, work("crusher", "north", "08:00", "09:12"))
    expect level_at_mill(fred) == "50.0"
    expect second.json_at("uses_loud_day_at") == "[]"
    expect fred.get("/days/{tomorrow}").json_at("homes.farm.level_db") == "25.0"
  })
}

test "a day over the limit uses one loud day, however much is booked on it" {
  with_quarry(manager => {
    first = book(manager, work("breaker", "north", "08:00", "12:00"))
    second = book(manager, work("breaker", "north", "13:00", "17:00"))
    expect first.json_at("uses_loud_day_at") == `["mill"]`
    expect second.json_at("uses_loud_day_at") == "[]"

    refused = manager.post("/bookings", work("breaker", "north", "08:00", "12:00", "2027-12-31"))
    expect refused.status() == 409 and refused.text_at("error") == "no_loud_days_left"
    _ = book(manager, work("breaker", "north", "08:00", "12:00", "2028-01-01"))
  })
}

test "work that one home refuses uses no other home's loud day" {
  with_quarry(manager => {
    expect manager.put("/homes/inn", home(near: "north", loud_days: 0)).status() == 200
    loud_work = work("breaker", "north", "08:00", "12:00")
    expect manager.post("/bookings", loud_work).json_at("homes") == `["inn"]`
    expect manager.get("/days/{tomorrow}").json_at("homes") == `{}`

    expect manager.put("/homes/inn", home(near: "north", loud_days: 1)).status() == 200
    expect book(manager, loud_work).json_at("uses_loud_day_at") == `["inn","mill"]`
  })
}

test "a booking that can't be worked out is refused" {
  with_quarry(manager => {
    expect manager.put("/faces/west", `{"description":"Not yet measured"}`).status() == 200
    for (body, code) in [
      (work("drill", "west", "08:00", "09:00"), "missing_path"),
      (work("drill", "east", "08:00", "09:00"), "unknown_face"),
      (work("saw", "north", "08:00", "09:00"), "unknown_machine"),
      (work("drill", "north", "23:00", "01:00"), "bad_hours"),
      (work("drill", "north", "08:59", "10:00", today), "in_the_past"),
      (work("drill", "north", "08:00", "09:00", "9999-12-31"), "too_far_ahead"),
    ] {
      expect manager.post("/bookings", body).text_at("error") == code
    }
  })
}

test "a machine can't be at two faces at once" {
  with_quarry(manager => {
    _ = book(manager, work("drill", "north", "08:00", "09:00"))
    refused = manager.post("/bookings", work("drill", "south", "08:59", "10:00"))
    expect refused.text_at("error") == "machine_busy"
  })
}

test "when foremen race for the last loud day, only one gets it" {
  with_quarry(manager => {
    foremen = [foreman(manager, "fred"), foreman(manager, "gus"), manager]
    statuses = simulate(only: [], () => tasks.map_index(3, i => {
      foremen[i].post("/bookings", work("breaker", "north", "08:00", "12:00", "2027-04-1{i}"))
        .status()
    }))

    expect statuses.sorted() == [201, 409, 409]
  })
}

fn book_once(staff: TestClient, i: Int) -> scenarios.Reply {
  body = work("drill", "north", "1{i}:00", "1{i}:48")
  staff.with_header("idempotency-key", "key-{i}").post("/bookings", body)
}

test "whatever fails, accepted work is kept, and a retry doesn't count it twice" {
  set_time_limit(120s)
  with_quarry(manager => {
    replies = simulate(() => tasks.map_index(3, i => book_once(manager, i)))
    saved = manager.get("/days/{tomorrow}")
    for reply in replies {
      if reply.end is :status(201) { expect saved.contains(reply.text_at("booking.id")) }
    }

    for i in 0..3 { expect book_once(manager, i).status() == 201 }
    expect manager.get("/days/{tomorrow}").int_at("bookings.size") == 3
    expect level_at_mill(manager) == "50.0"
  })
}

test "hours are read by the quarry's clock" {
  with_quarry(manager => {
    skipped = manager.post("/bookings", work("drill", "north", "01:00", "02:00", "2027-03-28"))
    expect skipped.text_at("error") == "clock_change"

    scenarios.move_clock(28 * 24h)  // It's now summer time, and just after 10:00.
    late = manager.post("/bookings", work("drill", "north", "09:30", "10:30", "2027-03-29"))
    expect late.text_at("error") == "in_the_past"
  })
}

test "a loud day comes back once its day is within the limit again" {
  with_quarry(manager => {
    morning = book(manager, work("breaker", "north", "08:00", "12:00"))
    afternoon = book(manager, work("breaker", "north", "13:00", "17:00"))
    another_day = work("breaker", "north", "08:00", "12:00", "2027-03-03")
    for booked in [morning, afternoon] {
      expect manager.post("/bookings", another_day).status() == 409
      expect manager.delete(booking_path(booked)).status() == 204
    }

    expect manager.get("/days/{tomorrow}").json_at("homes") == `{}`
    _ = book(manager, another_day)
  })
}

test "only its foreman or the manager cancels a booking" {
  with_quarry(manager => {
    fred = foreman(manager, "fred")
    path = booking_path(book(fred, work("drill", "north", "08:00", "09:00")))
    expect foreman(manager, "gus").delete(path).status() == 403
    expect [fred, manager][each(0, 1)].delete(path).status() == 204
    expect fred.delete(path).status() == 404
  })
}

test "work that's under way is cut short, and its noise still counts" {
  with_quarry(manager => {
    path = booking_path(book(manager, work("breaker", "north", "10:00", "16:00", today)))
    scenarios.move_clock(2h)
    expect manager.delete(path).text_at("end") == "11:01"
    expect manager.delete(path).text_at("error") == "already_worked"
    expect level_at_mill(manager, today) == "56.3"
    expect manager.post("/bookings", work("breaker", "north", "08:00", "12:00")).status() == 409
  })
}

test "a restart without TIME_ZONE doesn't let finished work be canceled" {
  with_quarry(manager => {
    scenarios.start(["TIME_ZONE=Australia/Sydney"])  // It's just after 20:00 there.
    path = booking_path(book(manager, work("breaker", "north", "21:00", "22:00", today)))
    scenarios.move_clock(3h)
    scenarios.send_sigterm()
    since = scenarios.checkpoint()
    scenarios.start(["TIME_ZONE="])
    expect since.exit_codes() == [2] and since.was_logged("TIME_ZONE")
    expect manager.delete(path).end is not :status(204)

    scenarios.start(["TIME_ZONE=Australia/Sydney"])
    expect manager.get("/homes/mill/forecast").json_at("loud_days.0.used") == `["2027-03-01"]`
  })
}

test "when the date goes back to a loud day that's no longer allowed, changes to it get 409" {
  scenes.with_shift((manager, booking) => {
    scenarios.move_clock(18h)
    expect manager.put("/homes/mill", home(near: "north", loud_days: 0)).status() == 200
    scenarios.move_clock(-10h)
    more = work("crusher", "north", "17:00", "18:00", scenes.shift_day)
    for refused in [manager.post("/bookings", more), manager.delete(booking)] {
      expect refused.status() == 409 and refused.text_at("error") == "clock_went_back"
    }

    expect manager.put("/homes/mill", home(near: "north")).status() == 200
    expect manager.delete(booking).text_at("end") == "15:00"
  })
}
