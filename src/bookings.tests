import tasks
import server/scenarios { Reply, TestClient }
import ./scenes {
  book, booking_path, drilling, foreman, home, level_at_mill, monday, offers, outlook, today,
  tomorrow, tuesday, with_loud_monday, with_quarry, work,
}

with scenarios

test "two equal machines are 3 dB louder than one" {
  with_quarry(manager => {
    fred = foreman(manager, "fred")
    _ = book(fred, work("drill", "north", "08:00", "09:12"))
    expect level_at_mill(fred) == "47.0"
    second = book(fred, work("crusher", "north", "08:00", "09:12"))
    expect level_at_mill(fred) == "50.0"
    expect second.json_at("uses_loud_day_at") == "[]"
    expect fred.get("/days/{tomorrow}").json_at("homes.farm.level_db") == "25.0"
  })
}

test "a day over the limit uses one loud day, however much is booked on it" {
  with_quarry(manager => {
    first = book(manager, work("breaker", "north", "08:00", "12:00"))
    second = book(manager, work("breaker", "north", "13:00", "17:00"))
    expect first.json_at("uses_loud_day_at") == `["mill"]`
    expect second.json_at("uses_loud_day_at") == "[]"

    refused = manager.post("/bookings", work("breaker", "north", "08:00", "12:00", "2027-12-31"))
    expect refused.status() == 409 and refused.text_at("error") == "no_loud_days_left"
    _ = book(manager, work("breaker", "north", "08:00", "12:00", "2028-01-01"))
  })
}

test "work that one home refuses uses no other home's loud day" {
  with_quarry(manager => {
    expect manager.put("/homes/inn", home(near: "north", loud_days: 0)).status() == 200
    loud_work = work("breaker", "north", "08:00", "12:00")
    expect manager.post("/bookings", loud_work).json_at("homes") == `["inn"]`
    expect manager.get("/days/{tomorrow}").json_at("homes") == `{}`

    expect manager.put("/homes/inn", home(near: "north", loud_days: 1)).status() == 200
    expect book(manager, loud_work).json_at("uses_loud_day_at") == `["inn","mill"]`
  })
}

test "a booking that can't be worked out is refused" {
  with_quarry(manager => {
    expect manager.put("/faces/west", `{"description":"Not yet measured"}`).status() == 200
    for (body, code) in [
      (work("drill", "west", "08:00", "09:00"), "missing_path"),
      (work("drill", "east", "08:00", "09:00"), "unknown_face"),
      (work("saw", "north", "08:00", "09:00"), "unknown_machine"),
      (work("drill", "north", "23:00", "01:00"), "bad_hours"),
      (work("drill", "north", "08:59", "10:00", today), "in_the_past"),
      (work("drill", "north", "08:00", "09:00", "9999-12-31"), "too_far_ahead"),
    ] {
      expect manager.post("/bookings", body).text_at("error") == code
    }
  })
}

test "a machine can't be at two faces at once" {
  with_quarry(manager => {
    _ = book(manager, work("drill", "north", "08:00", "09:00"))
    refused = manager.post("/bookings", work("drill", "south", "08:59", "10:00"))
    expect refused.text_at("error") == "machine_busy"
  })
}

test "when foremen race for the last loud day, only one gets it" {
  with_quarry(manager => {
    foremen = [foreman(manager, "fred"), foreman(manager, "gus"), manager]
    statuses = simulate(only: [], () => tasks.map_index(3, i => {
      foremen[i].post("/bookings", work("breaker", "north", "08:00", "12:00", "2027-04-1{i}"))
        .status()
    }))

    expect statuses.sorted() == [201, 409, 409]
  })
}

fn book_once(staff: TestClient, i: Int) -> scenarios.Reply {
  body = work("drill", "north", "1{i}:00", "1{i}:48")
  staff.with_header("idempotency-key", "key-{i}").post("/bookings", body)
}

test "whatever fails, accepted work is kept, and a retry doesn't count it twice" {
  set_time_limit(120s)
  with_quarry(manager => {
    replies = simulate(() => tasks.map_index(3, i => book_once(manager, i)))
    saved = manager.get("/days/{tomorrow}")
    for reply in replies {
      if reply.end is :status(201) { expect saved.contains(reply.text_at("booking.id")) }
    }

    for i in 0..3 { expect book_once(manager, i).status() == 201 }
    expect manager.get("/days/{tomorrow}").int_at("bookings.size") == 3
    expect level_at_mill(manager) == "50.0"
  })
}

test "an idempotency key can't be used again for other work" {
  scenes.with_mill(scenes.plain_mill(), manager => {
    retrying = manager.with_header("idempotency-key", "key")
    _ = book(retrying, drilling(monday, "08:00", "09:00"))
    refused = retrying.post("/bookings", drilling(monday, "10:00", "11:00"))
    expect refused.status() == 409 and refused.text_at("error") == "key_reused"
    expect manager.get("/days/{monday}").int_at("bookings.size") == 1
  })
}

test "hours are read by the quarry's clock" {
  with_quarry(manager => {
    skipped = manager.post("/bookings", work("drill", "north", "01:00", "02:00", "2027-03-28"))
    expect skipped.text_at("error") == "clock_change"

    scenarios.move_clock(28 * 24h)  // It's now summer time, and just after 10:00.
    late = manager.post("/bookings", work("drill", "north", "09:30", "10:30", "2027-03-29"))
    expect late.text_at("error") == "in_the_past"
  })
}

test "a loud day comes back once its day is within the limit again" {
  with_quarry(manager => {
    morning = book(manager, work("breaker", "north", "08:00", "12:00"))
    afternoon = book(manager, work("breaker", "north", "13:00", "17:00"))
    another_day = work("breaker", "north", "08:00", "12:00", "2027-03-03")
    for booked in [morning, afternoon] {
      expect manager.post("/bookings", another_day).status() == 409
      expect manager.delete(booking_path(booked)).status() == 204
    }

    expect manager.get("/days/{tomorrow}").json_at("homes") == `{}`
    _ = book(manager, another_day)
  })
}

test "only its foreman or the manager cancels a booking" {
  with_quarry(manager => {
    fred = foreman(manager, "fred")
    path = booking_path(book(fred, work("drill", "north", "08:00", "09:00")))
    expect foreman(manager, "gus").delete(path).status() == 403
    expect [fred, manager][each(0, 1)].delete(path).status() == 204
    expect fred.delete(path).status() == 404
  })
}

test "a dismissed foreman's booking stands, and is theirs again once they're back" {
  scenes.with_mill(scenes.plain_mill(), manager => {
    fred = foreman(manager, "fred")
    path = booking_path(book(fred, drilling(monday, "08:00", "16:00")))
    expect manager.put(scenes.member_path(fred), `{}`).status() == 200
    expect fred.put(path, drilling(monday, "09:00", "10:00")).status() == 403
    expect fred.delete(path).status() == 403
    expect level_at_mill(manager, monday) == "55.3"

    expect manager.put(scenes.member_path(fred), `{"is_foreman":true}`).status() == 200
    expect fred.delete(path).status() == 204
  })
}

test "work that's under way is cut short, and its noise still counts" {
  with_quarry(manager => {
    path = booking_path(book(manager, work("breaker", "north", "10:00", "16:00", today)))
    scenarios.move_clock(2h)
    expect manager.delete(path).text_at("end") == "11:01"
    expect manager.delete(path).text_at("error") == "already_worked"
    expect level_at_mill(manager, today) == "56.3"
    expect manager.post("/bookings", work("breaker", "north", "08:00", "12:00")).status() == 409
  })
}

test "a restart without TIME_ZONE doesn't let finished work be canceled" {
  with_quarry(manager => {
    scenarios.start(["TIME_ZONE=Australia/Sydney"])  // It's just after 20:00 there.
    path = booking_path(book(manager, work("breaker", "north", "21:00", "22:00", today)))
    scenarios.move_clock(3h)
    scenarios.send_sigterm()
    since = scenarios.checkpoint()
    scenarios.start(["TIME_ZONE="])
    expect since.exit_codes() == [2] and since.was_logged("TIME_ZONE")
    expect manager.delete(path).end is not :status(204)

    scenarios.start(["TIME_ZONE=Australia/Sydney"])
    expect manager.get("/homes/mill/forecast").json_at("loud_days.0.used") == `["2027-03-01"]`
  })
}

fn both_days(staff: TestClient) -> List<Text> {
  [monday, tuesday].map(date => staff.get("/days/{date}").body)
}

// Sends a change that has to be refused for this reason, and to leave both days as they were.
fn refused_change(staff: TestClient, path: Str, body: Str, status: Int, code: Str) -> Reply {
  before = both_days(staff)
  reply = staff.put(path, body)
  expect reply.status() == status and reply.text_at("error") == code
  expect both_days(staff) == before
  reply
}

test "a change can take over its booking's hours and loud day" {
  with_loud_monday((_, fred, path) => {
    changed = fred.put(path, drilling(monday, "09:00", "17:00"))
    expect changed.status() == 200 and booking_path(changed) == path
    expect changed.json_at("uses_loud_day_at") == `["mill"]`
    expect changed.text_at("booking.start") == "09:00" and changed.text_at("booking.end") == "17:00"
    expect fred.get("/days/{monday}").json_at("bookings") == "[{changed.json_at("booking")}]"
    expect level_at_mill(fred, monday) == "55.3"

    again = fred.put(path, drilling(monday, "09:00", "17:00"))
    expect again.status() == 200 and again.body == changed.body

    longer = scenes.keeping_loud_days(drilling(monday, "09:00", "18:00"))
    refused = refused_change(fred, path, longer, 409, "needs_loud_day")
    expect offers(refused) == ["north 09:00 11:24", "south 09:00 18:00"]
  })
}

test "a loud day moves with its booking, and comes back when the work is quieter" {
  with_loud_monday((_, fred, path) => {
    expect fred.put(path, drilling(tuesday, "08:00", "16:00")).status() == 200
    expect outlook(fred) == `null 55.3 ["2027-03-09"]`

    quieter = fred.put(path, work("breaker", "south", "08:00", "16:00", tuesday))
    expect quieter.status() == 200 and quieter.json_at("uses_loud_day_at") == "[]"
    if each(false, true) { scenarios.start([]) }
    expect outlook(fred) == "null 35.3 []"
    expect fred.get("/homes/mill/forecast").int_at("loud_days.0.left") == 1
    expect fred.get("/days/{tuesday}").json_at("bookings") == "[{quieter.json_at("booking")}]"
  })
}

test "a change can't take another booking's hours, or a loud day that it still needs" {
  with_loud_monday((_, fred, path) => {
    _ = book(fred, work("breaker", "north", "16:00", "19:00", monday))
    next_day = drilling(tuesday, "08:00", "16:00")
    too_loud = refused_change(fred, path, next_day, 409, "no_loud_days_left")
    expect too_loud.json_at("homes") == `["mill"]`
    expect offers(too_loud) == ["north 08:00 10:24", "south 08:00 16:00"]

    breaking = work("breaker", "north", "15:00", "17:00", monday)
    expect offers(refused_change(fred, path, breaking, 409, "machine_busy"))
      == ["north 15:00 16:00"]
    expect level_at_mill(fred, monday) == "56.7"

    expect fred.put(path, drilling(tuesday, "08:00", "10:24")).status() == 200
    expect outlook(fred) == `51.0 50.0 ["2027-03-08"]`
  })
}

test "a change keeps granted quiet and the ceilings" {
  with_loud_monday((manager, fred, path) => {
    quiet = scenes.request_quiet(scenes.neighbor(manager, "ann", "mill"), "12:00", "13:00", tuesday)
    expect manager.post("{quiet}/grant", "").status() == 200
    midday = refused_change(fred, path, drilling(tuesday, "11:00", "15:00"), 409, "quiet_period")
    expect offers(midday) == ["north 13:00 15:00"]

    early = refused_change(fred, path, drilling(monday, "06:00", "14:00"), 409, "over_ceiling")
    expect early.json_at("homes") == `["mill"]`
    expect offers(early) == ["south 06:00 14:00", "north 07:00 14:00"]
    expect early.json_at("proposals.1.uses_loud_day_at") == `["mill"]`
  })
}

test "only its foreman or the manager changes a booking, and it stays that foreman's" {
  with_loud_monday((manager, fred, path) => {
    (gus, ann) = (foreman(manager, "gus"), scenes.neighbor(manager, "ann", "mill"))
    later = drilling(monday, "09:00", "17:00")
    for body in [later, drilling(monday, "17:00", "09:00")] {
      _ = refused_change(gus, path, body, 403, "not_yours")
      expect ann.put(path, body).status() == 403
      expect fred.put("/bookings/unknown", body).status() == 404
    }

    changed = manager.put(path, later)
    expect changed.status() == 200
    expect changed.text_at("booking.foreman") == fred.get("/me").text_at("id")
    expect fred.delete(path).status() == 204
  })
}

test "a change that can't be worked out is refused as a booking would be" {
  with_loud_monday((manager, fred, path) => {
    expect manager.put("/faces/west", `{"description":"Not yet measured"}`).status() == 200
    for (body, status, code) in [
      (work("saw", "north", "08:00", "09:00", monday), 400, "unknown_machine"),
      (work("drill", "east", "08:00", "09:00", monday), 400, "unknown_face"),
      (work("drill", "west", "08:00", "09:00", monday), 409, "missing_path"),
      (drilling(monday, "23:00", "01:00"), 400, "bad_hours"),
      (drilling("2027-03-28", "01:00", "02:00"), 400, "clock_change"),
      (drilling(today, "08:59", "10:00"), 400, "in_the_past"),
      (drilling("9999-12-31", "08:00", "09:00"), 400, "too_far_ahead"),
    ] {
      expect refused_change(fred, path, body, status, code).body
        == fred.post("/bookings", body).body
    }
  })
}

test "a change keeps its place on a full day, and can't take one on another" {
  with_loud_monday((_, fred, path) => {
    for minute in 9 * 60..9 * 60 + 99 {
      (start, end) = ("{ClockTime(minute)}", "{ClockTime(minute + 1)}")
      _ = book(fred, work("breaker", "south", start, end, monday))
    }

    expect fred.put(path, drilling(monday, "09:00", "17:00")).status() == 200
    other = booking_path(book(fred, work("drill", "south", "18:00", "19:00", tuesday)))
    _ = refused_change(
      fred,
      other,
      work("drill", "south", "18:00", "19:00", monday),
      409,
      "day_full",
    )
  })
}

test "a booking can be changed until its first minute is under way, and then its noise stays" {
  with_loud_monday((_, fred, path) => {
    scenarios.move_clock(7 * 24h - 1h - 30s)
    expect fred.put(path, drilling(monday, "08:00", "15:00")).status() == 200

    scenarios.move_clock(each(1m, 4h, 7h + 1m, 20h))
    for body in [drilling(tuesday, "08:00", "16:00"), drilling(monday, "08:00", "14:00")] {
      _ = refused_change(fred, path, body, 409, "already_worked")
    }
  })
}

test "a booking that races a change never gets the loud day that it's moving" {
  with_loud_monday((manager, fred, path) => {
    statuses = simulate(only: [], () => tasks.map_index(2, i => if i == 0 {
      fred.put(path, drilling(tuesday, "08:00", "16:00")).status()
    } else {
      manager.post("/bookings", drilling("2027-03-10", "08:00", "16:00")).status()
    }))

    expect statuses == [200, 409]
    expect outlook(fred) == `null 55.3 ["2027-03-09"]`
  })
}

test "when two changes race for the same hours, the loser keeps its booking" {
  with_loud_monday((manager, fred, path) => {
    other = book(manager, work("breaker", "south", "08:00", "09:00", monday))
    (staff, paths) = ([fred, manager], [path, booking_path(other)])
    statuses = simulate(only: [], () => tasks.map_index(2, i => {
      staff[i].put(paths[i], drilling(tuesday, "08:00", "09:00")).status()
    }))

    expect statuses.sorted() == [200, 409]
    for i, status in statuses {
      page = fred.get("/days/{if status == 200 { tuesday } else { monday }}")
      expect page.int_at("bookings.size") == 1
      expect "/bookings/{page.text_at("bookings.0.id")}" == paths[i]
    }
  })
}

test "whatever fails, a booking is on just one day, and a retry doesn't undo a later change" {
  set_time_limit(120s)
  with_loud_monday((_, fred, path) => {
    retrying = fred.with_header("idempotency-key", "key")
    next_day = drilling(tuesday, "08:00", "16:00")
    reply = simulate(() => retrying.put(path, next_day))
    if outlook(fred) != `null 55.3 ["2027-03-09"]` {
      expect reply.end is not :status(200)
      expect outlook(fred) == `55.3 null ["2027-03-08"]`
    }

    moved = retrying.put(path, next_day)
    expect moved.status() == 200
    expect fred.put(path, drilling(monday, "09:00", "17:00")).status() == 200
    expect retrying.put(path, next_day).body == moved.body
    expect outlook(fred) == `55.3 null ["2027-03-08"]`
  })
}
