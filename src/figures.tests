import tasks
import server/scenarios { TestClient, anonymous, kill, start }
import ./scenes {
  a_face, book, from_face, home, home_at, home_with, join, log_in, machine, plain_mill, reading,
  save, save_drill, shift_day, today, tomorrow, with_mill, with_quarry, with_server, with_shift,
  work,
}

with scenarios

const drill = `{"kind":"drill","level_db":90}`

test "only the manager enters a machine" {
  with_server(() => {
    expect anonymous().put("/machines/drill", drill).status() == 401
    expect join("ann").put("/machines/drill", drill).status() == 403
    expect log_in("meg").put("/machines/drill", drill).json_at("level_db") == "90.0"
  })
}

test "a machine's figures are checked" {
  with_server(() => {
    manager = log_in("meg")
    expect manager.put("/machines/Big%20Drill", drill).status() == 404
    for level in ["39.9", "140.1", "90.05", "null"] {
      expect manager.put("/machines/drill", drill.replace("90", level)).status() == 400
    }
  })
}

test "a home's figures are checked" {
  with_quarry(manager => {
    north = from_face("north", 100)
    for bad in [
      home_with([north, from_face("west", 1000, 5)]),
      home_with([north, from_face("south", 0, 5)]),
      home_with([north, from_face("south", 1000, -5)]),
      home(near: "north", limit_db: 121),
      home(near: "north", loud_days: -1),
    ] {
      expect manager.put("/homes/mill", bad).status() == 400
    }
  })
}

test "a site with 50 faces takes no more until one is removed, but can change those that it has" {
  with_mill(plain_mill(), manager => {
    for i in 0..48 { save(manager, "/faces/f{i}", a_face) }
    refused = manager.put("/faces/west", a_face)
    expect refused.status() == 409
    expect refused.text_at("message") == "A site has at most 200 machines, 50 faces and 100 homes."

    save(manager, "/faces/north", `{"description":"A new bench"}`)
    expect manager.delete("/faces/f0").status() == 204
    save(manager, "/faces/west", a_face)
  })
}

test "the figures survive a crash" {
  with_quarry(manager => {
    kill()
    start([])
    saved = manager.get("/figures")
    expect saved.text_at("machines.breaker.kind") == "breaker"
    expect saved.text_at("faces.south.description") == "A face"
    expect saved.json_at("homes.mill.paths.south") == `{"distance_m":1000,"screening_db":5.0}`
  })
}

test "new figures apply to work that's already booked" {
  with_quarry(manager => {
    _ = book(manager, work("drill", "north", "08:00", "10:24"))
    expect manager.put("/homes/inn", home(near: "south")).status() == 200
    expect manager.get("/days/{tomorrow}").json_at("homes.inn.level_db") == "25.0"

    expect manager.put("/machines/drill", machine("drill", 83)).status() == 200
    expect manager.get("/days/{tomorrow}").json_at("homes.mill")
      == `{"level_db":53.0,"limit_db":50.0,"is_loud":true}`

    expect manager.put("/homes/mill", home(near: "north", limit_db: 53)).status() == 200
    expect manager.get("/days/{tomorrow}").json_at("homes.mill.is_loud") == "false"
  })
}

test "figures are refused if the booked work would no longer fit" {
  with_quarry(manager => {
    _ = book(manager, work("drill", "north", "08:00", "10:24"))
    _ = book(manager, work("breaker", "north", "08:00", "12:00", "2027-03-03"))
    figures = manager.get("/figures").body
    for (path, body) in [
      ("/machines/drill", machine("drill", 81)),
      ("/homes/mill", home(near: "north", limit_db: 49)),
      ("/homes/mill", home(near: "north", loud_days: 0)),
    ] {
      refused = manager.put(path, body)
      expect refused.text_at("error") == "no_loud_days_left"
      expect refused.text_at("field") == "homes.mill"
    }

    expect manager.put("/homes/inn", home_with([])).text_at("error") == "missing_path"
    expect manager.get("/figures").body == figures
  })
}

test "a loud day that's past stays used, whatever the figures become" {
  with_quarry(manager => {
    _ = book(manager, work("drill", "north", "08:00", "12:00"))
    scenarios.move_clock(48h)
    relaxed = home(near: "north", limit_db: 55, loud_days: each(0, 1))
    expect manager.put("/homes/mill", relaxed).status() == 200
    expect manager.get("/days/{tomorrow}").json_at("homes.mill.is_loud") == "true"
    loud_work = work("breaker", "north", "08:00", "12:00", "2027-03-04")
    expect manager.post("/bookings", loud_work).status() == 409
  })
}

test "a machine or a face is removed once its last day of work is over" {
  with_quarry(manager => {
    path = each("/machines/drill", "/faces/north")
    _ = book(manager, work("drill", "north", "08:00", "08:30"))
    for status in [409, 409, 204, 404] {
      expect manager.delete(path).status() == status
      scenarios.move_clock(24h)
    }

    expect manager.get("/days/{tomorrow}").int_at("bookings.size") == 1
  })
}

test "a new face doesn't inherit an old one's distances" {
  with_quarry(manager => {
    expect manager.delete("/faces/north").status() == 204
    expect manager.put("/faces/north", `{"description":"A new bench"}`).status() == 200
    refused = manager.post("/bookings", work("drill", "north", "08:00", "09:00"))
    expect refused.text_at("error") == "missing_path"
  })
}

test "only an empty home is removed, and that doesn't renew its loud days" {
  with_quarry(manager => {
    ann = scenes.neighbor(manager, "ann", "mill")
    _ = book(manager, work("breaker", "north", "08:00", "12:00"))
    scenarios.move_clock(48h)
    expect manager.delete("/homes/mill").status() == 409
    expect manager.put(scenes.member_path(ann), `{}`).status() == 200
    expect manager.delete("/homes/mill").status() == 204
    expect manager.put("/homes/mill", home(near: "north")).status() == 200
    expect manager.get("/homes/mill/forecast").int_at("loud_days.0.left") == 0
  })
}

test "removing a home keeps the loud day that it has had today, and gives back later ones" {
  with_quarry(manager => {
    expect manager.put("/homes/mill", home(near: "north", loud_days: 2)).status() == 200
    _ = book(manager, work("breaker", "north", "10:00", "12:00", today))
    later = book(manager, work("breaker", "north", "10:00", "12:00", "2027-03-05"))
    scenarios.move_clock(8h)
    expect manager.delete("/homes/mill").status() == 204
    expect manager.delete(scenes.booking_path(later)).status() == 204

    scenarios.move_clock(each(1h, 24h))
    expect manager.put("/homes/mill", home(near: "north")).status() == 200
    expect manager.get("/homes/mill/forecast").json_at("loud_days.0.used") == `["2027-03-01"]`
  })
}

test "a past day still shows the total of a home that has since been removed" {
  with_quarry(manager => {
    _ = book(manager, work("breaker", "north", "08:00", "10:24"))
    scenarios.move_clock(48h)
    expect manager.delete("/homes/mill").status() == 204
    expect manager.get("/days/{tomorrow}").json_at("homes.mill")
      == `{"level_db":60.0,"limit_db":50.0,"is_loud":true}`
  })
}

test "a home that's back the same day isn't charged for work that was canceled meanwhile" {
  with_quarry(manager => {
    booked = book(manager, work("breaker", "north", "10:00", "12:00", today))
    expect manager.delete("/homes/mill").status() == 204
    expect manager.delete(scenes.booking_path(booked)).status() == 204
    expect manager.put("/homes/mill", home(near: "north")).status() == 200
    expect manager.get("/homes/mill/forecast").json_at("loud_days.0.used") == "[]"
  })
}

test "when a booking races a stricter figure that it wouldn't fit, only one succeeds" {
  with_quarry(manager => {
    expect manager.put("/homes/mill", home(near: "north", loud_days: 0)).status() == 200
    fred = scenes.foreman(manager, "fred")
    (path, figure) = each(
      ("/machines/drill", machine("drill", 81)),
      ("/homes/mill", home(near: "north", limit_db: 49, loud_days: 0)),
    )
    drilling = work("drill", "north", "08:00", "10:24")
    statuses = simulate(only: [], () => tasks.map_index(2, i => {
      reply = if i == 0 { manager.put(path, figure) } else { fred.post("/bookings", drilling) }
      reply.status()
    }))

    expect statuses == [200, 409] or statuses == [409, 201]
    level = manager.get("/homes/mill/forecast").json_at("days.1.level_db")
    expect level == if statuses[1] == 201 { "50.0" } else { "null" }
  })
}

test "no new figure gives back the loud day that a shift has used" {
  with_shift((manager, _) => {
    scenarios.move_clock(10h)
    for (path, body) in [
      ("/machines/drill", machine("drill", 70)),
      ("/homes/mill", home_at(100, screening_db: 10)),
      ("/homes/mill", home_at(100, screening_db: 10, limit_db: 60)),
    ] {
      expect manager.put(path, body).status() == 200
      expect reading(manager) == "55.3, loud, 0 left"
      start([])
      expect reading(manager) == "55.3, loud, 0 left"
    }

    forecast = manager.get("/homes/mill/forecast")
    expect forecast.json_at("days.0.limit_db") == "50.0"
    expect forecast.json_at("days.1.limit_db") == "60.0"
    expect manager.get("/days/{shift_day}").json_at("homes.mill.limit_db") == "50.0"
  })
}

test "a new level applies to the rest of a booking, which keeps its id and hours" {
  with_shift((manager, booking) => {
    booked = manager.get("/days/{shift_day}").json_at("bookings")
    scenarios.move_clock(5h)
    save_drill(manager, 70)
    expect reading(manager) == "52.7, loud, 0 left"
    expect manager.get("/days/{shift_day}").json_at("bookings") == booked

    scenarios.move_clock(2h)
    expect manager.delete(booking).text_at("end") == "14:00"
    expect reading(manager) == "52.5, loud, 0 left"
  })
}

test "a new level gives back a loud day that the work done so far hasn't used" {
  with_shift((manager, _) => {
    scenarios.move_clock(2h)
    save_drill(manager, 70)
    expect reading(manager) == "48.6, not loud, 1 left"
  })
}

test "a minute that's under way keeps its level" {
  (delay, level) = each((1h, "15.3"), (1h + 31s, "28.7"))
  with_shift((manager, _) => {
    scenarios.move_clock(delay)
    save_drill(manager, 40)
    expect reading(manager) == "{level}, not loud, 1 left"
  })
}

test "a stricter level is accepted once the work is over, and governs the next booking" {
  with_shift(level_db: 70, loud_days: 0, (manager, _) => {
    scenarios.move_clock(5h)
    refused = manager.put("/machines/drill", machine("drill", 81))
    expect refused.status() == 409 and refused.text_at("error") == "no_loud_days_left"
    expect manager.get("/figures").json_at("machines.drill.level_db") == "70.0"

    scenarios.move_clock(5h)
    save_drill(manager, 81)
    expect reading(manager) == "45.3, not loud, 0 left"
    too_long = manager.post("/bookings", work("drill", "north", "17:30", "19:30", shift_day))
    expect too_long.status() == 409 and too_long.text_at("error") == "no_loud_days_left"
    expect too_long.text_at("proposals.0.start") == "17:30"
    expect too_long.text_at("proposals.0.end") == "18:46"
    _ = book(manager, work("drill", "north", "17:30", "18:46", shift_day))
  })
}

test "a home that's added again keeps what it heard, and a new one hears the levels of the time" {
  with_shift((manager, _) => {
    scenarios.move_clock(10h)
    expect manager.delete("/homes/mill").status() == 204
    expect manager.put("/homes/mill", home_at(1000, limit_db: 60)).status() == 200
    expect reading(manager) == "55.3, loud, 0 left"
    expect manager.get("/days/{shift_day}").json_at("homes.mill.limit_db") == "50.0"

    save_drill(manager, 70)
    expect manager.put("/homes/inn", home_at(1000)).status() == 200
    expect reading(manager, "inn") == "35.3, not loud, 1 left"
  })
}

test "work that's done while a home is removed counts by the paths that it comes back with" {
  with_shift((manager, _) => {
    scenarios.move_clock(5h)
    expect manager.delete("/homes/mill").status() == 204
    scenarios.move_clock(5h)
    expect manager.put("/homes/mill", home_at(100, screening_db: 10)).status() == 200
    expect reading(manager) == "52.7, loud, 0 left"
  })
}

test "work that's done while a home is removed doesn't count once its day is over" {
  with_mill(plain_mill(), manager => {
    expect manager.delete("/homes/mill").status() == 204
    booked = book(manager, work("drill", "north", "08:00", "16:00", today))
    scenarios.move_clock(24h)
    save(manager, "/homes/mill", plain_mill())
    forecast = manager.get("/homes/mill/forecast")
    expect forecast.json_at("loud_days.0.used") == "[]" and forecast.int_at("loud_days.0.left") == 1

    page = manager.get("/days/{today}")
    expect page.json_at("bookings") == "[{booked.json_at("booking")}]"
    expect page.json_at("homes") == `{}`
  })
}

test "finished work takes its machine's new kind, and can keep a new home out until tomorrow" {
  with_mill(plain_mill(), manager => {
    _ = book(manager, work("drill", "north", "08:00", "16:00", today))
    scenarios.move_clock(10h)
    save(manager, "/machines/drill", machine("crusher", 80))
    expect reading(manager) == "55.3, loud, 0 left"
    expect manager.get("/homes/mill/forecast").text_at("days.0.work.0.kind") == "crusher"

    farm = plain_mill(loud_days: 0)
    refused = manager.put("/homes/farm", farm)
    expect refused.status() == 409 and refused.text_at("error") == "no_loud_days_left"
    scenarios.move_clock(24h)
    save(manager, "/homes/farm", farm)
  })
}

test "a home that's removed before any work is booked comes back to that day's old limit" {
  with_quarry(manager => {
    expect manager.delete("/homes/mill").status() == 204
    _ = book(manager, work("drill", "north", "10:00", "18:00", today))
    (delay, limit) = each((30m, "60.0"), (2h, "50.0"))
    scenarios.move_clock(delay)
    expect manager.put("/homes/mill", home_at(100, limit_db: 60)).status() == 200
    expect manager.get("/days/{today}").json_at("homes.mill.limit_db") == limit
  })
}
