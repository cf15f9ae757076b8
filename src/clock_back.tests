// Every test of a clock that goes back, whichever routes it uses.
import server/scenarios
import ./scenes {
  book, booking_path, drilling, home, home_at, in_force, in_the_way, level_at_mill, loudest,
  machine, mill, monday, offers, outlook, reading, save, save_drill, shift_day, today, tomorrow,
  with_loud_monday, with_mill, with_quarry, with_shift, work,
}

with scenarios

test "hours that come round again keep their figures until those are saved again" {
  (path, quieter) =
    each(("/machines/drill", machine("drill", 70)), ("/homes/mill", home_at(100, screening_db: 10)))
  ahead = each(5h, 20 * 24h)
  with_shift((manager, booking) => {
    scenarios.move_clock(5h + ahead)
    expect manager.put(path, quieter).status() == 200
    scenarios.move_clock(0h - ahead)
    expect manager.put("/machines/saw", machine("crusher", 70)).status() == 200
    expect reading(manager) == "55.3, loud, 0 left"

    expect manager.put(path, quieter).status() == 200
    expect reading(manager) == "52.7, loud, 0 left"
    expect manager.delete(booking).text_at("end") == "12:00"
    expect reading(manager) == "52.3, loud, 0 left"
  })
}

test "work that's booked in hours that come round again counts by the present figures" {
  with_shift(level_db: 70, loud_days: 0, (manager, _) => {
    scenarios.move_clock(14h)
    save_drill(manager, 81)
    scenarios.move_clock(-4h)
    expect manager.post("/bookings", work("drill", "north", "17:30", "18:47", shift_day)).status()
      == 409
    _ = book(manager, work("drill", "north", "17:30", "18:46", shift_day))
    expect reading(manager) == "50.0, not loud, 0 left"
  })
}

test "changed work counts by the present figures, even in hours that come round again" {
  with_loud_monday((manager, fred, path) => {
    scenarios.move_clock(7 * 24h + 8h)
    expect manager.put("/machines/drill", machine("drill", 70)).status() == 200
    scenarios.move_clock(-10h)
    expect level_at_mill(fred, monday) == "55.3"
    expect fred.put(path, drilling(monday, "08:00", "16:00")).status() == 200
    expect outlook(fred) == "45.3 null []"
  })
}

test "when the date goes back, a day whose machine has been removed keeps its level" {
  with_shift((manager, _) => {
    scenarios.move_clock(17h + 30m)
    expect manager.delete("/machines/drill").status() == 204
    scenarios.move_clock(-1h)
    expect manager.get("/homes/mill/forecast").status() == 200
    expect manager.get("/homes/mill/forecast").json_at("days.0.work") == "[]"
    expect reading(manager) == "55.3, loud, 0 left"

    saw = machine("crusher", 70)
    late_work = work("crusher", "north", "23:40", "23:50", shift_day)
    for refused in [manager.put("/machines/saw", saw), manager.post("/bookings", late_work)] {
      expect refused.status() == 409 and refused.text_at("error") == "clock_went_back"
    }

    expect reading(manager) == "55.3, loud, 0 left"
    scenarios.move_clock(1h)
    expect manager.put("/machines/saw", saw).status() == 200
  })
}

test "when the date goes back, work whose machine and face were removed keeps its loudest hour" {
  with_mill(manager => {
    _ = book(manager, work("drill", "north", "08:00", "16:00", today))
    scenarios.move_clock(18h)
    for path in ["/machines/drill", "/faces/north"] { expect manager.delete(path).status() == 204 }
    scenarios.move_clock(-2h)
    expect loudest(manager, today) == "60.0"
  })
}

test "finished work keeps figures that were removed before the date went back" {
  with_shift((manager, _) => {
    scenarios.move_clock(17h + 30m)
    for path in ["/machines/drill", "/faces/north"] { expect manager.delete(path).status() == 204 }
    scenarios.move_clock(-1h)
    expect manager.put("/faces/north", `{"description":"A face"}`).status() == 200
    expect manager.put("/homes/mill", home_at(1000)).text_at("error") == "clock_went_back"
    expect manager.put("/machines/drill", machine("drill", 70)).text_at("error") == "missing_path"

    for path in ["/homes/mill", "/homes/farm"] { expect manager.delete(path).status() == 204 }
    save_drill(manager, 70)
    expect manager.put("/homes/mill", home_at(1000, limit_db: 60)).status() == 200
    expect reading(manager) == "55.3, loud, 0 left"
  })
}

test "a home that's added again after the date goes back has no stale total for a later day" {
  with_shift((manager, booking) => {
    expect manager.delete("/homes/mill").status() == 204
    scenarios.move_clock(-10h)
    expect manager.delete(booking).status() == 204
    expect manager.put("/homes/mill", home_at(100)).status() == 200
    expect manager.get("/homes/mill/forecast").json_at("loud_days.0.used") == "[]"
  })
}

test "when the date goes back to a loud day that's no longer allowed, changes to it get 409" {
  with_shift((manager, booking) => {
    scenarios.move_clock(18h)
    expect manager.put("/homes/mill", home(near: "north", loud_days: 0)).status() == 200
    scenarios.move_clock(-10h)
    more = work("crusher", "north", "17:00", "18:00", shift_day)
    for refused in [manager.post("/bookings", more), manager.delete(booking)] {
      expect refused.status() == 409 and refused.text_at("error") == "clock_went_back"
    }

    expect manager.put("/homes/mill", home(near: "north")).status() == 200
    expect manager.delete(booking).text_at("end") == "15:00"
  })
}

test "work that comes round again over a ceiling blocks figures, and can still be canceled" {
  with_mill(manager => {
    booking = booking_path(book(manager, work("drill", "north", "08:00", "16:00", today)))
    scenarios.move_clock(10h)
    save(manager, "/homes/farm", mill(55))
    scenarios.move_clock(-5h)
    expect in_the_way(manager, "/machines/breaker", machine("breaker", 70)) == ["farm", today]
    expect manager.delete(booking).text_at("end") == "12:00"
    save(manager, "/machines/breaker", machine("breaker", 70))
  })
}

test "a day that comes round again has the ceilings that were replaced once work had begun" {
  with_mill(manager => {
    _ = book(manager, work("drill", "north", "08:00", "16:00", tomorrow))
    scenarios.move_clock(29h)
    save(manager, "/homes/mill", mill(70))
    scenarios.move_clock(-24h)
    expect in_force(manager) == ["62.0", "62.0"]
    save(manager, "/homes/mill", mill(70))
    expect in_force(manager) == ["70.0", "70.0"]
  })
}

test "nothing is offered on a reopened loud day that's no longer allowed, but is on other days" {
  with_shift((manager, _) => {
    later = "2027-03-07"
    path = booking_path(book(manager, work("drill", "north", "08:00", "09:00", later)))
    scenarios.move_clock(17h + 30m)
    expect manager.put("/homes/mill", home(near: "north", loud_days: 0)).status() == 200
    scenarios.move_clock(-17h)

    afternoon = work("drill", "north", "15:00", "17:00", shift_day)
    for refused in [manager.post("/bookings", afternoon), manager.put(path, afternoon)] {
      expect refused.status() == 409 and refused.text_at("error") == "machine_busy"
      expect offers(refused).is_empty()
    }

    expect reading(manager) == "55.3, loud, 0 left"
    busy = manager.post("/bookings", work("drill", "north", "08:00", "10:00", later))
    expect busy.text_at("error") == "machine_busy" and offers(busy) == ["north 09:00 10:00"]
    _ = book(manager, work("drill", "north", "09:00", "10:00", later))
  })
}

test "a home that was added while the clock was ahead only rules out the offers that it can't take" {
  with_quarry(manager => {
    _ = book(manager, work("drill", "north", "08:00", "10:00"))
    scenarios.move_clock(48h)
    expect manager.put("/homes/inn", home(near: "north", limit_db: 53, loud_days: 0)).status()
      == 200
    scenarios.move_clock(-48h)

    refused = manager.post("/bookings", work("crusher", "north", "10:00", "16:00"))
    expect refused.json_at("homes") == `["inn"]` and offers(refused) == ["south 10:00 16:00"]
    _ = book(manager, work("crusher", "south", "10:00", "16:00"))
  })
}
