import json
import tasks
import server/scenarios { Reply, TestClient }
import ./scenes {
  book, ceiling, forecast_field, from_face, home_with, in_force, in_the_way, loudest, machine, mill,
  mill_ceilings, monday, night_mill, offers, plain_mill, save, today, tomorrow, tuesday,
  with_ceilings, with_mill, work,
}

with scenarios

const sunday = "2027-03-14"

test "a forecast gives each of a day's ceilings, with its loudest 60 minutes" {
  with_mill(manager => {
    ann = scenes.neighbor(manager, "ann", "mill")
    _ = book(manager, work("drill", "north", "08:00", "16:00", monday))
    expect forecast_field(ann, monday, "level_db") == "55.3"
    expect forecast_field(ann, monday, "ceilings")
      == `[{"start":"07:00","end":"19:00","ceiling_db":62.0,"loudest_db":60.0},`
        + `{"start":"00:00","end":"07:00","ceiling_db":42.0,"loudest_db":null}]`

    _ = book(manager, work("breaker", "north", "08:40", "09:15", monday))
    expect loudest(ann, monday) == "62.0" and loudest(ann, tuesday) == "null"
  })
}

test "a ceiling only applies on its days" {
  with_mill(manager => {
    for kind in ["drill", "breaker"] {
      _ = book(manager, work(kind, "north", "08:00", "16:00", sunday))
    }

    expect forecast_field(manager, sunday, "level_db") == "58.3"
    expect forecast_field(manager, sunday, "ceilings")
      == `[{"start":"00:00","end":"07:00","ceiling_db":42.0,"loudest_db":null}]`
  })
}

test "no 60 minutes cross a ceiling's end" {
  with_mill(manager => {
    _ = book(manager, work("drill", "north", "18:54", "24:00", monday))
    expect loudest(manager, monday) == "50.0"
  })
}

test "once work has begun, new figures leave what's been heard, and new ceilings wait a day" {
  with_mill(manager => {
    _ = book(manager, work("drill", "north", "08:00", "16:00", today))
    scenarios.move_clock(5h)
    save(manager, "/machines/drill", machine("drill", 70))
    expect loudest(manager, today) == "60.0"

    for lowered in [mill(50), mill(45)] { save(manager, "/homes/mill", lowered) }
    expect in_force(manager) == ["62.0", "45.0"]
    expect manager.delete("/homes/mill").status() == 204
    save(manager, "/homes/mill", mill(45))
    expect in_force(manager) == ["62.0", "45.0"]
    scenarios.start([])
    expect in_force(manager) == ["62.0", "45.0"]

    _ = book(manager, work("breaker", "north", "12:00", "13:00", today))
    expect loudest(manager, today) == "60.5"
  })
}

test "a home's new ceilings apply today until work begins, even if it was removed before any" {
  is_removed = each(false, true)
  (delay, today_db) = each((1h, "70.0"), (1h + 31s, "62.0"))
  with_mill(manager => {
    if is_removed { expect manager.delete("/homes/mill").status() == 204 }
    _ = book(manager, work("drill", "north", "08:00", "16:00", today))
    scenarios.move_clock(delay)
    save(manager, "/homes/mill", mill(70))
    expect in_force(manager) == [today_db, "70.0"]
  })
}

test "a new home's ceilings apply at once, and are then today's even if it has none" {
  (first, next) = each((mill(70), with_ceilings(plain_mill(), [])), (plain_mill(), mill(70)))
  with_mill(manager => {
    _ = book(manager, work("drill", "north", "08:00", "16:00", today))
    scenarios.move_clock(5h)
    save(manager, "/homes/farm", first)
    shown = forecast_field(manager, today, "ceilings", "farm")
    expect (shown == "[]") == (first == plain_mill())
    save(manager, "/homes/farm", next)
    expect forecast_field(manager, today, "ceilings", "farm") == shown
  })
}

// Asks for work that has to be over a ceiling at just these homes, and returns what's offered.
fn offers_for(staff: TestClient, body: Str, homes: [Text] = ["mill"]) -> List<Text> {
  refused = staff.post("/bookings", body)
  expect refused.status() == 409 and refused.text_at("error") == "over_ceiling"
  expect refused.json_at("homes") == json.encode(homes)
  offers(refused)
}

test "a loud day doesn't lift a ceiling, which counts 60 minutes from any minute" {
  with_mill(manager => {
    drilling = book(manager, work("drill", "north", "08:00", "16:00", monday))
    expect drilling.json_at("uses_loud_day_at") == `["mill"]`
    day = manager.get("/days/{monday}").body
    expect offers_for(manager, work("breaker", "north", "08:00", "16:00", monday))
      == ["north 08:00 08:35", "south 08:00 16:00"]
    expect offers_for(manager, work("breaker", "north", "08:40", "09:20", monday))
      == ["north 08:40 09:15", "south 08:40 09:20"]
    expect manager.get("/days/{monday}").body == day
    _ = book(manager, work("breaker", "north", "08:40", "09:15", monday))
  })
}

test "night work is offered another face, or the hours after the night's ceiling" {
  with_mill(manager => {
    expect offers_for(manager, work("drill", "north", "02:00", "04:00", sunday))
      == ["south 02:00 04:00"]
    expect offers_for(manager, work("drill", "north", "06:00", "09:00", monday))
      == ["north 07:00 09:00", "south 06:00 09:00"]

    save(manager, "/homes/mill", with_ceilings(plain_mill(), []))
    _ = book(manager, work("drill", "north", "02:00", "04:00", sunday))
    expect forecast_field(manager, sunday, "ceilings") == "[]"
  })
}

test "an hour that's exactly at a ceiling is within it" {
  with_mill(manager => {
    save(manager, "/homes/mill", mill(59.9, loud_days: 0))
    expect offers_for(manager, work("drill", "north", "08:00", "16:00", monday))
      == ["north 08:00 08:58", "south 08:00 16:00"]
    save(manager, "/homes/mill", mill(60))
    _ = book(manager, work("drill", "north", "08:00", "10:00", monday))
  })
}

test "an hour that finished work has put over a new home's ceiling takes no more work" {
  with_mill(manager => {
    _ = book(manager, work("drill", "north", "08:00", "16:00", today))
    scenarios.move_clock(9h + 10m)
    save(manager, "/homes/farm", mill(55))
    expect loudest(manager, today, "farm") == "60.0"
    expect offers_for(manager, work("drill", "south", "16:10", "17:00", today), ["farm"])
      == ["south 16:41 17:00"]
    _ = book(manager, work("drill", "south", "16:41", "17:00", today))
  })
}

test "ceilings that overlap each apply, and every home that's concerned is named" {
  with_mill(manager => {
    ceilings = [ceiling("07:00", "19:00", 70), ceiling("12:00", "13:00", 50)]
    save(manager, "/homes/farm", with_ceilings(plain_mill(), each(ceilings, ceilings.reversed())))
    expect offers_for(manager, work("drill", "north", "11:00", "13:00", monday), ["farm"])
      == ["north 11:00 12:06", "south 11:00 13:00"]
    expect offers_for(manager, work("drill", "north", "06:00", "13:00", monday), ["farm", "mill"])
      == ["south 06:00 13:00", "north 07:00 12:06"]
  })
}

test "what's proposed for another reason keeps the ceilings too" {
  with_mill(manager => {
    _ = book(manager, work("drill", "south", "07:30", "08:00", monday))
    refused = manager.post("/bookings", work("drill", "north", "05:00", "08:00", monday))
    expect refused.text_at("error") == "machine_busy" and offers(refused) == ["north 07:00 07:30"]
  })
}

test "work on both sides of the hour that the clocks skip is heard in the same 60 minutes" {
  with_mill(manager => {
    night = "2027-03-28"
    save(manager, "/homes/mill", with_ceilings(plain_mill(), [ceiling("00:00", "07:00", 58)]))
    _ = book(manager, work("drill", "north", "00:30", "01:00", night))
    expect offers_for(manager, work("drill", "north", "02:00", "02:30", night))
      == ["north 02:00 02:07", "south 02:00 02:30"]
    _ = book(manager, work("drill", "north", "02:00", "02:07", night))
    expect loudest(manager, night) == "58.0"
  })
}

test "when foremen race for an hour's last room, only one gets it" {
  with_mill(manager => {
    staff = [(scenes.foreman(manager, "fred"), "drill"), (manager, "breaker")]
    statuses = simulate(only: [], () => tasks.map_index(2, i => {
      staff[i].0.post("/bookings", work(staff[i].1, "north", "08:00", "09:00", monday)).status()
    }))

    expect statuses.sorted() == [201, 409] and loudest(manager, monday) == "60.0"
  })
}

test "a figure is refused if booked work would be over a ceiling, and says where and when" {
  with_mill(manager => {
    for date in [tuesday, monday] {
      _ = book(manager, work("drill", "north", "08:00", "09:00", date))
    }

    expect in_the_way(manager, "/machines/drill", machine("drill", 83)) == ["mill", monday, tuesday]
    expect in_the_way(manager, "/homes/mill", mill(59)) == ["mill", monday, tuesday]
    expect in_the_way(manager, "/homes/farm", mill(55)) == ["farm", monday, tuesday]

    save(manager, "/machines/drill", `{"kind":"drill","level_db":81.5}`)
    expect loudest(manager, monday) == "61.5" and loudest(manager, tuesday) == "61.5"
  })
}

test "a figure's ceilings come after its paths and before its loud days, and list each in order" {
  with_mill(manager => {
    save(manager, "/homes/farm", with_ceilings(plain_mill(), [
      ceiling("08:00", "09:00", 61, ["sun"]),
    ]))
    for date in [sunday, monday, today] {
      _ = book(manager, work("drill", "north", "08:00", "09:00", date))
    }

    expect in_the_way(manager, "/machines/drill", machine("drill", 100))
      == ["farm", "mill", today, monday, sunday]

    _ = book(manager, work("drill", "south", "08:00", "09:00", "2027-04-01"))
    unmeasured = with_ceilings(home_with([from_face("north", 100)]), mill_ceilings(50))
    expect manager.put("/homes/inn", unmeasured).text_at("error") == "missing_path"
  })
}

test "an hour blocks a figure until its last minute of work is under way" {
  with_mill(manager => {
    booking = scenes.booking_path(book(manager, work("drill", "north", "08:00", "16:00", today)))
    scenarios.move_clock(8h + 59m)
    expect in_the_way(manager, "/homes/farm", mill(55)) == ["farm", today]
    if each(false, true) {
      expect manager.delete(booking).text_at("end") == "15:59"
    } else {
      scenarios.move_clock(31s)
    }

    save(manager, "/homes/farm", mill(55))
    save(manager, "/machines/drill", machine("drill", 140))
  })
}

test "a home that's added again is held to today's old ceilings for work that was booked meanwhile" {
  with_mill(manager => {
    expect manager.delete("/homes/mill").status() == 204
    for kind in ["drill", "breaker"] {
      _ = book(manager, work(kind, "north", "08:00", "16:00", today))
    }

    scenarios.move_clock(2h)
    refused = manager.put("/homes/mill", plain_mill())
    expect refused.text_at("error") == "over_ceiling"
      and refused.json_at("dates") == `["2027-03-01"]`
  })
}

test "when a booking races a ceiling that it wouldn't fit, only one succeeds" {
  with_mill(manager => {
    (fred, drilling) = (scenes.foreman(manager, "fred"), work("drill", "north", "08:00", "09:00"))
    statuses = simulate(only: [], () => tasks.map_index(2, i => {
      reply = if i == 0 {
        manager.put("/homes/mill", mill(59))
      } else {
        fred.post("/bookings", drilling)
      }

      reply.status()
    }))

    expect statuses == [200, 409] or statuses == [409, 201]
  })
}

test "a home that's saved without its ceilings is still held to them, until an empty list is sent" {
  with_mill(manager => {
    save(manager, "/homes/mill", night_mill(42))
    (raised, shown) = (plain_mill(limit_db: 52), "[{ceiling("00:00", "07:00", 42)}]")
    saved = manager.put("/homes/mill", raised)
    expect saved.status() == 200 and saved.json_at("limit_db") == "52.0"
    expect saved.json_at("ceilings") == shown
    if each(false, true) { scenarios.start([]) }
    expect manager.get("/figures").json_at("homes.mill.ceilings") == shown

    expect offers_for(manager, work("drill", "north", "00:00", "07:00", monday))
      == ["south 00:00 07:00"]
    _ = book(manager, work("drill", "south", "00:00", "07:00", monday))
    expect forecast_field(manager, monday, "level_db") == "34.7"
      and loudest(manager, monday) == "40.0"

    nearer = home_with([from_face("north", 100), from_face("south", 500)], limit_db: 52)
    expect in_the_way(manager, "/homes/mill", nearer) == ["mill", monday]
    save(manager, "/homes/mill", with_ceilings(nearer, []))
    expect forecast_field(manager, monday, "level_db") == "40.7"
    expect forecast_field(manager, monday, "ceilings") == "[]"
  })
}

test "the ceilings that a home keeps are its last saved, and one that's added has none" {
  with_mill(manager => {
    save(manager, "/homes/mill", night_mill(42))
    _ = book(manager, work("drill", "south", "08:00", "16:00", today))
    scenarios.move_clock(2h)
    save(manager, "/homes/mill", night_mill(45))
    expect manager.put("/homes/mill", plain_mill()).json_at("ceilings.0.ceiling_db") == "45.0"
    expect in_force(manager) == ["42.0", "45.0"]

    expect manager.delete("/homes/mill").status() == 204
    for path in ["/homes/mill", "/homes/farm"] {
      expect manager.put(path, plain_mill()).json_at("ceilings") == "[]"
    }

    expect forecast_field(manager, today, "ceilings.0.ceiling_db") == "42.0"
    expect forecast_field(manager, tomorrow, "ceilings") == "[]"
  })
}
