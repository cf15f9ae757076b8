import server/scenarios { TestClient }
import ./scenes { book, ceiling, machine, today, tomorrow, with_ceilings, work }
import ./sound { Decibels }

with scenarios

// A scene's today is a Monday too.
const monday = "2027-03-08"
const tuesday = "2027-03-09"
const sunday = "2027-03-14"

// An 80 dB machine reaches it at 60 dB from the north face, and at 40 dB from the south.
fn mill(by_day: Decibels = 62, loud_days: Int = 1) -> Text {
  with_ceilings(plain_mill(loud_days), [
    ceiling("07:00", "19:00", by_day, ["mon", "tue", "wed", "thu", "fri"]),
    ceiling("00:00", "07:00", 42),
  ])
}

fn plain_mill(loud_days: Int = 1) -> Text {
  scenes.home(near: "north", loud_days: loud_days).replace(`,"screening_db":5`, "")
}

fn save(manager: TestClient, path: Str, body: Str) {
  expect manager.put(path, body).status() == 200
}

// The mill is the only home, and both machines are 80 dB. It's 07:00 today, less half a minute.
fn with_mill(scene: fn(TestClient)) {
  scenes.with_server(() => {
    scenarios.move_clock(-2h - 30s)
    manager = scenes.log_in("meg")
    for kind in ["drill", "breaker"] { save(manager, "/machines/{kind}", machine(kind, 80)) }
    for face in ["north", "south"] { save(manager, "/faces/{face}", `{"description":"A face"}`) }
    save(manager, "/homes/mill", mill())
    scene(manager)
  })
}

fn forecast(member: TestClient, date: Str, field: Str, home: Str = "mill") -> Text {
  member.get("/homes/{home}/forecast?from={date}&days=1").json_at("days.0.{field}")
}

fn loudest(member: TestClient, date: Str, home: Str = "mill") -> Text {
  forecast(member, date, "ceilings.0.loudest_db", home)
}

test "a forecast gives each of a day's ceilings, with its loudest 60 minutes" {
  with_mill(manager => {
    ann = scenes.neighbor(manager, "ann", "mill")
    _ = book(manager, work("drill", "north", "08:00", "16:00", monday))
    expect forecast(ann, monday, "level_db") == "55.3"
    expect forecast(ann, monday, "ceilings")
      == `[{"start":"07:00","end":"19:00","ceiling_db":62.0,"loudest_db":60.0},`
        + `{"start":"00:00","end":"07:00","ceiling_db":42.0,"loudest_db":null}]`

    _ = book(manager, work("breaker", "north", "08:40", "09:15", monday))
    expect loudest(ann, monday) == "62.0" and loudest(ann, tuesday) == "null"
  })
}

test "a ceiling only applies on its days" {
  with_mill(manager => {
    for kind in ["drill", "breaker"] {
      _ = book(manager, work(kind, "north", "08:00", "16:00", sunday))
    }

    expect forecast(manager, sunday, "level_db") == "58.3"
    expect forecast(manager, sunday, "ceilings")
      == `[{"start":"00:00","end":"07:00","ceiling_db":42.0,"loudest_db":null}]`
  })
}

test "no 60 minutes cross a ceiling's end" {
  with_mill(manager => {
    _ = book(manager, work("drill", "north", "18:54", "24:00", monday))
    expect loudest(manager, monday) == "50.0"
  })
}

test "when the date goes back, work whose machine and face were removed keeps its loudest hour" {
  with_mill(manager => {
    _ = book(manager, work("drill", "north", "08:00", "16:00", today))
    scenarios.move_clock(18h)
    for path in ["/machines/drill", "/faces/north"] { expect manager.delete(path).status() == 204 }
    scenarios.move_clock(-2h)
    expect loudest(manager, today) == "60.0"
  })
}

// The first ceiling today and tomorrow.
fn in_force(member: TestClient, home: Str = "mill") -> List<Text> {
  [today, tomorrow].map(date => forecast(member, date, "ceilings.0.ceiling_db", home))
}

test "once work has begun, new figures leave what's been heard, and new ceilings wait a day" {
  with_mill(manager => {
    _ = book(manager, work("drill", "north", "08:00", "16:00", today))
    scenarios.move_clock(5h)
    save(manager, "/machines/drill", machine("drill", 70))
    expect loudest(manager, today) == "60.0"

    for lowered in [mill(50), mill(45)] { save(manager, "/homes/mill", lowered) }
    expect in_force(manager) == ["62.0", "45.0"]
    expect manager.delete("/homes/mill").status() == 204
    save(manager, "/homes/mill", mill(45))
    expect in_force(manager) == ["62.0", "45.0"]
    scenarios.start([])
    expect in_force(manager) == ["62.0", "45.0"]

    _ = book(manager, work("breaker", "north", "12:00", "13:00", today))
    expect loudest(manager, today) == "60.5"
  })
}

test "a home's new ceilings apply today until work begins, even if it was removed before any" {
  is_removed = each(false, true)
  (delay, today_db) = each((1h, "70.0"), (1h + 31s, "62.0"))
  with_mill(manager => {
    if is_removed { expect manager.delete("/homes/mill").status() == 204 }
    _ = book(manager, work("drill", "north", "08:00", "16:00", today))
    scenarios.move_clock(delay)
    save(manager, "/homes/mill", mill(70))
    expect in_force(manager) == [today_db, "70.0"]
  })
}

test "a new home's ceilings apply at once, and are then today's even if it has none" {
  (first, next) = each((mill(70), plain_mill()), (plain_mill(), mill(70)))
  with_mill(manager => {
    _ = book(manager, work("drill", "north", "08:00", "16:00", today))
    scenarios.move_clock(5h)
    save(manager, "/homes/farm", first)
    shown = forecast(manager, today, "ceilings", "farm")
    expect (shown == "[]") == (first == plain_mill())
    save(manager, "/homes/farm", next)
    expect forecast(manager, today, "ceilings", "farm") == shown
  })
}
