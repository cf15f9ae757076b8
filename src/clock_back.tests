// Every test of a clock that goes back, whichever routes it uses.
import json
import random
import server/scenarios { Reply, TestClient }
import ./scenes {
  book, booking_path, drilling, home, home_at, in_force, in_the_way, level_at_mill, loudest,
  machine, mill, monday, offers, outlook, reading, save, save_drill, shift_day, today, tomorrow,
  with_loud_monday, with_mill, with_quarry, with_shift, work,
}
import ./sound { Decibels }

with scenarios

test "hours that come round again keep their figures until those are saved again" {
  (path, quieter) =
    each(("/machines/drill", machine("drill", 70)), ("/homes/mill", home_at(100, screening_db: 10)))
  ahead = each(5h, 20 * 24h)
  with_shift((manager, booking) => {
    scenarios.move_clock(5h + ahead)
    expect manager.put(path, quieter).status() == 200
    scenarios.move_clock(0h - ahead)
    expect manager.put("/machines/saw", machine("crusher", 70)).status() == 200
    expect reading(manager) == "55.3, loud, 0 left"

    expect manager.put(path, quieter).status() == 200
    expect reading(manager) == "52.7, loud, 0 left"
    expect manager.delete(booking).text_at("end") == "12:00"
    expect reading(manager) == "52.3, loud, 0 left"
  })
}

test "work that's booked in hours that come round again counts by the present figures" {
  with_shift(level_db: 70, loud_days: 0, (manager, _) => {
    scenarios.move_clock(14h)
    save_drill(manager, 81)
    scenarios.move_clock(-4h)
    expect manager.post("/bookings", work("drill", "north", "17:30", "18:47", shift_day)).status()
      == 409
    _ = book(manager, work("drill", "north", "17:30", "18:46", shift_day))
    expect reading(manager) == "50.0, not loud, 0 left"
  })
}

test "changed work counts by the present figures, even in hours that come round again" {
  with_loud_monday((manager, fred, path) => {
    scenarios.move_clock(7 * 24h + 8h)
    expect manager.put("/machines/drill", machine("drill", 70)).status() == 200
    scenarios.move_clock(-10h)
    expect level_at_mill(fred, monday) == "55.3"
    expect fred.put(path, drilling(monday, "08:00", "16:00")).status() == 200
    expect outlook(fred) == "45.3 null []"
  })
}

test "when the date goes back, a day whose machine has been removed keeps its level" {
  with_shift((manager, _) => {
    scenarios.move_clock(17h + 30m)
    expect manager.delete("/machines/drill").status() == 204
    scenarios.move_clock(-1h)
    expect manager.get("/homes/mill/forecast").status() == 200
    expect manager.get("/homes/mill/forecast").json_at("days.0.work") == "[]"
    expect reading(manager) == "55.3, loud, 0 left"

    saw = machine("crusher", 70)
    late_work = work("crusher", "north", "23:40", "23:50", shift_day)
    for refused in [manager.put("/machines/saw", saw), manager.post("/bookings", late_work)] {
      expect refused.status() == 409 and refused.text_at("error") == "clock_went_back"
    }

    expect reading(manager) == "55.3, loud, 0 left"
    scenarios.move_clock(1h)
    expect manager.put("/machines/saw", saw).status() == 200
  })
}

test "when the date goes back, work whose machine and face were removed keeps its loudest hour" {
  with_mill(manager => {
    _ = book(manager, work("drill", "north", "08:00", "16:00", today))
    scenarios.move_clock(18h)
    for path in ["/machines/drill", "/faces/north"] { expect manager.delete(path).status() == 204 }
    scenarios.move_clock(-2h)
    expect loudest(manager, today) == "60.0"
  })
}

test "finished work keeps figures that were removed before the date went back" {
  with_shift((manager, _) => {
    scenarios.move_clock(17h + 30m)
    for path in ["/machines/drill", "/faces/north"] { expect manager.delete(path).status() == 204 }
    scenarios.move_clock(-1h)
    expect manager.put("/faces/north", `{"description":"A face"}`).status() == 200
    expect manager.put("/homes/mill", home_at(1000)).text_at("error") == "clock_went_back"
    expect manager.put("/machines/drill", machine("drill", 70)).text_at("error") == "missing_path"

    for path in ["/homes/mill", "/homes/farm"] { expect manager.delete(path).status() == 204 }
    save_drill(manager, 70)
    expect manager.put("/homes/mill", home_at(1000, limit_db: 60)).status() == 200
    expect reading(manager) == "55.3, loud, 0 left"
  })
}

test "a home that's added again after the date goes back has no stale total for a later day" {
  with_shift((manager, booking) => {
    expect manager.delete("/homes/mill").status() == 204
    scenarios.move_clock(-10h)
    expect manager.delete(booking).status() == 204
    expect manager.put("/homes/mill", home_at(100)).status() == 200
    expect manager.get("/homes/mill/forecast").json_at("loud_days.0.used") == "[]"
  })
}

test "when the date goes back to a loud day that's no longer allowed, changes to it get 409" {
  with_shift((manager, booking) => {
    scenarios.move_clock(18h)
    expect manager.put("/homes/mill", home(near: "north", loud_days: 0)).status() == 200
    scenarios.move_clock(-10h)
    more = work("crusher", "north", "17:00", "18:00", shift_day)
    for refused in [manager.post("/bookings", more), manager.delete(booking)] {
      expect refused.status() == 409 and refused.text_at("error") == "clock_went_back"
    }

    expect manager.put("/homes/mill", home(near: "north")).status() == 200
    expect manager.delete(booking).text_at("end") == "15:00"
  })
}

test "work that comes round again over a ceiling blocks figures, and can still be canceled" {
  with_mill(manager => {
    booking = booking_path(book(manager, work("drill", "north", "08:00", "16:00", today)))
    scenarios.move_clock(10h)
    save(manager, "/homes/farm", mill(55))
    scenarios.move_clock(-5h)
    expect in_the_way(manager, "/machines/breaker", machine("breaker", 70)) == ["farm", today]
    expect manager.delete(booking).text_at("end") == "12:00"
    save(manager, "/machines/breaker", machine("breaker", 70))
  })
}

test "a day that comes round again has the ceilings that were replaced once work had begun" {
  with_mill(manager => {
    _ = book(manager, work("drill", "north", "08:00", "16:00", tomorrow))
    scenarios.move_clock(29h)
    save(manager, "/homes/mill", mill(70))
    scenarios.move_clock(-24h)
    expect in_force(manager) == ["62.0", "62.0"]
    save(manager, "/homes/mill", mill(70))
    expect in_force(manager) == ["70.0", "70.0"]
  })
}

test "nothing is offered on a reopened loud day that's no longer allowed, but is on other days" {
  with_shift((manager, _) => {
    later = "2027-03-07"
    path = booking_path(book(manager, work("drill", "north", "08:00", "09:00", later)))
    scenarios.move_clock(17h + 30m)
    expect manager.put("/homes/mill", home(near: "north", loud_days: 0)).status() == 200
    scenarios.move_clock(-17h)

    afternoon = work("drill", "north", "15:00", "17:00", shift_day)
    for refused in [manager.post("/bookings", afternoon), manager.put(path, afternoon)] {
      expect refused.status() == 409 and refused.text_at("error") == "machine_busy"
      expect offers(refused).is_empty()
    }

    expect reading(manager) == "55.3, loud, 0 left"
    busy = manager.post("/bookings", work("drill", "north", "08:00", "10:00", later))
    expect busy.text_at("error") == "machine_busy" and offers(busy) == ["north 09:00 10:00"]
    _ = book(manager, work("drill", "north", "09:00", "10:00", later))
  })
}

test "a home that was added while the clock was ahead only rules out the offers that it can't take" {
  with_quarry(manager => {
    _ = book(manager, work("drill", "north", "08:00", "10:00"))
    scenarios.move_clock(48h)
    expect manager.put("/homes/inn", home(near: "north", limit_db: 53, loud_days: 0)).status()
      == 200
    scenarios.move_clock(-48h)

    refused = manager.post("/bookings", work("crusher", "north", "10:00", "16:00"))
    expect refused.json_at("homes") == `["inn"]` and offers(refused) == ["south 10:00 16:00"]
    _ = book(manager, work("crusher", "south", "10:00", "16:00"))
  })
}

const dates: List<Text> = ["2027-03-01", "2027-03-02", "2027-03-03"]
const face_ids: List<Text> = ["north", "south"]
const home_ids: List<Text> = ["mill", "farm", "inn"]

// Makes up requests for the two drawn tests below. Many are refused, which is fine.
type Draw { rng: random.Rng, machine_ids: List<Text>, has_ceilings: Bool = false }

fn Draw.below(edit self, limit: Int) -> Int { @rng.below(limit) }
fn Draw.one_of(edit self, choices: [Text]) -> Text { choices[@below(choices.size)] }

// Saves or removes a machine, a home or a face.
fn Draw.figure(edit self, manager: TestClient) -> Reply {
  (machine_path, home_path) = ("/machines/{@one_of(@machine_ids)}", "/homes/{@one_of(home_ids)}")
  match @below(11) {
    0 | 1 => manager.put(machine_path, machine("drill", 70 + @below(25)))
    2 | 3 => manager.delete(machine_path)
    4..=7 => manager.put(home_path, @home_body())
    8 => manager.delete(home_path)
    9 => manager.put("/faces/south", scenes.a_face)
    else => manager.delete("/faces/south")
  }
}

fn Draw.home_body(edit self) -> Text {
  plain = home(@one_of(face_ids), 45 + @below(10), [0, 0, 1, 1, 2][@below(5)])
  if not @has_ceilings { return plain }
  scenes.with_ceilings(plain, [scenes.ceiling("07:00", "19:00", Decibels.units(500 + @below(250)))])
}

data Job { machine: Text, face: Text, start: Text, end: Text, date: Text }

fn Job.body(self, may_use_loud_days: Bool = true) -> Text {
  plain = work(@machine, @face, @start, @end, @date)
  if may_use_loud_days { plain } else { scenes.keeping_loud_days(plain) }
}

fn Draw.job(edit self, date: Str) -> Job {
  (machine_id, face, hour) = (@one_of(@machine_ids), @one_of(face_ids), 10 + @below(10))
  Job { machine: machine_id, face, start: "{hour}:00", end: "{hour + 1 + @below(5)}:00", date }
}

// The path of the booking at that position on a day's page.
fn booking_at(manager: TestClient, date: Str, position: Int) -> Text? {
  page = json.parse(manager.get("/days/{date}").body)
  "/bookings/{try page.at("bookings").item(position).at("id").opt_text()}"
}

fn first_booking(manager: TestClient, date: Str) -> Text {
  booking_at(manager, date, 0) else "/bookings/none"
}

// Changes a figure, or books or cancels work on this date.
fn Draw.change(edit self, manager: TestClient, date: Str) -> Reply {
  match @below(16) {
    0..=9 => @figure(manager)
    10 => manager.delete(first_booking(manager, date))
    else => manager.post("/bookings", @job(date).body())
  }
}

fn whole_diary(manager: TestClient) -> List<Text> {
  dates.map(date => manager.get("/days/{date}").body) + [manager.get("/figures").body]
}

// Each home's level, limit and verdict on that day's page.
fn shown_totals(manager: TestClient, date: Str) -> Map<Text, Map<Text, json.Tree>> {
  json.decode<Map<Text, Map<Text, json.Tree>>>(manager.get("/days/{date}").json_at("homes"))
}

test "however the clock moves, each request is answered, and finished days read the same" {
  set_time_limit(5m)
  rng = random.new(each(0..80))
  (has_ceilings, has_rebookings) = each((false, false), (true, false), (true, true))
  var draw = Draw { rng, machine_ids: ["drill", "breaker"], has_ceilings }
  with_quarry(manager => {
    var hour = 9                      // since the first date began
    var missed = Set<(Text, Text)>()  // each home, with any date on which it was away for some work
    for _ in 0..80 {
      if draw.below(4) == 0 {
        next = 9 + draw.below(60)
        scenarios.move_clock(1h * (next - hour))
        hour = next
      }

      date = dates[hour / 24]
      (diary, heard) = (whole_diary(manager), shown_totals(manager, date))
      is_rebooking = has_rebookings and draw.below(3) == 0
      status = if is_rebooking {
        manager.put(first_booking(manager, draw.one_of(dates)), draw.job(date).body()).status()
      } else {
        draw.change(manager, date).status()
      }

      expect status < 500
      if status >= 400 { expect whole_diary(manager) == diary }

      page = json.parse(diary[hour / 24])
      adds_work = status == if is_rebooking { 200 } else { 201 }
      is_finished = not adds_work and page.at("bookings")
        .items()
        .all(booking => { booking.at("end").text() <= "{(hour % 24).zero_pad(2)}:00" })

      (saved, figures) = (shown_totals(manager, date), json.parse(manager.get("/figures").body))
      for home, total in heard {
        if is_finished and not missed.has((home, date)) { expect saved[home] == total }
      }

      for home in home_ids {
        if figures.at("homes").at(home).at("address").opt_text() is none {
          if not is_finished { missed.add((home, date)) }
          for later in dates[hour / 24 + 1..] { missed.add((home, later)) }
          continue
        }

        forecast = manager.get("/homes/{home}/forecast")
        expect forecast.status() == 200
        total = saved.get(home) else continue
        for name, value in total {
          expect json.decode<json.Tree>(forecast.json_at("days.0.{name}")) == value
        }
      }
    }
  })
}

// Asks for work on a later day, or to change a booking to it, and takes up any one of the proposals
// instead.
fn Draw.take_up_a_proposal(edit self, manager: TestClient) {
  (wanted, may_use_loud_days) = (@job(@one_of(dates[1..])), @below(3) > 0)
  changed = booking_at(manager, @one_of(dates[1..]), @below(6))
  refused = ask(manager, changed, wanted.body(may_use_loud_days))
  if not refused.contains("proposals") or offers(refused).is_empty() { return }

  offer = @one_of(offers(refused))
  [face, start, end] = offer.words().list() else panic("an offer has three words")
  taken = ask(manager, changed, Job { ..wanted, face, start, end }.body(may_use_loud_days))
  expect taken.status() == if changed is none { 201 } else { 200 }
}

// Asks to change the booking at that path to this work, or for a new booking if there's none.
fn ask(manager: TestClient, changed: Text?, body: Str) -> Reply {
  if changed is some(path) { manager.put(path, body) } else { manager.post("/bookings", body) }
}

test "whatever has changed while the clock was ahead, anything that's proposed is accepted" {
  set_time_limit(5m)
  var draw = Draw { rng: random.new(each(0..300)), machine_ids: ["drill", "breaker", "crusher"] }
  with_quarry(manager => {
    for _ in 0..4 {
      for _ in 0..6 { draw.take_up_a_proposal(manager) }
      ahead = 1h * (24 + draw.below(60))
      scenarios.move_clock(ahead)
      for _ in 0..3 { _ = draw.figure(manager) }
      scenarios.move_clock(0h - ahead)
    }
  })
}
