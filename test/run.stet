// Fills the built server to its limits, with real sockets and files, and then checks and times
// the slowest requests.
import exec
import json
import tasks
import time { Date }
import web
import ./support/quarry { book, day, home, put, send_work, start }

const days = 365

// Every level and path replaces an earlier one, so that each has a history.
fn set_up_site(api: web.Client) {
  for i in 0..50 { put(api, "/faces/f{i}", `{"description":"A face"}`) }
  for (level, distance_m) in [(80, 200), (70, 100)] {
    machine = json.object().put("kind", "drill").put("level_db", level).finish()
    for i in 0..200 { put(api, "/machines/m{i}", machine) }
    for i in 0..100 { put(api, "/homes/h{i}", home(distance_m)) }
  }
}

fn timed<E>(name: Str, step: fn() fails E) {
  began = Clock.monotonic()
  step()
  Console.print("{name}: {Clock.monotonic() - began}")
}

// A hundred machines at 50 dB, each for a tenth of the day, come to exactly 60 dB, and to exactly
// 70 dB in each of their hours.
fn fill_day(api: web.Client, date: Date) {
  statuses = tasks.map_index(100, i => book(api, date, i, "02:24").status)
  if statuses.any(status => status != 201) { panic("a booking was refused") }
}

// Books every day but the first to the full.
fn fill_diary(api: web.Client, first: Date) {
  timed(
    "booking a week at 100 homes",
    () => for offset in 1..8 { fill_day(api, day(first, offset)) },
  )

  // It would take minutes to check each of a year's bookings at every home.
  for i in 1..100 { remove_home(api, i) }
  timed("booking the rest of the year at one home", () => {
    for offset in 8..days { fill_day(api, day(first, offset)) }
  })

  timed(
    "adding the other 99 homes again",
    () => for i in 1..100 { put(api, "/homes/h{i}", home()) },
  )
}

fn remove_home(api: web.Client, i: Int) {
  _ = api.request("/homes/h{i}", web.Request { method: "DELETE" })
}

fn check_new_figures(api: web.Client) {
  timed("saving a machine", () => put(api, "/machines/m199", `{"kind":"breaker","level_db":90}`))
  timed("removing a home and adding it again", () => {
    remove_home(api, 99)
    put(api, "/homes/h99", home())
  })
}

// The first day is still empty.
fn check_refused_bookings(api: web.Client, first: Date) {
  if book(api, day(first, 1), 100, "00:01").json().at("error").text() != "day_full" {
    panic("a day took a 101st booking")
  }

  timed("refusing a booking that's over the daily limits", () => {
    refusal = book(api, first, 199, "24:00").json()
    if refusal.at("proposals").item(0).at("end").text() != "02:24" { panic("a wrong proposal") }
  })
}

fn check_ceilings(api: web.Client, first: Date) {
  timed("refusing a level that's over the ceilings all year", () => {
    body = `{"kind":"drill","level_db":70.1}`
    request = web.Request { method: "PUT", body: :bytes("application/json", body) }
    :response(response) = api.send("/machines/m0", request) else panic("the server didn't answer")
    refusal = response.json()
    if refusal.at("homes").items().count() != 100
        or refusal.at("dates").items().count() != days - 1 {
      panic("some of the work in the way isn't listed")
    }
  })

  for i in 0..99 {
    if book(api, first, i, "01:00").status != 201 { panic("a booking was refused") }
  }

  timed("refusing a booking that's over the ceilings", () => {
    refusal = book(api, first, 199, "24:00").json()
    if refusal.at("error").text() != "over_ceiling" { panic("a wrong reason") }
    if refusal.at("proposals").item(0).at("start").text() != "01:00" { panic("a wrong proposal") }
  })
}

fn check_reads(api: web.Client, first: Date) {
  timed("reading a month's forecast", () => {
    forecast = api.get("/homes/h0/forecast?from={day(first, 1)}&days=31").json()
    loudest = forecast.at("days").item(30).at("ceilings").item(11).at("loudest_db")
    if loudest.float() != 70 { panic("a wrong level") }
  })

  timed("reading all the figures", () => _ = api.get("/figures"))
}

// The first day has room for one more booking, and the next is full.
fn check_changes(api: web.Client, first: Date) {
  full = day(first, 1)
  booking = api.get("/days/{full}").json().at("bookings").item(0)
  path: Url = "/bookings/{booking.at("id").text()}"
  timed("refusing a change to a booking", () => {
    refusal = send_work(api, "PUT", path, full, 100, "24:00").json()
    if refusal.at("proposals").item(0).at("end").text() != "02:24" { panic("a wrong proposal") }
  })

  timed(
    "moving a booking to another day and back",
    () => for date in [first, full] {
      if send_work(api, "PUT", path, date, 100, "02:24").status != 200 {
        panic("a change was refused")
      }
    },
  )
}

fn main() {
  var server = start()
  api = quarry.log_in()
  first = day(time.date(Clock.now()), 2)  // It's still to come if midnight passes meanwhile.
  set_up_site(api)
  fill_diary(api, first)
  check_new_figures(api)
  check_refused_bookings(api, first)
  check_ceilings(api, first)
  check_reads(api, first)
  check_changes(api, first)

  _ = exec.stop(server, :kill, 0s)
  server = start()
  forecast = api.get("/homes/h99/forecast?from={day(first, days - 1)}").json()
  if forecast.at("days").item(0).at("level_db").float() != 60 { panic("some work is lost") }
  if exec.stop(server, :term, 10s) is not :exited(0) { panic("the server didn't stop cleanly") }
}
