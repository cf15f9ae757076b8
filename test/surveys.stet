// Checks that old distances don't slow the built server down. It compares a site that has been
// surveyed 650 times with one that hasn't. HOMES says how many homes they have.
import exec
import json
import settings
import system
import time
import web
import ./support/quarry { book, day, home, put }

const surveys = 650

fn set_up_site(folder: system.Setting, homes: Int, changes: Int) {
  server = quarry.start(folder)
  api = quarry.log_in()
  for i in 0..50 { put(api, "/faces/f{i}", `{"description":"A face"}`) }
  for i in 0..2 { put(api, "/machines/m{i}", `{"kind":"drill","level_db":70}`) }
  for distance_m in 100 + surveys - changes..=100 + surveys {
    body = home(distance_m)
    for i in 0..homes { put(api, "/homes/h{i}", body) }
  }

  for offset in 1..=365 {
    if book(api, day(time.date(Clock.now()), offset + 1), 0, "02:00").status != 201 {
      panic("a booking was refused")
    }
  }

  stop(server)
}

fn stop(take server: exec.Child) {
  if exec.stop(server, :term, 60s) is not :exited(0) { panic("the server didn't stop cleanly") }
}

// Each way that a request comes to add up what homes hear, without changing a distance.
type Request = save_busy_machine | save_idle_machine | book_and_cancel | be_refused | read_forecast

fn Request.send(self, api: web.Client, attempt: Int) {
  machine = json.object().put("kind", "drill").put("level_db", 72 + attempt).finish()
  date = day(time.date(Clock.now()), 5)
  match self {
    :save_busy_machine => put(api, "/machines/m0", machine)
    :save_idle_machine => put(api, "/machines/m1", machine)
    :book_and_cancel => {
      id = book(api, date, 1, "02:00").json().at("booking").at("id").text()
      _ = api.request("/bookings/{id}", web.Request { method: "DELETE" })
    }
    :be_refused => if book(api, date, 0, "03:00").json().at("proposals").items().count() != 1 {
      panic("a wrong proposal")
    }
    :read_forecast => _ = api.get("/homes/h0/forecast?days=31")
  }
}

// Keeps each request's quickest time, since other work on this machine can only make one slower.
fn time_requests(folder: system.Setting, edit quickest: Map<Request, Duration>) {
  server = quarry.start(folder)
  api = quarry.log_in()
  for attempt in 0..8 {
    for request in Request.all {
      began = Clock.monotonic()
      request.send(api, attempt)
      quickest[request] = min(quickest.get(request) else forever, Clock.monotonic() - began)
    }
  }

  stop(server)
}

fn main() {
  homes = settings.int("HOMES", 1, 100) else 3
  set_up_site("fresh", homes, changes: 0)
  set_up_site("surveyed", homes, changes: surveys)

  // The sites take turns, so that a busy spell can't count against just one.
  var fresh = Map<Request, Duration>(), surveyed = Map<Request, Duration>()
  for _ in 0..5 {
    time_requests("fresh", edit fresh)
    time_requests("surveyed", edit surveyed)
  }

  for request, at_first in fresh {
    Console.print("{request}: {at_first} at first, and {surveyed[request]} after the surveys")
  }

  if fresh.any((request, at_first) => surveyed[request] > at_first * 2) {
    panic("old distances have slowed a request down")
  }
}
