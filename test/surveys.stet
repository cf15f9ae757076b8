// Checks that old distances don't slow the built server down. It compares a site that has been
// surveyed 650 times with one that hasn't. HOMES says how many homes they have.
import error
import exec
import settings
import system
import time
import web
import ./support/quarry { book, day, home, put }

const surveys = 650

fn set_up_site(folder: system.Setting, homes: Int, changes: Int) {
  server = quarry.start(folder)
  api = quarry.log_in()
  for i in 0..50 { put(api, "/faces/f{i}", `{"description":"A face"}`) }
  for i in 0..2 { put(api, "/machines/m{i}", `{"kind":"drill","level_db":70}`) }
  for distance_m in 100 + surveys - changes..=100 + surveys {
    body = home(distance_m)
    for i in 0..homes { put(api, "/homes/h{i}", body) }
  }

  for offset in 1..=365 {
    if book(api, day(time.date(Clock.now()), offset + 1), 0, "02:00").status != 201 {
      panic("a booking was refused")
    }
  }

  stop(server)
}

fn stop(take server: exec.Child) {
  if exec.stop(server, :term, 60s) is not :exited(0) { panic("the server didn't stop cleanly") }
}

// The quickest of several tries, since other work on this machine can only make one slower.
fn quickest(folder: system.Setting, request: fn(web.Client, Int) fails error.Error) -> Duration {
  server = quarry.start(folder)
  api = quarry.log_in()
  var best = forever
  for attempt in 0..6 {
    began = Clock.monotonic()
    request(api, attempt)
    best = min(best, Clock.monotonic() - began)
  }

  stop(server)
  best
}

// The sites take turns, so that a busy spell can't count against just one.
fn compare(name: Str, request: fn(web.Client, Int) fails error.Error) {
  var fresh = forever, surveyed = forever
  for _ in 0..3 {
    fresh = min(fresh, quickest("fresh", request))
    surveyed = min(surveyed, quickest("surveyed", request))
  }

  Console.print("{name}: {fresh} at first, and {surveyed} after {surveys} surveys")
  if surveyed > fresh * 2 { panic("old distances have slowed it down") }
}

fn main() {
  homes = settings.int("HOMES", 1, 100) else 3
  set_up_site("fresh", homes, changes: 0)
  set_up_site("surveyed", homes, changes: surveys)

  // The first machine has all of the work.
  for i in 0..2 {
    compare("saving machine {i}", (api, attempt) => {
      put(api, "/machines/m{i}", `{"kind":"drill","level_db":` + "{72 + attempt}}")
    })
  }
}
