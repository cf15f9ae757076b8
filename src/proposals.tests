import json
import random
import server/scenarios { Reply, TestClient }
import ./scenes { book, home, offers, with_quarry, work }

with scenarios

test "refused work is offered shorter hours or another face, and either can be booked" {
  with_quarry(manager => {
    expect manager.put("/homes/mill", home(near: "north", loud_days: 0)).status() == 200
    expect manager.put("/faces/west", `{"description":"Not yet measured"}`).status() == 200
    refused = manager.post("/bookings", work("drill", "north", "08:00", "16:00"))
    expect refused.int_at("proposals.size") == 2
    expect refused.json_at("proposals.0")
      == `{"kind":"shorter_hours","face":"north","start":"08:00","end":"10:24","uses_loud_day_at":[]}`
    expect refused.json_at("proposals.1")
      == `{"kind":"another_face","face":"south","start":"08:00","end":"16:00","uses_loud_day_at":["farm"]}`

    (face, end) = each(("north", "10:24"), ("south", "16:00"))
    _ = book(manager, work("drill", face, "08:00", end))
  })
}

test "a foreman who keeps the loud days is only offered work that uses none" {
  with_quarry(manager => {
    body = scenes.keeping_loud_days(work("drill", "north", "08:00", "16:00"))
    refused = manager.post("/bookings", body)
    expect refused.text_at("error") == "needs_loud_day" and refused.json_at("homes") == `["mill"]`
    expect refused.int_at("proposals.size") == 1 and refused.text_at("proposals.0.end") == "10:24"
  })
}

test "nothing is offered once a home can take no more" {
  with_quarry(manager => {
    expect manager.put("/homes/mill", home(near: "north", loud_days: 0)).status() == 200
    _ = book(manager, work("drill", "north", "08:00", "10:24"))
    refused = manager.post("/bookings", work("crusher", "north", "08:00", "09:00"))
    expect refused.json_at("proposals") == "[]"
  })
}

const dates: List<Text> = ["2027-03-02", "2027-03-03"]
const machines: List<Text> = ["drill", "breaker", "crusher"]
const faces: List<Text> = ["north", "south"]

// Changes or removes a figure. That's often refused, which is fine.
fn draw_figure(edit rng: random.Rng, manager: TestClient) {
  home_path = "/homes/{["mill", "farm", "inn"][rng.below(3)]}"
  machine_path = "/machines/{machines[rng.below(3)]}"
  _ = match rng.below(10) {
    0..=3 => manager.put(home_path, home(faces[rng.below(2)], 45 + rng.below(10), rng.below(2)))
    4 => manager.delete(home_path)
    5 | 6 => manager.put(machine_path, scenes.machine("drill", 70 + rng.below(20)))
    7 => manager.delete(machine_path)
    8 => manager.delete("/faces/south")
    else => manager.put("/faces/south", `{"description":"A face"}`)
  }
}

// Asks for work, or to change a booking to it, and takes up any one of the proposals instead.
fn draw_work(edit rng: random.Rng, manager: TestClient) {
  (machine, date, hour) = (machines[rng.below(3)], dates[rng.below(2)], 10 + rng.below(8))
  booked = json.parse(manager.get("/days/{dates[rng.below(2)]}").body)
  changed = booked.at("bookings").item(rng.below(6)).at("id").opt_text()
  may_use_loud_days = rng.below(3) > 0
  wanted = work(machine, faces[rng.below(2)], "{hour}:00", "{hour + 1 + rng.below(5)}:00", date)
  refused = ask(manager, changed, wanted, may_use_loud_days)
  if not refused.contains("proposals") or offers(refused).is_empty() { return }

  offer = offers(refused)[rng.below(offers(refused).size)]
  [face, start, end] = offer.words().list() else panic("an offer has three words")
  taken = ask(manager, changed, work(machine, face, start, end, date), may_use_loud_days)
  expect taken.status() == if changed is none { 201 } else { 200 }
}

fn ask(manager: TestClient, changed: Text?, body: Str, may_use_loud_days: Bool) -> Reply {
  sent = if may_use_loud_days { body } else { scenes.keeping_loud_days(body) }
  id = changed else return manager.post("/bookings", sent)
  manager.put("/bookings/{id}", sent)
}

test "whatever has changed while the clock was ahead, anything that's proposed is accepted" {
  set_time_limit(5m)
  var rng = random.new(each(0..100))
  with_quarry(manager => {
    for _ in 0..4 {
      for _ in 0..6 { draw_work(edit rng, manager) }
      ahead = 1h * (24 + rng.below(60))
      scenarios.move_clock(ahead)
      for _ in 0..3 { draw_figure(edit rng, manager) }
      scenarios.move_clock(0h - ahead)
    }
  })
}
