import json
import random
import tasks
import server/scenarios { Reply, TestClient }
import ./scenes {
  book, member_path, neighbor, quiet_hours, request_quiet, today, with_quarry, work,
}

with scenarios

test "only a neighbor requests quiet, and only for hours that are still to come" {
  with_quarry(manager => {
    expect scenes.join("bo").post("/quiet-periods", quiet_hours("12:00", "14:00")).status() == 403
    ann = neighbor(manager, "ann", "mill")
    expect ann.post("/quiet-periods", quiet_hours("08:00", "14:00", today)).status() == 400
    asked = ann.post("/quiet-periods", quiet_hours("12:00", "14:00", today))
    expect asked.text_at("status") == "requested" and asked.text_at("home") == "mill"
  })
}

test "a reason has at most 500 characters, however many bytes they take" {
  scenes.with_mill(scenes.plain_mill(), manager => {
    ann = neighbor(manager, "ann", "mill")
    for (length, status) in [(500, 201), (501, 400)] {
      body = quiet_hours("12:00", "13:00", reason: "é".repeat(length))
      expect ann.post("/quiet-periods", body).status() == status
    }
  })
}

// That field of each item on a page.
fn column(page: Reply, field: Str) -> List<Text> {
  List.filled_by(page.int_at("items.size"), i => page.text_at("items.{i}.{field}"))
}

test "requests are listed by date, and block no work while they wait or once they're declined" {
  scenes.with_mill(scenes.plain_mill(), manager => {
    ann = neighbor(manager, "ann", "mill")
    (thursday, friday, saturday) = ("2027-03-04", "2027-03-05", "2027-03-06")
    paths = [saturday, thursday, friday].map(date => request_quiet(ann, "12:00", "13:00", date))
    first = manager.get("/quiet-periods/waiting?limit=2")
    expect column(first, "date") == [thursday, friday]
    second = manager.get("/quiet-periods/waiting?limit=2&cursor={first.text_at("next")}")
    expect column(second, "date") == [saturday] and second.json_at("next") == "null"

    expect manager.post("{paths[1]}/decline", "").status() == 200
    own = ann.get("/quiet-periods")
    expect column(own, "date") == [thursday, friday, saturday]
    expect column(own, "status") == ["declined", "requested", "requested"]
    for date in [thursday, friday] {
      _ = book(manager, work("drill", "north", "12:00", "13:00", date))
    }
  })
}

test "a request is only seen and withdrawn by the neighbor who made it" {
  with_quarry(manager => {
    ann = neighbor(manager, "ann", "mill")
    bo = neighbor(manager, "bo", each("mill", "farm"))
    path = request_quiet(ann, "12:00", "14:00")
    expect bo.get("/quiet-periods").int_at("items.size") == 0
    expect bo.delete(path).status() == 404 and manager.delete(path).status() == 404
    expect ann.get("/quiet-periods").text_at("items.0.reason") == "A wedding"
    expect ann.delete(path).status() == 204
    expect ann.get("/quiet-periods").int_at("items.size") == 0
  })
}

test "a neighbor who has moved has no say over their old home's quiet" {
  with_quarry(manager => {
    ann = neighbor(manager, "ann", "mill")
    path = request_quiet(ann, "12:00", "14:00")
    expect manager.put(member_path(ann), `{"home":"farm"}`).status() == 200
    expect ann.get("/quiet-periods").int_at("items.size") == 0
    expect ann.delete(path).status() == 404
    expect manager.post("{path}/grant", "").text_at("error") == "moved_away"
  })
}

test "quiet that was granted to someone who has left stands until the manager withdraws it" {
  with_quarry(manager => {
    (ann, date) = (neighbor(manager, "ann", "mill"), "2027-03-06")
    path = request_quiet(ann, "08:00", "16:00", date)
    expect manager.post("{path}/grant", "").status() == 200
    day = manager.get("/days/{date}")
    expect manager.delete(path).status() == 404

    expect manager.put(member_path(ann), `{}`).status() == 200
    drilling = work("drill", "north", "08:00", "09:00", date)
    expect manager.post("/bookings", drilling).text_at("error") == "quiet_period"
    expect scenes.foreman(manager, "fred").delete(path).status() == 404
    expect neighbor(manager, "bo", "mill").delete(path).status() == 404
    expect manager.delete(path).status() == 204
    _ = book(manager, drilling)

    // The day's page is where the manager finds it.
    expect "/quiet-periods/{day.text_at("quiet_periods.0.id")}" == path
  })
}

type Fate = stays | leaves | moves | comes_back | home_removed | home_added_again

test "whatever becomes of its requester, exactly one person can withdraw a request" {
  set_time_limit(120s)
  (decision, fate, delay) = (each("", "grant", "decline"), each(Fate.all), each(0h, 48h))
  with_quarry(manager => {
    ann = neighbor(manager, "ann", "mill")
    path = request_quiet(ann, "12:00", "14:00")
    if decision != "" { expect manager.post("{path}/{decision}", "").status() == 200 }
    scenarios.move_clock(delay)

    if fate is not :stays {
      rights = if fate is :moves { `{"home":"farm"}` } else { `{}` }
      expect manager.put(member_path(ann), rights).status() == 200
    }

    if fate is :comes_back {
      expect manager.put(member_path(ann), `{"home":"mill"}`).status() == 200
    }

    if fate is :home_removed | :home_added_again {
      expect manager.delete("/homes/mill").status() == 204
    }

    var others: List<TestClient> = [scenes.foreman(manager, "fred")]
    if fate is not :home_removed {
      expect manager.put("/homes/mill", scenes.home(near: "north")).status() == 200
      others.push(neighbor(manager, "bo", "mill"))
    }

    (allowed, refused) = if fate is :stays | :comes_back { (ann, manager) } else { (manager, ann) }
    for member in others + [refused] { expect member.delete(path).status() == 404 }
    expect allowed.delete(path).status() == 204
    expect manager.get("/days/{scenes.tomorrow}").json_at("quiet_periods") == "[]"
  })
}

test "a neighbor has at most 400 upcoming requests" {
  with_quarry(manager => {
    ann = neighbor(manager, "ann", "mill")
    for _ in 0..400 { _ = request_quiet(ann, "12:00", "14:00", today) }
    expect ann.post("/quiet-periods", quiet_hours("12:00", "14:00")).status() == 409
    scenarios.move_clock(24h)
    _ = request_quiet(ann, "12:00", "14:00")
  })
}

test "requests that were left at an old home don't stop a neighbor asking at their new one" {
  with_quarry(manager => {
    ann = neighbor(manager, "ann", "mill")
    for _ in 0..400 { _ = request_quiet(ann, "12:00", "14:00", "2027-12-01") }
    expect manager.put(member_path(ann), `{"home":"farm"}`).status() == 200
    expect ann.post("/quiet-periods", quiet_hours("12:00", "14:00")).status() == 201
  })
}

fn listed_ids(member: TestClient) -> List<Text> {
  var ids = List<Text>(), cursor = ""
  loop {
    page = json.parse(member.get("/quiet-periods?limit=200&cursor={cursor}").body)
    for item in page.at("items").items() { ids.push(item.at("id").text()) }
    cursor = page.at("next").opt_text() else return ids
  }
}

test "whatever has happened, a neighbor is refused just when they have 400 that they can see" {
  set_time_limit(120s)
  var rng = random.new(each(0..4))
  with_quarry(manager => {
    ann = neighbor(manager, "ann", "mill")
    var day = 1
    for _ in 0..6 {
      for _ in listed_ids(ann).size..400 {
        _ = request_quiet(ann, "12:00", "14:00", "2027-03-{(day + rng.below(20)).zero_pad(2)}")
      }

      extra = ann.post("/quiet-periods", quiet_hours("12:00", "14:00", "2027-04-01"))
      expect extra.text_at("error") == "too_many_requests"

      path = "/quiet-periods/{listed_ids(ann)[rng.below(400)]}"
      match rng.below(6) {
        0 => expect ann.delete(path).status() == 204
        1 => expect manager.post("{path}/grant", "").status() == 200
        2 => expect manager.post("{path}/decline", "").status() == 200
        3 => expect manager.put(member_path(ann), `{"home":"farm"}`).status() == 200
        4 => expect manager.put(member_path(ann), `{"home":"mill"}`).status() == 200
        else => {
          scenarios.move_clock(24h)
          day += 1
        }
      }
    }
  })
}

test "a granted period admits no work at any face, even on a loud day" {
  with_quarry(manager => {
    path = request_quiet(neighbor(manager, "ann", "mill"), "12:00", "14:00")
    expect manager.post("{path}/grant", "").text_at("status") == "granted"
    _ = book(manager, work("breaker", "north", "08:00", "12:00"))

    refused = manager.post("/bookings", work("drill", each("north", "south"), "11:00", "16:00"))
    expect refused.text_at("error") == "quiet_period" and refused.int_at("proposals.size") == 1
    expect refused.text_at("proposals.0.start") == "14:00"

    day = manager.get("/days/{scenes.tomorrow}")
    id = path.trim_prefix("/quiet-periods/")
    expect day.json_at("quiet_periods")
      == `[{"id":"` + id + `","start":"12:00","end":"14:00","home":"mill"}]`
  })
}

test "booked work has to be canceled before quiet is granted" {
  with_quarry(manager => {
    path = request_quiet(neighbor(manager, "ann", "mill"), "12:00", "14:00")
    booked = book(manager, work("drill", "south", "13:59", "15:00"))
    expect manager.post("{path}/grant", "").text_at("error") == "work_booked"
    expect manager.delete(scenes.booking_path(booked)).status() == 204
    expect manager.post("{path}/grant", "").status() == 200
  })
}

test "the manager isn't told to cancel work that has already run into the hours asked for" {
  with_quarry(manager => {
    _ = book(manager, work("drill", "north", "11:00", "16:00", today))
    path = request_quiet(neighbor(manager, "ann", "mill"), "12:00", "16:00", today)
    scenarios.move_clock(3h + 5m)
    expect manager.post("{path}/grant", "").text_at("error") == "already_worked"
  })
}

test "a refused grant says to cancel work exactly when that would let it through" {
  (start, end) = (each("11:00", "12:00", "13:00"), each("13:30", "16:00"))
  delay = each(1h, 2h + 59m, 3h, 4h + 15m, 4h + 45m, 6h)
  with_quarry(manager => {
    booked = book(manager, work("drill", "north", start, end, today))
    path = request_quiet(neighbor(manager, "ann", "mill"), "12:00", "14:00", today)
    scenarios.move_clock(delay)
    says_to_cancel = manager.post("{path}/grant", "").text_at("error") == "work_booked"
    _ = manager.delete(scenes.booking_path(booked))
    expect manager.post("{path}/grant", "").status() == if says_to_cancel { 200 } else { 409 }
  })
}

test "only the manager decides, and only once" {
  with_quarry(manager => {
    path = request_quiet(neighbor(manager, "ann", "mill"), "12:00", "14:00")
    (first, second) = each(("grant", "decline"), ("decline", "grant"))
    fred = scenes.foreman(manager, "fred")
    expect fred.post("{path}/{first}", "").status() == 403
    expect fred.get("/quiet-periods/waiting").status() == 403
    expect manager.get("/quiet-periods/waiting").int_at("items.size") == 1
    expect manager.post("{path}/{first}", "").status() == 200
    expect manager.post("{path}/{second}", "").text_at("error") == "already_decided"
    expect manager.get("/quiet-periods/waiting").int_at("items.size") == 0
  })
}

test "hours that are over can't be granted" {
  with_quarry(manager => {
    path = request_quiet(neighbor(manager, "ann", "mill"), "12:00", "14:00", today)
    scenarios.move_clock(5h)
    expect manager.post("{path}/grant", "").text_at("error") == "in_the_past"
  })
}

test "when a grant races a booking, only one succeeds" {
  with_quarry(manager => {
    path = request_quiet(neighbor(manager, "ann", "mill"), "12:00", "14:00")
    fred = scenes.foreman(manager, "fred")
    drilling = work("drill", "north", "12:00", "13:00")
    statuses = simulate(only: [], () => tasks.map_index(2, i => {
      reply = if i == 0 {
        manager.post("{path}/grant", "")
      } else {
        fred.post("/bookings", drilling)
      }

      reply.status()
    }))

    expect statuses == [200, 409] or statuses == [409, 201]
  })
}
