// Tests that cover every route.
import server/access_test { Customer }
import server/request_search
import server/scenarios { Reply, TestClient, anonymous }
import server/two_worlds
import ./scenes {
  book, ceiling, log_in, neighbor, request_quiet, tomorrow, with_ceilings, with_quarry, work,
}
import ./sound { Decibels }

with scenarios

// The quarry's work is heard at every home, so it belongs here and not to one neighbor's set-up.
fn with_server(scene: fn()) {
  with_quarry(manager => {
    canceled = book(manager, work("breaker", "north", "08:00", "09:00"))
    expect manager.delete(scenes.booking_path(canceled)).status() == 204
    _ = book(manager, work("drill", "north", "08:00", "10:00"))
    expect manager.get("/days/{tomorrow}").status() == 200
    scene()
  })
}

const staff_routes: List<Text> = [
  "/figures",
  "/machines/*",
  "/faces/*",
  "/homes/:id",
  "/members/*",
  "/bookings/*",
  "/days/*",
  "/quiet-periods/waiting",
  "/quiet-periods/:id/grant",
  "/quiet-periods/:id/decline",
]

// Makes a neighbor with a home of their own, and sends the requests that are hard to guess.
fn set_up_neighbor(name: Str) -> Customer {
  manager = log_in("meg")
  ceilings = [
    ceiling("08:00", "16:00", 70, ["mon", "tue"]),
    ceiling("00:00", "07:00", 42, ["sat", "sun"]),
  ]
  paths = [scenes.from_face("north", 100), scenes.from_face("south", 1000, 5)]
  figures = with_ceilings(scenes.home_with(paths, address: "{name} by the north face"), ceilings)
  expect manager.put("/homes/{name}", figures).status() == 200
  resident = neighbor(manager, name, home_id: name)
  expect resident.get("/homes/{name}/forecast").status() == 200
  expect manager.post("{request_quiet(resident, "12:00", "14:00")}/grant", "").status() == 200
  _ = request_quiet(resident, "09:00", "11:00")
  booking = scenes.booking_path(book(manager, work("crusher", "south", "15:00", "15:10")))
  expect manager.put(booking, work("crusher", "south", "15:05", "15:15")).status() == 200
  expect manager.delete(booking).status() == 204
  expect manager.put("/faces/spare", `{"description":"Worked out"}`).status() == 200
  Customer { people: [resident], staff: [manager], staff_only: staff_routes }
}

test "each route keeps neighbors apart, and out of the quarry's own routes" {
  set_time_limit(5m)

  // This test can't repeat a sign-up, since the name is then taken. accounts.tests covers joining.
  access_test.run(with_server, set_up_neighbor, [:untested("POST /join")])
}

test "no sequence of requests breaks a rule or panics" (seed: request_search.Seed) {
  request_search.run(with_server, seed, set_up_neighbor)
}

// Ann and Cy live at the mill, Bo lives at the farm, and Dee has only joined. Fred is a foreman.
data People {
  manager: TestClient,
  ann: TestClient,
  cy: TestClient,
  fred: TestClient,
  others: List<TestClient>,
}

fn people() -> People {
  manager = log_in("meg")
  People {
    manager,
    ann: neighbor(manager, "ann", "mill"),
    cy: neighbor(manager, "cy", "mill"),
    fred: scenes.foreman(manager, "fred"),
    others: [neighbor(manager, "bo", "farm"), scenes.join("dee"), anonymous()],
  }
}

fn ask_and_decide(manager: TestClient, member: TestClient, body: Str, decision: Str) -> Reply {
  asked = member.post("/quiet-periods", body)
  expect manager.post("/quiet-periods/{asked.text_at("id")}/{decision}", "").status() == 200
  asked
}

fn capped_home(near: Str, ceiling_db: Decibels) -> Text {
  with_ceilings(scenes.home(near), [ceiling("00:00", "24:00", ceiling_db)])
}

const lunchtime = scenes.quiet_hours("12:00", "14:00")

test "nobody but the manager can tell that Ann has asked for quiet, or been turned down" {
  set_time_limit(5m)
  is_declined = each(false, true)
  two_worlds.run(with_server, worlds => {
    People { manager, ann, cy, fred, others } = people()
    _ = worlds.secretly(owner: ann, outsiders: others + [cy, fred], () => {
      if is_declined { return ask_and_decide(manager, ann, lunchtime, "decline") }
      ann.post("/quiet-periods", lunchtime)
    })
  })
}

test "no other home can tell that Ann has been granted quiet" {
  set_time_limit(5m)
  two_worlds.run(with_server, worlds => {
    People { manager, ann, others, .. } = people()
    _ = worlds.secretly(
      owner: ann,
      outsiders: others,
      () => ask_and_decide(manager, ann, lunchtime, "grant"),
    )
  })
}

test "those who see Ann's granted quiet can't tell her reason" {
  set_time_limit(5m)
  two_worlds.run(with_server, worlds => {
    People { manager, ann, cy, fred, others } = people()
    for_sleep = scenes.quiet_hours("12:00", "14:00", reason: "Night shifts")
    _ = worlds.secretly_either(
      owner: ann,
      outsiders: others + [cy, fred],
      () => ask_and_decide(manager, ann, lunchtime, "grant"),
      () => ask_and_decide(manager, ann, for_sleep, "grant"),
    )
  })
}

test "no other home can tell the mill's figures, or whether it has a loud day" {
  set_time_limit(5m)
  two_worlds.run(with_server, worlds => {
    People { manager, ann, others, .. } = people()
    _ = worlds.secretly_either(
      owner: ann,
      outsiders: others,
      () => manager.put("/homes/mill", scenes.home(near: "north", limit_db: 40, loud_days: 3)),
      () => manager.put("/homes/mill", scenes.home(near: "south", limit_db: 60, loud_days: 0)),
    )
  })
}

test "no other home can tell the mill's ceilings, or its loudest hour" {
  set_time_limit(5m)
  two_worlds.run(with_server, worlds => {
    People { manager, ann, others, .. } = people()
    expect manager.put("/homes/farm", capped_home("south", 50)).status() == 200
    _ = book(manager, work("drill", "north", "09:02", "09:10", scenes.today))
    scenarios.move_clock(5m)
    _ = worlds.secretly_either(
      owner: ann,
      outsiders: others,
      () => manager.put("/homes/mill", capped_home("north", 61)),
      () => manager.put("/homes/mill", scenes.home(near: "south")),
    )
  })
}

test "whichever settings a restart leaves out, the server never runs by another time of day" {
  (zone, hour) = each(("Asia/Tokyo", "18"), ("Europe/Paris", "10"), ("America/Denver", "02"))
  (has_manager, has_zone) = (each(true, false), each(true, false))
  with_quarry(manager => {
    scenarios.start(["TIME_ZONE={zone}"])
    booked = book(manager, work("drill", "north", "{hour}:10", "{hour}:50", scenes.today))
    scenarios.move_clock(30m)

    var left_out = List<Text>()
    if not has_manager { left_out += ["MANAGER_NAME=", "MANAGER_PASSWORD="] }
    if not has_zone { left_out.push("TIME_ZONE=") }
    scenarios.send_sigterm()
    since = scenarios.checkpoint()
    scenarios.start(left_out)
    if has_zone or scenarios.program_is_running() {
      canceled = manager.delete(scenes.booking_path(booked))
      expect canceled.status() == 200 and canceled.text_at("end") == "{hour}:31"
    } else {
      expect since.exit_codes() == [2]
    }
  })
}
