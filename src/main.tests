// Tests that cover every route.
import server/access_test { Customer }
import server/request_search
import server/scenarios { anonymous }
import server/two_worlds
import ./scenes { book, log_in, neighbor, request_quiet, tomorrow, with_quarry, work }

with scenarios

// The quarry's work is heard at every home, so it belongs here and not to one neighbor's set-up.
fn with_server(scene: fn()) {
  with_quarry(manager => {
    canceled = book(manager, work("breaker", "north", "08:00", "09:00"))
    expect manager.delete(scenes.booking_path(canceled)).status() == 204
    _ = book(manager, work("drill", "north", "08:00", "10:00"))
    expect manager.get("/days/{tomorrow}").status() == 200
    scene()
  })
}

const staff_routes: List<Text> = [
  "/figures",
  "/machines/*",
  "/faces/*",
  "/homes/:id",
  "/members/*",
  "/bookings/*",
  "/days/*",
  "/quiet-periods/waiting",
  "/quiet-periods/:id/grant",
  "/quiet-periods/:id/decline",
]

// Makes a neighbor with a home of their own, and sends the requests that are hard to guess.
fn set_up_neighbor(name: Str) -> Customer {
  manager = log_in("meg")
  figures = scenes.home(near: "north").replace("By the", "{name} by the")
  expect manager.put("/homes/{name}", figures).status() == 200
  resident = neighbor(manager, name, home_id: name)
  expect resident.get("/homes/{name}/forecast").status() == 200
  expect manager.post("{request_quiet(resident, "12:00", "14:00")}/grant", "").status() == 200
  _ = request_quiet(resident, "09:00", "11:00")
  expect manager.put("/faces/spare", `{"description":"Worked out"}`).status() == 200
  Customer { people: [resident], staff: [manager], staff_only: staff_routes }
}

test "each route keeps neighbors apart, and out of the quarry's own routes" {
  set_time_limit(5m)

  // This test can't repeat a sign-up, since the name is then taken. accounts.tests covers joining.
  access_test.run(with_server, set_up_neighbor, [:untested("POST /join")])
}

test "no sequence of requests breaks a rule or panics" (seed: request_search.Seed) {
  request_search.run(with_server, seed, set_up_neighbor)
}

test "no other neighbor can tell that Ann has asked for quiet" {
  two_worlds.run(with_server, worlds => {
    manager = log_in("meg")
    (ann, bo) = (neighbor(manager, "ann", "mill"), neighbor(manager, "bo", "farm"))
    _ = worlds.secretly(
      owner: ann,
      outsiders: [bo, anonymous()],
      () => ann.post("/quiet-periods", scenes.quiet_hours("12:00", "14:00")),
    )
  })
}
