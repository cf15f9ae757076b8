// Tests that cover every route.
import server/access_test { Customer }
import server/request_search
import server/scenarios
import ./scenes { book, log_in, neighbor, tomorrow, with_quarry, work }

with scenarios

fn with_server(scene: fn()) { with_quarry(_ => scene()) }

fn set_up_neighbor(name: Str) -> Customer {
  manager = log_in("meg")
  figures = scenes.home(near: "north").replace("By the", "{name} by the")
  expect manager.put("/homes/{name}", figures).status() == 200
  expect manager.put("/machines/{name}", scenes.machine("drill", 80)).status() == 200
  canceled = book(manager, work("drill", "north", "08:00", "08:01"))
  expect manager.delete(scenes.booking_path(canceled)).status() == 204
  _ = book(manager, work(name, "north", "08:00", "10:00"))
  expect manager.get("/days/{tomorrow}").status() == 200
  resident = neighbor(manager, name, home_id: name)
  _ = scenes.request_quiet(resident, "12:00", "14:00")
  Customer {
    people: [resident],
    staff: [manager],
    staff_only: [
      "/figures", "/machines/*", "/faces/*", "/homes/:id", "/members/*", "/bookings/*", "/days/*",
      "/quiet-periods/waiting", "/quiet-periods/:id/grant", "/quiet-periods/:id/decline",
    ],
  }
}

test "each route keeps neighbors apart, and out of the quarry's own routes" {
  set_time_limit(5m)
  access_test.run(with_server, set_up_neighbor)
}

test "no sequence of requests breaks a rule or panics" (seed: request_search.Seed) {
  request_search.run(with_server, seed, set_up_neighbor)
}
