import json
import random
import server/scenarios { TestClient }
import ./calendar
import ./main
import ./scenes { book, foreman, member_path, neighbor, with_quarry, work }

with scenarios

test "joining gives no rights" {
  with_quarry(_ => {
    ann = scenes.join("ann")
    expect ann.get("/me").json_at("home") == "null"
    expect ann.get("/figures").status() == 403
    expect ann.put(member_path(ann), `{"home":"mill"}`).status() == 403
  })
}

test "logging out ends just the session that asks" {
  with_quarry(_ => {
    (first, second) = (scenes.join("fred"), scenes.log_in("fred"))
    expect first.post("/logout", "").status() == 204
    if each(false, true) { scenarios.start([]) }
    expect first.get("/me").status() == 401 and second.get("/me").status() == 200
  })
}

test "a foreman reads the figures until they're dismissed, and never changes them" {
  with_quarry(manager => {
    fred = foreman(manager, "fred")
    expect fred.get("/figures").status() == 200
    expect fred.put("/machines/drill", scenes.machine("drill", 40)).status() == 403
    expect manager.put(member_path(fred), `{}`).status() == 200
    expect fred.get("/figures").status() == 403
  })
}

test "a neighbor is given a home that exists" {
  with_quarry(manager => {
    ann = neighbor(manager, "ann", "mill")
    expect manager.put(member_path(ann), `{"home":"inn","is_foreman":true}`).status() == 400
    expect ann.get("/me").text_at("home") == "mill"
    expect ann.get("/me").json_at("is_foreman") == "false"
  })
}

test "the manager can't lose their role" {
  with_quarry(manager => {
    expect manager.put(member_path(manager), `{}`).status() == 403
  })
}

fn restart_with_manager(name: Str) {
  scenarios.start(["MANAGER_NAME={name}", "MANAGER_PASSWORD={name} password"])
}

test "a manager who has been replaced has only the rights that the new one gives" {
  with_quarry(meg => {
    _ = book(meg, work("drill", "north", "08:00", "16:00"))
    restart_with_manager("max")
    for former in [meg, scenes.log_in("meg")] {
      expect former.put("/faces/west", `{"description":"A face"}`).status() == 403
      expect former.get("/figures").status() == 403
    }

    manager = scenes.log_in("max")
    expect manager.get("/days/{scenes.tomorrow}").int_at("bookings.size") == 1
    expect manager.put(member_path(meg), `{"is_foreman":true}`).status() == 200
    _ = book(meg, work("drill", "north", "16:00", "17:00"))

    expect not is_started("meg", "meg password")
    restart_with_manager(each("max", ""))
    expect manager.get("/me").json_at("is_manager") == "true"
    expect meg.get("/me").json_at("is_manager") == "false"
    expect meg.get("/me").json_at("is_foreman") == "true"
  })
}

// Stops the server and starts it again. It either serves, or exits with a failure and answers
// nothing.
fn is_started(name: Str, password: Str) -> Bool {
  if scenarios.program_is_running() { scenarios.send_sigterm() }
  since = scenarios.checkpoint()
  scenarios.start(["EARLY=", "MANAGER_NAME={name}", "MANAGER_PASSWORD={password}"])
  is_serving = scenarios.anonymous().get("/healthz").end is :status(_)
  if not is_serving {
    expect since.exit_codes() == [2] and since.was_logged("error: MANAGER_")
  }

  is_serving
}

fn manager_names(manager: TestClient) -> List<Text> {
  page = manager.get("/members")
  List
    .filled_by(page.int_at("items.size"), i => "items.{i}")
    .filter(item => page.json_at("{item}.is_manager") == "true")
    .map(item => page.text_at("{item}.name"))
}

test "a handover to a name that's taken, or with a poor password, is refused and says why" {
  with_quarry(meg => {
    _ = neighbor(meg, "max", "mill")
    members = meg.get("/members").body
    for (name, password, why) in [
      ("max", "max password", "isn't a manager"),
      ("mo", "", "MANAGER_PASSWORD"),
      ("mo", "short", "too short"),
      ("mo", "password123", "too common"),
    ] {
      since = scenarios.checkpoint()
      expect not is_started(name, password) and since.was_logged(why)
    }

    expect is_started("", "")
    expect meg.get("/members").body == members
  })
}

test "a former manager's name is refused, and the present one's starts with any password" {
  with_quarry(_ => {
    expect is_started("mo", "mo password")
    expect manager_names(scenes.log_in("mo")) == ["mo"]
    expect not is_started("meg", "meg password")
    for (name, password) in [("mo", ""), ("Mo", "another good one"), ("mo", "short")] {
      expect is_started(name, password)
      expect manager_names(scenes.log_in("mo")) == ["mo"]
    }
  })
}

test "a handover that can't be saved is refused" {
  with_quarry(meg => {
    scenarios.send_sigterm()
    scenarios.set_disk_fault(:full)
    expect not is_started("max", "max password")
    scenarios.set_disk_fault(:ok)
    expect is_started("", "") and manager_names(meg) == ["meg"]
  })
}

fn either_version() -> u8 {
  if not settings.has("EARLY") { return main.main() }
  early_main() catch _ { return 1 }
  0
}

// Adds a manager as version 178e257 did, which left the others their role.
fn early_main() {
  quarry_zone = calendar.zone_from_settings()
  with settings.Given = settings.give(quarry_zone), saved_state.Store = database.open() {
    members.add_admin_from_env("MANAGER_NAME", "MANAGER_PASSWORD", database, manager_role)
  }
}

// This leaves the server stopped.
fn add_as_early_version(name: Str) {
  if scenarios.program_is_running() { scenarios.send_sigterm() }
  since = scenarios.checkpoint()
  scenarios.start(["EARLY=1", "MANAGER_NAME={name}", "MANAGER_PASSWORD={name} password"])
  expect since.exit_codes() == [0]
}

test "a manager who was replaced under an early version loses that role at the next named start" {
  scenarios.run(either_version, settings: scenes.first_settings, () => {
    meg = scenes.set_up_quarry()
    _ = book(meg, work("drill", "north", "08:00", "16:00"))
    add_as_early_version("max")
    expect not is_started("", "")

    expect is_started("max", "")
    manager = scenes.log_in("max")
    expect manager_names(manager) == ["max"]
    expect meg.put("/faces/west", `{"description":"A face"}`).status() == 403
    expect meg.get("/figures").status() == 403
    expect manager.get("/days/{scenes.tomorrow}").int_at("bookings.size") == 1

    expect manager.put(member_path(meg), `{"is_foreman":true}`).status() == 200
    for name in ["max", ""] {
      expect is_started(name, "") and meg.get("/me").json_at("is_foreman") == "true"
    }
  })
}

test "a start that names a manager leaves them the only one, or is refused and changes no rights" {
  set_time_limit(120s)
  var rng = random.new(each(0..16))
  added_early: List<Text> = each([], ["max"], ["max", "mo"])
  scenarios.run(either_version, settings: scenes.first_settings, () => {
    meg = scenes.set_up_quarry()
    var people: Map<Text, TestClient> =
      Map.of_pairs([("meg", meg), ("ann", neighbor(meg, "ann", "mill"))])
    var managers: List<Text> = added_early + ["meg"], foremen = Set<Text>()
    for name in added_early { add_as_early_version(name) }
    for _ in 0..10 {
      name = ["meg", "max", "mo", "ann", ""][rng.below(5)]
      if managers.size == 1 and people.has(name) and managers != [name] and rng.below(2) == 0 {
        rights = json.object().put("is_foreman", true).put("home", "mill").finish()
        expect people[managers[0]].put(member_path(people[name]), rights).status() == 200
        foremen.add(name)
      } else {
        has_good_password = rng.below(2) == 0
        poor = ["", "short", "password123"][rng.below(3)]
        spelling = if rng.below(2) == 0 { name } else { name.upper_ascii() }
        is_serving = is_started(spelling, if has_good_password { "{name} password" } else { poor })
        if name != "" {
          expect is_serving == (managers.has(name) or (not people.has(name) and has_good_password))
          if is_serving { managers = [name] }
        }

        expect (is_serving or is_started("", "")) == (managers.size == 1)
        if managers.size > 1 { continue }
        for who in added_early + managers {
          if not people.has(who) { people[who] = scenes.log_in(who) }
        }
      }

      expect people[managers[0]].get("/members").int_at("items.size") == people.size
      for who, member in people {
        is_staff = managers.has(who) or foremen.has(who)
        expect (member.get("/members").status() == 200) == managers.has(who)
        expect (member.get("/figures").status() == 200) == is_staff
        expect (member.get("/homes/mill/forecast").status() == 200) == (is_staff or who == "ann")
      }
    }
  })
}

test "members are listed a page at a time" {
  with_quarry(manager => {
    for name in ["ann", "bo"] { _ = scenes.join(name) }
    first = manager.get("/members?limit=2")
    second = manager.get("/members?limit=2&cursor={first.text_at("next")}")
    expect first.int_at("items.size") == 2 and second.int_at("items.size") == 1
    expect second.json_at("next") == "null"
  })
}
