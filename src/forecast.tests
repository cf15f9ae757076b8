import server/scenarios { anonymous }
import ./scenes { book, neighbor, request_quiet, with_quarry, work }

with scenarios

test "a neighbor reads the week ahead at their own address" {
  with_quarry(manager => {
    (ann, bo) = (neighbor(manager, "ann", "mill"), neighbor(manager, "bo", "farm"))
    _ = book(manager, work("breaker", "north", "08:00", "10:24"))
    expect manager.post("{request_quiet(ann, "12:00", "14:00")}/grant", "").status() == 200

    mill = ann.get("/homes/mill/forecast")
    expect mill.text_at("address") == "By the north face" and mill.int_at("days.size") == 7
    expect mill.json_at("loud_days") == `[{"year":2027,"allowed":1,"used":["2027-03-02"],"left":0}]`
    expect mill.json_at("days.0")
      == `{"date":"2027-03-01","level_db":null,"limit_db":50.0,"is_loud":false,"ceilings":[],"work":[],"quiet_periods":[]}`
    expect mill.json_at("days.1.level_db") == "60.0" and mill.json_at("days.1.is_loud") == "true"
    expect mill.json_at("days.1.work")
      == `[{"kind":"breaker","face":"north","start":"08:00","end":"10:24"}]`
    expect mill.json_at("days.1.quiet_periods") == `[{"start":"12:00","end":"14:00"}]`

    farm = bo.get("/homes/farm/forecast")
    expect farm.json_at("days.1.level_db") == "35.0" and farm.int_at("loud_days.0.left") == 1
    expect farm.json_at("days.1.quiet_periods") == "[]"
  })
}

test "a forecast is for the people who live there, and the quarry's staff" {
  with_quarry(manager => {
    path = "/homes/mill/forecast"
    expect anonymous().get(path).status() == 401
    expect scenes.foreman(manager, "fred").get(path).status() == 200
    ann = scenes.join("ann")
    for (rights, status) in [(`{"home":"mill"}`, 200), (`{}`, 404), (`{"home":"farm"}`, 404)] {
      expect manager.put(scenes.member_path(ann), rights).status() == 200
      expect ann.get(path).status() == status
    }
  })
}

test "a forecast over the new year shows both allowances" {
  with_quarry(manager => {
    _ = book(manager, work("breaker", "north", "08:00", "12:00", "2028-01-01"))
    reply = manager.get("/homes/mill/forecast?from=2027-12-31&days=2")
    expect reply.int_at("loud_days.0.left") == 1 and reply.int_at("loud_days.1.left") == 0
  })
}

test "a forecast's dates are checked" {
  with_quarry(manager => {
    for query in ["from=2027-02-28", "from=9999-12-31", "days=0", "days=32"] {
      expect manager.get("/homes/mill/forecast?{query}").status() == 400
    }
  })
}
