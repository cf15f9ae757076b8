import server/scenarios { anonymous, kill, start }
import ./scenes { home, join, log_in, with_quarry, with_server }

with scenarios

const drill = `{"kind":"drill","level_db":90}`

test "only the manager enters a machine" {
  with_server(() => {
    expect anonymous().put("/machines/drill", drill).status() == 401
    expect join("ann").put("/machines/drill", drill).status() == 403
    expect log_in("meg").put("/machines/drill", drill).json_at("level_db") == "90.0"
  })
}

test "a machine's figures are checked" {
  with_server(() => {
    manager = log_in("meg")
    expect manager.put("/machines/Big%20Drill", drill).status() == 404
    for level in ["39.9", "140.1", "90.05", "null"] {
      expect manager.put("/machines/drill", drill.replace("90", level)).status() == 400
    }
  })
}

test "a home's figures are checked" {
  with_quarry(manager => {
    good = home(near: "north")
    for bad in [
      good.replace(`"south"`, `"west"`),
      good.replace("1000", "0"),
      good.replace(`"screening_db":5`, `"screening_db":-5`),
      home(near: "north", limit_db: 121),
      home(near: "north", loud_days: -1),
    ] {
      expect manager.put("/homes/mill", bad).status() == 400
    }
  })
}

test "the figures survive a crash" {
  with_quarry(manager => {
    kill()
    start([])
    saved = manager.get("/figures")
    expect saved.text_at("machines.breaker.kind") == "breaker"
    expect saved.text_at("faces.south.description") == "A face"
    expect saved.json_at("homes.mill.paths.south") == `{"distance_m":1000,"screening_db":5.0}`
  })
}
