import server/scenarios { kill, start }
import ./scenes { ceiling, home, with_ceilings, with_field, with_quarry }

with scenarios

test "a home's ceilings are shown as they were given, until it's saved with an empty list" {
  with_quarry(manager => {
    given = [ceiling("23:00", "24:00", 42.5, ["sun", "mon"]), ceiling("07:00", "19:00", 120)]
    shown = "[{given.join(",")}]"
    saved = manager.put("/homes/mill", with_ceilings(home(near: "north"), given))
    expect saved.status() == 200 and saved.json_at("ceilings") == shown
    kill()
    start([])
    expect manager.get("/figures").json_at("homes.mill.ceilings") == shown

    emptied = manager.put("/homes/mill", with_ceilings(home(near: "north"), []))
    expect emptied.json_at("ceilings") == "[]"
    expect manager.get("/figures").json_at("homes.mill.ceilings") == "[]"
  })
}

test "a home's ceilings are checked" {
  with_quarry(manager => {
    (mill, good) = (home(near: "north"), ceiling("07:00", "08:00", 20))
    expect manager.put("/homes/mill", with_ceilings(mill, List.filled(12, good))).status() == 200
    figures = manager.get("/figures").body
    expect manager.put("/homes/mill", with_ceilings(mill, List.filled(13, good))).status() == 400
    expect manager.put("/homes/mill", with_field(mill, "ceilings", "null")).status() == 400
    for bad in [
      ceiling("07:00", "19:00", 62, []),
      ceiling("07:00", "19:00", 62, ["mon", "mon"]),
      ceiling("07:00", "19:00", 62, ["mon", "tue", "mon"]),
      ceiling("07:00", "19:00", 62, ["monday"]),
      ceiling("22:00", "06:00", 62),
      ceiling("07:00", "07:59", 62),
      ceiling("23:00", "24:01", 62),
      ceiling("07:00", "19:00", 19.9),
      ceiling("07:00", "19:00", 120.1),
      good.replace("20.0", "62.05"),
      good.replace(`,"ceiling_db":20.0`, ""),
      good.replace(`"start"`, `"colour":"red","start"`),
    ] {
      expect manager.put("/homes/mill", with_ceilings(mill, [bad])).status() == 400
    }

    expect manager.get("/figures").body == figures
  })
}
