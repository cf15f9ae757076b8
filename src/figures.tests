import server/scenarios { anonymous }
import ./scenes { join, log_in, with_server }

with scenarios

const drill = `{"kind":"drill","level_db":90}`

test "only the manager enters a machine" {
  with_server(() => {
    expect anonymous().put("/machines/drill", drill).status() == 401
    expect join("ann").put("/machines/drill", drill).status() == 403
    expect log_in("meg").put("/machines/drill", drill).json_at("level_db") == "90.0"
  })
}

test "a machine's figures are checked" {
  with_server(() => {
    manager = log_in("meg")
    expect manager.put("/machines/Big%20Drill", drill).status() == 404
    for level in ["39.9", "140.1", "90.05", "null"] {
      expect manager.put("/machines/drill", drill.replace("90", level)).status() == 400
    }
  })
}
