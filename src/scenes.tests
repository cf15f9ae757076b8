// Helpers for the tests that run the real server on a simulated network, disk and clock. A scene
// begins on 2027-03-01, just after 09:00 UTC.
import json
import server/scenarios { Reply, TestClient, anonymous, as_user }
import ./main
import ./sound { Decibels }

pub const today = "2027-03-01"
pub const tomorrow = "2027-03-02"

// These are next week's. A scene's today is a Monday too.
pub const monday = "2027-03-08"
pub const tuesday = "2027-03-09"

pub const first_settings: [Str] = [
  "MANAGER_NAME=meg",
  "MANAGER_PASSWORD=meg password",
  "TIME_ZONE=Europe/London",
]

pub fn with_server(scene: fn()) { scenarios.run(main.main, settings: first_settings, scene) }

pub fn join(name: Str) -> TestClient { enter("/join", name) }
pub fn log_in(name: Str) -> TestClient { enter("/login", name) }

fn enter(path: Str, name: Str) -> TestClient {
  as_user(name).with_login(anonymous().post(path, "name={name}&password={name}+password", :form))
}

pub fn member_path(member: TestClient) -> Text { "/members/{member.get("/me").text_at("id")}" }

pub fn foreman(manager: TestClient, name: Str) -> TestClient {
  member = join(name)
  expect manager.put(member_path(member), `{"is_foreman":true}`).status() == 200
  member
}

pub fn neighbor(manager: TestClient, name: Str, home_id: Str) -> TestClient {
  member = join(name)
  rights = json.object().put("home", home_id).finish()
  expect manager.put(member_path(member), rights).status() == 200
  member
}

// Saves a figure that has to be accepted.
pub fn save(manager: TestClient, path: Str, body: Str) {
  expect manager.put(path, body).status() == 200
}

pub fn save_drill(manager: TestClient, level_db: Int) {
  save(manager, "/machines/drill", machine("drill", level_db))
}

pub const a_face = `{"description":"A face"}`

// Enters the north and south faces, these machines with their levels, and these homes. Each
// machine's id is its kind. It returns the manager.
fn set_up_site(machines: [(Str, Int)], homes: [(Str, Str)]) -> TestClient {
  manager = log_in("meg")
  for (kind, level_db) in machines { save(manager, "/machines/{kind}", machine(kind, level_db)) }
  for face in ["north", "south"] { save(manager, "/faces/{face}", a_face) }
  for (id, body) in homes { save(manager, "/homes/{id}", body) }
  manager
}

// The drill reaches the nearer home at 60 dB, so it can run for 144 minutes under a limit of 50 dB.
// It reaches the other at 35 dB. The crusher is just as loud, and the breaker is 10 dB louder.
pub fn set_up_quarry() -> TestClient {
  (mill, farm) = (home(near: "north"), home(near: "south"))
  set_up_site([("drill", 80), ("breaker", 90), ("crusher", 80)], [("mill", mill), ("farm", farm)])
}

// The mill is the only home, and the drill and the breaker are both 80 dB.
pub fn set_up_mill(figures: Str) -> TestClient {
  set_up_site([("drill", 80), ("breaker", 80)], [("mill", figures)])
}

pub fn with_quarry(scene: fn(TestClient)) { with_server(() => scene(set_up_quarry())) }

// It's 07:00 today, less half a minute, and the mill has these figures.
pub fn with_mill(figures: Str = mill(), scene: fn(TestClient)) {
  with_server(() => {
    scenarios.move_clock(-2h - 30s)
    scene(set_up_mill(figures))
  })
}

pub const shift_day = tomorrow

// It's 07:00 on `shift_day`, and the drill is booked by the mill from 08:00 to 16:00. The scene
// gets the manager and that booking's path. The clock is a little short, so no minute is yet under
// way.
pub fn with_shift(level_db: Int = 80, loud_days: Int = 1, scene: fn(TestClient, Str)) {
  with_quarry(manager => {
    scenarios.move_clock(22h - 30s)
    save(manager, "/machines/drill", machine("drill", level_db))
    save(manager, "/homes/mill", home(near: "north", loud_days: loud_days))
    scene(manager, booking_path(book(manager, work("drill", "north", "08:00", "16:00", shift_day))))
  })
}

// The mill has a ceiling of 42 dB at night. Fred has booked the drill for `monday`, which uses its
// one loud day. The scene gets the manager, Fred and that booking's path.
pub fn with_loud_monday(scene: fn(TestClient, TestClient, Str)) {
  with_server(() => {
    manager = set_up_mill(night_mill(42))
    fred = foreman(manager, "fred")
    scene(manager, fred, booking_path(book(fred, drilling(monday, "08:00", "16:00"))))
  })
}

// What a home's forecast says of today.
pub fn reading(member: TestClient, home_id: Str = "mill") -> Text {
  forecast = member.get("/homes/{home_id}/forecast")
  verdict = if forecast.json_at("days.0.is_loud") == "true" { "loud" } else { "not loud" }
  "{forecast.json_at("days.0.level_db")}, {verdict}, {forecast.int_at("loud_days.0.left")} left"
}

pub fn level_at_mill(staff: TestClient, date: Str = tomorrow) -> Text {
  staff.get("/days/{date}").json_at("homes.mill.level_db")
}

// The mill's forecast for Monday and Tuesday, and the loud days that it has used.
pub fn outlook(staff: TestClient) -> Text {
  forecast = staff.get("/homes/mill/forecast?from={monday}&days=2")
  ["days.0.level_db", "days.1.level_db", "loud_days.0.used"]
    .map(field => forecast.json_at(field))
    .join(" ")
}

pub fn forecast_field(member: TestClient, date: Str, field: Str, home: Str = "mill") -> Text {
  member.get("/homes/{home}/forecast?from={date}&days=1").json_at("days.0.{field}")
}

pub fn loudest(member: TestClient, date: Str, home: Str = "mill") -> Text {
  forecast_field(member, date, "ceilings.0.loudest_db", home)
}

// The first ceiling today and tomorrow.
pub fn in_force(member: TestClient, home: Str = "mill") -> List<Text> {
  [today, tomorrow].map(date => forecast_field(member, date, "ceilings.0.ceiling_db", home))
}

// Sends a figure that has to be over a ceiling, and returns the homes and dates in the way.
pub fn in_the_way(manager: TestClient, path: Str, body: Str) -> List<Text> {
  before = [manager.get("/figures").body, manager.get("/homes/mill/forecast?days=14").body]
  refused = manager.put(path, body)
  expect refused.status() == 409 and refused.text_at("error") == "over_ceiling"
  expect [manager.get("/figures").body, manager.get("/homes/mill/forecast?days=14").body] == before
  ["homes", "dates"].flat_map(field => json.decode<List<Text>>(refused.json_at(field)))
}

pub fn machine(kind: Str, level_db: Int) -> Text {
  json.object().put("kind", kind).put("level_db", level_db).finish()
}

pub data SentPath { face: Text, distance_m: Int, screening_db: Int }

pub fn from_face(face: Str, distance_m: Int, screening_db: Int = 0) -> SentPath {
  SentPath { face, distance_m, screening_db }
}

// A home without `ceilings`. A path that has no screening leaves that field out too.
pub fn home_with(
  paths: [SentPath],
  limit_db: Int = 50,
  loud_days: Int = 1,
  address: Str = "A home",
) -> Text {
  var by_face = json.object()
  for path in paths {
    var figures = json.object().put("distance_m", path.distance_m)
    if path.screening_db != 0 { figures = figures.put("screening_db", path.screening_db) }
    by_face = by_face.object(path.face, figures)
  }

  json.object()
    .put("address", address)
    .put("limit_db", limit_db)
    .put("loud_days_per_year", loud_days)
    .object("paths", by_face)
    .finish()
}

// A home for `set_up_quarry`, which is screened from its far face.
pub fn home(near: Str, limit_db: Int = 50, loud_days: Int = 1) -> Text {
  far = if near == "north" { "south" } else { "north" }
  paths = [from_face(near, 100), from_face(far, 1000, 5)]
  home_with(paths, limit_db, loud_days, "By the {near} face")
}

// The quarry's mill, with another path from the north face.
pub fn home_at(distance_m: Int, screening_db: Int = 0, limit_db: Int = 50) -> Text {
  home_with([from_face("north", distance_m, screening_db), from_face("south", 1000, 5)], limit_db)
}

// A home for `set_up_mill`. An 80 dB machine reaches it at 60 dB from the north face, and at 40 dB
// from the south.
pub fn plain_mill(limit_db: Int = 50, loud_days: Int = 1) -> Text {
  home_with([from_face("north", 100), from_face("south", 1000)], limit_db, loud_days)
}

// The same, with a ceiling for weekdays and one for every night.
pub fn mill(by_day: Decibels = 62, loud_days: Int = 1) -> Text {
  with_ceilings(plain_mill(loud_days: loud_days), mill_ceilings(by_day))
}

pub fn mill_ceilings(by_day: Decibels) -> List<Text> {
  [
    ceiling("07:00", "19:00", by_day, ["mon", "tue", "wed", "thu", "fri"]),
    ceiling("00:00", "07:00", 42),
  ]
}

pub fn night_mill(ceiling_db: Decibels) -> Text {
  with_ceilings(plain_mill(), [ceiling("00:00", "07:00", ceiling_db)])
}

pub const every_day: List<Text> = ["mon", "tue", "wed", "thu", "fri", "sat", "sun"]

pub fn ceiling(start: Str, end: Str, ceiling_db: Decibels, days: [Text] = every_day) -> Text {
  json.object()
    .put("days", days)
    .put("start", start)
    .put("end", end)
    .put("ceiling_db", ceiling_db)
    .finish()
}

// Adds a field, whose value is already JSON, to the end of an object.
pub fn with_field(object: Str, name: Str, value: Str) -> Text {
  fields = object.strip_suffix("}") else panic("it's an object")
  "{fields},{json.quote(name)}:{value}" + "}"
}

pub fn with_ceilings(home_body: Str, ceilings: [Text]) -> Text {
  with_field(home_body, "ceilings", "[{ceilings.join(",")}]")
}

pub fn work(machine_id: Str, face: Str, start: Str, end: Str, date: Str = tomorrow) -> Text {
  json.object()
    .put("machine", machine_id)
    .put("face", face)
    .put("date", date)
    .put("start", start)
    .put("end", end)
    .finish()
}

pub fn drilling(date: Str, start: Str, end: Str) -> Text {
  work("drill", "north", start, end, date)
}

pub fn keeping_loud_days(body: Str) -> Text { with_field(body, "may_use_loud_days", "false") }

// Books work that has to be accepted.
pub fn book(staff: TestClient, body: Str) -> Reply {
  reply = staff.post("/bookings", body)
  expect reply.status() == 201
  reply
}

pub fn offers(refused: Reply) -> List<Text> {
  List.filled_by(refused.int_at("proposals.size"), i => {
    ["face", "start", "end"].map(field => refused.text_at("proposals.{i}.{field}")).join(" ")
  })
}

pub fn booking_path(accepted: Reply) -> Text { "/bookings/{accepted.text_at("booking.id")}" }

pub fn quiet_hours(start: Str, end: Str, date: Str = tomorrow, reason: Str = "A wedding") -> Text {
  json.object().put("date", date).put("start", start).put("end", end).put("reason", reason).finish()
}

// Returns the new request's path.
pub fn request_quiet(member: TestClient, start: Str, end: Str, date: Str = tomorrow) -> Text {
  "/quiet-periods/{member.post("/quiet-periods", quiet_hours(start, end, date)).text_at("id")}"
}
