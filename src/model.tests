// Compares the whole server with a plain model, which works in decibels and floats from the
// textbook formula. It calls none of the server's code.
import json
import random
import server/scenarios { Reply, TestClient }
import ./scenes
import ./sound { Decibels }

with scenarios

const dates: List<Text> = ["2027-12-29", "2027-12-30", "2027-12-31", "2028-01-01"]
const weekdays: List<Text> = ["wed", "thu", "fri", "sat"]
const machine_ids: List<Text> = ["breaker", "crusher", "drill"]
const face_ids: List<Text> = ["north", "south", "west"]
const home_ids: List<Text> = ["farm", "inn", "mill"]  // Ann lives at the mill.

table Way  | distance_m: Int | screening_db: Int | loss_db: Int {
  near     | 100             | 0                 | 20
  screened | 100             | 7                 | 27
  far      | 1000            | 5                 | 45
}

// Its times are minutes since midnight.
data Ceiling { days: List<Text>, start: Int, end: Int, level: Int }

data Home {
  limit: Int = 50,
  allowance: Int = 1,
  ways: Map<Text, Way>,
  ceilings: List<Ceiling> = [],
}

fn Home.body(self, sends_ceilings: Bool) -> Text {
  var paths = json.object()
  for face, way in @ways {
    path = json.object().put("distance_m", way.distance_m).put("screening_db", way.screening_db)
    paths = paths.object(face, path)
  }

  plain = json.object()
    .put("address", "A home")
    .put("limit_db", @limit)
    .put("loud_days_per_year", @allowance)
    .object("paths", paths)
    .finish()
  if sends_ceilings { scenes.with_ceilings(plain, @ceiling_bodies()) } else { plain }
}

fn Home.ceiling_bodies(self) -> List<Text> {
  @ceilings.map(ceiling => {
    scenes.ceiling(
      clock(ceiling.start),
      clock(ceiling.end),
      Decibels.units(ceiling.level * 10),
      ceiling.days,
    )
  })
}

// Times are minutes since the first date began, and a day is a position in `dates`.
data Span { start: Int, end: Int }
data Job { span: Span, machine: Text, face: Text, path: Text = "" }
data Request { span: Span, path: Text, is_granted: Bool }

// Some minutes that were worked today, and the machine's level at the time.
data Stint { face: Text, level: Int, span: Span }

fn Stint.energy(self, home: Home) -> F64 {
  F64(10).pow(F64(@level - home.ways[@face].loss_db) / 10) * F64(@span.minutes())
}

fn Span.day(self) -> Int { @start / 1440 }
fn Span.minutes(self) -> Int { @end - @start }
fn Span.meets(self, other: Span) -> Bool { max(@start, other.start) < min(@end, other.end) }

fn clock(minutes: Int) -> Text {
  "{(minutes % 1440 / 60).zero_pad(2)}:{(minutes % 60).zero_pad(2)}"
}

fn minutes_of(time: Str) -> Int {
  (some(hour), some(minute)) = (time[..2].to_int(), time[3..].to_int()) else panic("it's a time")
  hour * 60 + minute
}

fn days_of_year(day: Int) -> List<Int> {
  if day < 3 { [0, 1, 2] } else { [3] }
}

// It begins as `scenes.with_quarry` does.
type Model {
  rng: random.Rng,
  pace: Int,   // how many minutes pass at a time
  reach: Int,  // how many days, from today, work and quiet are drawn from
  has_ceilings: Bool = false,
  has_changes: Bool = false,  // whether each step may be followed by a change to a booking
  now: Int = 9 * 60 + 1,
  levels: Map<Text, Int> = Map.of_pairs([("drill", 80), ("breaker", 90), ("crusher", 80)]),
  faces: Set<Text> = Set.of(["north", "south"]),
  homes: Map<Text, Home> = Map.of_pairs([
    ("mill", Home { ways: Map.of_pairs([("north", Way.near), ("south", Way.far)]) }),
    ("farm", Home { ways: Map.of_pairs([("north", Way.far), ("south", Way.near)]) }),
  ]),
  jobs: List<Job> = [],
  requests: List<Request> = [],
  stints: List<Stint> = [],
  heard: Map<Text, List<F64>> = Map(),  // the energy of each stint, at any home that has had it
  limits_today: Map<Text, Int> = Map.of_pairs([("mill", 50), ("farm", 50)]),
  ceilings_today: Map<Text, List<Ceiling>> = Map.of_pairs([("mill", []), ("farm", [])]),
  // Each is a home and a day, which is over or on which the home was removed.
  closed_loud_days: Set<(Text, Int)> = Set(),
  past_days: Map<Int, Text> = Map(),  // each one's work and totals, as shown when it had just ended
}

fn Model.today(self) -> Int { @now / 1440 }

fn Model.level(self, home_id: Str, day: Int, extra: [Job] = []) -> F64 {
  so_far = if day == @today() and @heard.has(home_id) { @heard[home_id].sum() } else { 0 }
  to_come = (@jobs + extra).sum(job => @energy_to_come(@homes[home_id], day, job))
  10 * ((so_far + to_come) / 1440).log10()
}

fn Model.energy_to_come(self, home: Home, day: Int, job: Job) -> F64 {
  if job.span.day() != day { return 0 }
  @stint(job, until: job.span.end)?.energy(home) else 0
}

// The part of a job that's worked between now and then.
fn Model.stint(self, job: Job, until: Int) -> Stint? {
  span = Span { start: max(job.span.start, @now), end: min(job.span.end, until) }
  if span.minutes() <= 0 { return none }
  Stint { face: job.face, level: @levels[job.machine], span }
}

// A home hears each stint once, by the paths that it has then.
fn Model.listen(edit self, home_id: Str) {
  home = @homes[home_id]
  edit heard = @heard.get_or_insert(home_id, [])
  for stint in @stints[heard.size..] {
    if not home.ways.has(stint.face) { return }  // Such a home is refused.
    heard.push(stint.energy(home))
  }
}

fn Model.limit(self, home_id: Str, day: Int) -> Int {
  if day == @today() { @limits_today[home_id] } else { @homes[home_id].limit }
}

fn Model.is_loud(self, home_id: Str, day: Int, extra: [Job] = []) -> Bool {
  if day < @today() { return @closed_loud_days.has((home_id, day)) }
  @level(home_id, day, extra) > F64(@limit(home_id, day)) + 1e-9
}

fn Model.loud_days(self, home_id: Str, in_year_of: Int) -> List<Int> {
  days_of_year(in_year_of).filter(day => @is_loud(home_id, day))
}

fn Model.ceilings(self, home_id: Str, day: Int) -> List<Ceiling> {
  all = if day == @today() { @ceilings_today[home_id] } else { @homes[home_id].ceilings }
  all.filter(ceiling => ceiling.days.has(weekdays[day]))
}

fn Ceiling.hours(self, day: Int) -> List<Span> {
  List.filled_by(@end - @start - 59, i => {
    start = day * 1440 + @start + i
    Span { start, end: start + 60 }
  })
}

// Each stint that a home has heard today or has yet to hear, with its energy.
fn Model.sounds(self, home_id: Str, extra: [Job] = []) -> List<(Span, F64)> {
  heard = @heard.get(home_id) else []
  to_come = (@jobs + extra).filter_map(job => @stint(job, until: job.span.end))
  List.filled_by(heard.size, i => (@stints[i].span, heard[i]))
    + to_come.map(stint => (stint.span, stint.energy(@homes[home_id])))
}

fn hour_level(sounds: [(Span, F64)], hour: Span) -> F64 {
  energy = sounds.sum(((span, whole)) => {
    minutes = max(min(span.end, hour.end) - max(span.start, hour.start), 0)
    whole * F64(minutes) / F64(span.minutes())
  })

  10 * (energy / 60).log10()
}

// Whether any 60 minutes of that day that meet these spans would be over a ceiling.
fn Model.is_over_ceiling(self, home_id: Str, day: Int, spans: [Span], extra: [Job] = []) -> Bool {
  @ceilings(home_id, day).any(ceiling => {
    sounds = @sounds(home_id, extra)
    ceiling.hours(day).any(hour => {
      spans.any(span => span.meets(hour)) and hour_level(sounds, hour) > F64(ceiling.level) + 1e-9
    })
  })
}

// Each home and day at which work that's still to come is over a ceiling.
fn Model.over_ceilings(self) -> List<(Text, Int)> {
  to_come = @jobs.filter_map(job => @stint(job, until: job.span.end)?.span)
  var found = List<(Text, Int)>()
  for home_id in @homes.keys() {
    for day in @today()..dates.size {
      if @is_over_ceiling(home_id, day, to_come) { found.push((home_id, day)) }
    }
  }

  found
}

fn Model.is_measured(self, face: Str) -> Bool { @homes.all((_, home) => home.ways.has(face)) }

fn Model.is_quiet(self, span: Span) -> Bool {
  @requests.any(request => request.is_granted and request.span.meets(span))
}

fn Model.keeps_agreement(self) -> Bool {
  for i, job in @jobs {
    if @is_quiet(job.span) { return false }
    if @jobs[..i].any(other => other.machine == job.machine and other.span.meets(job.span)) {
      return false
    }

    is_known = @levels.has(job.machine) and @faces.has(job.face) and @is_measured(job.face)
    if job.span.day() >= @today() and not is_known { return false }
  }

  @over_ceilings().is_empty() and @homes.all((home_id, home) => [0, 3].all(day_of_year => {
    loud = @loud_days(home_id, day_of_year)
    loud.size <= home.allowance or loud.all(day => day < @today())
  }))
}

// The server has to accept a change exactly when it keeps the agreement.
fn Model.settle(edit self, take changed: Model, status: Int, success: Int) {
  expect status == if changed.keeps_agreement() { success } else { 409 }
  if status == success { self = changed }
}

// The same for a machine or a home, whose refusal has to say what's in the way.
fn Model.settle_figure(edit self, take changed: Model, reply: Reply) {
  if reply.status() == 409 {
    upcoming = changed.jobs.filter(job => job.span.day() >= @today())
    if upcoming.any(job => not changed.is_measured(job.face)) {
      expect reply.text_at("error") == "missing_path"
    } else if changed.over_ceilings().is_empty() {
      expect reply.text_at("error") == "no_loud_days_left"
    } else {
      over = changed.over_ceilings()
      homes = home_ids.filter(home_id => over.any(it => it.0 == home_id))
      days = dates.filter(date => over.any(it => dates[it.1] == date))
      expect reply.text_at("error") == "over_ceiling"
      expect reply.json_at("homes") == json.encode(homes)
      expect reply.json_at("dates") == json.encode(days)
    }
  }

  @settle(changed, reply.status(), 200)
}

fn Model.with_job(self, job: Job) -> Model { Model { ..self, jobs: @jobs + [job] } }

fn Model.made_loud(self, job: Job) -> List<Text> {
  day = job.span.day()
  home_ids.filter(
    home_id => @homes.has(home_id) and @is_loud(home_id, day, [job]) and not @is_loud(home_id, day)
  )
}

data Objection { code: Text, homes: List<Text> = [] }

// The objections that depend on when the work is, and not just on how long it takes.
fn Model.clash(self, job: Job) -> Objection? {
  Job { machine, span, .. } = job
  if @is_quiet(span) { return Objection { code: "quiet_period" } }
  is_busy = @jobs.any(other => other.machine == machine and other.span.meets(span))
  if is_busy { return Objection { code: "machine_busy" } }
  homes = home_ids.filter(
    home_id => @homes.has(home_id) and @is_over_ceiling(home_id, span.day(), [span], [job])
  )
  if homes.is_empty() { none } else { Objection { code: "over_ceiling", homes } }
}

fn Model.excess(self, job: Job, may_use_loud_days: Bool) -> Objection? {
  loud = @made_loud(job)
  spent =
    loud.filter(home_id => @loud_days(home_id, job.span.day()).size >= @homes[home_id].allowance)
  if not spent.is_empty() { return Objection { code: "no_loud_days_left", homes: spent } }
  if may_use_loud_days or loud.is_empty() { return none }
  Objection { code: "needs_loud_day", homes: loud }
}

fn Model.objection(self, job: Job, may_use_loud_days: Bool) -> Objection? {
  @clash(job) else @excess(job, may_use_loud_days)
}

// The earliest of the longest runs of free minutes that aren't too loud.
fn Model.shorter(self, job: Job, may_use_loud_days: Bool) -> Job? {
  var best: Job? = none, start = job.span.start, length = 1
  while start + length <= job.span.end {
    part = Job { ..job, span: Span { start, end: start + length } }
    if @clash(part) is not none {
      start += 1
      continue
    }

    if @excess(part, may_use_loud_days) is not none { break }
    best = part
    length += 1
  }

  best
}

fn Model.check_refusal(self, job: Job, may_use_loud_days: Bool, reply: Reply) {
  if not @is_measured(job.face) {
    expect reply.text_at("error") == "missing_path"
    return
  }

  expect Objection {
    code: reply.text_at("error"),
    homes: json.decode<List<Text>>(reply.json_at("homes")),
  } == @objection(job, may_use_loud_days)

  var offers = face_ids
    .filter(face => face != job.face and @faces.has(face) and @is_measured(face))
    .map(face => Job { ..job, face })
    .filter(moved => @objection(moved, may_use_loud_days) is none)
  if @shorter(job, may_use_loud_days) is some(part) { offers.insert(0, part) }

  expect reply.int_at("proposals.size") == offers.size
  for i, offer in offers.sorted_by(offer => @made_loud(offer).size) {
    expect @with_job(offer).keeps_agreement()
    expect reply.json_at("proposals.{i}")
      == json.object()
        .put("kind", if offer.face == job.face { "shorter_hours" } else { "another_face" })
        .put("face", offer.face)
        .put("start", clock(offer.span.start))
        .put("end", clock(offer.span.end))
        .put("uses_loud_day_at", @made_loud(offer))
        .finish()
  }
}

fn Model.draw(edit self, ids: [Text]) -> Text { ids[@rng.below(ids.size)] }

fn Model.draw_span(edit self) -> Span {
  start = (@today() + @rng.below(min(@reach, 4 - @today()))) * 1440 + (8 + @rng.below(10)) * 60
  Span { start, end: start + [10, 72, 144, 145, 300][@rng.below(5)] }
}

fn Model.draw_job(edit self) -> Job {
  var job = Job { span: @draw_span(), machine: @draw(machine_ids), face: @draw(face_ids) }
  if not @faces.has(job.face) { job.face = @draw(face_ids) }  // An unknown face is a dull case.
  job
}

fn Job.body(self, may_use_loud_days: Bool) -> Text {
  plain = scenes.work(@machine, @face, clock(@span.start), clock(@span.end), dates[@span.day()])
  if may_use_loud_days { plain } else { scenes.keeping_loud_days(plain) }
}

// Checks the reply to a request for work, and adds the work if that was accepted.
fn Model.settle_job(edit self, job: Job, may_use_loud_days: Bool, reply: Reply, success: Int) {
  if job.span.start < @now or not @levels.has(job.machine) or not @faces.has(job.face) {
    expect reply.status() == 400
    return
  }

  var path = ""
  if reply.status() == success {
    path = scenes.booking_path(reply)
    expect reply.json_at("uses_loud_day_at") == json.encode(@made_loud(job))
  } else {
    @check_refusal(job, may_use_loud_days, reply)
  }

  if not may_use_loud_days and @is_measured(job.face) and not @made_loud(job).is_empty() {
    expect reply.status() == 409
  } else {
    @settle(@with_job(Job { ..job, path }), reply.status(), success)
  }
}

fn Model.try_booking(edit self, manager: TestClient) {
  (job, may_use_loud_days) = (@draw_job(), @rng.below(4) > 0)
  reply = manager.post("/bookings", job.body(may_use_loud_days))
  @settle_job(job, may_use_loud_days, reply, 201)
}

// The new work is judged as a booking would be if the old weren't there.
fn Model.try_changing(edit self, manager: TestClient) {
  if @jobs.is_empty() { return }
  (job, may_use_loud_days) = (@draw_job(), @rng.below(4) > 0)
  booked = @jobs.remove(@rng.below(@jobs.size))
  var reply = manager.put(booked.path, job.body(may_use_loud_days))
  if booked.span.start < @now {
    expect reply.status() == 409 and reply.text_at("error") == "already_worked"
  } else {
    @settle_job(job, may_use_loud_days, reply, 200)
  }

  // Half the time, the foreman takes up one of the proposals.
  if reply.contains("proposals") and reply.int_at("proposals.size") > 0 and @rng.below(2) == 0 {
    offer = job.as_proposed(reply, @rng.below(reply.int_at("proposals.size")))
    reply = manager.put(booked.path, offer.body(may_use_loud_days))
    expect reply.status() == 200
    @settle_job(offer, may_use_loud_days, reply, 200)
  }

  if reply.status() == 200 {
    expect scenes.booking_path(reply) == booked.path
  } else {
    @jobs.push(booked)
  }
}

fn Job.as_proposed(self, refused: Reply, i: Int) -> Job {
  midnight = @span.day() * 1440
  span = Span {
    start: midnight + minutes_of(refused.text_at("proposals.{i}.start")),
    end: midnight + minutes_of(refused.text_at("proposals.{i}.end")),
  }

  Job { ..self, span, face: refused.text_at("proposals.{i}.face") }
}

fn Model.try_canceling(edit self, manager: TestClient) {
  if @jobs.is_empty() { return }
  job = @jobs.remove(@rng.below(@jobs.size))
  status = if job.span.end <= @now { 409 } else if job.span.start < @now { 200 } else { 204 }
  expect manager.delete(job.path).status() == status
  if job.span.start < @now {
    @jobs.push(Job { ..job, span: Span { ..job.span, end: min(job.span.end, @now) } })
  }
}

fn Model.try_quiet(edit self, manager: TestClient, resident: TestClient) {
  span = @draw_span()
  if span.start < @now { return }
  path = scenes.request_quiet(resident, clock(span.start), clock(span.end), dates[span.day()])
  granted = Model { ..self, requests: @requests + [Request { span, path, is_granted: true }] }
  @requests.push(Request { span, path, is_granted: false })
  @settle(granted, manager.post("{path}/grant", "").status(), 200)
}

fn Model.try_withdrawing(edit self, resident: TestClient) {
  if @requests.is_empty() { return }
  request = @requests.remove(@rng.below(@requests.size))
  expect resident.delete(request.path).status() == 204
}

fn Model.try_machine(edit self, manager: TestClient) {
  (machine, level) = (@draw(machine_ids), 75 + @rng.below(35))
  var changed = copy self
  changed.levels[machine] = level
  @settle_figure(changed, manager.put("/machines/{machine}", scenes.machine("drill", level)))
}

// A new face is measured at each home straight away, unless that's left until later.
fn Model.try_face(edit self, manager: TestClient) {
  face = @draw(face_ids.filter(id => not @faces.has(id)) + ["west"])
  expect manager.put("/faces/{face}", `{"description":"A face"}`).status() == 200
  @faces.add(face)
  for home_id in @homes.keys() {
    if @rng.below(8) == 0 { continue }
    var home = copy @homes[home_id]
    home.ways[face] = Way.all[@rng.below(3)]
    @put_home(manager, home_id, home, sends_ceilings: not @has_ceilings or @rng.below(2) == 0)
  }
}

fn Model.try_home(edit self, manager: TestClient) {
  var home = Home { limit: 45 + @rng.below(11), allowance: @rng.below(3), ways: Map() }
  for face in @faces.keys() {
    if @rng.below(12) > 0 { home.ways[face] = Way.all[@rng.below(3)] }
  }

  if @has_ceilings { home.ceilings = @draw_ceilings() }
  home_id = @draw(home_ids)

  // Without the list, a home keeps the ceilings that were last saved. One that's added has none.
  sends_ceilings = not @has_ceilings or @rng.below(3) > 0
  if not sends_ceilings { home.ceilings = @homes.get(home_id)?.ceilings else [] }
  @put_home(manager, home_id, home, sends_ceilings)
}

fn Model.draw_ceilings(edit self) -> List<Ceiling> {
  List.filled_by(@rng.below(4), _ => {
    start = 7 * 60 + @rng.below(8 * 60)
    Ceiling {
      days: weekdays.filter(_ => @rng.below(4) > 0) + ["mon"],
      start,
      end: start + [60, 61, 200, 500][@rng.below(4)],
      level: 50 + @rng.below(22),
    }
  })
}

fn Model.put_home(edit self, manager: TestClient, home_id: Str, home: Home, sends_ceilings: Bool) {
  var changed = copy self
  changed.homes[home_id] = home
  changed.listen(home_id)
  if @stints.is_empty() or not @limits_today.has(home_id) {
    changed.limits_today[home_id] = home.limit
    changed.ceilings_today[home_id] = home.ceilings
  }

  changed.closed_loud_days.swap_remove((home_id, @today()))
  reply = manager.put("/homes/{home_id}", home.body(sends_ceilings))
  @settle_figure(changed, reply)
  if reply.status() == 200 {
    expect reply.json_at("ceilings") == "[{home.ceiling_bodies().join(",")}]"
  }
}

fn Model.try_removing_machine(edit self, manager: TestClient) {
  machine = @draw(machine_ids)
  var changed = copy self
  status = manager.delete("/machines/{machine}").status()
  if changed.levels.swap_remove(machine) is none {
    expect status == 404
  } else {
    @settle(changed, status, 204)
  }
}

fn Model.try_removing_face(edit self, manager: TestClient) {
  face = @draw(face_ids)
  status = manager.delete("/faces/{face}").status()
  if not @faces.has(face) {
    expect status == 404
    return
  }

  var changed = copy self
  changed.faces.swap_remove(face)
  for home_id in @homes.keys() { changed.homes[home_id].ways.retain((id, _) => id != face) }
  @settle(changed, status, 204)
}

fn Model.try_removing_home(edit self, manager: TestClient) {
  home_id = @draw(home_ids)
  status = if not @homes.has(home_id) { 404 } else if home_id == "mill" { 409 } else { 204 }
  expect manager.delete("/homes/{home_id}").status() == status
  if status == 204 {
    @close_day(home_id)
    @homes.retain((id, _) => id != home_id)
  }
}

fn Model.close_day(edit self, home_id: Str) {
  if @is_loud(home_id, @today()) { @closed_loud_days.add((home_id, @today())) }
}

fn Model.let_time_pass(edit self) {
  later = @now + @pace
  if later / 1440 >= dates.size { return }
  if later / 1440 > @today() {
    for home_id in @homes.keys() { @close_day(home_id) }
    @stints = []
    @heard = Map()
    @limits_today = Map.of(@homes.keys(), home_id => (home_id, @homes[home_id].limit))
    @ceilings_today = Map.of(@homes.keys(), home_id => (home_id, @homes[home_id].ceilings))
  }

  @stints += @jobs
    .filter(job => job.span.day() == later / 1440)
    .filter_map(job => @stint(job, until: later))
  for home_id in @homes.keys() { @listen(home_id) }
  @now = later
  scenarios.move_clock(1m * @pace)
}

fn Model.check_ceilings(self, forecast: Reply, list: Str, home_id: Str, day: Int) {
  (ceilings, sounds) = (@ceilings(home_id, day), @sounds(home_id))
  expect forecast.int_at("{list}.size") == ceilings.size
  for i, ceiling in ceilings {
    expect forecast.text_at("{list}.{i}.start") == clock(ceiling.start)
    expect forecast.text_at("{list}.{i}.end") == clock(ceiling.end)
    expect forecast.json_at("{list}.{i}.ceiling_db") == "{ceiling.level}.0"

    var loudest = -F64.infinity()
    for hour in ceiling.hours(day) { loudest = max(loudest, hour_level(sounds, hour)) }
    if forecast.json_at("{list}.{i}.loudest_db").to_float() is some(shown) {
      expect -1e-6 < shown - loudest < 0.1 + 1e-6
    } else {
      expect loudest == -F64.infinity()
    }
  }
}

fn Model.check_forecast(self, manager: TestClient, home_id: Str) {
  forecast = manager.get("/homes/{home_id}/forecast?days={dates.size - @today()}")
  for day in @today()..dates.size {
    entry = "days.{day - @today()}"
    expect forecast.json_at("{entry}.is_loud") == "{@is_loud(home_id, day)}"
    expect forecast.json_at("{entry}.limit_db") == "{@limit(home_id, day)}.0"
    expect forecast.int_at("{entry}.work.size") == @jobs.count(job => job.span.day() == day)
    granted = @requests.count(request => request.is_granted and request.span.day() == day)
    expect forecast.int_at("{entry}.quiet_periods.size")
      == if home_id == "mill" { granted } else { 0 }
    if forecast.json_at("{entry}.level_db").to_float() is some(shown) {
      expect -1e-6 < shown - @level(home_id, day) < 0.1 + 1e-6
    } else {
      expect not @jobs.any(job => job.span.day() == day)
    }

    @check_ceilings(forecast, "{entry}.ceilings", home_id, day)
  }

  years: List<Int> = if @today() < 3 { [0, 3] } else { [3] }
  for i, day_of_year in years {
    used = @loud_days(home_id, day_of_year).map(day => dates[day])
    expect forecast.json_at("loud_days.{i}.used") == json.encode(used)
    expect forecast.int_at("loud_days.{i}.left") == max(@homes[home_id].allowance - used.size, 0)
  }
}

fn Model.check_past_days(edit self, manager: TestClient) {
  for day in 0..@today() {
    reply = manager.get("/days/{dates[day]}")
    shown = reply.json_at("bookings") + reply.json_at("homes")
    if not @past_days.has(day) { @past_days[day] = shown }
    expect shown == @past_days[day]
  }
}

fn Model.run(edit self) {
  scenes.with_quarry(_ => {
    scenarios.move_clock(303 * 24h)
    manager = scenes.log_in("meg")
    resident = scenes.neighbor(manager, "ann", "mill")
    if @has_ceilings {
      for home_id, home in copy @homes {
        @put_home(
          manager,
          home_id,
          Home { ..home, ceilings: @draw_ceilings() },
          sends_ceilings: true,
        )
      }
    }

    for _ in 0..80 {
      match @rng.below(32) {
        0..=12 => @try_booking(manager)
        13..=15 => @try_canceling(manager)
        16 | 17 => @try_quiet(manager, resident)
        18 => @try_withdrawing(resident)
        19 | 20 => @try_machine(manager)
        21 => @try_face(manager)
        22..=24 => @try_home(manager)
        25 => @try_removing_machine(manager)
        26 => @try_removing_face(manager)
        27 => @try_removing_home(manager)
        else => @let_time_pass()
      }

      if @has_changes and @rng.below(2) == 0 { @try_changing(manager) }
      for home_id in @homes.keys() { @check_forecast(manager, home_id) }
      @check_past_days(manager)
    }
  })
}

test "the server agrees with a plain model over the new year" {
  set_time_limit(5m)
  var model = Model { rng: random.new(each(0..60)), pace: 7 * 60, reach: 4 }
  model.run()
}

test "the server agrees with a plain model while figures change during a day's work" {
  set_time_limit(5m)
  var model = Model { rng: random.new(each(60..120)), pace: 50, reach: 1 }
  model.run()
}

test "the server agrees with a plain model when homes have ceilings" {
  set_time_limit(5m)
  (pace, reach) = each((7 * 60, 4), (50, 1))
  var model = Model { rng: random.new(each(120..160)), pace, reach, has_ceilings: true }
  model.run()
}

test "the server agrees with a plain model when bookings are changed" {
  set_time_limit(5m)
  (pace, reach) = each((7 * 60, 4), (50, 1))
  has_ceilings = each(false, true)
  var model = Model {
    rng: random.new(each(160..180)),
    pace,
    reach,
    has_ceilings,
    has_changes: true,
  }

  model.run()
}
