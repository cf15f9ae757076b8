// Compares the server with a plain model, which works in decibels and floats from the textbook
// formula. It calls none of the server's code.
import random
import server/scenarios { TestClient }
import ./scenes

with scenarios

const dates: List<Text> = ["2027-12-29", "2027-12-30", "2027-12-31", "2028-01-01"]
const machine_ids: List<Text> = ["drill", "breaker"]
const face_ids: List<Text> = ["north", "south"]
const home_ids: List<Text> = ["mill", "farm"]  // Each is near the face in the same position.

// Times are minutes since the first date began. Days, machines, faces and homes are positions.
data Span { start: Int, end: Int }
data Job { span: Span, machine: Int, face: Int, path: Text = "" }

fn Span.day(self) -> Int { @start / 1440 }
fn Span.meets(self, other: Span) -> Bool { max(@start, other.start) < min(@end, other.end) }

fn clock(minutes: Int) -> Text {
  "{(minutes % 1440 / 60).zero_pad(2)}:{(minutes % 60).zero_pad(2)}"
}

type Model {
  rng: random.Rng,
  now: Int = 9 * 60 + 1,
  levels: List<Int> = [80, 90],
  limits: List<Int> = [50, 50],
  allowances: List<Int> = [1, 1],
  jobs: List<Job> = [],
  quiet: List<Span> = [],
  past_loud_days: List<(Int, Int)> = [],  // each a home and a day
}

fn Model.today(self) -> Int { @now / 1440 }

fn Model.level(self, home: Int, day: Int) -> F64 {
  var total = 0.0
  for job in @jobs {
    if job.span.day() != day { continue }
    loss = if job.face == home { 20 } else { 45 }  // 100 m, or 1,000 m and a 5 dB bank
    total += F64(10).pow(F64(@levels[job.machine] - loss) / 10) * F64(job.span.end - job.span.start)
  }

  10 * (total / 1440).log10()
}

fn Model.is_loud(self, home: Int, day: Int) -> Bool {
  if day < @today() { return @past_loud_days.has((home, day)) }
  @level(home, day) > F64(@limits[home]) + 1e-9
}

fn Model.keeps_agreement(self) -> Bool {
  for i, job in @jobs {
    if @quiet.any(span => span.meets(job.span)) { return false }
    if @jobs[..i].any(other => other.machine == job.machine and other.span.meets(job.span)) {
      return false
    }
  }

  years: List<List<Int>> = [[0, 1, 2], [3]]
  [0, 1].all(home => years.all(days => {
    loud = days.filter(day => @is_loud(home, day))
    loud.size <= @allowances[home] or loud.all(day => day < @today())
  }))
}

// The server has to accept a change exactly when it keeps the agreement.
fn Model.settle(edit self, take changed: Model, status: Int, success: Int) {
  expect status == if changed.keeps_agreement() { success } else { 409 }
  if status == success { self = changed }
}

fn Model.with_job(self, job: Job) -> Model { Model { ..self, jobs: @jobs + [job] } }

fn Model.draw_span(edit self) -> Span {
  start = (@today() + @rng.below(4 - @today())) * 1440 + (8 + @rng.below(10)) * 60
  Span { start, end: start + [10, 72, 144, 145, 300][@rng.below(5)] }
}

fn Model.try_booking(edit self, manager: TestClient) {
  var job = Job { span: @draw_span(), machine: @rng.below(2), face: @rng.below(2) }
  Span { start, end } = job.span
  body = scenes.work(
    machine_ids[job.machine],
    face_ids[job.face],
    clock(start),
    clock(end),
    dates[job.span.day()],
  )
  reply = manager.post("/bookings", body)
  if start < @now {
    expect reply.status() == 400
    return
  }

  if reply.status() == 201 {
    job.path = scenes.booking_path(reply)
  } else {
    @check_proposals(job, reply)
  }

  @settle(@with_job(job), reply.status(), 201)
}

fn Model.check_proposals(self, job: Job, reply: scenarios.Reply) {
  var offers_other_face = false
  for i in 0..reply.int_at("proposals.size") {
    times = ["start", "end"].map(field => {
      digits =
        reply.text_at("proposals.{i}.{field}").replace(":", "").to_int() else panic("it's a time")
      job.span.day() * 1440 + digits / 100 * 60 + digits % 100
    })

    face = face_ids.find(reply.text_at("proposals.{i}.face")) else panic("it's a face")
    expect @with_job(Job { ..job, face, span: Span { start: times[0], end: times[1] } })
      .keeps_agreement()
    if face != job.face { offers_other_face = true }
  }

  expect offers_other_face == @with_job(Job { ..job, face: 1 - job.face }).keeps_agreement()
}

fn Model.try_canceling(edit self, manager: TestClient) {
  if @jobs.is_empty() { return }
  job = @jobs.remove(@rng.below(@jobs.size))
  status = if job.span.end <= @now { 409 } else if job.span.start < @now { 200 } else { 204 }
  expect manager.delete(job.path).status() == status
  if job.span.start < @now {
    @jobs.push(Job { ..job, span: Span { ..job.span, end: min(job.span.end, @now) } })
  }
}

fn Model.try_quiet(edit self, manager: TestClient, resident: TestClient) {
  span = @draw_span()
  if span.start < @now { return }
  path = scenes.request_quiet(resident, clock(span.start), clock(span.end), dates[span.day()])
  @settle(Model { ..self, quiet: @quiet + [span] }, manager.post("{path}/grant", "").status(), 200)
}

fn Model.try_machine(edit self, manager: TestClient) {
  (machine, level) = (@rng.below(2), 75 + @rng.below(35))
  var changed = copy self
  changed.levels[machine] = level
  reply = manager.put("/machines/{machine_ids[machine]}", scenes.machine("drill", level))
  @settle(changed, reply.status(), 200)
}

fn Model.try_home(edit self, manager: TestClient) {
  (home, limit, allowance) = (@rng.below(2), 45 + @rng.below(11), @rng.below(3))
  var changed = copy self
  changed.limits[home] = limit
  changed.allowances[home] = allowance
  reply = manager.put("/homes/{home_ids[home]}", scenes.home(face_ids[home], limit, allowance))
  @settle(changed, reply.status(), 200)
}

fn Model.let_time_pass(edit self) {
  later = @now + 7 * 60
  if later / 1440 >= dates.size { return }
  for home in 0..2 {
    if later / 1440 > @today() and @is_loud(home, @today()) {
      @past_loud_days.push((home, @today()))
    }
  }

  @now = later
  scenarios.move_clock(7h)
}

fn Model.check_forecast(self, manager: TestClient, home: Int) {
  forecast = manager.get("/homes/{home_ids[home]}/forecast?days={dates.size - @today()}")
  for day in @today()..dates.size {
    entry = "days.{day - @today()}"
    expect forecast.json_at("{entry}.is_loud") == "{@is_loud(home, day)}"
    if forecast.json_at("{entry}.level_db").to_float() is some(shown) {
      expect -1e-6 < shown - @level(home, day) < 0.1 + 1e-6
    } else {
      expect not @jobs.any(job => job.span.day() == day)
    }
  }

  this_year: List<Int> = if @today() < 3 { [0, 1, 2] } else { [3] }
  expect forecast.int_at("loud_days.0.used.size") == this_year.count(day => @is_loud(home, day))
}

test "the server agrees with a plain model over the new year" {
  set_time_limit(5m)
  seed = each(0..60)
  scenes.with_quarry(_ => {
    scenarios.move_clock(303 * 24h)
    manager = scenes.log_in("meg")
    resident = scenes.neighbor(manager, "ann", "mill")
    var model = Model { rng: random.new(seed) }
    for _ in 0..40 {
      match model.rng.below(12) {
        0..=4 => model.try_booking(manager)
        5 | 6 => model.try_canceling(manager)
        7 => model.try_quiet(manager, resident)
        8 => model.try_machine(manager)
        9 => model.try_home(manager)
        else => model.let_time_pass()
      }

      for home in 0..2 { model.check_forecast(manager, home) }
    }
  })
}
