// The routes for quiet periods, which neighbors request and the manager decides on.
import error
import json { Json }
import time { Date }
import server/http { Request, Response, SignedIn }
import server/verbs { Verbs }
import ./access { Manager }
import ./calendar
import ./hours { ClockTime, Hours }
import ./paging { Page, PageQuery }
import ./state { database, QuietPeriod, QuietStatus, Reason, State }

pub fn add_routes(edit router: http.Router<Text>) {
  router.write("POST /quiet-periods", create)
  router.read("GET /quiet-periods", list_own)
  router.write("DELETE /quiet-periods/:id", withdraw)
  router.read("GET /quiet-periods/waiting", list_waiting)
  router.write("POST /quiet-periods/:id/grant", grant)
  router.write("POST /quiet-periods/:id/decline", decline)
}

data QuietView is Json {
  id: Text,
  date: Date,
  start: ClockTime,
  end: ClockTime,
  home: Text,
  reason: Text,
  status: QuietStatus,
}

fn view(id: Str, period: QuietPeriod) -> QuietView {
  QuietPeriod { date, hours, home, reason, status, .. } = period
  (start, end) = (ClockTime(hours.start), ClockTime(hours.end))
  QuietView { id, date, start, end, home, reason, status }
}

const max_upcoming_requests = 400

data NewRequest is Json { date: Date, start: ClockTime, end: ClockTime, reason: Reason = "" }

fn create(caller: SignedIn<Text>, request: Request, new: NewRequest) -> Response {
  database.write(request, caller, (state, tx) => {
    home = access.own_home(state, tx.user_id)
    hours = Hours.from_request(new.start, new.end)
    now = calendar.at(tx.now)
    now.check_upcoming(new.date, hours)
    asked = state.quiet_periods.all_by(it => it.requester).under(tx.user_id)
    upcoming = asked.from((tx.user_id, now.today)).values()
    own_count = upcoming.count(period => access.is_own_request(state, tx.user_id, period))
    if own_count >= max_upcoming_requests {
      fail error.conflict("You have too many upcoming requests.", code: "too_many_requests")
    }

    id = tx.new_id()
    period = QuietPeriod {
      date: new.date,
      hours,
      home,
      requester: tx.user_id,
      reason: new.reason,
      status: :requested,
    }

    state.quiet_periods.insert(id, period)
    http.json_of(201, view(id, period))
  })
}

fn list_own(caller: SignedIn<Text>, request: Request, query: PageQuery) -> Page<QuietView> {
  today = calendar.at(Clock.now()).today
  database.read(request, state => {
    own = state.quiet_periods.all_by(it => it.requester).under(caller.id)
    page = own.from((caller.id, today)).page(query.cursor, query.limit, (id, period) => {
      if access.is_own_request(state, caller.id, period) { view(id, period) } else { none }
    })

    Page { items: page.items, next: page.next }
  })
}

fn withdraw(caller: SignedIn<Text>, request: Request, id: Str) -> Response {
  database.write(request, caller, (state, tx) => {
    period = error.found(state.quiet_periods.get(id))
    if not access.may_withdraw(state, tx, period) { fail error.not_found() }
    state.quiet_periods.remove(id)
    http.empty(204)
  })
}

fn list_waiting(_: Manager, request: Request, query: PageQuery) -> Page<QuietView> {
  today = calendar.at(Clock.now()).today
  database.read(request, state => {
    waiting = state.quiet_periods.all_by(it => it.waiting).from(today)
    page = waiting.page(query.cursor, query.limit, (id, period) => view(id, period))
    Page { items: page.items, next: page.next }
  })
}

// A decision is final, so a neighbor can rely on quiet that has been granted.
fn undecided(state: State, id: Str) -> QuietPeriod {
  period = error.found(state.quiet_periods.get(id))
  if period.status is not :requested {
    fail error.conflict("That request has been decided.", code: "already_decided")
  }

  period
}

fn grant(caller: Manager, request: Request, id: Str) -> Response {
  database.write(request, caller, (state, tx) => {
    period = QuietPeriod { ..undecided(state, id), status: :granted }
    now = calendar.at(tx.now)
    if now.has_ended(period.date, period.hours) {
      fail error.conflict("Those hours are over.", code: "in_the_past")
    }

    if not access.is_own_request(state, period.requester, period) {
      fail error.conflict("Whoever asked no longer lives there.", code: "moved_away")
    }

    worked = state.bookings_on(period.date).filter_map(booking => booking.part_done(now))
    if worked.any(part => part.hours.overlaps(period.hours)) {
      fail error.conflict(
        "Work has already been done in those hours, so the neighbor has to ask for later ones.",
        code: "already_worked",
      )
    }

    if not state.is_free_of_work(period.date, period.hours) {
      fail error.conflict("Work is booked then. Cancel it first.", code: "work_booked")
    }

    state.quiet_periods.put(id, period)
    http.json_of(200, view(id, period))
  })
}

fn decline(caller: Manager, request: Request, id: Str) -> Response {
  database.write(request, caller, (state, _) => {
    period = QuietPeriod { ..undecided(state, id), status: :declined }
    state.quiet_periods.put(id, period)
    http.json_of(200, view(id, period))
  })
}
