// The routes for quiet periods, which neighbors request and the manager decides on.
import error
import json { Json }
import time { Date }
import server/http { Request, Response, SignedIn }
import server/verbs { Verbs }
import ./access
import ./calendar
import ./hours { ClockTime, Hours }
import ./paging { Page, PageQuery }
import ./state { database, QuietPeriod, QuietStatus, Reason }

pub fn add_routes(edit router: http.Router<Text>) {
  router.write("POST /quiet-periods", create)
  router.read("GET /quiet-periods", list_own)
  router.write("DELETE /quiet-periods/:id", withdraw)
}

data QuietView is Json {
  id: Text,
  date: Date,
  start: ClockTime,
  end: ClockTime,
  home: Text,
  reason: Text,
  status: QuietStatus,
}

fn view(id: Str, period: QuietPeriod) -> QuietView {
  QuietPeriod { date, hours, home, reason, status, .. } = period
  (start, end) = (ClockTime(hours.start), ClockTime(hours.end))
  QuietView { id, date, start, end, home, reason, status }
}

const max_upcoming_requests = 400

data NewRequest is Json { date: Date, start: ClockTime, end: ClockTime, reason: Reason = "" }

fn create(caller: SignedIn<Text>, request: Request, new: NewRequest) -> Response {
  database.write(request, caller, (state, tx) => {
    home = access.own_home(state, tx.user_id)
    hours = Hours.from_request(new.start, new.end)
    now = calendar.at(tx.now)
    now.check_upcoming(new.date, hours)
    own = state.quiet_periods.all_by(it => it.requester).under(tx.user_id)
    if own.from((tx.user_id, now.today)).count() >= max_upcoming_requests {
      fail error.conflict("You have too many upcoming requests.", code: "too_many_requests")
    }

    id = tx.new_id()
    period = QuietPeriod {
      date: new.date,
      hours,
      home,
      requester: tx.user_id,
      reason: new.reason,
      status: :requested,
    }

    state.quiet_periods.insert(id, period)
    http.json_of(201, view(id, period))
  })
}

fn list_own(caller: SignedIn<Text>, request: Request, query: PageQuery) -> Page<QuietView> {
  today = calendar.at(Clock.now()).today
  database.read(request, state => {
    own = state.quiet_periods.all_by(it => it.requester).under(caller.id)
    page = own.from((caller.id, today)).page(query.cursor, query.limit, (id, period) => {
      if access.is_own_request(state, caller.id, period) { view(id, period) } else { none }
    })

    Page { items: page.items, next: page.next }
  })
}

fn withdraw(caller: SignedIn<Text>, request: Request, id: Str) -> Response {
  database.write(request, caller, (state, tx) => {
    period = error.found(state.quiet_periods.get(id))
    if not access.is_own_request(state, tx.user_id, period) { fail error.not_found() }
    state.quiet_periods.remove(id)
    http.empty(204)
  })
}
