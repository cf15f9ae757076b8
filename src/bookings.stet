// The foremen's routes.
import error
import json { Json }
import time { Date }
import zone { Zone }
import server/http { Request, Response }
import server/verbs { Verbs }
import ./access { Foreman }
import ./agreement { is_kept, keeps_ceilings }
import ./calendar { Now }
import ./clock_back
import ./diary
import ./hourly
import ./hours { ClockTime, Hours }
import ./planning { Refusal }
import ./proposals { ProposalKind }
import ./situations
import ./sound { Decibels }
import ./state { Booking, database, max_bookings_per_day, State }

pub fn add_routes(edit router: http.Router<Text>) {
  router.write("POST /bookings", create)
  router.write("PUT /bookings/:id", change)
  router.write("DELETE /bookings/:id", cancel)
  router.read("GET /days/:date", show_day)
}

data BookingView is Json {
  id: Text,
  date: Date,
  start: ClockTime,
  end: ClockTime,
  machine: Text,
  face: Text,
  foreman: Text,
}

fn view(id: Str, booking: Booking) -> BookingView {
  Booking { date, hours, machine, face, foreman, next_revision: _ } = booking
  BookingView {
    id,
    date,
    start: ClockTime(hours.start),
    end: ClockTime(hours.end),
    machine,
    face,
    foreman,
  }
}

data NewBooking is Json {
  date: Date,
  start: ClockTime,
  end: ClockTime,
  machine: Text,
  face: Text,
  may_use_loud_days: Bool = true,
}

fn NewBooking.checked_hours(self) -> Hours {
  hours = Hours.from_request(@start, @end)
  calendar.check_no_clock_change(@date, hours)
  hours
}

data Accepted is Json { booking: BookingView, uses_loud_day_at: List<Text> }

fn create(foreman: Foreman, request: Request, new: NewBooking) -> Response {
  NewBooking { date, machine, face, may_use_loud_days, .. } = new
  hours = new.checked_hours()
  database.write(request, foreman.caller, (state, tx) => {
    booking = Booking {
      date,
      hours,
      machine,
      face,
      foreman: tx.user_id,
      next_revision: state.history.next_revision,
    }

    place(
      edit state,
      calendar.given_zone(),
      calendar.at(tx.now),
      tx.new_id(),
      booking,
      may_use_loud_days,
      success: 201,
    )
  })
}

// What NOTES.md asks of any booking, before its noise is considered.
spec fn is_in_order(state: State, now: Now, booking: Booking) -> Bool {
  (booking.date > now.today or (booking.date == now.today and booking.hours.start >= now.minute))
    and booking.date.day_number() - now.today.day_number() <= 366
    and state.machines.row(booking.machine) is not none
    and state.faces.row(booking.face) is not none
    and agreement.is_measured(state, booking.face)
    and state.bookings.count_by(it => it.day, booking.date.day_number()) < 100
}

fn place(
  edit state: State,
  zone: Zone,
  now: Now,
  id: Str,
  booking: Booking,
  may_use_loud_days: Bool,
  success: http.Success,
) -> Response {
  proved require booking.next_revision == state.history.next_revision
  claim if is_kept(old state, now) { succeeds == is_in_order(old state, now, booking) }
  claim if succeeds and is_kept(old state, now) {
    is_kept(state, now)
      and if agreement.allows(old state, zone, booking, may_use_loud_days) {
        result.status == success and state.bookings.row(id) == booking
      } else {
        result.status == 409 and identical(state, old state)
      }
  }

  claim if succeeds and is_kept(old state, now) and keeps_ceilings(old state, zone, now) {
    keeps_ceilings(state, zone, now)
  }

  Booking { date, hours, machine, face, .. } = booking
  now.check_upcoming(date, hours)
  error.check(state.machines.has(machine), "There's no such machine.", code: "unknown_machine")
  error.check(state.faces.has(face), "There's no such face.", code: "unknown_face")
  if state.bookings.count_by(it => it.day, date.day_number()) >= max_bookings_per_day {
    fail error.conflict("That day already has {max_bookings_per_day} bookings.", code: "day_full")
  }

  prove if is_kept(state, now) { agreement.day_adds_up(state, date) }
  match diary.book(edit state, zone, id, booking, may_use_loud_days) {
    :accepted(homes) => {
      proof if is_kept(old state, now) {
        agreement.booking_keeps_ceilings(old state, state, zone, id, booking, now)
      }

      clock_back.check_allowances(state, date)
      http.json_of(success, Accepted { booking: view(id, booking), uses_loud_day_at: homes })
    }
    :refused(refusal) => refuse(state, zone, booking, may_use_loud_days, refusal)
  }
}

data ProposalView is Json {
  kind: ProposalKind,
  face: Text,
  start: ClockTime,
  end: ClockTime,
  uses_loud_day_at: List<Text>,
}

data Refused is Json {
  error: Refusal,
  message: Text,
  homes: List<Text>,
  proposals: List<ProposalView>,
}

fn refuse(
  state: State,
  zone: Zone,
  wanted: Booking,
  may_use_loud_days: Bool,
  refusal: Refusal,
) -> Response {
  margins = hourly.margins_on(state, zone, wanted.date)
  situation = situations.gather(state, zone, wanted, may_use_loud_days, margins)
  homes = match refusal {
    :over_ceiling => situation.homes_over_ceiling(wanted.hours)
    :no_loud_days_left => situation.homes_refusing(wanted.hours)
    :needs_loud_day => situation.homes_made_loud(wanted.hours)
    :quiet_period | :machine_busy => []
  }

  bookable = proposals.that_can_be_booked(state, zone, wanted, may_use_loud_days)
  offers = bookable.map(proposal => ProposalView {
    kind: proposal.kind,
    face: proposal.face,
    start: ClockTime(proposal.hours.start),
    end: ClockTime(proposal.hours.end),
    uses_loud_day_at: proposal.homes_made_loud,
  })

  refused = Refused { error: refusal, message: explain(refusal), homes, proposals: offers }
  http.json(409, json.encode(refused))
}

table explain(refusal: Refusal) -> Str {
  :quiet_period      => "A quiet period has been granted then."
  :machine_busy      => "That machine is already booked then."
  :over_ceiling      => "That would go over an hourly ceiling at a home."
  :no_loud_days_left => "That would go over the limit at a home with no loud days left."
  :needs_loud_day    => "That would use a loud day."
}

fn change(foreman: Foreman, request: Request, id: Str, new: NewBooking) -> Response {
  NewBooking { date, machine, face, may_use_loud_days, .. } = new
  database.write(request, foreman.caller, (state, tx) => {
    booked = error.found(state.bookings.get(id))
    access.check_may_change(tx, booked)
    now = calendar.at(tx.now)
    if now.has_begun(booked.date, booked.hours) {
      fail error.conflict(
        "That work has begun. Cancel any that's left, and book it afresh.",
        code: "already_worked",
      )
    }

    booking = Booking {
      date,
      hours: new.checked_hours(),
      machine,
      face,
      foreman: booked.foreman,
      next_revision: state.history.next_revision,
    }

    rebook(edit state, calendar.given_zone(), now, id, booking, may_use_loud_days)
  })
}

// The new work is placed in a draft of the diary, so the old booking stands unless that succeeds.
fn rebook(
  edit state: State,
  zone: Zone,
  now: Now,
  id: Str,
  booking: Booking,
  may_use_loud_days: Bool,
) -> Response {
  proved require diary.is_yet_to_begin(state, now, id)
  proved require booking.next_revision == state.history.next_revision
  claim if fails or result.status != 200 { identical(state, old state) }
  claim if succeeds and result.status == 200 {
    state.bookings.row(id) == booking and agreement.only_booking_differs(old state, state, id)
  }

  claim if is_kept(old state, now) {
    succeeds == is_in_order(diary.without(old state, now, id), now, booking)
  }

  claim if succeeds and is_kept(old state, now) {
    is_kept(state, now)
      and (result.status == 200)
        == agreement.allows(diary.without(old state, now, id), zone, booking, may_use_loud_days)
  }

  claim if succeeds and is_kept(old state, now) and keeps_ceilings(old state, zone, now) {
    keeps_ceilings(state, zone, now)
  }

  var draft = diary.without(state, now, id)
  reply = place(edit draft, zone, now, id, booking, may_use_loud_days, success: 200)
  if reply.status == 200 { state = draft }
  reply
}

// Each proposal passes both of the tests by which work is accepted. For a change, `state` is the
// diary without the old booking.
pub proof fn proposals_are_accepted(
  state: State,
  zone: Zone,
  now: Now,
  wanted: Booking,
  may_use_loud_days: Bool,
) {
  require is_kept(state, now), is_in_order(state, now, wanted)
  claim if proposals.that_can_be_booked(state, zone, wanted, may_use_loud_days) returns offers {
    every offer in offers {
      work = Booking { ..wanted, face: offer.face, hours: offer.hours }
      is_in_order(state, now, work) and agreement.allows(state, zone, work, may_use_loud_days)
    }
  }
}

fn cancel(foreman: Foreman, request: Request, id: Str) -> Response {
  database.write(request, foreman.caller, (state, tx) => {
    access.check_may_change(tx, error.found(state.bookings.get(id)))
    done = diary.cancel(edit state, calendar.at(tx.now), id) else return http.empty(204)
    http.json_of(200, view(id, done))
  })
}

data HomeTotal { level_db: Decibels?, limit_db: Decibels, is_loud: Bool }
HomeTotal is Json { writes_null = true }

data QuietHours is Json { id: Text, start: ClockTime, end: ClockTime, home: Text }

data DayView is Json {
  bookings: List<BookingView>,
  quiet_periods: List<QuietHours>,
  homes: Map<Text, HomeTotal>,
}

fn show_day(_: Foreman, request: Request, date: Date) -> DayView {
  database.read(request, state => {
    var homes = Map<Text, HomeTotal>()
    for ((id, _), exposure) in state.totals_on(date) {
      homes[id] = HomeTotal {
        level_db: sound.daily_level(exposure.energy),
        limit_db: exposure.limit_db,
        is_loud: exposure.is_loud(),
      }
    }

    bookings = state.booking_rows_on(date).map(((id, booking)) => view(id, booking))
    quiet_periods = state.quiet_periods
      .all_with_key(it => it.granted, date)
      .to_list()
      .sorted_by(((_, period)) => period.hours.start)
      .map(((id, period)) => QuietHours {
        id,
        start: ClockTime(period.hours.start),
        end: ClockTime(period.hours.end),
        home: period.home,
      })

    DayView { bookings: bookings.sorted_by(booking => booking.start.minute), quiet_periods, homes }
  })
}
