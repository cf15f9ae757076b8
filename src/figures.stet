// The routes for the manager's figures.
import error
import json { Json }
import time { Date }
import zone { Zone }
import server/http { Request, Response }
import server/verbs { Verbs }
import ./access { Foreman, Manager }
import ./agreement {
  ceilings_held, follows_ceiling_rules, is_kept, keeps_ceilings, same_figures_worked,
  same_home_ceilings,
}
import ./calendar { Now }
import ./planning { Refusal }
import ./reassessment { OverCeiling, reassess }
import ./site { Allowance, Ceilings, Face, Home, Label, Machine, Name, Paths }
import ./sound { DailyLimit }
import ./state { Booking, database, State }
import ./terms
import ./totals { drop_later_totals }

pub fn add_routes(edit router: http.Router<Text>) {
  router.read("GET /figures", show)

  // These may add up every hour of a full year again, and the first does so at every home.
  router.with(http.Options { cpu: 15s }, group => {
    // allow(mass-assignment): the manager sets every figure
    group.write("PUT /machines/:id", put_machine)

    // allow(mass-assignment): the manager sets every figure
    group.write("PUT /homes/:id", put_home)
  })

  // allow(mass-assignment): the manager sets every figure
  router.write("PUT /faces/:id", put_face)

  router.write("DELETE /machines/:id", remove_machine)
  router.write("DELETE /faces/:id", remove_face)
  router.write("DELETE /homes/:id", remove_home)
}

data Figures is Json {
  machines: Map<Text, Machine>,
  faces: Map<Text, Face>,
  homes: Map<Text, Home>,
}

fn show(_: Foreman, request: Request) -> Figures {
  database.read(request, state => Figures {
    machines: state.machines.all().to_map(),
    faces: state.faces.all().to_map(),
    homes: state.homes.all().to_map(),
  })
}

data OverCeilingReply is Json {
  error: Refusal,
  message: Text,
  homes: List<Text>,
  dates: List<Date>,
}

// A change that's half done has to end by failing, and an Error has no place for lists. So the
// reply leaves the change as an attachment.
fn refusal_with_reply(over: OverCeiling) -> error.Error {
  reply = OverCeilingReply {
    error: :over_ceiling,
    message: "Work that's still to come would go over an hourly ceiling. Cancel it first.",
    homes: over.homes,
    dates: over.dates,
  }

  refusal = error.conflict(code: "over_ceiling")
  error.with_attachment(refusal, "reply", json.encode(reply).into_bytes())
}

// Answers a refusal that came with a reply of its own, and passes any other on.
fn attached_reply(refusal: error.Error) -> Response {
  [(_, body)] = refusal.attachments() else fail refusal
  http.json(refusal.status, body.utf8() else panic("it's JSON"))
}

fn put_machine(caller: Manager, request: Request, id: Name, machine: Machine) -> Response {
  database.write(request, caller, (state, tx) => {
    (zone, now) = (calendar.given_zone(), calendar.at(tx.now))
    save_machine(edit state, zone, now, id, machine) catch OverCeiling(over) {
      fail refusal_with_reply(over)
    }

    http.json_of(200, machine)
  }) catch refusal {
    attached_reply(refusal)
  }
}

fn save_machine(edit state: State, zone: Zone, now: Now, id: Str, machine: Machine) {
  claim if succeeds and is_kept(old state, now) { is_kept(state, now) }
  claim if succeeds { same_figures_worked(old state, state, now) }
  claim if succeeds { keeps_ceilings(state, zone, now) }

  state.history.replace_level(now, id, state.machines.get(id)?.level_db, machine.level_db)
  state.machines.put(id, machine)
  reassess(edit state, zone, now, state.homes.all().to_list())
  prove if is_kept(old state, now) { agreement.adds_up(state, now.today) }
  prove if is_kept(old state, now) { agreement.has_present_limits(state, now) }
  prove if is_kept(old state, now) { agreement.is_all_past(state.history, now) }
  prove if is_kept(old state, now) { agreement.is_all_numbered(state.history) }
}

fn put_face(caller: Manager, request: Request, id: Name, face: Face) -> Response {
  database.write(request, caller, (state, _) => {
    state.faces.put(id, face)
    http.json_of(200, face)
  })
}

data SentHome {
  address: Label,
  limit_db: DailyLimit,
  loud_days_per_year: Allowance,
  paths: Paths,
  ceilings: Ceilings?,
}

SentHome is Json { null_is_none = false }

// If the list was left out, the home keeps the one that was last saved. One that's added has none.
fn SentHome.fill_in_ceilings(self, state: State, id: Str) -> Home {
  SentHome { address, limit_db, loud_days_per_year, paths, ceilings: sent_ceilings } = self
  ceilings = sent_ceilings else state.homes.get(id)?.ceilings else []
  Home { address, limit_db, loud_days_per_year, paths, ceilings }
}

fn put_home(caller: Manager, request: Request, id: Name, sent: SentHome) -> Response {
  database.write(request, caller, (state, tx) => {
    (zone, now) = (calendar.given_zone(), calendar.at(tx.now))
    home = save_home(edit state, zone, now, id, sent) catch OverCeiling(over) {
      fail refusal_with_reply(over)
    }

    http.json_of(200, home)
  }) catch refusal {
    attached_reply(refusal)
  }
}

fn save_home(edit state: State, zone: Zone, now: Now, id: Str, sent: SentHome) -> Home {
  claim if succeeds and is_kept(old state, now) { is_kept(state, now) }
  claim if succeeds { same_figures_worked(old state, state, now) }
  claim if succeeds and keeps_ceilings(old state, zone, now) { keeps_ceilings(state, zone, now) }
  claim if succeeds { follows_ceiling_rules(old state, state, now) }

  // Unless the list is sent, a home is held to the same ceilings as before, today and from then on.
  claim every date: Date {
    if succeeds
        and sent.ceilings is none
        and (old state).homes.row(id) is not none
        and agreement.has_present_ceilings(old state, now)
        and date >= now.today {
      identical(ceilings_held(state, id, date), ceilings_held(old state, id, date))
    }
  }

  home = sent.fill_in_ceilings(state, id)
  check_faces_are_known(state, home.paths)

  // It may have been removed on a later date, before the clock went back.
  if not state.homes.has(id) { drop_later_totals(edit state, now.today, id) }
  terms.prepare_to_save(edit state, now, id)
  state.history.replace_paths(now, id, state.homes.get(id)?.paths else Map(), home.paths)
  state.homes.put(id, home)
  reassess(edit state, zone, now, [(id, home)])

  // `reassess` has checked this home's ceilings, and nothing has changed at the others.
  proof agreement.other_homes_keep_ceilings(old state, state, zone, now, id)
  home
}

fn check_faces_are_known(state: State, paths: Paths) {
  are_known = paths.all((face, _) => state.faces.has(face))
  error.check(are_known, "A path is from an unknown face.", code: "unknown_face")
}

// Today's finished work counts too, since today may yet be added up again.
fn check_not_booked(state: State, today: Date, uses_it: fn(Booking) -> Bool) {
  if state.bookings_from(today).any(uses_it) {
    fail error.conflict("It has work booked for today or later.", code: "in_use")
  }
}

fn remove_machine(caller: Manager, request: Request, id: Name) -> Response {
  database.write(request, caller, (state, tx) => {
    drop_machine(edit state, calendar.at(tx.now), id)
    http.empty(204)
  })
}

fn drop_machine(edit state: State, now: Now, id: Str) {
  claim if succeeds and is_kept(old state, now) { is_kept(state, now) }
  claim if succeeds { same_figures_worked(old state, state, now) }
  claim every zone: Zone {
    if succeeds and keeps_ceilings(old state, zone, now) { keeps_ceilings(state, zone, now) }
  }

  machine = error.found(state.machines.get(id))
  check_not_booked(state, now.today, booking => booking.machine == id)
  state.history.replace_level(now, id, machine.level_db, none)
  state.machines.remove(id)
  proof agreement.unused_figures_may_change(old state, state, now.today)
  prove every zone: Zone {
    if keeps_ceilings(old state, zone, now) { keeps_ceilings(state, zone, now) }
  } by {
    agreement.unused_figures_keep_ceilings(old state, state, zone, now)
  }
}

fn remove_face(caller: Manager, request: Request, id: Name) -> Response {
  database.write(request, caller, (state, tx) => {
    drop_face(edit state, calendar.at(tx.now), id)
    http.empty(204)
  })
}

fn drop_face(edit state: State, now: Now, id: Str) {
  claim if succeeds and is_kept(old state, now) { is_kept(state, now) }
  claim if succeeds { same_figures_worked(old state, state, now) }
  claim if succeeds { same_home_ceilings(old state, state) }
  claim every zone: Zone {
    if succeeds and keeps_ceilings(old state, zone, now) { keeps_ceilings(state, zone, now) }
  }

  if not state.faces.has(id) { fail error.not_found() }
  check_not_booked(state, now.today, booking => booking.face == id)
  state.faces.remove(id)

  // A later face with the same name mustn't inherit its distances.
  for home_id in state.homes.all().keys() {
    invariant same_figures_worked(old state, state, now)
    invariant state.history.next_revision >= (old state).history.next_revision

    drop_path(edit state, now, home_id, id)
  }
}

fn drop_path(edit state: State, now: Now, id: Str, face: Str) {
  proved require every (_, booking) in state.bookings.entries() {
    booking.date < now.today or booking.face != face
  }

  claim if is_kept(old state, now) { is_kept(state, now) }
  claim same_figures_worked(old state, state, now)
  claim every zone: Zone {
    if keeps_ceilings(old state, zone, now) { keeps_ceilings(state, zone, now) }
  }

  claim same_home_ceilings(old state, state)
  claim identical(state, State { ..old state, homes: state.homes, history: state.history })
  claim state.history.next_revision >= (old state).history.next_revision

  var home = state.homes.get(id) else return
  state.history.replace_path(now, id, face, home.paths.get(face), none)
  home.paths.retain((other, _) => other != face)
  state.homes.put(id, home)
  proof agreement.unused_figures_may_change(old state, state, now.today)
  prove every zone: Zone {
    if keeps_ceilings(old state, zone, now) { keeps_ceilings(state, zone, now) }
  } by {
    agreement.unused_figures_keep_ceilings(old state, state, zone, now)
  }
}

fn remove_home(caller: Manager, request: Request, id: Name) -> Response {
  database.write(request, caller, (state, tx) => {
    drop_home(edit state, calendar.at(tx.now), id)
    http.empty(204)
  })
}

// Its totals up to and including today's are kept, so adding the home again doesn't renew its loud
// days.
fn drop_home(edit state: State, now: Now, id: Str) {
  claim if succeeds and is_kept(old state, now) { is_kept(state, now) }
  claim if succeeds { same_figures_worked(old state, state, now) }
  claim if succeeds { follows_ceiling_rules(old state, state, now) }
  claim every zone: Zone {
    if succeeds and keeps_ceilings(old state, zone, now) { keeps_ceilings(state, zone, now) }
  }

  home = error.found(state.homes.get(id))
  if state.residents.all().values().has(id) {
    fail error.conflict("A neighbor lives there.", code: "in_use")
  }

  terms.prepare_to_remove(edit state, now.today, id, home.limit_db)
  state.history.replace_paths(now, id, home.paths, Map())
  state.homes.remove(id)
  drop_later_totals(edit state, now.today, id)
  prove every zone: Zone {
    if keeps_ceilings(old state, zone, now) { keeps_ceilings(state, zone, now) }
  } by {
    // Nothing has changed at the homes that are left.
    agreement.other_homes_keep_ceilings(old state, state, zone, now, id)
  }
}
