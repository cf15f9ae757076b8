// Who may do what.
import error
import server/http
import server/saved_state { Tx }
import server/verbs
import ./site { Home }
import ./state { Booking, QuietPeriod, State }

// A higher role may do all that a lower one may. Everyone else, such as a neighbor, has role 0.
pub const foreman_role = 1
pub const manager_role = 2

pub type Manager = http.Staff<Text>
pub type Foreman = verbs.HasRole<Text, foreman_role>

// Canceling is a change too.
pub fn check_may_change(tx: Tx, booking: Booking) {
  if booking.foreman != tx.user_id and tx.role < manager_role {
    fail error.forbidden("That's another foreman's booking.", code: "not_yours")
  }
}

pub fn own_home(state: State, member_id: Str) -> Text {
  state.residents.get(member_id)
    else fail error.forbidden("The manager hasn't said where you live.", code: "not_a_neighbor")
}

// A request stops being someone's own when they move away.
pub fn is_own_request(state: State, member_id: Str, period: QuietPeriod) -> Bool {
  period.requester == member_id and state.residents.get(member_id) == period.home
}

// Once its requester has moved away, that's left to the manager.
pub fn may_withdraw(state: State, tx: Tx, period: QuietPeriod) -> Bool {
  if is_own_request(state, period.requester, period) { return tx.user_id == period.requester }
  tx.role >= manager_role
}

// Someone else's home gets 404, as if it didn't exist.
pub fn home_to_forecast(state: State, caller: http.SignedIn<Text>, id: Str) -> Home {
  claim succeeds
    == (state.homes.has(id)
      and (caller.role >= foreman_role
        or (state.residents.get(caller.id) is some(own) and own == id)))

  lives_there = state.residents.get(caller.id) is some(home) and home == id
  if not lives_there and caller.role < foreman_role { fail error.not_found() }
  error.found(state.homes.get(id))
}
