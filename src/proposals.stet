// Finds what could be booked in place of work that was refused.
import ./diary
import ./hours { Hours }
import ./state { Booking, State }

pub type ProposalKind = shorter_hours | another_face
pub data Proposal { kind: ProposalKind, face: Text, hours: Hours, homes_made_loud: List<Text> }

// Those that use the fewest loud days come first.
pub fn instead_of(state: State, wanted: Booking, may_use_loud_days: Bool) -> List<Proposal> {
  var found = List<Proposal>()
  here = diary.situation(state, wanted, may_use_loud_days)
  if here.longest_part(wanted.hours) is some(hours) {
    homes_made_loud = here.homes_made_loud(hours)
    found.push(Proposal { kind: :shorter_hours, face: wanted.face, hours, homes_made_loud })
  }

  homes = state.homes.all().values()
  for face in state.faces.all().keys() {
    if face == wanted.face or not homes.all(home => home.paths.has(face)) { continue }
    there = diary.situation(state, Booking { ..wanted, face }, may_use_loud_days)
    if there.refusal(wanted.hours) is none {
      homes_made_loud = there.homes_made_loud(wanted.hours)
      found.push(Proposal { kind: :another_face, face, hours: wanted.hours, homes_made_loud })
    }
  }

  found.sorted_by(proposal => proposal.homes_made_loud.size)
}
