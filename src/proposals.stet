// Finds what could be booked in place of work that was refused.
import zone { Zone }
import ./agreement { allows, day_adds_up, is_measured }
import ./calendar { Now }
import ./clock_back
import ./hourly
import ./hours { Hours }
import ./situations
import ./state { Booking, State }

pub type ProposalKind = shorter_hours | another_face
pub data Proposal { kind: ProposalKind, face: Text, hours: Hours, homes_made_loud: List<Text> }

// Whether this could stand in for the work that was wanted, as a proposal of that kind.
spec fn would_do(
  state: State,
  zone: Zone,
  wanted: Booking,
  may_use_loud_days: Bool,
  kind: ProposalKind,
  face: Text,
  hours: Hours,
) -> Bool {
  is_of_its_kind = match kind {
    :shorter_hours =>
      face == wanted.face and wanted.hours.start <= hours.start and hours.end <= wanted.hours.end
    :another_face =>
      face != wanted.face and state.faces.row(face) is not none and hours == wanted.hours
  }

  is_of_its_kind
    and is_measured(state, face)
    and allows(state, zone, Booking { ..wanted, face, hours }, may_use_loud_days)
}

// Each would be accepted, and names just the homes that it would make loud.
spec fn would_all_do(
  proposals: [Proposal],
  zone: Zone,
  state: State,
  wanted: Booking,
  may_use_loud_days: Bool,
) -> Bool {
  every offer in proposals {
    would_do(state, zone, wanted, may_use_loud_days, offer.kind, offer.face, offer.hours)
      and offer.homes_made_loud == agreement.homes_made_loud(state, Booking {
        ..wanted,
        face: offer.face,
        hours: offer.hours,
      })
  }
}

// What a foreman is offered. That's all of those that fit the saved totals, unless the clock has
// gone back and the totals can't be trusted. Then each is tried first.
pub fn that_can_be_booked(
  state: State,
  zone: Zone,
  wanted: Booking,
  may_use_loud_days: Bool,
) -> List<Proposal> {
  claim succeeds == is_measured(state, wanted.face)
  claim every now: Now {
    if succeeds and now.today <= wanted.date and agreement.is_kept(state, now) {
      that_fit_saved_totals(state, zone, wanted, may_use_loud_days) returns all and result == all
    }
  }

  found = that_fit_saved_totals(state, zone, wanted, may_use_loud_days)
  if found.is_empty() or clock_back.can_trust_totals(state, wanted.date) { return found }
  found.filter(offer => {
    clock_back.can_take(state, Booking { ..wanted, face: offer.face, hours: offer.hours })
  })
}

// The ones that use the fewest loud days come first.
pub fn that_fit_saved_totals(
  state: State,
  zone: Zone,
  wanted: Booking,
  may_use_loud_days: Bool,
) -> List<Proposal> {
  spec adds_up = day_adds_up(state, wanted.date)
  claim succeeds == is_measured(state, wanted.face)
  claim if succeeds and adds_up { would_all_do(result, zone, state, wanted, may_use_loud_days) }
  claim if succeeds {
    every i in 1..result.size {
      result[i - 1].homes_made_loud.size <= result[i].homes_made_loud.size
    }
  }

  // No face that would do is left out, and no longer part of the hours would do.
  claim every face: Text {
    if succeeds
        and adds_up
        and would_do(state, zone, wanted, may_use_loud_days, :another_face, face, wanted.hours) {
      any proposal in result { proposal.face == face }
    }
  }

  claim every hours: Hours {
    if succeeds
        and adds_up
        and would_do(state, zone, wanted, may_use_loud_days, :shorter_hours, wanted.face, hours) {
      any proposal in result {
        proposal.kind is :shorter_hours and proposal.hours.minutes() >= hours.minutes()
      }
    }
  }

  var found = List<Proposal>()
  margins = hourly.margins_on(state, zone, wanted.date)
  here = situations.gather(state, zone, wanted, may_use_loud_days, margins)
  if here.longest_part(wanted.hours) is some(hours) {
    homes_made_loud = here.homes_made_loud(hours)
    found.push(Proposal { kind: :shorter_hours, face: wanted.face, hours, homes_made_loud })
  }

  homes = state.homes.all().values()
  faces = state.faces.all().keys()
  for at, face in faces {
    invariant if adds_up { would_all_do(found, zone, state, wanted, may_use_loud_days) }
    invariant every earlier in faces[..at] {
      if adds_up
          and would_do(
            state, zone, wanted, may_use_loud_days, :another_face, earlier, wanted.hours,
          ) {
        any proposal in found { proposal.face == earlier }
      }
    }

    if face == wanted.face or not homes.all(home => home.paths.has(face)) { continue }
    there = situations.gather(state, zone, Booking { ..wanted, face }, may_use_loud_days, margins)

    if there.refusal(wanted.hours) is none {
      homes_made_loud = there.homes_made_loud(wanted.hours)
      found.push(Proposal { kind: :another_face, face, hours: wanted.hours, homes_made_loud })
    }
  }

  found.sorted_by(proposal => proposal.homes_made_loud.size)
}
