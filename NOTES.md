# Notes

## Open questions
None.

## What must always hold
1. What my home hears in a day is the sum of every booking's sound energy. Decibels are never added,
   and a missing figure never counts as silence.
2. A day over my limit uses exactly one of my loud days, however much is booked on it. Any other day
   uses none.
3. Work that needs a loud day is refused if any home that it affects has none left, and refused work
   uses nobody's.
4. No machine is booked during a quiet period that has been granted, at any face, however far away.
5. Work that breaks no rule is accepted. So is anything that the service proposes in place of a booking
   or of a change to one, even after the clock has gone back.
6. No other neighbor can read my forecast or my requests, or learn my ceilings or what I hear. Only the
   manager changes the figures or grants quiet.
7. Noise that has been made stays in the diary. No change of figures alters what my home has already
   heard, or gives back a loud day that work already done has used.
8. While I live at my home, only I can withdraw my request for quiet, even once it's granted or over.
9. If the server is running, and its start named a manager, that person is the only manager. One who has
   been replaced has only the rights that the new one gives.
10. No booking or change of figures leaves work to come in an hour that's over my home's ceiling, even
    on a loud day.
11. A change to my booking that's refused never costs me the booking that I had.
12. Changing my home's figures never alters its ceilings unless the list is sent.

## Other rules
### Levels and loud days
- A limit that was agreed for a 10-hour working day has to be entered 3.8 dB lower.
- A day or an hour exactly at a limit is within it. Levels are shown rounded up to 0.1 dB, so one reads
  as over a limit only if it is. A level under 0 dB is shown as 0.0, and a forecast's silent day as null.
- Allowances run by calendar year, and nothing is carried over.
- A loud day is used as soon as it's booked, and comes back if a change to what's still to come brings
  the day within its limit.
- Once a day is loud at a home, only that home's hourly ceilings limit further work on it.

### Bookings
- Bookings and quiet periods are whole minutes within one day.
- Several machines may share a face, but it can't be booked until every home has a distance from it.
- Work is refused for the first of these that applies: `quiet_period`, `machine_busy`, `over_ceiling`,
  `no_loud_days_left`, `needs_loud_day`.
- Proposals follow the request's `may_use_loud_days`, and reserve nothing.
- An hour that finished work has put over a ceiling takes no more work, however faint. No ceiling blocks
  canceling.
- Changing a booking whose work has begun gets 409 `already_worked`. That, an unknown id and another
  foreman's booking come before any reason to refuse the new work, but after a body that can't be read.
- A dismissed foreman's bookings stand.

### Figures
- A figure is refused for the first of these that applies today or later: `missing_path` if any work would
  lack a distance, even if it's finished; `over_ceiling`; and `no_loud_days_left` if those days would need
  more loud days than a home allows.
- A machine or a face can't be removed while it has work today or later, nor a home while it has a neighbor.
- A home that's added again under its old id keeps the loud days that it has used. The day that it's removed
  counts as it was booked then, unless the home is back before it's over.
- Work that's done while a home is removed counts only on the day that the home is back, and then by the
  paths that it comes back with.

### Quiet
- A request is for hours that haven't begun, at most 366 days ahead, and blocks nothing until it's granted.
- It can't be granted once work has been done in its hours, they're over, or its requester has moved.
- It stays until it's withdrawn, even once it's over or its requester has moved.
- Its reason is shown only to its neighbor and the manager, and a forecast shows only its own home's quiet
  periods.

### Accounts and sizes
- There are no password changes or closed accounts. Someone who loses their password joins again, and
  the manager moves their rights.
- A site has at most 200 machines, 50 faces and 100 homes, a day 100 bookings, and a neighbor 400
  upcoming requests at their present home.
