# Reviews

## 2027-01-08, of ae167fe
**No new bug was found.** The gaps below are ones that README.md or NOTES.md already names.

### What was tried
All of it was on the built server. Its clock was moved by restarting it with another `TIME_ZONE`.
- About 14,000 drawn steps against a separate, minute-by-minute model: bookings, changes, cancellations,
  quiet, new figures and ceilings, and a home that's removed and added again. The clock moved forward and
  past midnight, and the server was killed at each move. Every refusal and forecast agreed, and all
  1,730 proposals that were taken up were accepted.
- Odd numbers, dates, times and text, misspelled and repeated fields, and other people's page cursors.
- Strangers, neighbors and other foremen on staff routes, and a handover.
- Repeated idempotency keys, also across a crash. Twenty callers raced for one loud day, and twenty
  changes for one hour, and one won each time.
- The nights that the clocks change in 2027, in some 200 zones.
- A full site, with 100 bookings on each of 366 days and 12 ceilings at each home. A new level that
  changes every total takes about a second, and a refusal under 0.1 s.
- A second server on the same data, which is refused, and a journal that's cut short. After a clean stop
  that's refused too. After a crash, the server logs the torn end and starts without the lost bookings.

### For the owner to decide
Each was seen, and could hurt someone. Unless it says otherwise, the mill has a limit of 50 dB and one
loud day, and the work is an 80 dB drill, 100 m away.

**With the clock running normally:**
1. **A ceiling can be exceeded by 3 dB across midnight.** With 57 dB ceilings for 22:00 to 24:00 and 00:00
   to 07:00, work from 23:30 to 24:00 and from 00:00 to 00:30 is accepted. That hour is 60 dB, and each
   forecast says 57.0. The same hour's work at 22:30 is refused. Should a night be one period?
2. **Saving a home without `ceilings` removes them,** with a 200. Seven hours of night work at 60 dB were
   then accepted. A manager who only means to change the limit could do that. Should they be kept?
3. **The manager can end a neighbor's granted quiet** by taking their home away, withdrawing the period and
   giving the home back. Work is then accepted in those hours, and the request is gone from the
   neighbor's list, with no notice. Rule 8 holds only to the letter.
4. **A handover to a name that's taken leaves the old manager in charge.** Anyone can join as `max` first.
   A start with `MANAGER_NAME=max` then only logs a warning. Should it refuse to start?
5. **Work that has begun can't be changed** (the open question in NOTES.md). Moving the rest of a shift to
   the breaker gets 409 `already_worked`, so after a breakdown a foreman still has to cancel first. That's
   the risk that the ticket set out to remove.
6. **A loud day has no upper limit at a home without ceilings.** A 140 dB breaker for 24 hours is accepted,
   reads 120.0, and uses one loud day.
7. **A day that ends while a home is removed can escape its allowance.** Remove the mill, book eight hours
   that day (55.3 dB), and add the mill again the next day. It still has its loud day. NOTES.md's "work
   that's done while it's removed counts" is only true of the day that it's back.
8. **A neighbor who is also a foreman reads other homes' forecasts and ceilings,** despite rule 6.
9. **A new home with no loud days can't be added until tomorrow** if today's finished work is over its
   limit. It gets 409 `no_loud_days_left`, and there's nothing to cancel.

**After the clock goes back, as when a wrong `TIME_ZONE` is corrected:**

10. **A proposal can be refused,** against rules 5 and 12 and the ticket's "must hold". Book 08:00 to 16:00,
    lower the allowance to 0 the next day, and go back to that morning. Changing another booking to 15:00 to
    17:00 that day is offered 16:00 to 17:00, which gets 409 `clock_went_back`. So does booking it anew.
11. **Work to come can count by an old level, with no warning.** Book 08:00 to 10:00 at a mill with no loud
    days. With the clock ahead of that, raise the drill to 100 dB, and then correct the clock. The
    forecast says 49.3 and not loud, for work that will bring 69.3.
12. **A home that was added while the clock was a day ahead is forecast silence** for a day with eight hours
    of drilling. One more minute at a far face, with `may_use_loud_days: false`, gets 201 and
    `uses_loud_day_at: []`. That home then reads 55.3, and its loud day is used.
13. **Finished work can be canceled, and its loud day comes back,** against rule 7. Work from 08:00 to 12:00
    gets 409 `already_worked` in the afternoon, and 204 after a restart in a zone where it's still early.

## 2027-01-08, of 4df9d90
This looked where the review above didn't. **It found three bugs, each in a rare setting.**

### What was tried
- Data that was written by three earlier versions (909ff00, 178e257 and 7f6ac0e). It opens with the same
  bookings, totals and quiet, and can then be changed.
- Years of changed distances at a full site, with the longest ids.
- Handovers among 1,100 members, and with a missing or weak password.
- Paging while requests are granted or withdrawn, and after a move.
- A dismissal, a move or a cancellation while a request's body is still arriving.
- A data folder that's a link, and one that's replaced while in use. One more booking was saved to the
  old folder, and later ones got 503.
- In scenes with a simulated clock and disk: changes during the hour that's repeated in London and
  Santiago, the seconds around the new year, the leap day, a full disk and a power cut.

### Bugs, worst first
Each was seen on the built server.

1. **A manager who was replaced under an earlier version is still a manager.**
   - Input: start 178e257 with `MANAGER_NAME=meg`, and then with `max`. Start the present version on that
     data, still with `max`.
   - Right answer: meg has no rights, or max can take them away (rule 9). This is the very state that the
     owner reported in the ticket at 7b4a5aa. That ticket also says that a start which adds nobody changes
     nobody's rights, but nothing in README.md or NOTES.md excepts old data from rule 9.
   - What it did: `GET /members` shows two managers. Meg's old token saves a face (200), and max's
     `PUT /members/:id` for her gets 403 `outranked`. She only loses the role at a handover to a third name.
2. **Saving a machine gets slower with every distance ever changed, until it can't be done.**
   - Input: 100 homes with 12 ceilings, and 50 faces. Save every home again and again, with new distances
     each time. Book one job on each of the next 365 days, and then save a machine.
   - Right answer: 200 in about a second, as with no history, since none of the old distances applies to
     that work. The ticket at 3a77c97 says that every route still answers at the size limits, and no limit
     on changes is given.
   - What it did: after 260 rounds it took 8 s (with 99 jobs a day), and after 520 it took 15 s. After 650
     it gets 422 `over_cpu`, even for a machine with no work, so a louder machine stays at its old level.
     A booking that was sent meanwhile waited 10 s. That's 5, 10 and 12 years of weekly surveys at the
     largest site, so a small one is unlikely to notice.
3. **Where the clocks go back by 30 minutes, work that's an hour apart is counted in the same 60 minutes.**
   - Input: `TIME_ZONE=Australia/Lord_Howe`, a ceiling of 55 dB from 00:00 to 07:00, and an 80 dB drill at
     100 m. On 2027-04-04, book 01:15 to 01:30, and then 02:00 to 02:15.
   - Right answer: 201 (rule 5). The half hour between them happens twice, so no 60 minutes have both, and
     each is 54.0 dB. The same jobs, an hour apart on an ordinary night, are accepted.
   - What it did: 409 `over_ceiling`. With the ceiling at 60, both are accepted, and `loudest_db` is 57.0
     instead of 54.0. Zones whose clocks go back a whole hour aren't affected.

### For the owner to decide
These add to the list above.

14. **A handover also fails if the new password is missing, short or common,** such as `password123`. The
    server logs a warning and starts, with the old manager in charge. README.md only warns of a name
    that's taken. Should it refuse to start, as in 4?
15. **A stranger can join under a name that looks like a neighbor's.** `ann` with a Cyrillic first letter is
    accepted, and looks the same in `GET /members`. A manager who checks by name, and not by id, could give
    the stranger Ann's forecast. Should names be limited to one alphabet?
16. **Changing a machine's `kind` relabels its finished work.** After the drill is saved as a crusher,
    today's forecast says that a crusher did the morning's work. The levels don't change.
