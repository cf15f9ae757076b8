# Reviews

## 2027-01-08, of ae167fe
**No new bug was found.** The gaps below are ones that README.md or NOTES.md already names.

### What was tried
All of it was on the built server. Its clock was moved by restarting it with another `TIME_ZONE`.
- About 14,000 drawn steps against a separate, minute-by-minute model: bookings, changes, cancellations,
  quiet, new figures and ceilings, and a home that's removed and added again. The clock moved forward and
  past midnight, and the server was killed at each move. Every refusal and forecast agreed, and all
  1,730 proposals that were taken up were accepted.
- Odd numbers, dates, times and text, misspelled and repeated fields, and other people's page cursors.
- Strangers, neighbors and other foremen on staff routes, and a handover.
- Repeated idempotency keys, also across a crash. Twenty callers raced for one loud day, and twenty
  changes for one hour, and one won each time.
- The nights that the clocks change in 2027, in some 200 zones.
- A full site, with 100 bookings on each of 366 days and 12 ceilings at each home. A new level that
  changes every total takes about a second, and a refusal under 0.1 s.
- A second server on the same data, which is refused, and a journal that's cut short. After a clean stop
  that's refused too. After a crash, the server logs the torn end and starts without the lost bookings.

### For the owner to decide
Each was seen, and could hurt someone. Unless it says otherwise, the mill has a limit of 50 dB and one
loud day, and the work is an 80 dB drill, 100 m away.

**With the clock running normally:**
1. **A ceiling can be exceeded by 3 dB across midnight.** With 57 dB ceilings for 22:00 to 24:00 and 00:00
   to 07:00, work from 23:30 to 24:00 and from 00:00 to 00:30 is accepted. That hour is 60 dB, and each
   forecast says 57.0. The same hour's work at 22:30 is refused. Should a night be one period?
2. **Saving a home without `ceilings` removes them,** with a 200. Seven hours of night work at 60 dB were
   then accepted. A manager who only means to change the limit could do that. Should they be kept?
3. **The manager can end a neighbor's granted quiet** by taking their home away, withdrawing the period and
   giving the home back. Work is then accepted in those hours, and the request is gone from the
   neighbor's list, with no notice. Rule 8 holds only to the letter.
4. **A handover to a name that's taken leaves the old manager in charge.** Anyone can join as `max` first.
   A start with `MANAGER_NAME=max` then only logs a warning. Should it refuse to start?
5. **Work that has begun can't be changed** (the open question in NOTES.md). Moving the rest of a shift to
   the breaker gets 409 `already_worked`, so after a breakdown a foreman still has to cancel first. That's
   the risk that the ticket set out to remove.
6. **A loud day has no upper limit at a home without ceilings.** A 140 dB breaker for 24 hours is accepted,
   reads 120.0, and uses one loud day.
7. **A day that ends while a home is removed can escape its allowance.** Remove the mill, book eight hours
   that day (55.3 dB), and add the mill again the next day. It still has its loud day. NOTES.md's "work
   that's done while it's removed counts" is only true of the day that it's back.
8. **A neighbor who is also a foreman reads other homes' forecasts and ceilings,** despite rule 6.
9. **A new home with no loud days can't be added until tomorrow** if today's finished work is over its
   limit. It gets 409 `no_loud_days_left`, and there's nothing to cancel.

**After the clock goes back, as when a wrong `TIME_ZONE` is corrected:**

10. **A proposal can be refused,** against rules 5 and 12 and the ticket's "must hold". Book 08:00 to 16:00,
    lower the allowance to 0 the next day, and go back to that morning. Changing another booking to 15:00 to
    17:00 that day is offered 16:00 to 17:00, which gets 409 `clock_went_back`. So does booking it anew.
11. **Work to come can count by an old level, with no warning.** Book 08:00 to 10:00 at a mill with no loud
    days. With the clock ahead of that, raise the drill to 100 dB, and then correct the clock. The
    forecast says 49.3 and not loud, for work that will bring 69.3.
12. **A home that was added while the clock was a day ahead is forecast silence** for a day with eight hours
    of drilling. One more minute at a far face, with `may_use_loud_days: false`, gets 201 and
    `uses_loud_day_at: []`. That home then reads 55.3, and its loud day is used.
13. **Finished work can be canceled, and its loud day comes back,** against rule 7. Work from 08:00 to 12:00
    gets 409 `already_worked` in the afternoon, and 204 after a restart in a zone where it's still early.
