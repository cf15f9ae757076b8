# Quarry Noise Diary

A quarry has agreed to daily noise limits at the homes near it, with a few louder days allowed each year.
This HTTP service books the quarry's noisy machines so that it keeps to that agreement. It adds up what
each home would hear over the whole day, and either accepts the work or proposes something quieter.

The **manager** enters the figures for the machines, rock faces and homes, and grants quiet periods.
**Foremen** book work. **Neighbors** request quiet and read the forecast for their own address. Anyone may
join, but has no rights until the manager gives some.

## Running it
Build the server and start it:

```sh
stet build
MANAGER_NAME=meg MANAGER_PASSWORD='a long password' TIME_ZONE=Europe/London tmp/main
```

The manager's account is made at the first start. `TIME_ZONE` is the quarry's, and every start needs it.
`HOST`, `PORT` and `DATA` default to 127.0.0.1, 8080 and the folder data/.

### Booking a day's work
Run the rest in another shell, which needs curl and Python 3. First the manager logs in, and enters a
drill, two faces and a home that allows no loud days.

```sh
call() { curl -s -X "$2" "127.0.0.1:8080$3" ${1:+--oauth2-bearer "$1"} ${4:+--json "$4"}; echo; }
field() { python3 -c "import json, sys; print(json.load(sys.stdin)['$1'])"; }
day=$(python3 -c "from datetime import *; print(date.today() + timedelta(2))")

meg=$(call '' POST /login '{"name":"meg","password":"a long password"}' | field token)
call "$meg" PUT /machines/drill-1 '{"kind":"drill","level_db":90}'
call "$meg" PUT /faces/north '{"description":"North face"}'
call "$meg" PUT /faces/south '{"description":"South face"}'
call "$meg" PUT /homes/mill '{"address":"The Mill","limit_db":50,"loud_days_per_year":0,"paths":{
  "north":{"distance_m":200},"south":{"distance_m":600,"screening_db":10}}}'
```

The manager may do all that a foreman may, so she asks for eight hours of drilling at the north face.

```sh
hours='"date":"'$day'","start":"08:00","end":"16:00"'
call "$meg" POST /bookings '{"machine":"drill-1","face":"north",'$hours'}'
```

That would be too loud at the mill, so it's refused with two proposals. The reply comes on one line.

```json
{"error":"no_loud_days_left",
 "message":"That would go over the limit at a home with no loud days left.",
 "homes":["mill"],
 "proposals":[
  {"kind":"shorter_hours","face":"north","start":"08:00","end":"08:57","uses_loud_day_at":[]},
  {"kind":"another_face","face":"south","start":"08:00","end":"16:00","uses_loud_day_at":[]}]}
```

She takes the second, and the reply is the new booking.

```sh
call "$meg" POST /bookings '{"machine":"drill-1","face":"south",'$hours'}'
```

Ann then joins, and the manager confirms that she lives at the mill. Ann asks for a quiet evening, which
is granted. Her forecast shows that quiet, the drilling, and a `level_db` of 39.7.

```sh
ann=$(call '' POST /join '{"name":"ann","password":"another long one"}' | field token)
call "$meg" PUT "/members/$(call "$ann" GET /me | field id)" '{"home":"mill"}'
id=$(call "$ann" POST /quiet-periods '{"date":"'$day'","start":"16:00","end":"20:00"}' | field id)
call "$meg" POST "/quiet-periods/$id/grant"
call "$ann" GET "/homes/mill/forecast?from=$day&days=1"
```

Names can look alike, as when one has a letter from another alphabet. So before giving rights, the manager
should check a member by id, which each person can read from `GET /me`, and confirm who they are by other
means.

## How noise is counted
A machine's `level_db` is measured 10 m away, and a home hears

    level_db − 20 log₁₀(distance_m / 10) − screening_db

That's turned into energy, multiplied by the minutes worked, and summed over the day's bookings. The
day's level is that energy averaged over 24 hours. If it's above the home's `limit_db`, the day uses
one of that home's `loud_days_per_year`. NOTES.md has the smaller rules.

### Hourly ceilings
A home may also have up to 12 `ceilings`, such as

    {"days": ["mon", "tue"], "start": "07:00", "end": "19:00", "ceiling_db": 62}

On those days, take any 60 minutes in a row that lie wholly between the start and the end, beginning on
any minute. The energy that the home hears in them, averaged over 60 minutes, mustn't be above
`ceiling_db`. **No 60 minutes cross midnight or a ceiling's ends,** so work on either side of those is
counted apart. Ceilings may overlap, each applies by itself, and no loud day lifts one.

- Work that's in any 60 minutes that would be over gets 409 `over_ceiling`, with the `homes` concerned.
  Every proposal keeps the ceilings too.
- Saving a machine or a home gets the same if any 60 minutes with work still to come would be over. It
  also gives the `dates` of the work that's in the way. Finished work alone never blocks it.
- A home that's saved without `ceilings` keeps those that were last saved, just as if they'd been sent
  again. Only `"ceilings": []` removes them. A home that's added without the list has none, even under an
  old id, though today's still hold once work has begun.
- Each day of a forecast lists the `ceilings` in force, each with the `loudest_db` of its loudest
  60 minutes, or null if it has no work.

### When a figure changes
A new level, distance or screening applies only to the minutes that are still to come, even within one
booking. Those that are over or under way keep the figures that they were worked under, so a mistyped
figure can cost a loud day for good. Once any work has begun today, a new `limit_db` and new `ceilings`
apply from tomorrow. Each day of a forecast gives the `limit_db` that it's judged by.

## Routes
The manager may use every route that a foreman may. An error is `{"error": code, "message": …}`. Send an
`Idempotency-Key` header to make a booking or any other change to the diary safe to retry.

| Who | Route | What it takes or does |
|-|-|-|
| Anyone | `POST /join`, `POST /login` | `name`, `password`. Returns a bearer `token` |
| Signed in | `GET /me`, `POST /logout` | |
| Manager | `GET /members` | A page of members |
| Manager | `PUT /members/:id` | `is_foreman`, `home`. A right that's left out is taken away |
| Manager | `PUT`, `DELETE /machines/:id` | `kind` (drill, breaker or crusher), `level_db` (40 to 140) |
| Manager | `PUT`, `DELETE /faces/:id` | `description` |
| Manager | `PUT`, `DELETE /homes/:id` | `address`, `limit_db` (20 to 120), `loud_days_per_year`, and `paths` by face, each with `distance_m` (10 to 20,000) and optionally `screening_db` (0 to 40). Optionally `ceilings`, each with `days` (mon to sun, with no repeats), `start`, `end` (at least 60 minutes later) and `ceiling_db` (20 to 120) |
| Foreman | `GET /figures` | All of those figures |
| Foreman | `POST /bookings` | `machine`, `face`, `date`, `start`, `end`, and optionally `may_use_loud_days: false`. Returns 201 with `uses_loud_day_at`, or 409 with `proposals` |
| Foreman | `PUT /bookings/:id` | The same. Replaces a booking that hasn't begun, which keeps its id and its foreman (200). The new work is judged as if the old weren't there, and if it's refused, the booking stands |
| Foreman | `DELETE /bookings/:id` | Cancels it (204), or cuts it short if it's under way (200) |
| Foreman | `GET /days/:date` | The bookings and granted quiet periods, with their ids, and each home's total, even if it's since been removed |
| Neighbor | `POST /quiet-periods` | `date`, `start`, `end`, and optionally `reason` |
| Neighbor | `GET /quiet-periods` | A page of their own upcoming requests |
| Neighbor | `DELETE /quiet-periods/:id` | Withdraws one |
| Manager | `DELETE /quiet-periods/:id` | Withdraws one whose requester no longer lives at its home |
| Manager | `GET /quiet-periods/waiting` | A page of undecided requests |
| Manager | `POST /quiet-periods/:id/grant`, `…/decline` | |
| Its neighbors, or a foreman | `GET /homes/:id/forecast` | `?from=` (today) and `?days=` (7, up to 31) |

A page takes `?limit=`, and `?cursor=` from the last page's `next`.

## What's proved and what's tested
`stet prove` shows that a rule holds for every input, and `stet test --scripts` tries examples and randomly
drawn requests. In short, while the clock runs forward, it's proved that the totals add up, that no booking
breaks an allowance, a ceiling or a granted quiet period, and that work which breaks no rule is accepted.
Turning decibels into energy, signing in, reading a request, writing a reply and surviving a crash are only
tested.

src/agreement.stet states the agreement in terms of the stored rows, and most claims refer to it.
src/rules.stet lists the rules that every change has to keep.

**The rules on noise, finished work, and what's accepted or proposed are proved only while the quarry's
clock runs forward,** in one zone, from an empty diary. If the clock goes back, they're only tested, and
some have the exceptions under "When the clock goes back". The hour that's repeated each autumn is outside
the proofs too, but no work can be booked in it.

**These are proved of every route,** including any that's added later:
- For today and each later day, a home's saved total is the sum of the energy of that day's bookings,
  minute by minute, and none of their figures is missing. Minutes still to come count by the present
  figures. Each day is judged by the home's present limit, apart from today once work has begun.
- A home that has a loud day today or later is within its allowance for that year. Its loud days are
  its days over the limit, each counted once.
- No 60 minutes that lie within a ceiling's hours, and have work still to come, are over that ceiling,
  even on a loud day. Each day is judged by the home's present ceilings, except that today's are fixed
  once work has begun, even at a home that's removed.
- No work is booked in a granted quiet period, and no quiet is granted over booked work.
- A request for quiet is made only in the caller's own name, and is never moved or decided twice.
- Only its requester withdraws a request while they live at its home, and only the manager when they
  don't. But the manager says who lives where, so could move them out and then withdraw it.
- Only its foreman or the manager changes or removes a booking.
- Finished work and past days' totals never change, and removing a home doesn't remove today's.
- A minute that has been worked keeps its level and its path to each home, even one that's removed.
  Once work has begun, today's limits never change. So today's total is never less than a home had
  already heard, and a loud day which that has used stays used.

**These are proved of a booking:**
- It's accepted and saved if all of these hold. Otherwise it's refused, and nothing changes.
  - It hasn't begun, and is at most 366 days ahead.
  - Its figures are known, and its day isn't full.
  - It overlaps neither granted quiet nor its machine's other work.
  - No 60 minutes that it's in would be over a ceiling.
  - Any home that it takes over the limit has a loud day left, and the foreman is willing to use it.
- It uses one loud day at each home that it takes over the limit, and none at any other.
- Each proposal passes that same test of quiet, machine, ceilings and loud days, and names just the
  homes that it would make loud. Those with the fewest come first.
- The proposals include every other face that would do for all the hours asked for, and the longest part
  of those hours that would do at the same face. Shorter hours at another face aren't looked for.
- Canceling it takes away just the part that's still to come, and touches no other booking.

**These are proved of a change to a booking that hasn't begun:**
- It's accepted or refused just as a new booking would be if the old one weren't there. If it's accepted,
  the new work is saved under the same id, and no other booking is touched.
- If it's refused, for any reason, the diary is just as it was.
- Anything that's proposed instead would be accepted as a change to that booking, so long as the diary
  is the same, and neither the old hours nor the new ones have begun.

**It's proved that a home which is saved without `ceilings` keeps them.** If it's already there, it's held
to the same ceilings as before, today and on every later day. That a home which is added has none, and that
a list which is sent replaces the old one, are only tested.

**These are proved of a forecast:**
- Only the home's residents and the quarry's staff get one.
- Each day's level and limit, and the loud days used, come from that home's saved totals.
- A day lists just the ceilings in force, in order, each with the level of its loudest 60 minutes.
- A neighbor's forecast, or its refusal, doesn't depend on another home's figures, ceilings or totals,
  present or former. Nor does it depend on any request for quiet, except those granted at their own home.
  That doesn't cover how long a reply takes, or a neighbor who is also a foreman, and so sees every home.

**The proofs stop here:**
- They trust the library's store, and say nothing of a request that panics.
- They're about the diary as it's stored. Nothing checks the totals of data that's loaded.
- They take these on trust, so they're only tested: turning decibels into energy and back, the quarry's
  date and time, the minutes that its clocks skip, and days of the week.
- Getting from a request to the proved code is only tested. That includes knowing who the caller is,
  passing on the work and the `may_use_loud_days` that they sent, seeing that `ceilings` was left out, and
  refusing the hour that the clocks change.
- So is putting a reply together:
  - a booking's `uses_loud_day_at`, and a refusal's reason, homes and dates
  - that a refusal carries the proposals that were worked out for that request
  - a day's page
  - a forecast's dates, work, quiet, allowance and days left, and that it passes each day's ceilings on.
- That a valid request is carried out is proved only of booking and changing work, once the caller has
  been let through. That a figure is saved as it was sent, or that quiet is granted when the manager says
  so, is only tested. So is that a changed booking keeps its foreman.
- Two rules on adding a home are only tested. One that was removed today, with no work booked, still has
  today's limit and ceilings if it's back after work has begun. A new one has its ceilings at once.

**Some rules are checked on every change,** which isn't saved if it breaks one. Only the manager changes
figures, says who lives where or decides on quiet. Only staff book work. The site and each day stay within
their size limits. Some proved rules are checked as well. They're those on quiet, whose booking it is,
finished work, past totals and today's limits, and that a day which is saved as loud is within the home's
allowance.

**Everything else is only tested,** including races, crashes and retries.
- The whole server is compared with a plain model in decibels, over drawn bookings, cancellations,
  grants, withdrawals and changes to bookings, figures and ceilings. It predicts each refusal and its
  proposals, and sees that a past day's work and totals always read the same.
- Changes are drawn while the clock jumps back and forth, and none gets 500. Proposals are taken up after
  it has gone back, and each is accepted.
- Restarts are drawn with new and used manager names, and with good and poor passwords, on data with up
  to three managers. Each leaves the manager that it names as the only one, or is refused and changes
  nobody's rights.
- Every route is run with and without a secret, and has to give outsiders the same replies. The secrets
  are a waiting, declined or granted request for quiet, its reason, and a home's figures, ceilings and
  loud day.
- The built server is filled with a year of bookings at its size limits, with 12 ceilings at each home.
- It's also timed after every distance has been changed 650 times. Saving a machine, booking, canceling
  and a forecast may take at most twice as long as at first. slow/surveys.sh does that with 100 homes.

## Rare cases
### Handing over to a new manager
Restart with the new manager's `MANAGER_NAME` and `MANAGER_PASSWORD`. That start makes every earlier
manager an ordinary member with no rights, whatever tokens they hold. Their bookings and decisions
stand, and so do the rights that they gave, so look through `GET /members`.

A start that names a manager leaves that person as the only one, or is refused. A refused start says why,
exits with a failure, answers no request and changes nobody's rights.
- A new name needs a password of at least 8 characters that isn't a common one.
- The name of a member who isn't a manager is refused, even a former manager's. Case is ignored.
- The present manager's name starts with any password or none, and doesn't change theirs.

Data from an early version may have several managers. A start that names one of them makes the others
ordinary members with no rights, and a start that names nobody is refused until then.

### Adding, removing and relabeling
A new home counts today's earlier work by the paths that it's added with, and its ceilings apply at
once. One that's removed and added again keeps what it had heard and, once work has begun, today's limit
and ceilings.

Today's finished work can stop a new home being added until tomorrow. If that work is over the home's
limit, and the home has no loud day for it, saving it gets 409 `no_loud_days_left`, and there's nothing to
cancel.

A new `kind` relabels a machine's finished work. Once a drill is saved as a crusher, today's forecast says
that a crusher did the morning's work. The levels don't change.

### After many surveys
Every former figure is kept. That doesn't slow down saving a machine, booking or a forecast. But changing a
home's distances writes out all of its former ones again, and removing a face does so for every home. At
the largest site after 650 surveys, those take about 20 ms and half a second.

### The nights that the clocks change
Work can't include the time that the clocks skip or repeat. A ceiling's 60 minutes run across the time that
they skip, so work on both sides of it is counted together. Where the clocks go back by 30 minutes, as on
Lord Howe Island, work on both sides of the repeated time can count in the same 60 minutes, though it's
really an hour apart. Zones whose clocks go back a whole hour aren't affected.

### When the clock goes back
This happens if the server's clock was ahead and is corrected, or if a start gives a `TIME_ZONE` in which
it's earlier. A day that had ended may then be reopened.

The diary follows the clock, so work in hours that come round again can be booked, changed and canceled.
**Work in them keeps each figure that it had, until that figure is saved again.** New and changed bookings
count by the present figures, and work before the time on the clock stays as it was. That has these limits:
- Changing or canceling that work, or saving a figure, can change noise that was really made, and give
  back its loud day.
- If the work's machine has been removed, the forecast gives the day's saved level and doesn't list
  that work. A change that has to add the day up gets 409 `clock_went_back`, until the day is over or
  the machine is back. A removed face gives 409 `missing_path` in the same way. If both have been
  removed, wait for the day to end.
- Booking or canceling on a reopened loud day gets 409 `clock_went_back` if the home's allowance no
  longer covers it. So does a change to or from that day, unless the day is then within its limit.
- A proposal that would get one of those refusals is left out, so there may be none on a reopened day.
- A reopened day whose work hasn't begun, by the clock, takes a home's present limit when that home or
  any machine is saved.
- A home that was added later has no total for a reopened day until a change adds that day up. A
  booking that does so isn't told of the loud day that the earlier work uses there.
- A reopened day takes a home's present ceilings, unless the home was last saved once work had begun, or
  removed, on that day or a later one. The ceilings that it had then hold until that date is over, or
  until it's saved again, with or without the list.
- So work in hours that come round again may be over a ceiling, as may work on a night that a new
  `TIME_ZONE` shortens. It stands, but saving that home or any machine gets 409 `over_ceiling` until the
  work is canceled, is over or fits.
- `loudest_db` counts a removed machine or face by the figures that it had. It leaves out work that the
  home never had a figure for, such as at a face that was removed before the home was added.
- Figures that were replaced before the diary began to keep them aren't known. A day that was worked under
  those is added up again by the earliest that are.
