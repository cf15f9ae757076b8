# Quarry Noise Diary

An HTTP service that books a quarry's noisy machines by adding up what each neighboring home would
hear over the whole day.

The **manager** enters the figures and grants quiet periods. **Foremen** book work, and are offered
shorter hours or another face if it's refused. **Neighbors** request quiet and read the forecast for
their own address. NOTES.md has the open questions and the smaller rules.

## How noise is counted
A machine's `level_db` is measured 10 m away, and a home hears

    level_db − 20 log₁₀(distance_m / 10) − screening_db

That's turned into energy, multiplied by the minutes worked, and summed over the day's bookings. The
day's level is that energy averaged over 24 hours. If it's above the home's `limit_db`, the day uses
one of that home's `loud_days_per_year`.

## Running it
Build it with `stet build`, and start it:

    MANAGER_NAME=meg MANAGER_PASSWORD='a long password' TIME_ZONE=Europe/London tmp/main

The manager's account is made at the first start. `TIME_ZONE` is the quarry's, and is UTC if unset.
`HOST`, `PORT` and `DATA` default to 127.0.0.1, 8080 and the folder data/.

In another shell:

```sh
call() { curl -s -X "$2" "127.0.0.1:8080$3" ${1:+--oauth2-bearer "$1"} ${4:+--json "$4"}; echo; }
field() { python3 -c "import json, sys; print(json.load(sys.stdin)['$1'])"; }
day=$(date -d '+2 days' +%F)

meg=$(call '' POST /login '{"name":"meg","password":"a long password"}' | field token)
call "$meg" PUT /machines/drill-1 '{"kind":"drill","level_db":90}'
call "$meg" PUT /faces/north '{"description":"North face"}'
call "$meg" PUT /faces/south '{"description":"South face"}'
call "$meg" PUT /homes/mill '{"address":"The Mill","limit_db":50,"loud_days_per_year":0,"paths":{
  "north":{"distance_m":200},"south":{"distance_m":600,"screening_db":10}}}'

# This is refused, and offered 08:00 to 08:57, or all eight hours at the south face.
hours='"date":"'$day'","start":"08:00","end":"16:00"'
call "$meg" POST /bookings '{"machine":"drill-1","face":"north",'$hours'}'
call "$meg" POST /bookings '{"machine":"drill-1","face":"south",'$hours'}'

# Ann joins, the manager confirms where she lives, and her forecast shows 39.7 dB.
ann=$(call '' POST /join '{"name":"ann","password":"another long one"}' | field token)
call "$meg" PUT "/members/$(call "$ann" GET /me | field id)" '{"home":"mill"}'
id=$(call "$ann" POST /quiet-periods '{"date":"'$day'","start":"16:00","end":"20:00"}' | field id)
call "$meg" POST "/quiet-periods/$id/grant"
call "$ann" GET "/homes/mill/forecast?from=$day&days=1"
```

## Routes
The manager may do all that a foreman may. An error is `{"error": code, "message": …}`. Send an
`Idempotency-Key` header to make a booking or any other change to the diary safe to retry.

| Who | Route | What it takes or does |
|-|-|-|
| Anyone | `POST /join`, `POST /login` | `name`, `password`. Returns a bearer `token` |
| Signed in | `GET /me`, `POST /logout` | |
| Manager | `GET /members` | A page of members |
| Manager | `PUT /members/:id` | `is_foreman`, `home`. A right that's left out is taken away |
| Manager | `PUT`, `DELETE /machines/:id` | `kind` (drill, breaker or crusher), `level_db` (40 to 140) |
| Manager | `PUT`, `DELETE /faces/:id` | `description` |
| Manager | `PUT`, `DELETE /homes/:id` | `address`, `limit_db` (20 to 120), `loud_days_per_year`, and `paths` by face, each with `distance_m` (10 to 20,000) and optionally `screening_db` (0 to 40) |
| Foreman | `GET /figures` | All of those figures |
| Foreman | `POST /bookings` | `machine`, `face`, `date`, `start`, `end`, and optionally `may_use_loud_days: false`. Returns 201 with `uses_loud_day_at`, or 409 with `proposals` |
| Foreman | `DELETE /bookings/:id` | Cancels it (204), or cuts it short if it's under way (200) |
| Foreman | `GET /days/:date` | The bookings, granted quiet periods and each home's total |
| Neighbor | `POST /quiet-periods` | `date`, `start`, `end`, and optionally `reason` |
| Neighbor | `GET /quiet-periods` | A page of their own upcoming requests |
| Neighbor | `DELETE /quiet-periods/:id` | Withdraws one |
| Manager | `GET /quiet-periods/waiting` | A page of undecided requests |
| Manager | `POST /quiet-periods/:id/grant`, `…/decline` | |
| Its neighbors, or a foreman | `GET /homes/:id/forecast` | `?from=` (today) and `?days=` (7, up to 31) |

A page takes `?limit=`, and `?cursor=` from the last page's `next`.

## What's proved and what's tested
**Proved,** trusting the library's store:
- No route books work in a granted quiet period, or grants one over booked work.
- Given each home's standing on a day, work is refused exactly if it meets a quiet period, its machine
  is busy, or it needs a loud day that a home hasn't got or the foreman won't use. Gathering the
  homes' standings and the machine's other bookings is only tested.
- Shorter hours lie within those asked for, pass that same decision, and are the longest that do.
  Proposals of another face are only tested.
- Saving a home's total counts that day as one of its loud days if it's over the limit, and otherwise
  as none, however often it's saved.
- Adding up a day's work for a home gives the sum of each job's energy, and fails if a distance is
  missing. Turning decibels into energy and back, and adding up again after each change, are only
  tested.
- The check on a forecast admits just the home's residents and the quarry's staff. That the route
  makes this check is only tested.

**Checked on every change,** which isn't saved if it fails: no loud day is saved beyond a home's
allowance; finished work and past totals never change; and only the manager changes figures, says who
lives where or decides on quiet.

**Only tested:** everything else, including privacy between neighbors, races, crashes and retries.
The whole server is compared with a plain model in decibels, and the built one is filled with a year
of bookings at its size limits.
