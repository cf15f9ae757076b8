# Notes

## Open questions
- **Over how long is a daily limit averaged?** The spec says "the whole day", so it's 24 hours
  (LAeq,24h). A limit that was agreed for a 10-hour working day has to be entered 3.8 dB lower.
- **Has a loud day a ceiling?** The spec gives none. Once a day is loud at a home, that home doesn't
  limit further work on it.
- **What counts as noisy in a quiet period?** Every machine at every face, however far away.
- **When does a year's allowance begin?** On 1 January, and nothing is carried over.

## What must always hold
1. What my home hears in a day is the sum of every booking's sound energy. Decibels are never added,
   and a missing figure never counts as silence.
2. A day over my limit uses exactly one of my loud days, however much is booked on it. Any other day
   uses none.
3. Work that needs a loud day is refused if any home that it affects has none left, and refused work
   uses nobody's.
4. No machine is booked during a quiet period that has been granted.
5. Work that breaks no rule is accepted, and so is anything that the service proposes in its place.
6. No other neighbor can read my forecast or my requests, and only the manager changes the figures
   or grants quiet.
7. Noise that has been made stays in the diary.
