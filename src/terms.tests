test "a home that was removed today, before the diary had ceilings, gets its first from tomorrow" {
  date = Date.of(2027, 3, 1) else panic("it's a date")
  var state = State {}
  state.exposures.put(("mill", date), Exposure { energy: 1, limit_db: 50 })
  for id in ["mill", "farm"] { fix_todays_ceilings(edit state, date, id) }
  expect ceilings_held(state, "mill", date)?.size == 0
  expect ceilings_held(state, "farm", date) is none
}
