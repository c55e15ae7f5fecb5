import tzdata

test "a time is read and shown by the village's clock, and one that it skips is refused" {
  day = time.Date.of(2027, 3, 28) else never
  (nairobi, berlin) =
    (tzdata.load("Africa/Nairobi") else never, tzdata.load("Europe/Berlin") else never)
  early = time.TimeOfDay.of(2, 30, 0) else never
  starts = moment(nairobi, day, early)
  expect starts == time.parse("2027-03-27T23:30:00Z")
  expect when(nairobi, starts, starts + 1h) == When { day, from: early, to: early.plus(1h) }
  expect moment(berlin, day, early) fails e and e.field == "at"
}
