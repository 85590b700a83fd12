import ./helpers { log_of, minute_at }

// Which of four entries, a minute apart from 11:59, are marked as outside.
fn marks(period: Period) -> List<Bool> {
  log = log_of("K1ABC", [
    "11:59, 20m, W2XYZ, 1, 1",
    "12:00, 20m, W2XYZ, 2, 2",
    "12:01, 20m, W2XYZ, 3, 3",
    "12:02, 20m, W2XYZ, 4, 4",
  ])
  log.for_period(period).entries.map(entry => entry.is_outside)
}

test "both minutes belong to the period" {
  start = minute_at("12:00")
  expect marks(Period { start, end: minute_at("12:01") }) == [true, false, false, true]
  expect marks(Period { start, end: start }) == [true, false, true, true]
}

test "either side may be open" {
  expect marks(Period { start: minute_at("12:00") }) == [true, false, false, false]
  expect marks(Period { end: minute_at("12:00") }) == [false, false, true, true]
  expect marks(all_time) == [false, false, false, false]
}
