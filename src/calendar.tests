type Small = Int where 0 <= it <= 40

test "a shift includes its first minute, and not its end" {
  var calendar = Calendar()
  calendar.add_shift(10, 20)
  expect calendar.working_minutes(0, 10) == 0
  expect calendar.working_minutes(10, 11) == 1
  expect calendar.working_minutes(19, 99) == 1
  expect calendar.working_minutes(15, 15) == 0
}

test "a minute that several shifts cover counts once" (
  shifts: List<(Small, Small)>,
  from: Small,
  length: Small,
) {
  var calendar = Calendar(), expected = 0
  for (start, end) in shifts.sorted() { calendar.add_shift(start, end) }
  for minute in from..from + length {
    if shifts.any(((start, end)) => start <= minute < end) { expected += 1 }
  }

  expect calendar.working_minutes(from, from + length) == expected
}
