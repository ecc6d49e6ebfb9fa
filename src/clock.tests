// The office is open for the first 60 minutes of every 100.
fn part_time() -> Calendar {
  var calendar = Calendar()
  for day in 0..5 { calendar.add_shift(day * 100, day * 100 + 60) }
  calendar
}

fn tally_of(phases: [(Minute, Mode, Size)], end: Minute) -> Tally {
  tally(part_time(), phases.map(((since, mode, promise)) => Phase { since, mode, promise }), end)
}

test "only working minutes count, and a spell of being resolved counts as paused" {
  phases: List<(Minute, Mode, Size)> = [
    (50, :running, 99),
    (110, :paused, 99),
    (120, :resolved, 99),
    (205, :running, 99),
  ]

  expect tally_of(phases, 210) == Tally { running: 10 + 10 + 5, paused: 10 + 40 + 5 }
}

test "using the whole promise isn't a miss, even if the office then closes" {
  expect tally_of([(0, :running, 60)], 100) == Tally { running: 60 }
  expect tally_of([(0, :running, 60)], 101) == Tally { running: 61, missed_at: 100 }
}

test "a promise that's already used up is missed when it's made, unless the ticket is resolved" {
  expect tally_of([(0, :running, 99), (20, :paused, 99), (70, :paused, 10)], 80).missed_at == 70
  expect tally_of([(0, :running, 99), (20, :resolved, 99), (70, :resolved, 10)], 80).missed_at
    is none
}

test "a longer promise doesn't undo a miss" {
  expect tally_of([(0, :running, 10), (20, :running, 99)], 30).missed_at == 10
}

test "a phase that's replaced in the minute that it began counts for nothing" {
  expect tally_of([(0, :running, 99), (20, :paused, 1), (20, :running, 99)], 30)
    == Tally { running: 30 }
}
