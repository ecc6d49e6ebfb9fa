import ./samples { part_time }

// The office is closed from minute 7 until 10, from 17 until 20, and so on.
fn tally_of(phases: [(Minute, Mode, Size)], end: Minute) -> Tally {
  tally(part_time(end), phases.map(((since, mode, promise)) => Phase { since, mode, promise }), end)
}

test "only working minutes count, and a spell of being resolved counts as paused" {
  phases: List<(Minute, Mode, Size)> = [
    (4, :running, 99),
    (12, :paused, 99),
    (13, :resolved, 99),
    (21, :running, 99),
  ]

  expect tally_of(phases, 23) == Tally { running: 3 + 2 + 2, paused: 1 + 4 + 1 }
}

test "using the whole promise isn't a miss, even if the office then closes" {
  expect tally_of([(0, :running, 7)], 10) == Tally { running: 7 }
  expect tally_of([(0, :running, 7)], 11)
    == Tally { running: 8, miss: Miss { at: 10, step: 0, promise: 7 } }
}

test "a promise that's already used up is missed when it's made, unless the ticket is resolved" {
  expect tally_of([(0, :running, 99), (2, :paused, 99), (8, :paused, 1)], 9).miss
    == Miss { at: 8, step: 2, promise: 1 }
  expect tally_of([(0, :running, 99), (2, :resolved, 99), (8, :resolved, 1)], 9).miss is none
}

test "a longer promise doesn't undo a miss" {
  expect tally_of([(0, :running, 2), (4, :running, 99)], 6).miss
    == Miss { at: 2, step: 0, promise: 2 }
}

test "a phase that's replaced in the minute that it began counts for nothing" {
  expect tally_of([(0, :running, 99), (4, :paused, 1), (4, :running, 99)], 6)
    == Tally { running: 6 }
}
