import ./samples { Line, after_opening, ask, escalate, pause, resolve, urgent }
import ./workflow { Action }

// Returns the positions of each exchange's message and answer.
fn outcome(lines: [Line]) -> List<(Size, Size?)> {
  exchanges(after_opening(lines)).map(exchange => (exchange.message, exchange.answer))
}

test "an answer, a resolution and a listed move answer the customer, and nothing else does" {
  expect outcome([(0, each(Action.answer, resolve, ask), [1, 0, 0])]) == [(0, 1)]
  silent = each(pause, escalate, Action.reply, Action.prioritize(urgent))
  expect outcome([(0, silent, [1, 0, 0])]) == [(0, none)]
}

test "messages share the first answer that saw them" {
  expect outcome([(1, :reply, [1, 0, 0]), (0, :answer, [1, 1, 0]), (2, :answer, [1, 1, 0])])
    == [(0, 2)]
}

test "an answer passes by a message that its desk hadn't seen" {
  lines: List<Line> = [
    (1, :reply, [1, 0, 0]),
    (0, :reply, [1, 0, 0]),
    (0, :answer, [2, 0, 0]),
    (0, :reply, [3, 0, 0]),
  ]

  expect outcome(lines) == [(0, 3), (1, none)]
  expect outcome(lines + [(1, :answer, [1, 1, 0])]) == [(0, 3), (1, 5), (4, none)]
}
