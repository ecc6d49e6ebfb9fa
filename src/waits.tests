import ./history { Event }
import ./sample_timelines { Gap, Happening, play, timeline_of }
import ./samples { Line, active, at_one_desk, events_of, high, low, part_time, pause, urgent, vip }
import ./workflow { Action, Priority }

fn steps_of(events: [Event], now: Minute) -> List<Step> {
  timeline_of(events, now)?.steps else panic("it's open")
}

// One desk takes the actions. Returns each wait's length, and the minute in which it was missed.
fn outcome(lines: [(Minute, Action)], now: Minute) -> List<(Int, Minute?)> {
  steps = steps_of(at_one_desk(lines), now)
  measure(part_time(now), steps, now).map(wait => (wait.minutes, wait.miss?.at))
}

test "exactly the promised minutes is met, and a pause doesn't stop a wait" {
  expect outcome([(0, :open(high)), (1, pause), (5, :answer)], 20) == [(5, none)]
  expect outcome([(0, :open(high)), (1, pause), (6, :answer)], 20) == [(6, 5)]
}

test "a promise of zero is only met before a working minute has passed" {
  expect outcome([(0, :open(vip)), (0, :answer), (7, :reply), (10, :answer), (17, :reply)], 21)
    == [(0, none), (0, none), (1, 20)]
}

test "a raise makes a wait late even while the office is closed, but not in the answer's minute" {
  lines: List<(Minute, Action)> = [(0, :open(low)), (8, :prioritize(urgent))]
  expect outcome(lines + [(9, :answer)], 20) == [(7, 8)]
  expect outcome(lines + [(8, :answer)], 20) == [(7, none)]
}

test "a longer promise doesn't undo a miss, but lateness is judged after a minute's last action" {
  lines: List<(Minute, Action)> = [(0, :open(low)), (4, :prioritize(urgent))]
  expect outcome(lines + [(5, :prioritize(low))], 6) == [(6, 4)]
  expect outcome(lines + [(4, :prioritize(low))], 6) == [(6, none)]
}

test "100,000 overlapping waits are measured within a test's time limit" {
  count = 100_000
  var lines = List<Line>()
  for i in 0..count { lines.push((1, :reply, [0, i, 0])) }
  for i in 0..count { lines.push((0, :answer, [i, i + 1, 0])) }
  priority = Priority { ..low, answer_promise: 2 * count }
  steps = events_of(lines).map(event => Step { event, overruling: none, state: active, priority })
  waits = measure(part_time(2 * count), steps, 2 * count)
  expect waits.count(wait => wait.minutes == 70_000 and wait.miss is none) == count
}

// The model, which follows the rules as README.md words them.

fn model_answer(events: [Event], message: Event) -> Size? {
  events.find_where(event => {
    "{event.action}" is "answer" | "ask" | "resolve" and event.seen[message.desk] > message.number
  })
}

fn model_wait(steps: [Step], exchange: Exchange, now: Minute) -> Wait {
  var wait = Wait { exchange, minutes: 0, miss: none }
  until = exchange.answer.map(answer => steps[answer].event.at) else now
  for minute in steps[exchange.message].event.at..until {
    if minute % 10 < 7 { wait.minutes += 1 }
    step = steps.count(each => each.event.at <= minute) - 1
    promise = steps[step].priority.answer_promise else panic("every sample has one")
    if wait.minutes > promise and wait.miss is none {
      wait.miss = Miss { at: minute, step, promise }
    }
  }

  wait
}

test "the waits match a model that goes minute by minute" (happenings: List<Happening>, gap: Gap) {
  events = play(happenings)
  now = events[events.size - 1].at + gap
  steps = steps_of(events, now)
  var expected = List<Wait>()
  for message, event in events {
    if event.action is not (:open(_) | :reply) { continue }
    answer = model_answer(events, event)
    if expected.any(wait => wait.exchange.answer == answer) { continue }
    expected.push(model_wait(steps, Exchange { message, answer }, now))
  }

  expect measure(part_time(now), steps, now) == expected
}
