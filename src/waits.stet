// Times how long a ticket's customer waited for each answer, and finds where a wait was missed. The
// result depends on nothing but the arguments, so desks that agree on the timeline agree on this.
import ./answers { Exchange, has_each_message_once, is_exchange, is_message, responds_to }
import ./calendar { Calendar, Minute }
import ./clock { Miss, Phase }
import ./history { Event, History }
import ./timeline { Step }
import ./workflow { Workflow }

pub data Wait { exchange: Exchange, minutes: Int, miss: Miss? }

// Returns the waits in the order of their first messages. An unanswered one lasts until `now`.
pub fn measure(calendar: Calendar, steps: [Step], now: Minute) -> List<Wait> {
  require is_in_order(steps, now)

  // Each message belongs to exactly one wait, which ends at the first answer that had seen it.
  claim has_each_message_once(events_in(steps), result.map(wait => wait.exchange))
  claim every wait in result { is_exchange(events_in(steps), wait.exchange) }
  claim every j in 0..result.size {
    every i in 0..j { result[i].exchange.message < result[j].exchange.message }
  }

  // A wait has all of its working minutes, and is missed in the first of its minutes that's late.
  claim every wait in result { is_timed_rightly(calendar, steps, now, wait) }

  exchanges = answers.exchanges(steps.map(step => step.event))
  var waits = List<Wait>(), searched: Size = 0
  spec var previous = start_of(steps, 0, now)  // when the wait before began
  for index, exchange in exchanges {
    invariant waits.size == index
    invariant every i, wait in waits { wait.exchange == exchanges[i] }
    invariant every wait in waits { is_timed_rightly(calendar, steps, now, wait) }
    invariant every later in exchanges[index..] { previous <= steps[later.message].event.at }
    invariant is_in_time(calendar, steps, previous, start_of(steps, searched, now))

    since = steps[exchange.message].event.at
    until = if exchange.answer is some(answer) { steps[answer].event.at } else { now }

    // A wait that begins later can't be late any sooner, so each search goes on from the one
    // before. That keeps many overlapping waits cheap.
    proof later_waits_are_no_longer(calendar, previous, since)
    spec previous = since
    overdue = find_overdue(calendar, steps, since, max(searched, exchange.message), now)
    searched = overdue?.step else steps.size
    miss = if overdue is some(late) and late.at < until { overdue } else { none }
    waits.push(Wait { exchange, minutes: calendar.working_minutes(since, until), miss })
  }

  waits
}

// Finds where a wait would first be late if nobody answered, from the step at `first` on.
fn find_overdue(
  calendar: Calendar,
  steps: [Step],
  since: Minute,
  first: Size,
  now: Minute,
) -> Miss? {
  proved require is_in_order(steps, now)
  proved require is_in_time(calendar, steps, since, start_of(steps, first, now))
  claim is_first_miss(calendar, steps, since, now, result)

  for position in first..steps.size {
    invariant is_in_time(calendar, steps, since, start_of(steps, position, now))

    step = steps[position]
    promise = step.priority.answer_promise else continue

    // Unlike the deadline's clock, a wait's runs in every state.
    phase = Phase { since: step.event.at, mode: :running, promise }
    until = if steps.get(position + 1) is some(next) { next.event.at } else { now }
    waited = calendar.working_minutes(since, phase.since)
    if clock.find_late_minute(calendar, phase, until, waited) is some(at) {
      return Miss { at, step: position, promise }
    }
  }

  none
}

// The rest of this file defines the terms that the claims use, and proves facts about them.

fn is_in_order(steps: [Step], now: Minute) -> Bool {
  every i, step in steps { step.event.at <= (steps.get(i + 1)?.event.at else now) }
}

spec fn events_in(steps: [Step]) -> [Event] { steps.map(step => step.event) }

spec fn start_of(steps: [Step], position: Int, now: Int) -> Int {
  steps.get(position)?.event.at else now
}

spec fn is_timed_rightly(calendar: Calendar, steps: [Step], now: Int, wait: Wait) -> Bool {
  since = start_of(steps, wait.exchange.message, now)
  until = start_of(steps, wait.exchange.answer else steps.size, now)
  wait.minutes == calendar.count_working(since, until)
    and is_first_miss(calendar, steps, since, until, wait.miss)
}

spec fn is_first_miss(
  calendar: Calendar,
  steps: [Step],
  since: Int,
  until: Int,
  miss: Miss?,
) -> Bool {
  late = miss else return is_in_time(calendar, steps, since, until)
  since <= late.at < until
    and is_late(calendar, steps, since, late.at, late.step)
    and steps.get(late.step)?.priority.answer_promise == late.promise
    and is_in_time(calendar, steps, since, late.at)
}

spec fn is_in_time(calendar: Calendar, steps: [Step], since: Int, until: Int) -> Bool {
  every minute in since..until {
    every position in 0..steps.size { not is_late(calendar, steps, since, minute, position) }
  }
}

// The step at `position` is the last by the end of this minute, which leaves the wait longer than
// that step's priority promises.
spec fn is_late(calendar: Calendar, steps: [Step], since: Int, minute: Int, position: Int) -> Bool {
  step = steps.get(position) else return false
  step.event.at <= minute < start_of(steps, position + 1, minute + 1)
    and step.priority.answer_promise is some(promise)
    and calendar.count_working(since, minute + 1) > promise
}

proof fn later_waits_are_no_longer(calendar: Calendar, earlier: Int, later: Int) {
  require earlier <= later
  claim every until: Int {
    calendar.count_working(later, until) <= calendar.count_working(earlier, until)
  }
}

// A ticket that ends up resolved has no unanswered message.
pub proof fn resolved_ticket_is_answered(
  workflow: Workflow,
  calendar: Calendar,
  history: History,
  now: Minute,
) {
  require history.events.all(event => event.at <= now)

  // A script opens a ticket once, and a desk refuses any move until it has heard of that.
  require every move in history.events {
    every opening in history.events {
      if move.action is :move(_) and opening.action is :open(_) { move.saw(opening) }
    }
  }

  claim if timeline.merge(workflow, calendar, history, now) is some(merged)
      and merged.steps.last()?.state.mode == :resolved {
    every wait in measure(calendar, merged.steps, now) { wait.exchange.answer is not none }
  }

  merged = timeline.merge(workflow, calendar, history, now) else return
  if merged.steps.last()?.state.mode != :resolved { return }
  prove events_in(merged.steps) == history.events
  prove any resolution in history.events {
    every event in history.events {
      if is_message(event) { responds_to(resolution, event) }
    }
  }
}
