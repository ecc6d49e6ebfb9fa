// Times how long a ticket's customer waited for each answer, and finds where a wait was missed. The
// result depends on nothing but the arguments, so desks that agree on the timeline agree on this.
import ./answers { Exchange }
import ./calendar { Calendar, Minute }
import ./clock { Phase }
import ./timeline { Step }

// A late minute, and the position of the step whose priority was then in force.
pub data Miss { at: Minute, step: Size }

pub data Wait { exchange: Exchange, minutes: Int, miss: Miss? }

// Returns the waits in the order of their first messages. An unanswered one lasts until `now`.
pub fn measure(calendar: Calendar, steps: [Step], now: Minute) -> List<Wait> {
  var waits = List<Wait>(), searched: Size = 0
  for exchange in answers.exchanges(steps.map(step => step.event)) {
    since = steps[exchange.message].event.at
    until = if exchange.answer is some(answer) { steps[answer].event.at } else { now }

    // A wait that begins later can't be late any sooner, so each search goes on from the one
    // before. That keeps many overlapping waits cheap.
    overdue = find_overdue(calendar, steps, since, max(searched, exchange.message), now)
    searched = overdue?.step else steps.size
    miss = if overdue is some(late) and late.at < until { overdue } else { none }
    waits.push(Wait { exchange, minutes: calendar.working_minutes(since, until), miss })
  }

  waits
}

// Finds where a wait would first be late if nobody answered, from the step at `first` on.
fn find_overdue(
  calendar: Calendar,
  steps: [Step],
  since: Minute,
  first: Size,
  now: Minute,
) -> Miss? {
  for position in first..steps.size {
    step = steps[position]
    promise = step.priority.answer_promise else continue

    // Unlike the deadline's clock, a wait's runs in every state.
    phase = Phase { since: step.event.at, mode: :running, promise }
    until = if steps.get(position + 1) is some(next) { next.event.at } else { now }
    waited = calendar.working_minutes(since, phase.since)
    if clock.find_late_minute(calendar, phase, until, waited) is some(at) {
      return Miss { at, step: position }
    }
  }

  none
}
