// A workflow, a calendar and short histories, for the tests of several modules.
import ./calendar { Calendar, Minute }
import ./desk { Desk }
import ./history { Event, EventData }
import ./workflow { Action, Move, Priority, State, Workflow }

pub const active = State { name: "active", mode: :running }
pub const escalated = State { name: "escalated", mode: :running }
pub const waiting = State { name: "waiting", mode: :paused }
pub const resolved = State { name: "resolved", mode: :resolved }
pub const support = Workflow { start: active, after_reply: active }

pub fn led_by(lead: Desk?) -> Workflow { Workflow { ..support, lead } }

pub const low = Priority { name: "low", promise: 30, answer_promise: 9 }
pub const high = Priority { name: "high", promise: 10, answer_promise: 5 }
pub const vip = Priority { name: "vip", promise: 10, answer_promise: 0 }  // ties with high
pub const urgent = Priority { name: "urgent", promise: 4, answer_promise: 2 }

pub const pause = Action.move(Move { name: "pause", from: ["active", "escalated"], to: waiting })
pub const resume = Action.move(Move { name: "resume", from: ["waiting"], to: active })
pub const escalate = Action.move(Move { name: "escalate", from: ["active"], to: escalated })
pub const reopen = Action.move(Move { name: "reopen", from: ["resolved"], to: active })

pub const ask =
  Action.move(Move { name: "ask", from: ["active"], to: waiting, is_listed_answer: true })

pub const resolve =
  Action.move(Move { name: "resolve", from: ["active", "escalated", "waiting"], to: resolved })

// The office is open for the first 7 minutes of every 10.
pub fn part_time(end: Minute) -> Calendar {
  var calendar = Calendar()
  for start in 0..end by 10 { calendar.add_shift(start, start + 7) }
  calendar
}

// Drawn tests take their desks and actions from these.
pub type SampleDesk = Int where 0 <= it <= 2

pub table SampleAction | action: Action {
  pause                | pause
  ask                  | ask
  resume               | resume
  escalate             | escalate
  resolve              | resolve
  reopen               | reopen
  reply                | :reply
  answer               | :answer
  make_low             | :prioritize(low)
  make_high            | :prioritize(high)
  make_vip             | :prioritize(vip)
  make_urgent          | :prioritize(urgent)
}

// With so few values, drawn ones often tie.
pub type Few = Int where 0 <= it <= 3

// A desk, its action, and how many events of each of three desks it had seen.
pub type Line = (Desk, Action, [Size; 3])

// Builds a history, with a time for each line. By default they're a minute apart, from 0.
pub fn events_of(lines: [Line], times: [Minute]? = none) -> List<Event> {
  var events = List<Event>()
  for position, (desk, action, seen) in lines {
    events.push(Frozen.of(EventData {
      ticket: "T",
      action,
      at: if times is some(given) { given[position] } else { position },
      rank: position,
      desk,
      number: seen[desk],
      seen: copy seen[..],
    }))
  }

  events
}

// Desk 0 opens the ticket first, so the lines' events are at positions 1 and up.
pub fn after_opening(lines: [Line], opened_as: Priority = low) -> List<Event> {
  events_of([(0, Action.open(opened_as), [0, 0, 0])] + lines)
}

// Desk 0 takes every action, each at its own time.
pub fn at_one_desk(actions: [(Minute, Action)]) -> List<Event> {
  lines = List<Line>.filled_by(actions.size, i => (0, actions[i].1, [i, 0, 0]))
  events_of(lines, times: actions.map(((at, _)) => at))
}
