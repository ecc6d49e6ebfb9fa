// A workflow and short histories, for the tests of several modules.
import ./history { Desk, Event, EventData }
import ./workflow { Action, Move, Priority, State, Workflow }

pub const active = State { name: "active", mode: :running }
pub const escalated = State { name: "escalated", mode: :running }
pub const waiting = State { name: "waiting", mode: :paused }
pub const resolved = State { name: "resolved", mode: :resolved }
pub const support = Workflow { start: active, after_reply: active }

pub fn led_by(lead: Desk?) -> Workflow { Workflow { ..support, lead } }

pub const low = Priority { name: "low", promise: 30, answer_promise: 9 }
pub const high = Priority { name: "high", promise: 10, answer_promise: 5 }
pub const vip = Priority { name: "vip", promise: 10, answer_promise: 0 }  // ties with high
pub const urgent = Priority { name: "urgent", promise: 4, answer_promise: 2 }

pub const pause = Action.move(Move { name: "pause", from: ["active", "escalated"], to: waiting })
pub const resume = Action.move(Move { name: "resume", from: ["waiting"], to: active })
pub const escalate = Action.move(Move { name: "escalate", from: ["active"], to: escalated })
pub const reopen = Action.move(Move { name: "reopen", from: ["resolved"], to: active })

pub const ask =
  Action.move(Move { name: "ask", from: ["active"], to: waiting, is_listed_answer: true })

pub const resolve =
  Action.move(Move { name: "resolve", from: ["active", "escalated", "waiting"], to: resolved })

// Builds a history of three desks, a minute apart. Each line has a desk, its action, and how many
// events of each desk it had seen.
pub fn events_of(lines: [(Desk, Action, [Size; 3])]) -> List<Event> {
  var events = List<Event>()
  for at, (desk, action, seen) in lines {
    events.push(Frozen.of(EventData {
      ticket: "T",
      action,
      at,
      rank: at,
      desk,
      number: seen[desk],
      seen: copy seen[..],
    }))
  }

  events
}
