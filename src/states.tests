import ./desk { Desk }
import ./samples { Line, after_opening, escalate, led_by, pause, reopen, resolve, resume }
import ./workflow { Action }

// Returns the state after each line.
fn outcome(lines: [Line], lead: Desk? = none) -> Text {
  events = after_opening(lines)
  rulings = rule_on(led_by(lead), events)
  described = List<Text>.filled_by(events.size, position => {
    state = rulings[position].state.name
    match rulings[position].objection {
      none => state
      some(:kept_running) => {
        by = opposition.find_opponent(events, position) else panic("it was opposed")
        "{state}(by {by})"
      }
      some(:not_allowed) => "{state}(not allowed)"
    }
  })

  described[1..].join(" ")
}

test "actions that each saw the one before all stand" {
  expect outcome([(0, pause, [1, 0, 0]), (1, :reply, [2, 0, 0]), (2, resolve, [2, 1, 0])])
    == "waiting active resolved"
}

test "a resolution that didn't see a reply is overruled, whichever came first" {
  expect outcome([(1, :reply, [1, 0, 0]), (2, resolve, [1, 0, 0])]) == "active active(by 1)"
  expect outcome([(2, resolve, [1, 0, 0]), (1, :reply, [1, 0, 0])]) == "active(by 2) active"
}

test "a reply that follows a resolution reopens the ticket, and overrules nothing" {
  expect outcome([(2, resolve, [1, 0, 0]), (1, :reply, [1, 0, 1])]) == "resolved active"
}

test "a pause loses to a concurrent resume, but the pause that was resumed stands" {
  expect outcome([(0, pause, [1, 0, 0]), (0, resume, [2, 0, 0]), (1, pause, [1, 0, 0])])
    == "waiting active active(by 2)"
}

test "a pause and a resolution don't disagree, so the workflow decides" {
  expect outcome([(0, pause, [1, 0, 0]), (1, resolve, [1, 0, 0])]) == "waiting resolved"
  expect outcome([(1, resolve, [1, 0, 0]), (0, pause, [1, 0, 0])])
    == "resolved resolved(not allowed)"
}

test "a reply leaves a running ticket in its state, and a repeated move is overruled" {
  expect outcome([(0, escalate, [1, 0, 0]), (1, escalate, [1, 0, 0]), (2, :reply, [1, 0, 0])])
    == "escalated escalated(not allowed) escalated"
}

test "reopening restarts the clock even if the resolution turns out to be overruled" {
  expect outcome([
    (1, resolve, [1, 0, 0]),
    (0, pause, [1, 0, 0]),
    (1, reopen, [2, 1, 0]),
    (2, :reply, [2, 0, 0]),
  ]) == "active(by 4) waiting active active"
}

test "an answer changes no state, overrules nothing and isn't overruled" {
  expect outcome([(0, pause, [1, 0, 0]), (1, :answer, [1, 0, 0])]) == "waiting waiting"
  expect outcome([(1, :answer, [1, 0, 0]), (0, resolve, [1, 0, 0]), (0, :answer, [2, 0, 0])])
    == "active resolved resolved"
  expect outcome([(0, :reply, [1, 0, 0]), (1, :answer, [1, 0, 0])]) == "active active"
}

test "the lead's move stands from any merged state, and the others' are judged from where it led" {
  lines: List<Line> = [(1, resolve, [1, 0, 0]), (0, pause, [1, 0, 0]), (2, resolve, [1, 0, 0])]
  expect outcome(lines, lead: 0) == "resolved waiting resolved"
  expect outcome(lines, lead: 1) == "resolved resolved(not allowed) resolved(not allowed)"
  expect outcome(lines, lead: 2) == "resolved resolved(not allowed) resolved"
}

test "the lead's pause or resolution still loses to a concurrent action that runs the clock" {
  stop = each(pause, resolve)
  (runner, state) = each((Action.reply, "active"), (escalate, "escalated"))
  expect outcome([(1, runner, [1, 0, 0]), (0, stop, [1, 0, 0])], lead: 0) == "{state} {state}(by 1)"
  expect outcome([(0, stop, [1, 0, 0]), (1, runner, [1, 0, 0])], lead: 0) == "active(by 2) {state}"
}

test "the lead's move stands even if its own move before it was overruled" {
  expect outcome([(0, pause, [1, 0, 0]), (1, escalate, [1, 0, 0]), (0, resume, [2, 0, 0])], lead: 0)
    == "active(by 2) escalated active"
}
