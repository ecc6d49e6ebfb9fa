import ./clock { Miss }
import ./desk { Desk }
import ./sample_timelines { Happening, play, timeline_of }
import ./samples {
  Line, SampleDesk, after_opening, at_one_desk, escalate, events_of, high, low, pause, reopen,
  resolve, resolved, resume, support, urgent, vip,
}
import ./workflow { Action, Move }

test "a concurrent pause, raise and resolution all take effect" {
  events = after_opening([
    (0, pause, [1, 0, 0]),
    (1, :prioritize(urgent), [1, 0, 0]),
    (2, resolve, [1, 0, 0]),
  ])

  timeline = timeline_of(events, 100) else panic("it's open")
  expect timeline.steps.all(step => step.overruling is none)
  expect timeline.steps[3].state.name == "resolved" and timeline.steps[3].priority == urgent
  expect timeline.tally == Tally { running: 1, paused: 2 }
}

test "a ticket has no timeline until its opening is known" {
  events = events_of([(1, :reply, [0, 0, 0]), (0, :open(low), [0, 0, 0])])
  expect timeline_of(events[..1], 5) is none
  expect timeline_of(events, 5)?.tally == Tally { running: 5 }
}

// The run ends after 7 working minutes.
fn outcome(lines: [Line], lead: Desk? = none) -> Timeline {
  timeline_of(after_opening(lines), 7, lead) else panic("it's open")
}

test "an overruled pause or resolution stops no minutes" {
  timeline = outcome([(0, each(pause, resolve), [1, 0, 0]), (1, :reply, [1, 0, 0])])
  expect timeline.tally == Tally { running: 7 }
}

test "an earlier pause beats a resolution that the workflow doesn't allow after it" {
  close = Action.move(Move { name: "close", from: ["active"], to: resolved })
  timeline = outcome([(0, pause, [1, 0, 0]), (1, close, [1, 0, 0])])
  expect timeline.steps[2].overruling == :not_allowed
  expect timeline.tally == Tally { running: 1, paused: 6 }
}

test "an overruled move still overrules a pause" {
  timeline = outcome([(0, escalate, [1, 0, 0]), (1, escalate, [1, 0, 0]), (0, pause, [2, 0, 0])])
  expect timeline.steps[2].overruling == :not_allowed
  expect timeline.steps[3].overruling == :kept_running(2)
}

test "a move that changed nothing still overrules the lead's pause or resolution" {
  lines: List<Line> = [
    (0, each(pause, resolve), [1, 0, 0]),
    (1, pause, [1, 0, 0]),
    (1, resume, [1, 1, 0]),
    (0, :reply, [2, 0, 0]),
  ]

  steps = outcome(lines, lead: 0).steps
  expect steps[3].state == steps[2].state
  expect steps[1].overruling == :kept_running(3)
}

test "resolved time before a reopening is paused" {
  timeline = outcome([(0, resolve, [1, 0, 0]), (0, reopen, [2, 0, 0])])
  expect timeline.tally == Tally { running: 6, paused: 1 }
}

test "a raise restarts nothing, but doesn't make a ticket late that's resolved in the same minute" {
  raised: List<(Minute, Action)> = [(0, :open(low)), (5, :prioritize(urgent))]
  expect timeline_of(at_one_desk(raised + [(6, resolve)]), 7)?.tally
    == Tally { running: 6, miss: Miss { at: 5, step: 1, promise: urgent.promise } }
  expect timeline_of(at_one_desk(raised + [(5, resolve)]), 7)?.tally == Tally { running: 5 }
}

// The model, which follows the rules as README.md words them.

fn knew(a: Event, b: Event) -> Bool { a.seen[b.desk] > b.number }

fn model_state(events: [Event], count: Int, lead: Desk?) -> State {
  var state = support.start
  for event in events[..count] {
    if event.action is :reply and state.mode != :running { state = support.after_reply }
    :move(move) = event.action else continue
    is_contested = events.any(other => {
      wants_running = other.action == :reply or (other.action is :move(m) and m.to.mode == :running)
      wants_running and other != event and not knew(event, other) and not knew(other, event)
    })

    if move.to.mode != :running and is_contested { continue }
    if event.desk == lead { state = move.to }
    if move.from.has(state.name) or (move.to.mode == :running and state.mode != :running) {
      state = move.to
    }
  }

  state
}

fn model_priority(events: [Event], lead: Desk?) -> Priority {
  choices = events.filter(event => event.action is :open(_) | :prioritize(_))
  var best: Priority? = none
  for choice in choices {
    priority = choice.action.priority() else panic("it's a choice")
    var rivals = choices.filter(other => knew(other, choice))
    if choice.desk == lead {
      rivals.retain(other => other.desk == lead or other.action.priority()?.name != priority.name)
    }

    if not rivals.is_empty() { continue }
    if choice.desk == lead { return priority }
    if priority.promise < (best?.promise else Int.max_value()) { best = priority }
  }

  best else panic("it's open")
}

test "a timeline matches a model that goes minute by minute" (happenings: List<Happening>) {
  lead: Desk? = each(none, 0, 1, 2)
  events = play(happenings)
  now = events[events.size - 1].at + 12
  states = List.filled_by(events.size + 1, count => model_state(events, count, lead))
  var expected = Tally {}
  for minute in 0..now {
    count = events.count(event => event.at <= minute)
    if states[count..].all(state => state.mode == :resolved) { break }
    mode = states[count].mode
    if minute % 10 < 7 {
      if mode == :running { expected.running += 1 } else { expected.paused += 1 }
    }

    promise = model_priority(events[..count], lead).promise
    if mode != :resolved and expected.running > promise and expected.miss is none {
      expected.miss = Miss { at: minute, step: count - 1, promise }
    }
  }

  timeline = timeline_of(events, now, lead) else panic("it's open")
  expect timeline.tally == expected
  expect timeline.steps.map(step => step.state) == states[1..]
  expect timeline.steps.sum(step => step.minutes) == expected.running + expected.paused
  expect timeline.steps.filter(step => step.state.mode == :running).sum(step => step.minutes)
    == expected.running
}

test "each step has the model's state, whichever desk leads" (
  happenings: List<Happening>,
  lead: SampleDesk,
) {
  events = play(happenings)
  timeline = timeline_of(events, events[events.size - 1].at, lead) else panic("it's open")
  for position, step in timeline.steps {
    expect step.state == model_state(events, position + 1, lead)
    if step.event.desk == lead { expect step.overruling != :not_allowed }
  }
}

test "each step has the model's priority, and only a contested priority is overruled" (
  happenings: List<Happening>,
) {
  lead: Desk? = each(none, 0, 1, 2)
  events = play(happenings)
  timeline = timeline_of(events, events[events.size - 1].at, lead) else panic("it's open")
  for position, step in timeline.steps {
    priority = model_priority(events[..position + 1], lead)
    expect step.priority == priority
    :prioritize(wanted) = step.event.action else continue
    expect (step.overruling is none) == (wanted == priority)
    if step.event.desk == lead or events[..position].all(earlier => knew(step.event, earlier)) {
      expect step.overruling is none
    }
  }
}
