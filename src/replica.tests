import ./samples { active, led_by, low, pause, reopen, resolve, resume, support, urgent, waiting }

fn Replica.act(edit self, action: Action, now: Minute = 0) -> Event {
  @record(support, "T", action, now)
}

fn Replica.learn_from(edit self, other: Replica) {
  for event in other.events_beyond(@version()) { @accept(event) }
}

fn Replica.story(self) -> Text {
  history = @histories.get("T") else return ""
  history.events.map(event => "{event.action}@{event.at}").join(", ")
}

test "a desk refuses what its own view of the ticket doesn't allow" {
  var desk = Replica(0, 1)
  expect desk.act(pause) fails :unknown_ticket
  expect desk.act(:prioritize(urgent)) fails :unknown_ticket
  _ = desk.act(:open(low))
  expect desk.act(:open(low)) fails :already_opened
  expect desk.act(resume) fails :not_allowed(active)
  expect desk.story() == "open low@0"
}

test "a desk can answer in any state, once it has heard of the ticket's opening" {
  var desk = Replica(0, 1)
  expect desk.act(:answer) fails :unknown_ticket
  _ = desk.act(:reply)
  expect desk.act(:answer) fails :unknown_ticket
  for action in [Action.open(low), pause, resolve] {
    _ = desk.act(action)
    expect desk.act(:answer).action == :answer
  }
}

test "a repeated event is stored once, and an early one is ignored until it comes again" {
  var first = Replica(0, 3), second = Replica(1, 3), third = Replica(2, 3)
  opening = first.act(:open(low))
  second.accept(opening)
  pausing = second.act(pause, 5)

  third.accept(pausing)
  expect third.story() == "" and third.first_missing(pausing.seen) == opening.id()
  third.accept(opening)
  expect third.story() == "open low@0" and third.first_missing(pausing.seen) is none
  for event in [opening, pausing, opening, pausing] { third.accept(event) }
  expect third.story() == "open low@0, pause@5"
}

test "a desk passes on other desks' events, in an order that can be accepted" {
  var first = Replica(0, 3), second = Replica(1, 3), third = Replica(2, 3)
  _ = second.act(:open(low))
  first.learn_from(second)
  _ = first.act(pause)
  second.learn_from(first)
  _ = second.act(resume)
  third.learn_from(second)
  expect third.story() == "open low@0, pause@0, resume@0"
}

test "a reply is kept by a desk that hasn't heard of its ticket" {
  var first = Replica(0, 2), second = Replica(1, 2)
  _ = second.act(:open(low))
  _ = first.act(:reply)
  first.learn_from(second)
  expect first.story() == "open low@0, reply@0"
}

test "a desk with a slow clock doesn't date an action before one that it saw" {
  var first = Replica(0, 2), second = Replica(1, 2)
  second.accept(first.act(:open(low), 10))
  _ = second.act(resolve, 7)
  expect second.story() == "open low@10, resolve@10"
}

test "an opening follows a reply that its own desk already held" {
  var desk = Replica(0, 1)
  _ = desk.act(:reply)
  _ = desk.act(:open(low))
  expect desk.story() == "reply@0, open low@0"
}

test "within a minute, an action whose desk had seen fewer of the ticket's events comes first" {
  var first = Replica(0, 3), second = Replica(1, 3), third = Replica(2, 3)
  opening = first.act(:open(low))
  second.accept(opening)
  third.accept(opening)
  first.accept(second.act(:reply, 1))
  first.accept(third.act(:reply, 1))
  _ = first.act(resolve, 2)
  first.accept(second.act(pause, 2))
  expect first.story() == "open low@0, reply@1, reply@1, pause@2, resolve@2"
}

test "an answer counts toward the order within a minute" {
  (has_answered, expected) = each(
    (false, "open low@0, pause@2, resolve@2"),
    (true, "open low@0, answer@1, resolve@2, pause@2"),
  )

  var first = Replica(0, 2), second = Replica(1, 2)
  second.accept(first.act(:open(low)))
  if has_answered { _ = first.act(:answer, 1) }
  _ = first.act(pause, 2)
  first.accept(second.act(resolve, 2))
  expect first.story() == expected
}

test "the lead refuses what its own view doesn't allow, and every view lets its moves prevail" {
  workflow = led_by(0)
  var lead = Replica(0, 2), branch = Replica(1, 2)
  branch.accept(lead.record(workflow, "T", :open(low), 0))
  expect lead.record(workflow, "T", resume, 1) fails :not_allowed(active)

  resolution = branch.record(workflow, "T", resolve, 2)
  branch.accept(lead.record(workflow, "T", pause, 3))
  lead.accept(resolution)
  var desk = each(lead, branch)
  expect desk.record(workflow, "T", reopen, 4) fails :not_allowed(waiting)
  expect desk.record(workflow, "T", resume, 4).action == resume
}
