import ./desk { Desk }
import ./samples { Line, after_opening, events_of, high, low, pause, urgent, vip }

// Returns the priority after each line.
fn outcome(lines: [Line], lead: Desk? = none) -> Text {
  events = after_opening(lines, opened_as: high)
  choices_in_force(events, lead)[1..]
    .map(choice => {
      priority = events[choice else panic("it's open")].action.priority() else panic("a choice")
      priority.name
    })
    .join(" ")
}

test "a priority can be lowered by a desk that has seen it" {
  expect outcome([(1, :prioritize(low), [1, 0, 0]), (2, pause, [1, 0, 0])]) == "low low"
}

test "the more urgent of two concurrent priorities wins, from when it was chosen" {
  expect outcome([(1, :prioritize(urgent), [1, 0, 0]), (2, :prioritize(low), [1, 0, 0])])
    == "urgent urgent"
  expect outcome([(2, :prioritize(low), [1, 0, 0]), (1, :prioritize(urgent), [1, 0, 0])])
    == "low urgent"
}

test "of concurrent priorities with equal promises, the earlier wins" {
  expect outcome([(1, :prioritize(vip), [1, 0, 0]), (2, :prioritize(high), [1, 0, 0])]) == "vip vip"
  expect outcome([(2, :prioritize(high), [1, 0, 0]), (1, :prioritize(vip), [1, 0, 0])])
    == "high high"
}

test "taking back a raise leaves another desk's concurrent choice in force" {
  expect outcome([
    (1, :prioritize(urgent), [1, 0, 0]),
    (2, :prioritize(high), [1, 0, 0]),
    (1, :prioritize(low), [1, 1, 0]),
  ]) == "urgent urgent high"
}

test "there's no priority before the opening" {
  expect choices_in_force(events_of([(1, :reply, [0, 0, 0])]), none) == [none]
}

test "a promise of an answer doesn't help to choose between priorities" {
  // vip promises the quicker answer, and urgent the quicker resolution.
  expect outcome([(1, :prioritize(urgent), [1, 0, 0]), (2, :prioritize(vip), [1, 0, 0])])
    == "urgent urgent"
  expect outcome([(2, :prioritize(vip), [1, 0, 0]), (1, :prioritize(urgent), [1, 0, 0])])
    == "vip urgent"
}

test "the lead's priority wins from when it was chosen, whatever its rival promises" {
  rival = each(low, vip, urgent)
  expect outcome([(1, :prioritize(high), [1, 0, 0]), (2, :prioritize(rival), [1, 0, 0])], lead: 1)
    == "high high"
  expect outcome([(2, :prioritize(rival), [1, 0, 0]), (1, :prioritize(high), [1, 0, 0])], lead: 1)
    == "{rival.name} high"
}

test "an opening at the lead doesn't outrank the choices that saw it" {
  expect outcome([(1, :prioritize(low), [1, 0, 0]), (2, :prioritize(urgent), [1, 0, 0])], lead: 0)
    == "low urgent"
}

test "a priority that lost to the lead's returns if another desk replaces that without seeing it" {
  lines: List<Line> = [(2, :prioritize(urgent), [1, 0, 0]), (0, :prioritize(low), [1, 0, 0])]
  expect outcome(lines + [(1, :prioritize(vip), [2, 0, 0])], lead: 0) == "urgent low urgent"
  expect outcome(lines + [(1, :prioritize(vip), [2, 0, 1])], lead: 0) == "urgent low vip"
  expect outcome(lines + [(0, :prioritize(vip), [2, 0, 0])], lead: 0) == "urgent low vip"
}

test "agreeing with the lead keeps its choice in force, but an equal promise isn't agreement" {
  lines: List<Line> = [(0, :prioritize(high), [1, 0, 0]), (2, :prioritize(urgent), [1, 0, 0])]
  expect outcome(lines + [(1, :prioritize(high), [2, 0, 0])], lead: 0) == "high high high"
  expect outcome(lines + [(1, :prioritize(vip), [2, 0, 0])], lead: 0) == "high high urgent"
}

test "a choice that agrees with the lead replaces the others that it saw, and competes later" {
  expect outcome(
    [
      (0, :prioritize(high), [1, 0, 0]),
      (1, :prioritize(urgent), [1, 0, 0]),
      (1, :prioritize(high), [2, 1, 0]),
      (2, :prioritize(low), [2, 0, 0]),
    ],
    lead: 0,
  ) == "high high high high"
}
