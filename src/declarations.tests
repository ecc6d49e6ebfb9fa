fn declare(text: Str) -> Declarations {
  var declarations = Declarations()
  for line in text.lines() {
    var words = Words(line)
    declarations.read(edit words)
    words.finish()
  }

  declarations
}

fn mistake_in(text: Str) -> Text {
  _ = declare(text).finish() catch e { return e.message }
  "none"
}

test "a workflow is read" {
  declared = declare("""
    desks north south  # a comment
    hours mon 09:00-17:00
    priority urgent 60
    state new running
    state active running
    state waiting paused
    move pause from new active to waiting
    reply to active
    """)

  workflow = declared.finish()
  expect declared.desks == ["north", "south"]
  expect declared.priorities["urgent"].promise == 60
  expect workflow.start.name == "new" and workflow.after_reply.name == "active"
  expect declared.moves["pause"]
    == Move { name: "pause", from: ["new", "active"], to: State { name: "waiting", mode: :paused } }
}

test "a desk's name may have punctuation inside it, and begin with a digit or anything not ASCII" {
  expect declare("desks 2nd\tst.ives-2 Zürich ¡hola 東京").desks
    == ["2nd", "st.ives-2", "Zürich", "¡hola", "東京"]
}

test "a control character or a line separator isn't a space" {
  expect mistake_in("desks a{each("\u{b}", "\u{85}", "\u{2028}", "\u{2029}")}b")
    == "a word has a control character in it"
}

test "a reply leads to the first state by default" {
  declared =
    declare("desks a\nhours mon 09:00-17:00\npriority p 1\nstate s running\nstate t running")
  expect declared.finish().after_reply.name == "s"
}

test "a desk may be named as the lead, anywhere after the desks" {
  needed = "desks a lead\nhours mon 09:00-17:00\npriority p 1\nstate s running\n"
  expect declare(needed).finish().lead is none
  expect declare(needed + "lead a").finish().lead == 0
  expect declare(needed + "lead lead").finish().lead == 1
}

test "there's one lead, which is a declared desk" {
  expect mistake_in("desks a b\nlead") == "expected a declared desk"
  expect mistake_in("desks a b\nlead c") == "expected a declared desk, but found 'c'"
  expect mistake_in("lead a\ndesks a b") == "expected a declared desk, but found 'a'"
  expect mistake_in("desks a b\nlead a b") == "didn't expect 'b'"
  expect mistake_in("desks a b\nlead a\nlead {each("a", "b")}") == "'lead' is declared twice"
}

test "every priority promises an answer, or none does" {
  declared = declare("priority p 120 answer 15\npriority answer 60 answer 0")
  expect declared.priorities.values().map(priority => priority.answer_promise) == [15, 0]
  expect declared.priorities["p"].promises_answer()
  expect not declare("priority p 120").priorities["p"].promises_answer()
  expect mistake_in(
    each("priority p 1 answer 0\npriority q 1", "priority p 1\npriority q 1 answer 0")
  ) == "either every priority promises an answer, or none does"
}

test "moves are listed as answers, on any number of lines" {
  moves = ["a", "b", "c", "d"].map(name => "move {name} from s to s\n").join("")
  declared = declare("state s running\n{moves}answers a b\nanswers d a")
  expect declared.moves.values().map(move => move.is_listed_answer) == [true, true, false, true]
}

test "office hours are read" {
  office = declare("hours sun-mon 00:00-06:30 22:00-24:00\nholiday 2027-12-25 2027-12-26").office
  expect office.hours.map(hours => "{hours.day.name} {hours.opens}-{hours.closes}")
    == ["sun 0-390", "mon 0-390", "sun 1320-1440", "mon 1320-1440"]
  expect office.holidays.size == 2
}

test "the network's faults are read" {
  expect declare("delay 1-5\nloss 10%\nrepeats 100%\ncrashes 2% for 30").faults == Faults {
    delay: MinuteRange { shortest: 1, longest: 5 },
    loss: 10,
    repeats: 100,
    crashes: 2,
    downtime: MinuteRange { shortest: 30, longest: 30 },
  }
}

test "a mistake is explained" {
  expect mistake_in("desk a") == "expected a declaration or a date, but found 'desk'"
  expect mistake_in("desks") == "expected a desk's name"
  expect mistake_in("desks a a") == "'a' is declared twice"
  expect mistake_in("desks end") == "'end' is a reserved word"
  expect mistake_in(each("desks a b #two desks", "desks a b# two desks"))
    == "a desk's name can't contain #, and a comment needs a space on each side of it"
  expect mistake_in("desks a\u{1b}") == "a word has a control character in it"
  expect mistake_in("desks a") == "'hours' has to be declared first"
  expect mistake_in("zone Mars") == "expected a zone such as Europe/London, but found 'Mars'"
  expect mistake_in("hours mon 22:00-06:00").starts_with("hours have to end after they begin")
  expect mistake_in("hours mon 09:00:30-17:00").starts_with("expected hours")
  expect mistake_in("holiday 2027-02-29").starts_with("expected a date")
  expect mistake_in("priority p -1").starts_with("expected a number")
  expect mistake_in("priority p 99999999999999999999").starts_with("expected a number")
  expect mistake_in("priority p 1\npriority p 2") == "'p' is declared twice"
  expect mistake_in("priority p 1 answer") == "expected a number of working minutes"
  expect mistake_in("priority p 1 answer -1").starts_with("expected a number")
  expect mistake_in("priority p 1 answer 1\npriority q 1 answers 1") == "didn't expect 'answers'"
  expect mistake_in("state s paused").starts_with("tickets start in the first state")
  expect mistake_in("state s running\nmove m from s to t").starts_with("expected a declared state")
  expect mistake_in("state s running\nmove m from s") == "expected 'to'"
  expect mistake_in("state s running\nstate s paused") == "'s' is declared twice"
  expect mistake_in("state to running") == "'to' is a reserved word"
  expect mistake_in("state s running\nmove m from s to s\nmove m") == "'m' is declared twice"
  expect mistake_in("state s running\nmove m to s") == "expected 'from', but found 'to'"
  expect mistake_in("move answer") == "'answer' is a reserved word"
  expect mistake_in("move crash") == "'crash' is a reserved word"
  expect mistake_in("state s running\nstate t paused\nreply to t")
    .starts_with("a reply has to lead")
  expect mistake_in("answers") == "expected a declared move"
  expect mistake_in("state s running\nanswers m\nmove m from s to s")
    == "expected a declared move, but found 'm'"
  expect mistake_in("delay 5-1").starts_with("expected minutes")
  expect mistake_in("loss 101%").starts_with("expected a chance")
  expect mistake_in("loss 1%\nloss 2%") == "'loss' is declared twice"
  expect mistake_in("loss 1% 2%") == "didn't expect '2%'"
}
