// Reads a scenario: its declarations, and then a script whose lines begin with a date and a time.
import time
import zone
import ./calendar { Minute }
import ./declarations { BuiltIn, Declarations }
import ./desk { Desk }
import ./scenario { Command, Cue, Scenario }
import ./words { Mistake, Words, parse_time_and_offset }
import ./workflow { Action, Priority, Workflow }

pub data ParseError { line: Int, message: Text }

pub fn parse(text: Str) -> Scenario {
  var parser = Parser {}
  lines = text.lines()
  for index, line in lines {
    parser.read_line(line) catch e { fail ParseError { line: index + 1, message: e.message } }
  }

  (some(workflow), some(end)) = (parser.workflow, parser.end) else {
    message = "expected a last line such as '2027-01-15 17:00 end'"
    fail ParseError { line: lines.size + 1, message }
  }

  Scenario {
    desks: parser.declared.desks,
    office: parser.declared.office,
    workflow,
    priorities: parser.declared.priorities,
    faults: parser.declared.faults,
    script: parser.script,
    end,
  }
}

type Parser {
  declared: Declarations = Declarations(),
  workflow: Workflow? = none,  // set when the script begins
  script: List<Cue> = [],
  opened: Set<Text> = Set(),
  end: Minute? = none,
}

fn Parser.read_line(edit self, line: Str) {
  var words = Words(line)
  first = words.peek() else return
  if @end is not none { fail Mistake { message: "nothing can follow the end" } }
  if first[0].is_digit() {
    if @workflow is none { @workflow = @declared.finish() }
    @read_script_line(edit words)
  } else {
    if @workflow is not none {
      fail Mistake { message: "declarations have to come before the script" }
    }

    @declared.read(edit words)
  }

  words.finish()
}

fn Parser.read_script_line(edit self, edit words: Words) {
  at = @read_minute(edit words)
  previous = @script.last()?.at

  if words.peek() == "end" {
    words.skip("end")
    if previous is some(last) and at <= last {
      fail Mistake { message: "the end has to be later than the line before it" }
    }

    @end = at
    return
  }

  if previous is some(last) and at < last {
    fail Mistake { message: "this is earlier than the line before it" }
  }

  desk = words.parse("a declared desk", word => @declared.desks.find(word))
  command = @read_command(edit words, desk)
  @script.push(Cue { at, desk, command })
}

fn Parser.read_minute(self, edit words: Words) -> Minute {
  date = words.parse("a date such as 2027-01-11", word => time.Date.parse(word))
  (of_day, offset) = words.parse("a time such as 09:30", parse_time_and_offset)
  local = zone.LocalTime { date, time: of_day }
  if offset is some(ahead) {
    @declared.office.minute_at_offset(local, ahead)
      else fail Mistake { message: "the clocks don't show that time at that offset" }
  } else {
    @declared.office.minute_at(local) else fail Mistake { message: "the clocks skip that time" }
  }
}

fn Parser.read_command(edit self, edit words: Words, desk: Desk) -> Command {
  name = words.next("an action")
  built_in = BuiltIn.from_name(name) else {
    move = @declared.moves.get(name) else fail Mistake { message: "'{name}' isn't a declared move" }
    return :act(@read_ticket(edit words), :move(move))
  }

  match built_in {
    :open => {
      ticket = words.next("a ticket's name")
      if @opened.has(ticket) { fail Mistake { message: "'{ticket}' is opened twice" } }
      @opened.add(ticket)
      :act(ticket, :open(@read_priority(edit words)))
    }
    :reply => :act(@read_ticket(edit words), Action.reply)
    :answer => :act(@read_ticket(edit words), Action.answer)
    :priority => :act(@read_ticket(edit words), :prioritize(@read_priority(edit words)))
    :crash => :crash
    :restart => :restart
    :disconnect => :disconnect(@read_peers(edit words, desk))
    :reconnect => :reconnect(@read_peers(edit words, desk))
  }
}

fn Parser.read_ticket(self, edit words: Words) -> Text {
  words.parse<Text>("a ticket that an earlier line opens", word => {
    if @opened.has(word) { word } else { none }
  })
}

fn Parser.read_priority(self, edit words: Words) -> Priority {
  words.parse<Priority>("a declared priority", word => try @declared.priorities.get(word))
}

// A line that names no desks means all of the others.
fn Parser.read_peers(self, edit words: Words, desk: Desk) -> List<Desk> {
  others = List<Desk>.filled_by(@declared.desks.size, peer => peer).filter(peer => peer != desk)
  if words.peek() is none { return others }
  words.parse_many<Desk>("another declared desk", word => {
    try others.first_where(peer => @declared.desks[peer] == word)
  })
}
