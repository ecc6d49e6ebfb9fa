// Reads the top of a scenario, which declares its desks, office hours, workflow and network.
import time
import tzdata
import ./desk { Desk }
import ./office { Hours, MinuteOfDay, Office, Weekday, minutes_per_day }
import ./scenario { Faults, MinuteRange, Percent }
import ./words { Mistake, Words, parse_size, parse_time, split_range }
import ./workflow { Mode, Move, Priority, State, Workflow }

// The words that a script can use after a desk's name, whatever the workflow.
pub type BuiltIn = open | reply | answer | priority | crash | restart | disconnect | reconnect

table Keyword | may_repeat: Bool {
  desks       | false
  lead        | false
  zone        | false
  hours       | true
  holiday     | true
  priority    | true
  state       | true
  move        | true
  answers     | true
  reply       | false
  delay       | false
  loss        | false
  repeats     | false
  crashes     | false
}

pub type Declarations {
  pub readonly desks: List<Text> = [],
  pub readonly office: Office = Office {},
  pub readonly priorities: Map<Text, Priority> = Map(),
  pub readonly moves: Map<Text, Move> = Map(),
  pub readonly faults: Faults = Faults {},
  lead: Desk? = none,
  states: List<State> = [],
  after_reply: State? = none,
  used: List<Keyword> = [],
}

pub fn Declarations.new() -> Declarations { Declarations {} }

pub fn Declarations.read(edit self, edit words: Words) {
  keyword = words.parse("a declaration or a date", word => Keyword.from_name(word))
  if @used.has(keyword) and not keyword.may_repeat { fail declared_twice(keyword.name) }
  @used.push_unique(keyword)

  match keyword {
    :desks => for name in words.parse_many<Text>("a desk's name", word => word) {
      if @desks.has(name) { fail declared_twice(name) }
      check_desk_name(name)
      @desks.push(name)
    }
    :lead => @lead = words.parse("a declared desk", word => @desks.find(word))
    :zone => @office.zone = words.parse("a zone such as Europe/London", word => tzdata.load(word))
    :hours => @read_hours(edit words)
    :holiday => {
      dates = words.parse_many("a date such as 2027-12-25", word => time.Date.parse(word))
      @office.holidays.extend(dates)
    }
    :priority => @read_priority(edit words)
    :state => @read_state(edit words)
    :move => @read_move(edit words)
    :answers => @read_answers(edit words)
    :reply => @read_reply(edit words)
    :delay => @faults.delay = read_minutes(edit words)
    :loss => @faults.loss = read_percent(edit words)
    :repeats => @faults.repeats = read_percent(edit words)
    :crashes => {
      @faults.crashes = read_percent(edit words)
      words.skip("for")
      @faults.downtime = read_minutes(edit words)
    }
  }
}

// Fails if a declaration that every scenario needs is missing.
pub fn Declarations.finish(self) -> Workflow {
  for needed in [Keyword.desks, :hours, :priority, :state] {
    if not @used.has(needed) {
      fail Mistake { message: "'{needed.name}' has to be declared first" }
    }
  }

  Workflow { start: @states[0], after_reply: @after_reply else @states[0], lead: @lead }
}

fn Declarations.read_hours(edit self, edit words: Words) {
  days = words.parse("days such as sat or mon-fri", parse_days)
  for (opens, closes) in words.parse_many("hours such as 09:00-17:00", parse_hours) {
    if opens >= closes {
      fail Mistake { message: "hours have to end after they begin, so split a night at 24:00" }
    }

    for day in days { @office.hours.push(Hours { day, opens, closes }) }
  }
}

fn Declarations.read_priority(edit self, edit words: Words) {
  name = words.next("a priority's name")
  if @priorities.has(name) { fail declared_twice(name) }
  promise = words.parse("a number of working minutes", parse_size)
  var answer_promise: Size? = none
  if words.peek() == "answer" {
    words.skip("answer")
    answer_promise = words.parse("a number of working minutes", parse_size)
  }

  words.finish()  // A misspelled `answer` is a mistake of its own, and not a missing promise.
  priority = Priority { name, promise, answer_promise }
  if @priorities.size > 0
      and priority.promises_answer() != @priorities.value_at(0).promises_answer() {
    fail Mistake { message: "either every priority promises an answer, or none does" }
  }

  @priorities[name] = priority
}

fn Declarations.read_state(edit self, edit words: Words) {
  name = words.next("a state's name")
  if @find_state(name) is not none { fail declared_twice(name) }
  if name == "to" { fail reserved(name) }
  mode = words.parse("running, paused or resolved", word => Mode.from_name(word))
  if @states.is_empty() and mode != :running {
    fail Mistake { message: "tickets start in the first state, so it has to be running" }
  }

  @states.push(State { name, mode })
}

fn Declarations.read_move(edit self, edit words: Words) {
  name = words.next("a move's name")
  if @moves.has(name) { fail declared_twice(name) }
  if BuiltIn.from_name(name) is not none { fail reserved(name) }
  words.skip("from")
  from = words.parse_many("a declared state", word => @find_state(word), until: "to")
  @moves[name] = Move { name, from: from.map(state => state.name), to: @read_target(edit words) }
}

fn Declarations.read_answers(edit self, edit words: Words) {
  listed = words.parse_many<Move>("a declared move", word => try @moves.get(word))
  for move in listed { @moves[move.name].is_listed_answer = true }
}

fn Declarations.read_reply(edit self, edit words: Words) {
  state = @read_target(edit words)
  if state.mode != :running {
    fail Mistake { message: "a reply has to lead to a running state" }
  }

  @after_reply = state
}

fn Declarations.read_target(self, edit words: Words) -> State {
  words.skip("to")
  words.parse("a declared state", word => @find_state(word))
}

fn Declarations.find_state(self, name: Str) -> State? {
  try @states.first_where(state => state.name == name)
}

// Any other word on the line is a desk, so this refuses those that look like the start of a
// comment.
fn check_desk_name(name: Str) {
  if name == "end" { fail reserved(name) }
  if name.contains("#") {
    message = "a desk's name can't contain #, and a comment needs a space on each side of it"
    fail Mistake { message }
  }

  if name[0] is '!'..='/' | ':'..='@' | '['..='`' | '{'..='~' {
    message = "a desk's name can't begin with punctuation, and a comment begins with #"
    fail Mistake { message }
  }
}

// A range may run over the weekend, as sun-thu does.
fn parse_days(word: Str) -> List<Weekday>? {
  (first_name, last_name) = split_range(word)
  first = Int(try Weekday.from_name(first_name))
  last = Int(try Weekday.from_name(last_name))
  List.filled_by((last - first).floor_mod(7) + 1, offset => Weekday.all[(first + offset) % 7])
}

fn parse_hours(word: Str) -> (MinuteOfDay, MinuteOfDay)? {
  (opens, closes) = word.cut('-')
  (try parse_minute_of_day(opens), try parse_minute_of_day(try closes))
}

fn parse_minute_of_day(word: Str) -> MinuteOfDay? {
  if word == "24:00" { return minutes_per_day }
  of_day = try parse_time(word)
  of_day.hour * 60 + of_day.minute
}

fn read_minutes(edit words: Words) -> MinuteRange {
  words.parse("minutes such as 5 or 1-10", parse_minutes)
}

fn parse_minutes(word: Str) -> MinuteRange? {
  (low, high) = split_range(word)
  shortest = try parse_size(low)
  longest = try parse_size(high)
  if shortest <= longest { MinuteRange { shortest, longest } } else { none }
}

fn read_percent(edit words: Words) -> Percent {
  words.parse("a chance from 0% to 100%", word => {
    Percent.of(try parse_size(try word.strip_suffix("%")))
  })
}

fn declared_twice(name: Str) -> Mistake { Mistake { message: "'{name}' is declared twice" } }
fn reserved(name: Str) -> Mistake { Mistake { message: "'{name}' is a reserved word" } }
