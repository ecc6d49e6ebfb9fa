// What a service declares about its tickets: their states, the moves between those, and priorities.
import ./desk { Desk }

// What a state means for the clock. It only runs in a running state.
pub type Mode = running | paused | resolved

pub data State { name: Text, mode: Mode }

// A ticket with this priority is promised a resolution within so many working minutes, and perhaps
// an answer to each message too.
pub data Priority { name: Text, promise: Size, answer_promise: Size? = none }

// One of the workflow's own actions, such as "pause" or "escalate".
pub data Move {
  name: Text,
  from: List<Text>,
  to: State,
  is_listed_answer: Bool = false,  // an `answers` declaration names it
}

pub data Workflow {
  start: State,
  after_reply: State,  // where a customer's reply takes a ticket whose clock has stopped
  lead: Desk? = none,  // the desk whose moves and priorities prevail over concurrent ones
} where start.mode == :running and after_reply.mode == :running

// Every workflow has the first four. A reply is from the customer, and an answer is to them.
pub type Action = open(Priority) | reply | answer | prioritize(Priority) | move(Move)

pub fn Priority.promises_answer(self) -> Bool { @answer_promise is not none }

pub fn Move.is_allowed_from(self, state: State) -> Bool { @from.has(state.name) }

pub fn Action.runs_clock(self) -> Bool {
  match self {
    :reply => true
    :move(move) => move.to.mode == :running
    :open(_) | :answer | :prioritize(_) => false
  }
}

pub fn Action.is_from_customer(self) -> Bool { self is :open(_) | :reply }

pub fn Action.is_answer(self) -> Bool {
  match self {
    :answer => true
    :move(move) => move.is_listed_answer or move.to.mode == :resolved
    :open(_) | :reply | :prioritize(_) => false
  }
}

pub fn Action.priority(self) -> read Priority? {
  match self {
    :open(priority) | :prioritize(priority) => priority
    :reply | :answer | :move(_) => none
  }
}

pub Action is Shown {
  fn text(self) -> Text {
    match self {
      :open(priority) => "open {priority.name}"
      :reply => "reply"
      :answer => "answer"
      :prioritize(priority) => "priority {priority.name}"
      :move(move) => move.name
    }
  }
}
