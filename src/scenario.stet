// Everything that a run needs: the service's rules, its network, and what happens when.
import ./calendar { Minute }
import ./desk { Desk }
import ./office { Office }
import ./workflow { Action, Priority, Workflow }

pub type Percent = Int where 0 <= it <= 100
pub data MinuteRange { shortest: Size = 0, longest: Size = 0 } where shortest <= longest

// By default, nothing goes wrong.
pub data Faults {
  delay: MinuteRange = MinuteRange {},
  loss: Percent = 0,
  repeats: Percent = 0,
  crashes: Percent = 0,  // the chance that a desk crashes after saving an action, before sending it
  downtime: MinuteRange = MinuteRange {},
}

pub type Command =
  | act(ticket: Text, Action)
  | crash
  | restart
  | disconnect(peers: List<Desk>)
  | reconnect(peers: List<Desk>)

pub data Cue { at: Minute, desk: Desk, command: Command }

pub data Scenario {
  desks: List<Text>,
  office: Office,
  workflow: Workflow,
  priorities: Map<Text, Priority> = Map(),  // all of them promise an answer, or none does
  faults: Faults,
  script: List<Cue>,  // in time order, and all before the end
  end: Minute,
}

pub fn Scenario.promises_answers(self) -> Bool {
  @priorities.any((_, priority) => priority.promises_answer())
}
