// Decides which of a history's moves stand, and so which state the ticket is in after each event.
import ./history { Event }
import ./opposition { is_unopposed, runs }
import ./workflow { State, Workflow }

pub type Objection =
  | kept_running  // a concurrent event runs the clock
  | not_allowed   // the workflow has no such move from the state that the others reached

pub data Ruling { state: State, objection: Objection? = none }

// Returns a ruling for each event. An event that arrives later can change the rulings before it.
pub fn rule_on(workflow: Workflow, events: [Event]) -> List<Ruling> {
  claim result.size == events.size
  claim every i in 0..events.size {
    follows_rules(workflow, events, i, state_before(workflow, result, i), result[i])
  }

  // Whenever the clock is stopped, some action stopped it that nobody disagreed with.
  claim every i in 0..events.size {
    if result[i].state.mode != :running {
      any stop in 0..i + 1 {
        holds_clock(events, stop, i, result[i].state) and result[stop].objection is none
      }
    }
  }

  var rulings = List<Ruling>()
  for position, is_opposed in opposition.which_are_opposed(events) {
    state = last_state(workflow, rulings)
    rulings.push(rule_on_one(workflow, events[position], state, is_opposed))
  }

  rulings
}

pub fn last_state(workflow: Workflow, rulings: [Ruling]) -> read State {
  claim result == state_before(workflow, rulings, rulings.size)

  if rulings.last() is some(ruling) { ruling.state } else { workflow.start }
}

fn rule_on_one(workflow: Workflow, event: Event, state: State, is_opposed: Bool) -> Ruling {
  match event.action {
    :open(_) | :answer | :prioritize(_) => Ruling { state }
    :reply => Ruling { state: if state.mode == :running { state } else { workflow.after_reply } }
    :move(move) => {
      // This holds for the lead too, or it could hide a reply or stop a clock that's in dispute.
      if move.to.mode != :running and is_opposed {
        return Ruling { state, objection: :kept_running }
      }

      if event.desk == workflow.lead { return Ruling { state: move.to } }

      // Its desk may have seen a different stopped state. The clock has to restart all the same.
      restarts_clock = move.to.mode == :running and state.mode != :running
      if restarts_clock or move.is_allowed_from(state) { return Ruling { state: move.to } }
      Ruling { state, objection: :not_allowed }
    }
  }
}

// The rest of this file defines the terms that the claims use.

// The event at `stop` moved the ticket to `state` unopposed, and nothing up to `now` runs the
// clock.
pub spec fn holds_clock(events: [Event], stop: Int, now: Int, state: State) -> Bool {
  0 <= stop <= now < events.size
    and events[stop].action is :move(move)
    and move.to == state
    and is_unopposed(events, stop)
    and every later in stop..now + 1 { not runs(events[later]) }
}

spec fn state_before(workflow: Workflow, rulings: [Ruling], position: Int) -> State {
  if 0 < position <= rulings.size { rulings[position - 1].state } else { workflow.start }
}

pub spec fn follows_rules(
  workflow: Workflow,
  events: [Event],
  position: Int,
  before: State,
  ruling: Ruling,
) -> Bool {
  event = events.get(position) else return false
  :move(move) = event.action else {
    is_restarted = event.action is :reply and before.mode != :running
    return ruling.objection is none
      and ruling.state == if is_restarted { workflow.after_reply } else { before }
  }

  is_allowed = move.from.has(before.name) or workflow.lead == event.desk
  stands = if move.to.mode == :running {
    is_allowed or before.mode != :running
  } else {
    is_allowed and is_unopposed(events, position)
  }

  is_kept_running = move.to.mode != :running and not is_unopposed(events, position)
  (ruling.objection is none) == stands
    and (ruling.objection is some(:kept_running)) == is_kept_running
    and ruling.state == if stands { move.to } else { before }
}

// A move stands if the events before it allowed it, and nothing from it on is concurrent with it
// or with them.
pub proof fn uncontested_move_stands(workflow: Workflow, events: [Event], position: Size) {
  require position < events.size
  require every later in position..events.size {
    every earlier in 0..min(later, position + 1) { events[later].saw(events[earlier]) }
  }

  claim if events[position].action is :move(move)
      and move.from.has(last_state(workflow, rule_on(workflow, events[..position])).name) {
    rule_on(workflow, events)[position].objection is none
  }

  settled_rulings_stay(
    workflow,
    events,
    rule_on(workflow, events),
    rule_on(workflow, events[..position]),
    position,
  )
}

// `early` has the rulings on the first few events, which all of the later ones saw.
proof fn settled_rulings_stay(
  workflow: Workflow,
  events: [Event],
  rulings: [Ruling],
  early: [Ruling],
  count: Int,
) {
  require 0 <= count <= early.size <= events.size and rulings.size == events.size
  require every later in early.size..events.size {
    every earlier in 0..early.size { events[later].saw(events[earlier]) }
  }

  require every i in 0..rulings.size {
    follows_rules(workflow, events, i, state_before(workflow, rulings, i), rulings[i])
  }

  require every i in 0..early.size {
    follows_rules(workflow, events[..early.size], i, state_before(workflow, early, i), early[i])
  }

  claim state_before(workflow, rulings, count) == state_before(workflow, early, count)

  if count > 0 {
    settled_rulings_stay(workflow, events, rulings, early, count - 1)
  }
}
