// Merges a ticket's history into its timeline. The result depends on nothing but the arguments, so
// desks that hold the same events agree.
import ./calendar { Calendar, Minute }
import ./clock { Phase, Tally }
import ./history { Event, History }
import ./opposition
import ./priorities
import ./states
import ./workflow { Priority, State, Workflow }

// Why an action had no effect. `by` is a position in the timeline.
pub type Overruling = kept_running(by: Size) | not_allowed | outranked(by: Size)

// An event, and how the ticket stood after it.
pub data Step {
  event: Event,
  overruling: Overruling?,
  state: State,
  priority: Priority,
  minutes: Int = 0,  // working minutes until the next step, or the end of the ticket's life
}

pub data Timeline { steps: List<Step>, tally: Tally }

// Returns none if the history doesn't have the ticket's opening yet.
pub fn merge(workflow: Workflow, calendar: Calendar, history: History, now: Minute) -> Timeline? {
  require history.events.all(event => event.at <= now)

  var steps = try steps_of(workflow, history.events)
  phases = steps.map(step => {
    Phase { since: step.event.at, mode: step.state.mode, promise: step.priority.promise }
  })

  life = phases[..life_size(phases)]
  last = life[life.size - 1]
  end = if last.mode == :resolved { last.since } else { now }
  for index, phase in life {
    steps[index].minutes =
      calendar.working_minutes(phase.since, life.get(index + 1)?.since else end)
  }

  Timeline { steps, tally: clock.tally(calendar, life, end) }
}

fn steps_of(workflow: Workflow, events: [Event]) -> List<Step>? {
  choices = priorities.choices_in_force(events)
  opening = try choices.find_where(choice => choice is not none)
  var steps = List<Step>()
  for position, ruling in states.rule_on(workflow, events) {
    // A reply is only dated before the opening if its desk's clock is slow.
    chosen_by = choices[position] else opening
    priority = events[chosen_by].action.priority() else panic("that event chose a priority")
    is_outranked = events[position].action.priority() is some(wanted) and wanted != priority
    overruling: Overruling? = match ruling.objection {
      some(:kept_running) => {
        :kept_running(opposition.find_opponent(events, position) else panic("it was opposed"))
      }
      some(:not_allowed) => :not_allowed
      none => if is_outranked { :outranked(chosen_by) } else { none }
    }

    steps.push(Step { event: events[position], overruling, state: ruling.state, priority })
  }

  steps
}

// Says how many phases belong to the ticket's life, which ends with the resolution that lasts.
fn life_size(phases: [Phase]) -> Size {
  claim result <= phases.size
  claim every index in max(result - 1, 0)..phases.size {
    result == phases.size or phases[index].mode == :resolved
  }

  claim result <= 1 or phases[result - 1].mode != :resolved or phases[result - 2].mode != :resolved

  last_unresolved = phases.find_last_where(phase => phase.mode != :resolved) else -1
  min(last_unresolved + 2, phases.size)
}
