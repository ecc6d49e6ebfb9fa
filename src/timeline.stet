// Merges a ticket's history into its timeline. The result depends on nothing but the arguments, so
// desks that hold the same events agree.
import ./calendar { Calendar, Minute }
import ./clock { Phase, Tally, count_minutes, is_first_late, is_in_its_phase }
import ./history { Event, History }
import ./opposition { opposes, runs }
import ./priorities { chooses, chosen_priority, is_in_force }
import ./states { Objection, Ruling, follows_rules, holds_clock }
import ./workflow { Priority, State, Workflow }

// Why an action didn't get what it asked for. `by` is a position in the timeline.
pub type Overruling = kept_running(by: Size) | not_allowed | outranked(by: Size)

// An event, and how the ticket stood after it.
pub data Step {
  event: Event,
  overruling: Overruling?,
  state: State,
  priority: Priority,
  minutes: Int = 0,  // working minutes until the next step, or the end of the ticket's life
}

pub data Timeline { steps: List<Step>, tally: Tally }

// A timeline always has one, since it has the ticket's opening.
pub fn Timeline.last_step(self) -> read Step { @steps[@steps.size - 1] }

// Returns none if the history doesn't have the ticket's opening yet.
pub fn merge(workflow: Workflow, calendar: Calendar, history: History, now: Minute) -> Timeline? {
  require history.events.all(event => event.at <= now)
  claim (result is none) == not history.events.any(event => chooses(event))

  // Each event has one step, with the state and the priority that README.md's rules give.
  claim if result is some(merged) { tells_history(workflow, history.events, merged.steps) }

  // These are SPEC.md's three rules.
  claim if result is some(merged) { counts_each_minute_once(calendar, merged, now) }
  claim if result is some(merged) { hides_no_reply(merged.steps) }
  claim if result is some(merged) { runs_through_disagreement(merged.steps) }

  // A choice of priority stands if its desk had seen all that came before it.
  claim if result is some(merged) { keeps_informed_choices(merged.steps) }

  // The lead desk gets the priority that it chose, and the state too unless that's in dispute.
  claim if result is some(merged) { lets_lead_prevail(workflow, merged.steps) }

  // The lead's priority lasts for as long as nobody who has seen it asks for a different one.
  claim if result is some(merged) { keeps_leads_choices(workflow, merged.steps) }

  // The deadline is missed in the first late minute of its life, under the priority then in force.
  claim if result is some(merged) { has_first_miss(calendar, merged, now) }

  steps = try steps_of(workflow, history.events)
  spec untimed = steps
  timed = time_steps(calendar, steps, now)
  proof minutes_change_no_ruling(workflow, history.events, timed.steps, untimed)
  proof rulings_keep_the_rules(workflow, history, timed.steps)
  timed
}

fn time_steps(calendar: Calendar, take steps: List<Step>, now: Minute) -> Timeline {
  proved require steps.size > 0 and steps[steps.size - 1].event.at <= now
  proved require every j in 0..steps.size {
    every i in 0..j { steps[i].event.at <= steps[j].event.at }
  }

  proved require every step in steps { step.minutes == 0 }
  claim differ_only_in_minutes(result.steps, old steps)
  claim counts_each_minute_once(calendar, result, now)
  claim has_first_miss(calendar, result, now)

  phases = steps.map(step => {
    Phase { since: step.event.at, mode: step.state.mode, promise: step.priority.promise }
  })

  life = phases[..life_size(phases)]
  last = life[life.size - 1]
  end = if last.mode == :resolved { last.since } else { now }
  for index, phase in life {
    steps[index].minutes =
      calendar.working_minutes(phase.since, life.get(index + 1)?.since else end)
  }

  tally = clock.tally(calendar, life, end)
  prove phases_of(steps) == phases
  proof life_ends_at(steps, life.size, now)
  proof clock.later_phases_are_ignored(calendar, phases, life.size, end, tally.miss?.at)
  Timeline { steps, tally }
}

fn steps_of(workflow: Workflow, events: [Event]) -> List<Step>? {
  claim (result is none) == not events.any(event => chooses(event))
  claim if result is some(steps) { tells_history(workflow, events, steps) }
  claim if result is some(steps) { has_only_unopposed_stops(events, steps) }
  claim if result is some(steps) {
    every step in steps { step.minutes == 0 }
  }

  choices = priorities.choices_in_force(events, workflow.lead)
  opening = try choices.find_where(choice => choice is not none)
  var steps = List<Step>()
  rulings = states.rule_on(workflow, events)
  for position, ruling in rulings {
    invariant steps.size == position
    invariant every i, step in steps {
      step.event == events[i] and step.minutes == 0 and ruling_of(step) == rulings[i]
    }

    invariant every i, step in steps { names_true_opponent(events, i, step) }
    invariant every i, step in steps { has_right_priority(workflow, events, i, step) }

    // A reply is only dated before the opening if its desk's clock is slow.
    chosen_by = choices[position] else opening
    priority = events[chosen_by].action.priority() else panic("that event chose a priority")
    is_outranked = events[position].action.priority() is some(wanted) and wanted != priority
    overruling: Overruling? = match ruling.objection {
      some(:kept_running) => {
        :kept_running(opposition.find_opponent(events, position) else panic("it was opposed"))
      }
      some(:not_allowed) => :not_allowed
      none => if is_outranked { :outranked(chosen_by) } else { none }
    }

    steps.push(Step { event: events[position], overruling, state: ruling.state, priority })
    prove takes_priority_from(workflow, events, position, steps[position], chosen_by)
  }

  steps
}

// Says how many phases belong to the ticket's life, which ends with the resolution that lasts.
fn life_size(phases: [Phase]) -> Size {
  claim result <= phases.size
  claim every index in max(result - 1, 0)..phases.size {
    result == phases.size or phases[index].mode == :resolved
  }

  claim result <= 1 or phases[result - 1].mode != :resolved or phases[result - 2].mode != :resolved

  last_unresolved = phases.find_last_where(phase => phase.mode != :resolved) else -1
  min(last_unresolved + 2, phases.size)
}

// The rest of this file defines the terms that the claims use, and proves facts about them. It has
// five sections: the whole history, states, priorities, the lead and minutes. Each begins with the
// promises that `merge` makes, and goes on to their terms, and then to any lemmas.
//
// The proof follows the code. `steps_of` shows that each step follows the rules, `time_steps` that
// the minutes are right, and `rulings_keep_the_rules` that the other promises follow.

// ---- The whole history. Its lemmas join the other sections to `merge`.

// Each event has one step, which follows the rules for states and for priorities.
spec fn tells_history(workflow: Workflow, events: [Event], steps: [Step]) -> Bool {
  steps.size == events.size and every i, step in steps {
    step.event == events[i]
      and follows_rules(workflow, events, i, state_before(workflow, steps, i), ruling_of(step))
      and names_true_opponent(events, i, step)
      and has_right_priority(workflow, events, i, step)
  }
}

spec fn differ_only_in_minutes(a: [Step], b: [Step]) -> Bool {
  a.size == b.size and every i in 0..a.size { a[i] == Step { ..b[i], minutes: a[i].minutes } }
}

// What was proved of the steps still holds once they have their minutes.
proof fn minutes_change_no_ruling(
  workflow: Workflow,
  events: [Event],
  steps: [Step],
  untimed: [Step],
) {
  require differ_only_in_minutes(steps, untimed)
  require tells_history(workflow, events, untimed) and has_only_unopposed_stops(events, untimed)
  claim tells_history(workflow, events, steps)
  claim has_only_unopposed_stops(events, steps)
}

// The rules for single steps add up to `merge`'s promises about states, priorities and the lead.
proof fn rulings_keep_the_rules(workflow: Workflow, history: History, steps: [Step]) {
  require tells_history(workflow, history.events, steps)
  require has_only_unopposed_stops(history.events, steps)
  claim hides_no_reply(steps)
  claim runs_through_disagreement(steps)
  claim keeps_informed_choices(steps)
  claim lets_lead_prevail(workflow, steps)
  claim keeps_leads_choices(workflow, steps) by {
    prove every now in 0..steps.size {
      every since in 0..now + 1 { holds_until_takeover(workflow, steps, since, now) }
    } by {
      priority_rule_needs_takeover(workflow, history.events, steps, since, now)
    }
  }
}

// ---- States: which moves stand, and when the clock stops. The rules are in states.stet.

// If the ticket ends up resolved, that's by a resolution that stands, and had seen every reply.
spec fn hides_no_reply(steps: [Step]) -> Bool {
  last = steps.last() else return true
  last.state.mode != :resolved or any resolution in steps {
    resolution.event.action is :move(move)
      and move.to == last.state
      and resolution.overruling is none
      and every reply in steps {
        if reply.event.action is :reply { resolution.event.saw(reply.event) }
      }
  }
}

// A pause or a resolution is overruled if a concurrent action runs the clock. The clock runs after
// each action that runs it, and then until a move that stands.
spec fn runs_through_disagreement(steps: [Step]) -> Bool {
  every i, step in steps {
    is_disputed(steps, step.event) == (step.overruling is some(:kept_running(_)))
      and if step.state.mode != :running {
        not runs(step.event)
          and ((i > 0 and steps[i - 1].state.mode != :running)
            or (stops(step.event) and step.overruling is none))
      } else {
        true
      }
  }
}

spec fn stops(event: Event) -> Bool { event.action is :move(move) and move.to.mode != :running }

spec fn is_disputed(steps: [Step], event: Event) -> Bool {
  stops(event) and any other in steps {
    runs(other.event) and not event.saw(other.event) and not other.event.saw(event)
  }
}

// Whenever the clock is stopped, a move stopped it that stands, and that nobody disagreed with.
spec fn has_only_unopposed_stops(events: [Event], steps: [Step]) -> Bool {
  every i, step in steps {
    if step.state.mode != :running {
      any stop in 0..i + 1 {
        holds_clock(events, stop, i, step.state) and ruling_of(steps[stop]).objection is none
      }
    }
  }
}

spec fn state_before(workflow: Workflow, steps: [Step], position: Int) -> State {
  if 0 < position <= steps.size { steps[position - 1].state } else { workflow.start }
}

spec fn ruling_of(step: Step) -> Ruling {
  objection: Objection? = match step.overruling {
    some(:kept_running(_)) => :kept_running
    some(:not_allowed) => :not_allowed
    some(:outranked(_)) | none => none
  }

  Ruling { state: step.state, objection }
}

spec fn names_true_opponent(events: [Event], position: Int, step: Step) -> Bool {
  if step.overruling is some(:kept_running(by)) { opposes(events, by, position) } else { true }
}

// ---- Priorities: which one a step has. The rules are in priorities.stet.

// A choice stands if its desk had seen every earlier event.
spec fn keeps_informed_choices(steps: [Step]) -> Bool {
  every i, step in steps {
    if chooses(step.event) and every earlier in 0..i { step.event.saw(steps[earlier].event) } {
      step.overruling is none
    }
  }
}

spec fn has_right_priority(workflow: Workflow, events: [Event], position: Int, step: Step) -> Bool {
  any source: Size {
    takes_priority_from(workflow, events, position, step, source)
  }
}

// A step has the priority in force, or the opening's if there's none yet. It's outranked exactly if
// it chose another.
spec fn takes_priority_from(
  workflow: Workflow,
  events: [Event],
  position: Int,
  step: Step,
  source: Size,
) -> Bool {
  choice = events.get(source) else return false
  is_before_opening = position < source and every i in 0..source { not chooses(events[i]) }
  chose_another = chooses(step.event) and chosen_priority(step.event) != step.priority
  (is_in_force(events, workflow.lead, position, source) or is_before_opening)
    and chosen_priority(choice) == step.priority
    and if step.overruling is some(:outranked(by)) {
      chose_another and by == source
    } else {
      not chose_another
    }
}

// ---- The lead: what a lead desk can count on.

// The lead's action stands, and takes effect at once, unless it stops a clock that's in dispute.
spec fn lets_lead_prevail(workflow: Workflow, steps: [Step]) -> Bool {
  every step in steps {
    if workflow.lead == step.event.desk and not is_disputed(steps, step.event) {
      step.overruling is none
        and (not chooses(step.event) or chosen_priority(step.event) == step.priority)
        and if step.event.action is :move(move) { step.state == move.to } else { true }
    }
  }
}

// Each priority that the lead chose is in force at every step until something takes over.
spec fn keeps_leads_choices(workflow: Workflow, steps: [Step]) -> Bool {
  every now in 0..steps.size {
    every since in 0..now + 1 { holds_until_takeover(workflow, steps, since, now) }
  }
}

// If the lead chose a priority at `since`, and nothing has taken over by `now`, it's still in
// force.
spec fn holds_until_takeover(workflow: Workflow, steps: [Step], since: Int, now: Int) -> Bool {
  choice = steps[since].event
  is_left_alone = every i in since + 1..now + 1 { not takes_over(steps[i].event, choice) }
  if workflow.lead == choice.desk and chooses(choice) and is_left_alone {
    chosen_priority(choice) == steps[now].priority
  } else {
    true
  }
}

// A later choice of the lead's own takes over too, and is then kept in its turn. This is kept
// apart from `priorities.replaces`, which is the rule that it checks.
spec fn takes_over(event: Event, choice: Event) -> Bool {
  asks_for_another = event.saw(choice) and chosen_priority(event) != chosen_priority(choice)
  chooses(event) and (event.desk == choice.desk or asks_for_another)
}

// The rule for priorities can only end the lead's choice by a takeover.
proof fn priority_rule_needs_takeover(
  workflow: Workflow,
  events: [Event],
  steps: [Step],
  since: Int,
  now: Int,
) {
  require 0 <= since <= now < steps.size and steps.size == events.size
  require every i, step in steps { step.event == events[i] }
  require has_right_priority(workflow, events, now, steps[now])
  claim holds_until_takeover(workflow, steps, since, now)
}

// ---- Minutes: a ticket's life, its tally and its deadline. The rules are in clock.stet.

// The running and paused minutes add up to the life's working minutes, and each step has its share.
spec fn counts_each_minute_once(calendar: Calendar, merged: Timeline, now: Int) -> Bool {
  steps = merged.steps
  first = steps.first() else return false
  end = end_of_life(steps, now)
  merged.tally.running + merged.tally.paused == calendar.count_working(first.event.at, end)
    and merged.tally.running == count_minutes(calendar, phases_of(steps), end, is_running: true)
    and merged.tally.paused == count_minutes(calendar, phases_of(steps), end, is_running: false)
    and every i, step in steps {
      step.minutes == calendar.count_working(
        step.event.at,
        if i + 1 < steps.size { min(steps[i + 1].event.at, end) } else { end },
      )
    }
}

// The miss is the life's first late minute, if it has one, and names the step then in force.
spec fn has_first_miss(calendar: Calendar, merged: Timeline, now: Int) -> Bool {
  phases = phases_of(merged.steps)
  is_first_late(calendar, phases, end_of_life(merged.steps, now), merged.tally.miss?.at)
    and if merged.tally.miss is some(miss) { is_in_its_phase(phases, miss) } else { true }
}

spec fn phases_of(steps: [Step]) -> [Phase] {
  steps.map(step => Phase {
    since: step.event.at,
    mode: step.state.mode,
    promise: step.priority.promise,
  })
}

// A life goes on until now, unless it ends with a run of resolved steps. Then the first ends it.
spec fn end_of_life(steps: [Step], now: Int) -> Int {
  last = steps.last() else return now
  if last.state.mode == :resolved {
    end_of_life(steps[..steps.size - 1], last.event.at)
  } else {
    now
  }
}

// `size` is what `life_size` returns.
proof fn life_ends_at(steps: [Step], size: Int, now: Int) {
  require 0 < size <= steps.size
  require size == steps.size or every i in size - 1..steps.size { steps[i].state.mode == :resolved }
  require size == 1
    or steps[size - 1].state.mode != :resolved
    or steps[size - 2].state.mode != :resolved
  claim end_of_life(steps, now)
    == if steps[size - 1].state.mode == :resolved { steps[size - 1].event.at } else { now }

  if size < steps.size {
    life_ends_at(steps[..steps.size - 1], size, steps[steps.size - 1].event.at)
  }
}
