// Puts what the desks have agreed on into words.
import unicode
import ./calendar { Calendar, Minute }
import ./clock { Miss }
import ./history { Event }
import ./scenario { Scenario }
import ./simulation { Outcome, Refused }
import ./timeline { Overruling, Step, Timeline }
import ./waits { Wait, measure }

// Describes each ticket, in the order that they were opened, and then the run as a whole.
pub fn describe(scenario: Scenario, outcome: Outcome) -> Text {
  start = scenario.script.first()?.at else scenario.end
  calendar = scenario.office.calendar(start, scenario.end)
  refused = outcome.refused.group_by(each => each.attempt.ticket)
  var text = "", tickets = 0, missed = 0, all_waits = List<Wait>()
  for cue in scenario.script {
    :act(ticket, :open(_)) = cue.command else continue
    agreed = agreed_timeline(scenario, calendar, outcome, ticket)
    ticket_waits: List<Wait> = if scenario.promises_answers {
      measure(calendar, agreed.steps, scenario.end)
    } else {
      []
    }

    text.add(describe_ticket(scenario, ticket, agreed, refused.get(ticket) else [], ticket_waits))
    all_waits += ticket_waits
    tickets += 1
    if agreed.tally.miss is not none { missed += 1 }
  }

  traffic = outcome.traffic
  text.add("{tickets.with_noun("ticket")}, {missed.with_noun("missed deadline")}. ")
  text.add("Every desk agrees.\n")
  if scenario.promises_answers { text.add(count_waits(all_waits)) }
  text.add("Network: {traffic.sent.with_noun("message")} sent, {traffic.lost.with_commas()} lost, ")
  text.add("{traffic.repeated.with_commas()} repeated; ")
  text.add("{traffic.crashes.with_noun("crash", "crashes")}.\n")
  text
}

// Each desk works out the timeline from its own replica. Only a bug could make them differ.
fn agreed_timeline(
  scenario: Scenario,
  calendar: Calendar,
  outcome: Outcome,
  ticket: Str,
) -> Timeline {
  timelines = outcome.replicas.map(replica => {
    history = replica.histories.get(ticket) else panic("a desk never heard of a ticket")
    timeline.merge(scenario.workflow, calendar, history, scenario.end)
      else panic("a desk never heard of a ticket's opening")
  })

  if timelines.any(other => other != timelines[0]) { panic("the desks disagree about a ticket") }
  timelines[0]
}

fn describe_ticket(
  scenario: Scenario,
  ticket: Str,
  agreed: Timeline,
  refused: [Refused],
  ticket_waits: [Wait],
) -> Text {
  last = agreed.steps[agreed.steps.size - 1]
  var overruled = List<List<Text>>()
  for position, step in agreed.steps {
    overruling = step.overruling else continue
    overruled.push(
      event_cells(scenario, step.event) + [explain(scenario, agreed, position, overruling)]
    )
  }

  tally = agreed.tally
  "Ticket {ticket}: {last.state.name}, {last.priority.name}\n"
    + section("Timeline", agreed.steps.map(step => step_cells(scenario, step)))
    + section("Overruled", overruled)
    + section("Refused", refused.map(each => refused_cells(scenario, each)))
    + section("Waits", ticket_waits.map(wait => wait_cells(scenario, agreed.steps, wait)))
    + "  Working minutes: {tally.running} running, {tally.paused} paused\n"
    + "  Deadline: {describe_deadline(scenario, agreed)}\n\n"
}

fn describe_deadline(scenario: Scenario, agreed: Timeline) -> Text {
  if agreed.tally.miss is some(miss) { return describe_miss(scenario, agreed.steps, miss) }
  last = agreed.steps[agreed.steps.size - 1]
  if last.state.mode == :resolved { return "met" }
  "{last.priority.promise - agreed.tally.running} of {last.priority.promise} min left"
}

fn describe_miss(scenario: Scenario, steps: [Step], miss: Miss) -> Text {
  priority = steps[miss.step].priority.name
  "MISSED at {scenario.office.show(miss.at)} ({priority} allows {miss.promise} min)"
}

fn wait_cells(scenario: Scenario, steps: [Step], wait: Wait) -> List<Text> {
  ending: Text = match wait.exchange.answer {
    some(answer) => "until {mention(scenario, steps[answer].event)}"
    none => "unanswered"
  }

  event_cells(scenario, steps[wait.exchange.message].event)
    + ["{wait.minutes} min", ending, judge_wait(scenario, steps, wait)]
}

fn judge_wait(scenario: Scenario, steps: [Step], wait: Wait) -> Text {
  if wait.miss is some(miss) { return describe_miss(scenario, steps, miss) }
  if wait.exchange.answer is not none { return "met" }
  promise =
    steps[steps.size - 1].priority.answer_promise else panic("every priority promises an answer")
  "{promise - wait.minutes} of {promise} min left"
}

fn count_waits(all_waits: [Wait]) -> Text {
  missed = all_waits.count(wait => wait.miss is not none).with_commas()
  unanswered = all_waits.count(wait => wait.exchange.answer is none).with_commas()
  "{all_waits.size.with_noun("wait")}, {missed} missed, {unanswered} unanswered.\n"
}

fn step_cells(scenario: Scenario, step: Step) -> List<Text> {
  var cells = event_cells(scenario, step.event)
  if step.overruling is not none { cells[2].add(" (overruled)") }
  cells += [step.state.name, step.priority.name]
  if step.minutes > 0 {
    cells.push(
      "{if step.state.mode == :running { "running" } else { "paused" }} {step.minutes} min"
    )
  }

  cells
}

fn event_cells(scenario: Scenario, event: Event) -> List<Text> {
  [scenario.office.show(event.at), scenario.desks[event.desk], "{event.action}"]
}

fn explain(scenario: Scenario, agreed: Timeline, position: Size, overruling: Overruling) -> Text {
  match overruling {
    :kept_running(by) => "hadn't seen {mention(scenario, agreed.steps[by].event)}"
    :outranked(by) => "outranked by {mention(scenario, agreed.steps[by].event)}"
    :not_allowed => "not allowed once the ticket was {agreed.steps[position].state.name}"
  }
}

fn mention(scenario: Scenario, event: Event) -> Text {
  "'{event.action}' at {scenario.desks[event.desk]}, {scenario.office.show(event.at)}"
}

fn refused_cells(scenario: Scenario, refused: Refused) -> List<Text> {
  reason: Text = match refused.obstacle {
    :desk_down => "the desk was down"
    :refusal(:unknown_ticket) => "the desk hadn't heard of the ticket"
    :refusal(:already_opened) => "the ticket was already open"
    :refusal(:not_allowed(state)) => "not allowed while the desk saw it as {state.name}"
  }

  attempt = refused.attempt
  [scenario.office.show(attempt.at), scenario.desks[attempt.desk], "{attempt.action}", reason]
}

// A section with no rows is left out.
fn section(title: Str, rows: [List<Text>]) -> Text {
  if rows.is_empty() { return "" }
  var text = "  {title}\n"
  for line in unicode.format_table(rows, []).lines() { text.add("    {line}\n") }
  text
}
