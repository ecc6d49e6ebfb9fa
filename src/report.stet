// Puts what the desks have agreed on into words.
import unicode
import ./assessment { Assessment, JudgedWait, Totals, Verdict, assess_each }
import ./history { Event }
import ./scenario { Scenario }
import ./simulation { Outcome, Refused, Traffic }
import ./timeline { Overruling, Step, Timeline }

// Describes each ticket, in the order that they were opened, and then the run as a whole.
pub fn describe(scenario: Scenario, outcome: Outcome) -> Text {
  var text = ""
  totals = assess_each(scenario, outcome, each => text.add(describe_ticket(scenario, each)))
  text.add(describe_totals(scenario, totals))
  text.add(describe_traffic(outcome.traffic))
  text
}

fn describe_totals(scenario: Scenario, totals: Totals) -> Text {
  missed = totals.missed_deadlines.with_noun("missed deadline")
  var text = "{totals.tickets.with_noun("ticket")}, {missed}. Every desk agrees.\n"
  if scenario.promises_answers() {
    text.add("{totals.waits.with_noun("wait")}, {totals.missed_waits.with_commas()} missed, ")
    text.add("{totals.unanswered_waits.with_commas()} unanswered.\n")
  }

  text
}

fn describe_traffic(traffic: Traffic) -> Text {
  "Network: {traffic.sent.with_noun("message")} sent, {traffic.lost.with_commas()} lost, "
    + "{traffic.repeated.with_commas()} repeated; "
    + "{traffic.crashes.with_noun("crash", "crashes")}.\n"
}

fn describe_ticket(scenario: Scenario, assessment: Assessment) -> Text {
  agreed = assessment.timeline
  last = agreed.last_step()
  var overruled = List<List<Text>>()
  for position, step in agreed.steps {
    overruling = step.overruling else continue
    overruled.push(
      event_cells(scenario, step.event) + [explain(scenario, agreed, position, overruling)]
    )
  }

  tally = agreed.tally
  "Ticket {assessment.ticket}: {last.state.name}, {last.priority.name}\n"
    + section("Timeline", agreed.steps.map(step => step_cells(scenario, step)))
    + section("Overruled", overruled)
    + section("Refused", assessment.refused.map(each => refused_cells(scenario, each)))
    + section("Waits", assessment.waits.map(each => wait_cells(scenario, agreed.steps, each)))
    + "  Working minutes: {tally.running} running, {tally.paused} paused\n"
    + "  Deadline: {describe_verdict(scenario, agreed.steps, assessment.deadline)}\n\n"
}

fn describe_verdict(scenario: Scenario, steps: [Step], verdict: Verdict) -> Text {
  match verdict {
    :met => "met"
    :missed(miss) => {
      priority = steps[miss.step].priority.name
      "MISSED at {scenario.office.show(miss.at)} ({priority} allows {miss.promise} min)"
    }
    :pending(minutes_left, promise) => "{minutes_left} of {promise} min left"
  }
}

fn wait_cells(scenario: Scenario, steps: [Step], wait: JudgedWait) -> List<Text> {
  ending: Text = match wait.exchange.answer {
    some(answer) => "until {mention(scenario, steps[answer].event)}"
    none => "unanswered"
  }

  event_cells(scenario, steps[wait.exchange.message].event)
    + ["{wait.minutes} min", ending, describe_verdict(scenario, steps, wait.verdict)]
}

fn step_cells(scenario: Scenario, step: Step) -> List<Text> {
  var cells = event_cells(scenario, step.event)
  if step.overruling is not none { cells[2].add(" (overruled)") }
  cells += [step.state.name, step.priority.name]
  if step.minutes > 0 {
    cells.push(
      "{if step.state.mode == :running { "running" } else { "paused" }} {step.minutes} min"
    )
  }

  cells
}

fn event_cells(scenario: Scenario, event: Event) -> List<Text> {
  [scenario.office.show(event.at), scenario.desks[event.desk], "{event.action}"]
}

fn explain(scenario: Scenario, agreed: Timeline, position: Size, overruling: Overruling) -> Text {
  match overruling {
    :kept_running(by) => "hadn't seen {mention(scenario, agreed.steps[by].event)}"
    :outranked(by) => "outranked by {mention(scenario, agreed.steps[by].event)}"
    :not_allowed => "not allowed once the ticket was {agreed.steps[position].state.name}"
  }
}

fn mention(scenario: Scenario, event: Event) -> Text {
  "'{event.action}' at {scenario.desks[event.desk]}, {scenario.office.show(event.at)}"
}

fn refused_cells(scenario: Scenario, refused: Refused) -> List<Text> {
  reason: Text = match refused.obstacle {
    :desk_down => "the desk was down"
    :refusal(:unknown_ticket) => "the desk hadn't heard of the ticket"
    :refusal(:already_opened) => "the ticket was already open"
    :refusal(:not_allowed(state)) => "not allowed while the desk saw it as {state.name}"
  }

  attempt = refused.attempt
  [scenario.office.show(attempt.at), scenario.desks[attempt.desk], "{attempt.action}", reason]
}

// A section with no rows is left out.
fn section(title: Str, rows: [List<Text>]) -> Text {
  if rows.is_empty() { return "" }
  var text = "  {title}\n"
  for line in unicode.format_table(rows, []).lines() { text.add("    {line}\n") }
  text
}
