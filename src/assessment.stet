// Works out what a run means for each ticket: the timeline that the desks agree on, and whether its
// promises were kept.
import ./answers { Exchange }
import ./calendar { Calendar, Minute }
import ./clock { Miss }
import ./scenario { Scenario }
import ./simulation { Outcome, Refused }
import ./timeline { Timeline }
import ./waits

// How a promise of a resolution, or of an answer, stands at the end.
pub type Verdict = met | missed(Miss) | pending(minutes_left: Int, promise: Size)

pub data JudgedWait { exchange: Exchange, minutes: Int, verdict: Verdict }

pub data Assessment {
  ticket: Str,
  timeline: Timeline,
  deadline: Verdict,
  waits: List<JudgedWait>,  // empty if no answer is promised
  refused: [Refused],
}

pub data Totals {
  tickets: Int = 0,
  missed_deadlines: Int = 0,
  waits: Int = 0,
  missed_waits: Int = 0,
  unanswered_waits: Int = 0,
}

// Passes on the tickets in the order that they were opened. It takes one at a time, since all of
// their timelines together would take much memory.
pub fn assess_each(scenario: Scenario, outcome: Outcome, handle: fn(Assessment)) -> Totals {
  start = scenario.script.first()?.at else scenario.end
  calendar = scenario.office.calendar(start, scenario.end)
  refused = outcome.refused.group_by(each => each.attempt.ticket)
  var totals = Totals {}
  for cue in scenario.script {
    :act(ticket, :open(_)) = cue.command else continue
    agreed = agreed_timeline(scenario, calendar, outcome, ticket)
    assessment = Assessment {
      ticket,
      deadline: judge_deadline(agreed),
      waits: judge_waits(calendar, agreed, scenario.end),
      timeline: agreed,
      refused: refused.get(ticket) else [],
    }

    totals.add(assessment)
    handle(assessment)
  }

  totals
}

// Each desk works out the timeline from its own replica. Only a bug could make them differ.
fn agreed_timeline(
  scenario: Scenario,
  calendar: Calendar,
  outcome: Outcome,
  ticket: Str,
) -> Timeline {
  timelines = outcome.replicas.map(replica => {
    history = replica.histories.get(ticket) else panic("a desk never heard of a ticket")
    timeline.merge(scenario.workflow, calendar, history, scenario.end)
      else panic("a desk never heard of a ticket's opening")
  })

  if timelines.any(other => other != timelines[0]) { panic("the desks disagree about a ticket") }
  timelines[0]
}

fn judge_deadline(agreed: Timeline) -> Verdict {
  last = agreed.last_step()
  is_resolved = last.state.mode == :resolved
  judge(agreed.tally.miss, is_resolved, agreed.tally.running, last.priority.promise)
}

fn judge_waits(calendar: Calendar, agreed: Timeline, end: Minute) -> List<JudgedWait> {
  promise = agreed.last_step().priority.answer_promise else return []
  waits.measure(calendar, agreed.steps, end).map(wait => {
    is_answered = wait.exchange.answer is not none
    verdict = judge(wait.miss, is_answered, wait.minutes, promise)
    JudgedWait { exchange: wait.exchange, minutes: wait.minutes, verdict }
  })
}

// `promise` is the one that's in force at the end.
fn judge(miss: Miss?, is_finished: Bool, minutes_used: Int, promise: Size) -> Verdict {
  if miss is some(late) { return :missed(late) }
  if is_finished { :met } else { :pending(promise - minutes_used, promise) }
}

fn Totals.add(edit self, assessment: Assessment) {
  @tickets += 1
  if assessment.deadline is :missed(_) { @missed_deadlines += 1 }
  @waits += assessment.waits.size
  @missed_waits += assessment.waits.count(each => each.verdict is :missed(_))
  @unanswered_waits += assessment.waits.count(each => each.exchange.answer is none)
}
