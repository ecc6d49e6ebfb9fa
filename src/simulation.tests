import ./office { Office }
import ./samples { SampleAction, SampleDesk, led_by, low, part_time, pause, resolve, support }
import ./scenario { Command }
import ./states
import ./timeline
import ./waits

fn act(action: Action) -> Command { :act("T", action) }

// Desk 0 opens a ticket at minute 0, before the script.
fn play(
  script: [(Minute, Desk, Command)],
  faults: Faults = Faults {},
  seed: Int = 1,
  lead: Desk? = none,
) -> Outcome {
  cues =
    ([(0, 0, act(:open(low)))] + script).map(((at, desk, command)) => Cue { at, desk, command })
  end = cues[cues.size - 1].at + 1
  desks: List<Text> = ["a", "b", "c"]
  run(
    Scenario { desks, office: Office {}, workflow: led_by(lead), faults, script: cues, end },
    seed,
  )
}

fn Outcome.story(self) -> Text {
  events = @replicas[0].histories["T"].events
  rulings = states.rule_on(support, events)
  List.filled_by(events.size, i => "{events[i].at} {rulings[i].state.name}").join(", ")
}

test "a desk can't act on a ticket before the news of it arrives" {
  faults = Faults { delay: MinuteRange { shortest: 5, longest: 5 } }
  outcome = play([(4, 1, act(pause)), (5, 1, act(pause))], faults)
  expect outcome.story() == "0 active, 5 waiting"
  expect outcome.refused.map(refused => refused.obstacle) == [:refusal(:unknown_ticket)]
}

test "a disconnected desk catches up as soon as it's reconnected" {
  script: List<(Minute, Desk, Command)> = [(1, 1, :disconnect([0, 2])), (2, 0, act(:reply))]
  expect play(script + [(900, 1, act(resolve))]).story() == "0 active, 2 active, 900 active"
  expect play(script + [(900, 1, :reconnect([2])), (900, 1, act(resolve))]).story()
    == "0 active, 2 active, 900 resolved"
}

test "a disconnection cuts both ways, and loses what's on its way" {
  (desk, peer) = each((0, 1), (1, 0))
  faults = Faults { delay: MinuteRange { shortest: 5, longest: 5 } }
  outcome = play([(1, 2, :crash), (1, desk, :disconnect([peer])), (50, 1, act(pause))], faults)
  expect outcome.refused.map(refused => refused.obstacle) == [:refusal(:unknown_ticket)]
}

test "news goes around a cut link, through a third desk" {
  script: List<(Minute, Desk, Command)> = [(10, 0, :disconnect([2])), (20, 0, act(:reply))]
  expect play(script + [(30, 2, act(resolve))]).story() == "0 active, 20 active, 30 resolved"
}

test "where delays don't vary, a desk doesn't keep news that came ahead of what was lost" {
  outcome = play([
    (10, 0, :disconnect([2])),
    (10, 0, act(:reply)),
    (10, 1, :disconnect([0])),
    (10, 1, act(:reply)),
    (10, 1, :disconnect([2])),
    (10, 0, :reconnect([2])),
    (20, 2, act(resolve)),
  ])

  expect outcome.story() == "0 active, 10 active, 10 active, 20 active"
}

test "a restarted desk catches up at once" {
  script: List<(Minute, Desk, Command)> = [(1, 1, :crash), (2, 0, act(:reply))]
  expect play(script + [(900, 1, :restart), (900, 1, act(resolve))]).story()
    == "0 active, 2 active, 900 resolved"
}

test "a crash makes a desk forget what its peers hold, so it polls both and each answers" {
  quiet = play([(20, 1, :restart)])
  expect play([(10, 1, :crash), (20, 1, :restart)]).traffic.sent == quiet.traffic.sent + 4
}

test "an opening waits for a crashed desk, and still comes before a reply of the same minute" {
  outcome = play([(1, 2, :crash), (2, 2, :act("U", :open(low))), (2, 0, :act("U", :reply))])
  expect outcome.replicas[0].events_on("U").map(event => "{event.at} {event.action}")
    == ["2 open low", "2 reply"]
}

test "a reply waits for a crashed desk and keeps its time, but the staff there can't act" {
  outcome = play([(1, 1, :crash), (2, 1, act(:reply)), (3, 1, act(pause)), (4, 0, act(resolve))])
  expect outcome.story() == "0 active, 2 active, 4 active"
  expect outcome.refused.map(refused => refused.obstacle) == [:desk_down]
}

test "an action that was saved just before a crash is sent after the restart" {
  faults = Faults { crashes: 100, downtime: MinuteRange { shortest: 10, longest: 10 } }
  outcome = play([(9, 1, act(pause)), (10, 1, act(pause))], faults)
  expect outcome.story() == "0 active, 10 waiting"
  expect outcome.traffic.crashes == 2
}

test "a scripted crash outlasts a random one" {
  faults = Faults { crashes: 100, downtime: MinuteRange { shortest: 10, longest: 10 } }
  outcome = play([(5, 0, :crash), (20, 0, act(pause))], faults)
  expect outcome.refused.map(refused => refused.obstacle) == [:desk_down]
}

test "polls make up for lost messages while the run goes on" {
  for seed in 0..20 {
    expect play([(500, 1, act(pause))], Faults { loss: 50 }, seed).refused.is_empty()
  }
}

test "each message is lost or repeated if the faults say so" {
  lossy = play([(9, 1, act(pause))], Faults { loss: 100 })
  expect lossy.story() == "0 active" and lossy.traffic.lost > 0
  echoing = play([(9, 1, act(pause)), (99, 0, :restart)], Faults { repeats: 100 })
  expect echoing.story() == "0 active, 9 waiting"
  expect echoing.traffic.repeated == echoing.traffic.sent
}

test "a week in which every message is lost costs no more than a minute of it" {
  faults = Faults { loss: 100 }
  expect play([(7 * 24 * 60, 0, :restart)], faults).traffic == play([], faults).traffic
}

test "desks that reconnect in the same minute fetch what they missed just once" {
  faults = Faults { delay: MinuteRange { shortest: 5, longest: 5 } }
  script: List<(Minute, Desk, Command)> = [
    (50, 0, :disconnect([1, 2])),
    (60, 0, act(:reply)),
    (99, 0, :reconnect([1, 2])),
  ]

  together = play(script + [(99, 1, :reconnect([0, 2])), (99, 2, :reconnect([0, 1]))], faults)
  expect together.traffic == play(script, faults).traffic
}

type Short = Int where 0 <= it <= 12
type Outage = crash | restart | disconnect | reconnect
type SampleCommand = act(SampleAction) | outage(Outage)

// Each line begins with a wait. No two are in the same minute.
type SampleScript = List<(Short, SampleDesk, SampleCommand)>

fn script_of(lines: SampleScript) -> List<(Minute, Desk, Command)> {
  var script = List<(Minute, Desk, Command)>(), now = 0
  for (wait, desk, drawn) in lines {
    command: Command = match drawn {
      :act(sample) => act(sample.action)
      :outage(:crash) => :crash
      :outage(:restart) => :restart
      :outage(:disconnect) => :disconnect([(desk + 1) % 3])
      :outage(:reconnect) => :reconnect([0, 1, 2])
    }

    now += wait + 1
    script.push((now, desk, command))
  }

  script
}

test "whatever goes wrong, the desks agree, and every action is recorded once or refused" (
  lines: SampleScript,
  chances: (Percent, Percent, Percent),
  delay: Short,
  seed: Int,
) {
  script = script_of(lines)
  range = MinuteRange { longest: delay }
  (loss, repeats, crashes) = chances
  outcome = play(script, Faults { delay: range, loss, repeats, crashes, downtime: range }, seed)
  expect outcome.replicas.all(replica => replica.histories == outcome.replicas[0].histories)
  expect not outcome.refused.any(refused => refused.attempt.action is :reply)

  events = outcome.replicas[0].histories["T"].events
  accepted = script.filter(((at, _, command)) => {
    command is :act(_, _) and not outcome.refused.any(refused => refused.attempt.at == at)
  })

  expect events[1..].map(event => (event.at, event.desk, act(event.action))) == accepted
}

// A message gets through soon, or never. At 99% it could take centuries.
table Loss | chance: Percent {
  nothing  | 0
  a_third  | 33
  total    | 100
}

data Trouble { loss: Loss, repeats: Percent, crashes: Percent, delay: Short }

fn Trouble.faults(self) -> Faults {
  range = MinuteRange { longest: @delay }
  Faults { delay: range, loss: @loss.chance, repeats: @repeats, crashes: @crashes, downtime: range }
}

test "whatever goes wrong, the desks show the same waits, and none is unanswered once resolved" (
  lines: SampleScript,
  trouble: Trouble,
  seed: Int,
) {
  var script = script_of(lines)
  end = (script.last()?.0 else 0) + 100
  script.push((end - 1, each(0..3), act(resolve)))
  calendar = part_time(end)
  shown = play(script, trouble.faults(), seed).replicas.map(replica => {
    steps =
      timeline.merge(support, calendar, replica.histories["T"], end)?.steps else panic("it's open")
    expect steps.all(step => step.event.action is not :move(_) or step.event.saw(steps[0].event))
    (steps[steps.size - 1].state.mode, waits.measure(calendar, steps, end))
  })

  expect shown.all(other => other == shown[0])
  (mode, measured) = shown[0]
  if mode == :resolved {
    expect measured.all(wait => wait.exchange.answer is not none)
  }
}

test "whichever desk leads, the desks agree, and its priorities stand but it hides no reply" (
  lines: SampleScript,
  trouble: Trouble,
  seed: Int,
) {
  lead = each(0..3)
  script = script_of(lines)
  end = (script.last()?.0 else 0) + 1
  shown = play(script, trouble.faults(), seed, lead).replicas.map(replica => {
    timeline.merge(led_by(lead), part_time(end), replica.histories["T"], end)
      else panic("it's open")
  })

  expect shown.all(other => other == shown[0])
  steps = shown[0].steps
  for step in steps.filter(step => step.event.desk == lead) {
    expect step.overruling is none | some(:kept_running(_))
    if step.event.action is :prioritize(wanted) { expect step.priority == wanted }
  }

  if steps[steps.size - 1].state.mode == :resolved {
    replies = steps.filter(step => step.event.action is :reply)
    expect steps.any(step => {
      step.event.action == resolve and replies.all(reply => step.event.saw(reply.event))
    })
  }
}

// By then, the desks have had hundreds of tries at telling each other of the script's actions.
fn long_after(script: [(Minute, Desk, Command)]) -> Minute { (script.last()?.0 else 0) + 5000 }

test "the desks fall silent once they've done what they can, whatever is still broken" (
  lines: SampleScript,
  trouble: Trouble,
  seed: Int,
) {
  script = script_of(lines)
  idle = Command.disconnect([])
  sooner = play(script + [(long_after(script), 0, idle)], trouble.faults(), seed)
  later = play(script + [(long_after(script) + 1000, 0, idle)], trouble.faults(), seed)
  expect later.traffic == sooner.traffic
}

test "a line that mends no link makes no desk send anything" (
  lines: SampleScript,
  trouble: Trouble,
  seed: Int,
) {
  // Desk 2 is cut off throughout. The noisy script restarts it often, and mends everything twice.
  var plain: List<(Minute, Desk, Command)> = [(0, 2, :disconnect([0, 1])), (0, 2, :crash)]
  var noisy = copy plain
  for (at, desk, drawn) in script_of(lines) {
    if desk == 2 { continue }
    command = if drawn is :reconnect(_) { Command.reconnect([1 - desk]) } else { drawn }
    plain.push((at, desk, command))
    noisy += [(at, desk, command), (at, 2, :restart), (at, 2, :crash)]
    if command is :reconnect(_) | :restart { noisy.push((at, desk, command)) }
  }

  expected = play(plain, trouble.faults(), seed)
  outcome = play(noisy, trouble.faults(), seed)
  expect outcome.traffic.sent == expected.traffic.sent
  expect outcome.replicas[0].histories == expected.replicas[0].histories
}

test "once a script has mended its outages, the desks catch up without waiting for the end" (
  lines: SampleScript,
  trouble: Trouble,
  seed: Int,
) {
  if trouble.loss == :total { return }  // No line of a script mends that.
  var script = script_of(lines)
  mended_at = (script.last()?.0 else 0) + 1
  for desk in 0..3 {
    script += [(mended_at, desk, :restart), (mended_at, desk, :reconnect([(desk + 1) % 3]))]
  }

  script.push((long_after(script), each(0..3), act(:reply)))
  events = play(script, trouble.faults(), seed).replicas[0].histories["T"].events
  reply = events[events.size - 1]
  expect events[..events.size - 1].all(event => reply.saw(event))
}

type DeskCount = Int where 2 <= it <= 7

test "if nothing is lost and no desk crashes, every desk has heard within the longest delay" (
  lines: List<(Short, u8)>,
  count: DeskCount,
  delays: (Short, Short),
  repeats: Percent,
  seed: Int,
) {
  delay = MinuteRange { shortest: delays.0, longest: delays.0 + 3 * delays.1 }

  // No desk refuses a reply, so each one shows what its desk had heard by then.
  var script = List<Cue>(), now = 0
  for (wait, pick) in lines.first_items(20) {
    now += wait / 3
    script.push(Cue { at: now, desk: Int(pick) % count, command: act(:reply) })
    for desk in 0..count {
      script.push(Cue { at: now + delay.longest, desk, command: act(:reply) })
    }
  }

  script.sort_by(cue => cue.at)
  scenario = Scenario {
    desks: List.filled_by(count, desk => "d{desk}"),
    office: Office {},
    workflow: support,
    faults: Faults { delay, repeats },
    script,
    end: now + delay.longest + 1,
  }

  outcome = run(scenario, seed)
  events = outcome.replicas[0].events_on("T")
  expect events.size == script.size
  for position, event in events {
    due = events[..position].filter(earlier => earlier.at + delay.longest <= event.at)
    expect due.all(earlier => event.saw(earlier))
  }
}
