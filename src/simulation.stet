// Plays a scenario's script on a node for each desk, over a network that misbehaves as it says.
import random
import ./calendar { Minute }
import ./desk { Desk }
import ./node { EarlyNews, Envelope, Node }
import ./replica { Refusal, Replica }
import ./scenario { Cue, Faults, MinuteRange, Percent, Scenario }
import ./workflow { Action, Workflow }

pub data Attempt { at: Minute, desk: Desk, ticket: Text, action: Action }
pub type Obstacle = desk_down | refusal(Refusal)

// An action that its own desk turned down, so that it's in no history.
pub data Refused { attempt: Attempt, obstacle: Obstacle }

pub data Traffic { sent: Int = 0, lost: Int = 0, repeated: Int = 0, crashes: Int = 0 }
pub data Outcome { replicas: List<Replica>, refused: List<Refused>, traffic: Traffic }

// At the scenario's end every fault is mended, and the desks exchange messages until they're done.
pub fn run(scenario: Scenario, seed: Int) -> Outcome {
  var world = World(scenario, seed)
  for cue in scenario.script {
    world.run_until(cue.at)
    world.follow(cue)
  }

  world.run_until(scenario.end)
  world.mend_everything()
  while world.agenda.pop(is_sooner) is some(entry) { world.perform(entry) }
  Outcome {
    replicas: world.sites.map(site => site.node.replica),
    refused: world.refused,
    traffic: world.traffic,
  }
}

// Where delays vary, news can overtake what it saw, and desks have to keep it, or it could be later
// than the longest delay. Where they don't, news is only early after a loss or a crash. Keeping it
// would be safe there too, but would change the reports of scenarios that people already have.
fn early_news_under(faults: Faults) -> EarlyNews {
  if faults.delay.shortest < faults.delay.longest { :keep } else { :drop }
}

type Power = up | down(restarts_at: Int?)

// A desk's node, and its surroundings.
type Site {
  node: Node,
  cut_off_from: List<Bool>,
  power: Power = :up,
  inbox: List<Attempt> = [],  // what customers sent while the desk was down
  has_timer: Bool = false,
}

type Job = deliver(Envelope) | timer(Desk) | restart(Desk)
type Entry { due: Int, order: Int, job: Job }

fn is_sooner(a: Entry, b: Entry) -> Bool { (a.due, a.order) < (b.due, b.order) }

type World {
  workflow: Workflow,
  faults: Faults,
  rng: random.Rng,
  sites: List<Site>,
  now: Int,
  agenda: Heap<Entry> = Heap(),
  scheduled: Int = 0,
  refused: List<Refused> = [],
  traffic: Traffic = Traffic {},
}

fn World.new(scenario: Scenario, seed: Int) -> World {
  count = scenario.desks.size
  World {
    workflow: scenario.workflow,
    faults: scenario.faults,
    rng: random.new(seed),
    sites: List.filled_by(count, desk => {
      node = Node(desk, count, early_news_under(scenario.faults))
      Site { node, cut_off_from: List.filled(count, false) }
    }),
    now: scenario.script.first()?.at else scenario.end,
  }
}

fn World.run_until(edit self, time: Minute) {
  while @agenda.peek() is some(next) and next.due <= time {
    entry = @agenda.pop(is_sooner) else panic("it has a next entry")
    @now = entry.due
    @perform(entry)
  }

  @now = time
}

fn World.follow(edit self, cue: Cue) {
  match cue.command {
    :act(ticket, action) => @attempt(Attempt { at: cue.at, desk: cue.desk, ticket, action })
    :crash => @crash(cue.desk, restarts_at: none)
    :restart => @restart(cue.desk)
    :disconnect(peers) => for peer in peers { @set_link(cue.desk, peer, is_cut: true) }
    :reconnect(peers) => for peer in peers { @reconnect(cue.desk, peer) }
  }
}

fn World.perform(edit self, entry: Entry) {
  match entry.job {
    :deliver(envelope) => @deliver(envelope)
    :timer(desk) => {
      @sites[desk].has_timer = false
      @poll(desk)
    }
    :restart(desk) => if @sites[desk].power == :down(entry.due) { @restart(desk) }
  }
}

fn World.attempt(edit self, attempt: Attempt) {
  if @sites[attempt.desk].power is :down(_) {
    if attempt.action.is_from_customer() {
      @sites[attempt.desk].inbox.push(attempt)
    } else {
      @refused.push(Refused { attempt, obstacle: :desk_down })
    }

    return
  }

  news = @record(attempt) else return
  if @happens(@faults.crashes) {
    @crash(attempt.desk, restarts_at: @now + @draw(@faults.downtime))
  } else {
    for envelope in news { @send(envelope) }
    @set_timer(attempt.desk)
  }
}

fn World.record(edit self, attempt: Attempt) -> List<Envelope>? {
  @sites[attempt.desk].node.act(@workflow, attempt.ticket, attempt.action, attempt.at) catch e {
    @refused.push(Refused { attempt, obstacle: :refusal(e) })
    return none
  }
}

fn World.crash(edit self, desk: Desk, restarts_at: Int?) {
  if @sites[desk].power is :up { @traffic.crashes += 1 }
  @sites[desk].power = :down(restarts_at)
  if restarts_at is some(due) { @schedule(due, :restart(desk)) }
}

fn World.restart(edit self, desk: Desk) {
  edit site = @sites[desk]
  if site.power is :up { return }
  site.power = :up
  site.node = Node.restore(site.node.replica, early_news_under(@faults))

  // The inbox comes before any news, so that a reply keeps the time at which it came, and is
  // concurrent with a resolution that was made while it waited.
  for attempt in replace(edit site.inbox, []) {
    for envelope in @record(attempt) else [] { @send(envelope) }
  }

  for peer in 0..@sites.size { @poll_each_other(desk, peer) }
}

fn World.reconnect(edit self, desk: Desk, peer: Desk) {
  if not @sites[desk].cut_off_from[peer] { return }
  @set_link(desk, peer, is_cut: false)
  @poll_each_other(desk, peer)
}

fn World.mend_everything(edit self) {
  @faults = Faults {}
  for edit site in @sites {
    site.cut_off_from = List.filled(site.cut_off_from.size, false)
    site.node.early_news = early_news_under(@faults)
  }

  for desk in 0..@sites.size { @poll(desk) }
  for desk in 0..@sites.size { @restart(desk) }
}

fn World.set_link(edit self, a: Desk, b: Desk, is_cut: Bool) {
  @sites[a].cut_off_from[b] = is_cut
  @sites[b].cut_off_from[a] = is_cut
}

fn World.can_reach(self, envelope: Envelope) -> Bool {
  @sites[envelope.to].power is :up and not @sites[envelope.from].cut_off_from[envelope.to]
}

fn World.send(edit self, envelope: Envelope) {
  @traffic.sent += 1
  if not @can_reach(envelope) or @happens(@faults.loss) {
    @traffic.lost += 1
    return
  }

  @schedule(@now + @draw(@faults.delay), :deliver(envelope))
  if @happens(@faults.repeats) {
    @traffic.repeated += 1
    @schedule(@now + @draw(@faults.delay), :deliver(envelope))
  }
}

fn World.deliver(edit self, envelope: Envelope) {
  if not @can_reach(envelope) {
    @traffic.lost += 1
    return
  }

  if @sites[envelope.to].node.receive(envelope) is some(answer) { @send(answer) }
  if envelope.message is :events(_) { @set_timer(envelope.to) }
}

// Polls that can't arrive change nothing, so they aren't played, and a long outage takes no time to
// simulate. That's why whatever ends an outage has to start them again.
fn World.poll(edit self, desk: Desk, only: Desk? = none) {
  if @sites[desk].power is :down(_) or @faults.loss == 100 { return }
  var polls = @sites[desk].node.polls().filter(poll => @can_reach(poll))
  if only is some(peer) { polls.retain(poll => poll.to == peer) }
  for poll in polls { @send(poll) }
  if not polls.is_empty() { @set_timer(desk) }
}

// A whole backlog may be sent for each poll, so the end of an outage polls only its own links.
fn World.poll_each_other(edit self, a: Desk, b: Desk) {
  @poll(a, only: b)
  @poll(b, only: a)
}

// A desk waits a little longer than the slowest round trip before it polls.
fn World.set_timer(edit self, desk: Desk) {
  if replace(edit @sites[desk].has_timer, true) { return }
  @schedule(@now + 2 * @faults.delay.longest + 1, :timer(desk))
}

fn World.schedule(edit self, due: Int, take job: Job) {
  @agenda.push(Entry { due, order: @scheduled, job }, is_sooner)
  @scheduled += 1
}

fn World.happens(edit self, chance: Percent) -> Bool { @rng.below(100) < chance }

fn World.draw(edit self, range: MinuteRange) -> Int {
  range.shortest + @rng.below(range.longest - range.shortest + 1)
}
