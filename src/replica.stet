// One desk's copy of every ticket's history. This is all that a desk saves, so it survives a crash.
import ./calendar { Minute }
import ./desk { Desk }
import ./history { Event, EventData, History, is_placed_rightly, same_events_make_same_history }
import ./states
import ./version { EventId, Version }
import ./workflow { Action, State, Workflow }

pub type Refusal = unknown_ticket | already_opened | not_allowed(from: State)

pub type Replica {
  pub readonly desk: Desk,
  logs: List<List<Event>>,  // each desk's events, in the order that it made them
  pub readonly histories: Map<Text, History>,
}
  // No desk's log has a gap or a repeat.
  claim every maker, log in @logs {
    every number, event in log { event.desk == maker and event.number == number }
  }
  // Each ticket's history has exactly that ticket's events from the logs.
  claim every ticket, history in @histories {
    every event in history.events { event.ticket == ticket and is_logged(@logs, event) }
  }
  claim every log in @logs {
    every event in log {
      @histories.get(event.ticket) is some(history) and history.events.has(event)
    }
  }
  // It holds all that its events saw.
  claim every log in @logs {
    every event in log { reaches(@logs, event.seen) }
  }
  // The rank that a new event gets puts it last.
  claim every _, history in @histories {
    every event in history.events { event.rank <= history.events.size }
  }
  // Nothing is ever lost.
  claim every method { @holds_all_of(old self) }

spec fn is_logged(logs: [List<Event>], event: Event) -> Bool {
  logs.get(event.desk) is some(log) and log.get(event.number) == event
}

spec fn reaches(logs: [List<Event>], version: Version) -> Bool {
  every desk, count in version { desk < logs.size and count <= logs[desk].size }
}

pub spec fn Replica.holds(self, event: Event) -> Bool { is_logged(@logs, event) }

pub spec fn Replica.holds_all_of(self, other: Replica) -> Bool {
  every event: Event {
    if other.holds(event) { @holds(event) }
  }
}

// It holds what `before` did, and `event`, and nothing else.
pub spec fn Replica.has_gained(self, before: Replica, event: Event) -> Bool {
  not before.holds(event)
    and every other: Event { @holds(other) == (before.holds(other) or other == event) }
}

// This desk's own view of the ticket allows the action.
pub spec fn Replica.allows(self, workflow: Workflow, ticket: Str, action: Action) -> Bool {
  known = @events_on(ticket)
  is_opened = any event in known { event.action is :open(_) }
  match action {
    :reply => true
    :open(_) => not is_opened
    :answer | :prioritize(_) => is_opened
    :move(move) =>
      is_opened and move.from.has(states.last_state(workflow, states.rule_on(workflow, known)).name)
  }
}

// `event` says that this desk took the action. It's dated now, unless this desk knows of a later
// event, and it counts as seen the events that this desk holds, and no others.
pub spec fn Replica.is_true_record(
  self,
  event: Event,
  ticket: Str,
  action: Action,
  now: Minute,
) -> Bool {
  event.ticket == ticket
    and event.action == action
    and event.desk == @desk
    and (event.at == now or @events_on(ticket).any(known => known.at > now))
    and every other: Event {
      event.saw(other) == any held: Event {
        @holds(held) and held.desk == other.desk and held.number == other.number
      }
    }
}

pub fn Replica.new(desk: Desk, desk_count: Size) -> Replica {
  require desk < desk_count
  claim every event: Event { not result.holds(event) }

  Replica { desk, logs: List.filled(desk_count, []), histories: Map() }
}

pub fn Replica.version(self) -> Version { @logs.map(log => log.size) }

pub fn Replica.has(self, id: EventId) -> Bool { id.number < @logs[id.desk].size }

// Names an event that this desk lacks and someone with `version` holds, if there is one.
pub fn Replica.first_missing(self, version: Version) -> EventId? {
  claim (result is none) == reaches(@logs, version)

  for desk, count in version {
    if count > @logs[desk].size { return EventId { desk, number: count - 1 } }
  }

  none
}

pub fn Replica.events_on(self, ticket: Str) -> [Event] {
  claim every event: Event {
    result.has(event) == (@holds(event) and event.ticket == ticket)
  }

  if @histories.get(ticket) is some(history) { history.events } else { [] }
}

// Records an action of this desk's own, if the workflow allows it as far as this desk knows.
pub fn Replica.record(
  edit self,
  workflow: Workflow,
  ticket: Str,
  action: Action,
  now: Minute,
) -> Event {
  claim if fails { identical(self, old self) }
  claim succeeds == (old self).allows(workflow, ticket, action)
  claim if succeeds { @has_gained(old self, result) }
  claim if succeeds { (old self).is_true_record(result, ticket, action, now) }

  known = @events_on(ticket)
  if refusal(workflow, known, action) is some(reason) { fail reason }
  event = Frozen.of(EventData {
    ticket,
    action,
    // Even if this desk's clock is slow, the event has to follow those that it saw.
    at: max(now, known.last()?.at else now),
    rank: if action is :open(_) and known.is_empty() { 0 } else { known.size + 1 },
    desk: @desk,
    number: @logs[@desk].size,
    seen: @version(),
  })

  @store(event)
  event
}

fn refusal(workflow: Workflow, known: [Event], action: Action) -> Refusal? {
  // A customer's reply is kept even if it overtakes the news of its ticket.
  claim if action is :reply { result is none }

  is_opened = known.any(event => event.action is :open(_))
  match action {
    :reply => none
    :open(_) => if is_opened { :already_opened } else { none }
    :answer | :prioritize(_) | :move(_) if not is_opened => :unknown_ticket
    :answer | :prioritize(_) => none
    :move(move) => {
      rulings = states.rule_on(workflow, known)
      state = states.last_state(workflow, rulings)
      if move.is_allowed_from(state) { none } else { :not_allowed(state) }
    }
  }
}

// Stores another desk's event, unless it's a repeat or came ahead of one that it saw.
pub fn Replica.accept(edit self, event: Event) {
  claim if old @is_next(event) {
    @logs[event.desk] == old @logs[event.desk] + [event] and @has_gained(old self, event)
  } else {
    identical(self, old self)
  }

  // A repeat changes nothing.
  claim if (old self).holds(event) { identical(self, old self) }

  if not @is_next(event) { return }
  if not @has_place_for(event) { panic("a desk ranks an event just after those that it saw") }
  @store(event)
}

fn Replica.is_next(self, event: Event) -> Bool {
  claim result == (@logs.get(event.desk)?.size == event.number and reaches(@logs, event.seen))

  event.number == @logs[event.desk].size and @first_missing(event.seen) is none
}

fn Replica.has_place_for(self, event: Event) -> Bool {
  history = @histories.get(event.ticket) else return event.rank <= 1
  event.rank <= history.events.size + 1 and history.has_place_for(event)
}

fn Replica.store(edit self, event: Event) {
  require event.number == @logs[event.desk].size
  proved require reaches(@logs, event.seen)
  proved require event.rank <= @events_on(event.ticket).size + 1
  proved require every other in @events_on(event.ticket) { is_placed_rightly(event, other) }
  claim @has_gained(old self, event)

  @logs[event.desk].push(event)
  @histories.get_or_insert(event.ticket, History()).add(event)
}

// Returns the events that someone with this version lacks, in an order that they can accept.
pub fn Replica.events_beyond(self, version: Version) -> List<Event> {
  claim every event in result { @holds(event) and not event.is_in(version) }
  claim every event: Event {
    if @holds(event) and not event.is_in(version) { result.has(event) }
  }

  var missing = List<Event>()
  for maker, log in @logs {
    if version[maker] < log.size { missing.extend(log[version[maker]..]) }
  }

  // An event has seen more than any event that it saw.
  missing.sort_by_int(event => event.seen.sum())
  missing
}

// Desks that hold the same events have the same history of every ticket.
pub proof fn same_events_make_same_histories(a: Replica, b: Replica, ticket: Text) {
  require a.holds_all_of(b) and b.holds_all_of(a)
  claim identical(a.events_on(ticket), b.events_on(ticket))

  if a.histories.get(ticket) is some(ours) and b.histories.get(ticket) is some(theirs) {
    same_events_make_same_history(ours, theirs)
  }
}
