// The rules that each desk follows to keep the others up to date. A node does no input or output:
// each call returns the messages to send, and any of them may be lost, late or repeated.
//
// A new event goes straight to every peer. If it gets there early, ahead of one that it saw, the
// peer keeps it or drops it, as its `early_news` says. To mend whatever is dropped or lost, a node
// keeps polling each peer until the peer says that it holds all that the node does, including other
// desks' events.
import ./calendar { Minute }
import ./desk { Desk }
import ./history { Event }
import ./replica { Replica }
import ./version { EventId, Version, covers, include }
import ./workflow { Action, Workflow }

// A poll is answered by `holds`, and that by `events`. Nothing answers those, so repeats can't
// multiply without end.
pub type Message = poll | holds(Version) | events(List<Event>)

pub data Envelope { from: Desk, to: Desk, message: Message }

spec fn Envelope.carries(self, event: Event) -> Bool {
  @message is :events(events) and events.has(event)
}

// The desks agree in the end either way. A kept event is stored as soon as all that it saw has
// arrived, while a dropped one has to be sent again after a poll.
pub type EarlyNews = keep | drop

pub type Node {
  pub readonly replica: Replica,
  pub early_news: EarlyNews,
  confirmed: List<Version>,  // what each peer has said that it holds. A crash loses this.

  // The early events that it has kept, each under one that it waits for. A crash loses these too.
  early: Map<EventId, List<Event>> = Map(),
}
  // No message makes a desk lose an event.
  claim every method { @replica.holds_all_of(old @replica) }

spec fn Node.has_received(self, event: Event) -> Bool {
  @replica.holds(event) or any _, waiting in @early { waiting.has(event) }
}

pub fn Node.new(desk: Desk, desk_count: Size, early_news: EarlyNews) -> Node {
  Node.restore(Replica(desk, desk_count), early_news)
}

// Starts a node from what it had saved.
pub fn Node.restore(take replica: Replica, early_news: EarlyNews) -> Node {
  claim identical(result.replica, old replica) and result.early.is_empty()

  desk_count = replica.version().size
  Node { replica, early_news, confirmed: List.filled(desk_count, List.filled(desk_count, 0)) }
}

// The event is saved before anything is sent, so a crash can't make a desk reuse its number.
pub fn Node.act(
  edit self,
  workflow: Workflow,
  ticket: Str,
  action: Action,
  now: Minute,
) -> List<Envelope> {
  claim if fails { identical(self, old self) }
  claim succeeds == (old @replica).allows(workflow, ticket, action)
  claim if succeeds {
    any saved: Event {
      (old @replica).is_true_record(saved, ticket, action, now)
        and @replica.has_gained(old @replica, saved)
        and every envelope in result { envelope.message is :events([sent]) and sent == saved }
    }
  }

  event = @replica.record(workflow, ticket, action, now)
  @peers().map(peer => @envelope(peer, :events([event])))
}

// Returns the answer, if there is one.
pub fn Node.receive(edit self, envelope: Envelope) -> Envelope? {
  // It learns only the events in its messages, and passes on only ones that it holds.
  claim every event: Event {
    if @has_received(event) { (old self).has_received(event) or envelope.carries(event) }
  }

  claim every event: Event {
    if result is some(answer) and answer.carries(event) { @replica.holds(event) }
  }

  peer = envelope.from
  match envelope.message {
    :poll => @envelope(peer, :holds(@replica.version()))
    :holds(version) => {
      // A late answer mustn't take back what a newer one said.
      include(edit @confirmed[peer], version)
      missing = @replica.events_beyond(@confirmed[peer])
      if missing.is_empty() { none } else { @envelope(peer, :events(missing)) }
    }
    :events(events) => {
      for event in events { @take_in(event) }
      none
    }
  }
}

// Stores an event, and then any that were waiting for it. Any of them may still be early.
fn Node.take_in(edit self, event: Event) {
  claim every other: Event {
    if @has_received(other) { (old self).has_received(other) or other == event }
  }

  if @replica.has(event.id()) { return }
  var offered: List<Event> = [event]
  while offered.pop() is some(next) {
    invariant every other: Event {
      if @has_received(other) or offered.has(other) {
        (old self).has_received(other) or other == event
      }
    }

    if @replica.first_missing(next.seen) is some(awaited) {
      if @early_news == :keep { @early.get_or_insert(awaited, []).push(next) }
    } else {
      @replica.accept(next)
      if @early.swap_remove(next.id()) is some(freed) { offered += freed }
    }
  }
}

// Send these at intervals. There are none once every peer is known to have caught up.
pub fn Node.polls(self) -> List<Envelope> {
  version = @replica.version()
  behind = @peers().filter(peer => not covers(@confirmed[peer], version))
  behind.map(peer => @envelope(peer, :poll))
}

fn Node.peers(self) -> List<Desk> {
  var peers = List<Desk>.filled_by(@confirmed.size, desk => desk)
  _ = peers.remove(@replica.desk)
  peers
}

fn Node.envelope(self, to: Desk, take message: Message) -> Envelope {
  Envelope { from: @replica.desk, to, message }
}
