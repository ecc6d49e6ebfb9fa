// The actions that desks have recorded on one ticket, in an order that every desk agrees on.
import ./calendar { Minute }
import ./desk { Desk }
import ./version { EventId, Version }
import ./workflow { Action }

// An event never changes, so every desk and message that has it shares one copy. Otherwise a
// backlog would take its full size again for each message that carries it.
pub type Event = Frozen<EventData>

pub data EventData {
  ticket: Text,
  action: Action,
  at: Minute,
  rank: Size,  // within one minute, this puts an event after all that it saw
  desk: Desk,
  number: Size,   // how many events its desk had made before it, on any ticket
  seen: Version,  // what its desk held when it was made
}

pub fn EventData.id(self) -> EventId { EventId { desk: @desk, number: @number } }

pub fn EventData.is_in(self, version: Version) -> Bool { @id().is_in(version) }

pub fn EventData.saw(self, other: Event) -> Bool { other.is_in(@seen) }

pub fn EventData.is_before(self, other: Event) -> Bool {
  (@at, @rank, @desk) < (other.at, other.rank, other.desk)
}

pub type History { pub readonly events: List<Event> }
  claim every i in 0..@events.size {
    every j in 0..i { @events[j].is_before(@events[i]) }
  }
  // Each event comes after all that it saw.
  claim every i in 0..@events.size {
    every j in 0..i + 1 { not @events[j].saw(@events[i]) }
  }

pub fn History.new() -> History { History { events: [] } }

// Says whether this event would have a place of its own, after all that it saw.
pub fn History.has_place_for(self, event: Event) -> Bool {
  claim result == every other in @events { is_placed_rightly(event, other) }

  later = @events[@events.partition_point(other => other.is_before(event))..]
  later.all(other => event.is_before(other) and not event.saw(other))
}

// They don't tie, and `event` is the later one if it saw `other`.
pub spec fn is_placed_rightly(event: Event, other: Event) -> Bool {
  other.is_before(event) or (event.is_before(other) and not event.saw(other))
}

pub fn History.add(edit self, take event: Event) {
  proved require not event.saw(event)
  proved require every other in @events {
    is_placed_rightly(event, other) and is_placed_rightly(other, event)
  }

  claim @events.size == old @events.size + 1
  claim every other: Event {
    @events.has(other) == (other == old event or (old @events).has(other))
  }

  @events.insert(@events.partition_point(other => other.is_before(event)), event)
}

// The order in which events arrive makes no difference.
pub proof fn same_events_make_same_history(a: History, b: History) {
  require every event in a.events { b.events.has(event) }
  require every event in b.events { a.events.has(event) }
  claim identical(a, b)
}
