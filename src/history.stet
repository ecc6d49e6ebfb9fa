// The actions that desks have recorded on one ticket, in an order that every desk agrees on.
import ./calendar { Minute }
import ./workflow { Action }

// A desk's position in the list of desks.
pub type Desk = Size

// For each desk, how many of its events someone holds (a version vector). Those are always the
// desk's first ones, so the count says which.
pub type Version = List<Size>

pub data Event {
  ticket: Text,
  action: Action,
  at: Minute,
  rank: Size,  // within one minute, this puts an event after all that it saw
  desk: Desk,
  number: Size,   // how many events its desk had made before it, on any ticket
  seen: Version,  // what its desk held when it was made
}

pub fn Event.is_in(self, version: Version) -> Bool {
  version.get(@desk) is some(count) and @number < count
}

pub fn Event.saw(self, other: Event) -> Bool { other.is_in(@seen) }

fn Event.is_before(self, other: Event) -> Bool {
  (@at, @rank, @desk) < (other.at, other.rank, other.desk)
}

pub type History { pub readonly events: List<Event> }
  claim every i in 0..@events.size {
    every j in 0..i { @events[j].is_before(@events[i]) }
  }

pub fn History.new() -> History { History { events: [] } }

pub fn History.add(edit self, take event: Event) {
  claim @events.size == old @events.size + 1
  claim every other: Event {
    @events.has(other) == (other == old event or (old @events).has(other))
  }

  position = @events.partition_point(other => other.is_before(event))
  if @events.get(position) is some(next) and not event.is_before(next) {
    panic("an event is added once, and a desk gives each of a ticket's events its own rank")
  }

  @events.insert(position, event)
}

// The order in which events arrive makes no difference.
pub proof fn same_events_make_same_history(a: History, b: History) {
  require every event in a.events { b.events.has(event) }
  require every event in b.events { a.events.has(event) }
  claim identical(a, b)
}
