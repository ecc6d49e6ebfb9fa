// Finds the concurrent events that would keep the clock running if an event tried to stop it.
import ./history { Event }
import ./version { Version, keep_common }

// Says of each event whether one that's concurrent with it runs the clock. A desk asks this before
// every move, so it takes two passes, and doesn't compare each pair.
pub fn which_are_opposed(events: [Event]) -> List<Bool> {
  claim result.size == events.size
  claim every stop in 0..events.size { result[stop] == not is_unopposed(events, stop) }

  saw_earlier = which_saw_earlier_runners(events)
  seen_later = which_later_runners_saw(events)
  List.filled_by(events.size, position => not (saw_earlier[position] and seen_later[position]))
}

// Finds the first event that runs the clock, and is concurrent with the one at `position`.
pub fn find_opponent(events: [Event], position: Size) -> Size? {
  require position < events.size
  claim if result is some(other) { other < events.size and opposes(events, other, position) }
  claim if result is none { is_unopposed(events, position) }
  claim every earlier in 0..(result else 0) { not opposes(events, earlier, position) }

  event = events[position]
  for index, other in events {
    if not other.action.runs_clock() { continue }
    if index < position and not event.saw(other) { return index }
    if index > position and not other.saw(event) { return index }
  }

  none
}

fn which_saw_earlier_runners(events: [Event]) -> List<Bool> {
  claim result.size == events.size
  claim every i in 0..events.size { result[i] == saw_runners(events[i], events, i) }

  // Whoever saw a desk's latest runner saw its others too.
  var saw_earlier = List<Bool>(), latest = List<Size>()
  for position, event in events {
    invariant every runner in latest { runner < position and runs(events[runner]) }
    invariant every i in 0..position {
      if runs(events[i]) {
        any runner in latest { is_as_recent(events[runner], events[i]) }
      }
    }

    saw_earlier.push(latest.all(runner => event.saw(events[runner])))
    if event.action.runs_clock() {
      latest.retain(runner => not is_as_recent(event, events[runner]))
      latest.push(position)
    }
  }

  saw_earlier
}

fn is_as_recent(event: Event, other: Event) -> Bool {
  event.desk == other.desk and event.number >= other.number
}

fn which_later_runners_saw(events: [Event]) -> List<Bool> {
  claim result.size == events.size
  claim every i in 0..events.size { result[i] == runners_saw(events, i + 1, events[i]) }

  var seen_later = List.filled(events.size, true)
  var seen_by_all: Version? = none  // none until there's a runner
  for position, event in reverse events {
    invariant every other in events {
      runners_saw(events, position, other)
        == if seen_by_all is some(version) { other.is_in(version) } else { true }
    }

    seen_later[position] = if seen_by_all is some(version) { event.is_in(version) } else { true }
    if not event.action.runs_clock() { continue }
    if edit seen_by_all is some(version) {
      keep_common(edit version, event.seen)
    } else {
      seen_by_all = event.seen
    }
  }

  seen_later
}

// The rest of this file defines the terms that the claims use.

// A history puts each event after all that it saw, so two are concurrent unless the later one saw
// the earlier.
pub spec fn opposes(events: [Event], other: Int, stop: Int) -> Bool {
  0 <= other < events.size
    and 0 <= stop < events.size
    and other != stop
    and runs(events[other])
    and not events[max(other, stop)].saw(events[min(other, stop)])
}

// Such an event is called a runner.
pub spec fn runs(event: Event) -> Bool {
  event.action is :reply or (event.action is :move(move) and move.to.mode == :running)
}

pub spec fn is_unopposed(events: [Event], stop: Int) -> Bool {
  every other in 0..events.size { not opposes(events, other, stop) }
}

spec fn saw_runners(event: Event, events: [Event], before: Int) -> Bool {
  every i, other in events {
    if i < before and runs(other) { event.saw(other) }
  }
}

spec fn runners_saw(events: [Event], from: Int, event: Event) -> Bool {
  every i, other in events {
    if i >= from and runs(other) { other.saw(event) }
  }
}
