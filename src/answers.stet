// Matches each of the customer's messages with its answer.
import ./history { Event, Version }

// An answer, and the first of the messages that it answers. Both are positions in the history. The
// messages that nobody has answered share an exchange too.
pub data Exchange { message: Size, answer: Size? }

// Returns the exchanges in the order of their messages.
pub fn exchanges(events: [Event]) -> List<Exchange> {
  answered = answered_so_far(events)
  var found = List<Exchange>(), used = Set<Int>()
  for position, event in events {
    if not event.action.is_from_customer() { continue }
    answer = answered.partition_point(version => not event.is_in(version))
    if not used.add(answer) { continue }
    found.push(Exchange {
      message: position,
      answer: if answer < events.size { answer } else { none },
    })
  }

  found
}

// For each event, returns all that the answers up to there had seen between them. That only grows,
// so a binary search finds a message's answer, however many others passed it by.
fn answered_so_far(events: [Event]) -> List<Version> {
  var versions = List<Version>(), seen: Version = []
  for event in events {
    if event.action.is_answer() { include(edit seen, event.seen) }
    versions.push(seen)
  }

  versions
}

fn include(edit version: Version, other: Version) {
  version.grow_to(other.size, 0)
  for desk, count in other { version[desk] = max(version[desk], count) }
}
