// Matches each of the customer's messages with its answer.
import ./history { Event }
import ./version { Version, include }

// An answer, and the first of the messages that it answers. Both are positions in the history. The
// messages that nobody has answered share an exchange too.
pub data Exchange { message: Size, answer: Size? }

// Returns the exchanges in the order of their messages.
pub fn exchanges(events: [Event]) -> List<Exchange> {
  claim every exchange in result { is_exchange(events, exchange) }
  claim every j in 0..result.size {
    every i in 0..j { result[i].message < result[j].message }
  }

  claim has_each_message_once(events, result)

  firsts = first_answers(events)
  var found = List<Exchange>(), used = Set<Size?>()
  for position, answer in firsts {
    invariant every exchange in found {
      exchange.message < position
        and is_message(events[exchange.message])
        and exchange.answer == firsts[exchange.message]
        and every i in 0..exchange.message {
          not is_message(events[i]) or firsts[i] != exchange.answer
        }
    }

    invariant every i in 0..position { not is_message(events[i]) or used.has(firsts[i]) }
    invariant every key in used {
      any exchange in found { exchange.answer == key }
    }

    if events[position].action.is_from_customer() and used.add(answer) {
      found.push(Exchange { message: position, answer })
    }
  }

  found
}

// For each event, finds the first answer whose desk had seen it.
fn first_answers(events: [Event]) -> List<Size?> {
  claim result.size == events.size
  claim every i, event in events { is_answered_by(events, event, result[i]) }

  answered = answered_so_far(events)
  var firsts = List<Size?>()
  for position, event in events {
    invariant every i in 0..position { is_answered_by(events, events[i], firsts[i]) }

    first = answered.partition_point(version => not event.is_in(version))
    prove first == events.size or responds_to(events[first], event)
    firsts.push(if first < events.size { first } else { none })
  }

  firsts
}

// For each event, returns all that the answers up to there had seen between them. That only grows,
// so a binary search finds a message's answer, however many others passed it by.
fn answered_so_far(events: [Event]) -> List<Version> {
  claim result.size == events.size
  claim every i, version in result {
    every message in events {
      message.is_in(version) == any answer in 0..i + 1 { responds_to(events[answer], message) }
    }
  }

  var versions = List<Version>(), seen: Version = []
  for event in events {
    if event.action.is_answer() { include(edit seen, event.seen) }
    versions.push(seen)
  }

  versions
}

// The rest of this file defines the terms that the claims use.

pub spec fn is_message(event: Event) -> Bool { event.action is :open(_) | :reply }

// It's an answer, and its desk had seen the message.
pub spec fn responds_to(event: Event, message: Event) -> Bool {
  event.saw(message)
    and (event.action is :answer
      or (event.action is :move(move) and (move.is_listed_answer or move.to.mode == :resolved)))
}

// `answer` is the first event that responds to the message, or none if none does.
pub spec fn is_answered_by(events: [Event], message: Event, answer: Size?) -> Bool {
  position = answer else return every event in events { not responds_to(event, message) }
  position < events.size
    and responds_to(events[position], message)
    and every earlier in 0..position { not responds_to(events[earlier], message) }
}

pub spec fn is_exchange(events: [Event], exchange: Exchange) -> Bool {
  exchange.message < events.size
    and belongs_to(events, events[exchange.message], exchange)
    and every earlier in 0..exchange.message { not belongs_to(events, events[earlier], exchange) }
}

pub spec fn belongs_to(events: [Event], event: Event, exchange: Exchange) -> Bool {
  is_message(event) and is_answered_by(events, event, exchange.answer)
}

pub spec fn has_each_message_once(events: [Event], found: [Exchange]) -> Bool {
  every event in events {
    if is_message(event) {
      (any exchange in found { belongs_to(events, event, exchange) }) and every j in 0..found.size {
        every i in 0..j {
          not (belongs_to(events, event, found[i]) and belongs_to(events, event, found[j]))
        }
      }
    }
  }
}
