// Decides which priority is in force after each event of a history.
//
// A choice of priority replaces the ones that its desk had seen, except that agreeing with the lead
// desk leaves the lead's choice in place. Of those that are left, the lead's is in force. If it has
// none, that's the one with the shortest promise, or the earliest of several. So a desk can take
// back its own mistake, but only the lead can undo a raise that it never heard of.
import ./desk { Desk }
import ./history { Event }
import ./workflow { Priority }

// For each event, returns the position of the event whose priority is then in force. That's none
// until the ticket is opened.
pub fn choices_in_force(events: [Event], lead: Desk?) -> List<Size?> {
  claim result.size == events.size
  claim every now in 0..events.size { is_in_force(events, lead, now, result[now]) }
  claim every now in 0..events.size {
    if result[now] is none {
      every i in 0..now + 1 { not chooses(events[i]) }
    }
  }

  var in_force = List<Size?>(), contenders = List<Choice>()
  for position, event in events {
    invariant every now in 0..position { is_in_force(events, lead, now, in_force[now]) }
    invariant every choice in contenders {
      is_contender(events, lead, position - 1, choice.position)
        and choice.promise == promise_of(events[choice.position])
        and choice.is_by_lead == (lead == events[choice.position].desk)
    }

    invariant every other in 0..position {
      if is_contender(events, lead, position - 1, other) {
        any choice in contenders { choice.position == other }
      }
    }

    invariant every j in 0..contenders.size {
      every i in 0..j { contenders[i].position < contenders[j].position }
    }

    if event.action.priority() is some(priority) {
      is_by_lead = event.desk == lead
      contenders.retain(choice => {
        earlier = events[choice.position]
        not event.saw(earlier)
          or (choice.is_by_lead and not is_by_lead and earlier.action.priority() == priority)
      })

      contenders.push(Choice { position, promise: priority.promise, is_by_lead })
    }

    by_lead = contenders.last_where(choice => choice.is_by_lead)?.position
    in_force.push(by_lead else contenders.min_by(choice => choice.promise)?.position)
  }

  in_force
}

type Choice { position: Size, promise: Size, is_by_lead: Bool }

// The rest of this file defines the terms that the claims use.

// This is kept apart from `Action.priority`, so that a slip there can't change the claims too.
pub spec fn chosen_priority(event: Event) -> Priority? {
  if event.action is :open(priority) | :prioritize(priority) { priority } else { none }
}

pub spec fn chooses(event: Event) -> Bool { chosen_priority(event) is not none }

spec fn promise_of(event: Event) -> Int { chosen_priority(event)?.promise else 0 }

spec fn replaces(lead: Desk?, later: Event, earlier: Event) -> Bool {
  agrees_with_lead = lead == earlier.desk
    and lead != later.desk
    and chosen_priority(later) == chosen_priority(earlier)
  chooses(later) and later.saw(earlier) and not agrees_with_lead
}

// The event at `position` chose a priority, and no choice up to `now` has replaced it.
spec fn is_contender(events: [Event], lead: Desk?, now: Int, position: Int) -> Bool {
  0 <= position <= now < events.size
    and chooses(events[position])
    and every later in position + 1..now + 1 { not replaces(lead, events[later], events[position]) }
}

pub spec fn is_in_force(events: [Event], lead: Desk?, now: Int, choice: Size?) -> Bool {
  position = choice
    else return every other in 0..now + 1 { not is_contender(events, lead, now, other) }
  is_contender(events, lead, now, position) and every other in 0..now + 1 {
    if is_contender(events, lead, now, other) {
      if lead == events[other].desk {
        lead == events[position].desk and other <= position
      } else {
        lead == events[position].desk
          or promise_of(events[position]) < promise_of(events[other])
          or (promise_of(events[position]) == promise_of(events[other]) and position <= other)
      }
    }
  }
}
