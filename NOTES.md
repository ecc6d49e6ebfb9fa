# Notes

## Open questions about the spec
None.

## Rules that must always hold
1. Every working minute of a ticket's life is counted exactly once, as running or paused.
2. A ticket is never left resolved by someone who hadn't seen all of the customer's replies.
3. Where concurrent actions disagree about pausing, the clock keeps running.
4. Once the network is back, every desk shows the same history and the same minutes, whichever desk
   leads.
5. Nothing that a desk recorded or a customer sent is lost or counted twice, whatever is delayed,
   repeated or crashes.
6. An action that was made knowing all that came before it, and is known to all that came after it,
   is never overruled.
7. A deadline is reported as missed exactly when an unresolved ticket was charged more than it was
   promised.
8. Every message from a customer belongs to exactly one wait, and is never counted as answered by
   someone who hadn't seen it.
9. A ticket that ends up resolved has no unanswered message.
10. Once the network is back, every desk shows the same waits.
11. A wait is reported as missed exactly when it outlasted its promise: one of its minutes left it
    longer than the priority then in force allowed.
12. A priority chosen at the lead desk is never overruled.
13. Where nothing is lost and no desk crashes, news never takes longer than the longest delay.
14. Repeating the lead's priority while it's in force never changes a ticket's priority.

## Other rules
- Every action is dated by one shared clock, to the minute. A desk never dates an action before one
  that it saw on the same ticket.
- Within a minute, a ticket's opening comes first, then actions whose desks had seen fewer of its
  events, and then those of desks that were declared earlier. Answers count among those events, so one
  can change which of two concurrent actions is overruled. Leading gives a desk no earlier place.
- An overruled pause or resolution stops no minutes, not even those before the action that overruled it.
- A pause or a resolution disagrees with a reply, and with a move to a running state, and with nothing
  else. So if the workflow can't resolve a paused ticket, an earlier concurrent pause beats a resolution,
  unless that's the lead desk's.
- A move at the lead desk stands whatever the merged state is, unless rule 2 or 3 overrules it. That's so
  even if the state differs because the lead's own earlier move was overruled.
- The lead's pause or resolution loses to a concurrent reply, and to any concurrent move to a running
  state, even one that changed nothing. The lead has to make it again once it has heard.
- Every desk's own view of a ticket lets the lead's actions prevail, as soon as it has heard of them.
- An overruled action still counts against others. An overruled move to a running state overrules a
  concurrent pause or resolution. An outranked priority comes into force if its rival is taken back by a
  desk that never saw it, and can then cause a miss, though it's still listed as overruled.
- The time between a resolution and a reopening counts as paused. A ticket's life ends at the resolution
  that lasts.
- A resolution ends the deadline's clock, and an answer ends a wait.
- A new priority restarts nothing. Its promises cover the minutes that have already been counted, so
  raising a priority can make a ticket or a wait late at once.
- If several actions overrule a pause or a resolution, the report names the earliest.
- A priority holds until a concurrent one that beats it is chosen, and isn't listed as overruled.
- Of concurrent priorities with equal promises of a resolution, the earlier wins, unless the other is the
  lead desk's. A promise of an answer never helps to choose between priorities.
- A priority that lost to the lead's, earlier or later, competes again if the lead's is replaced by a desk
  that never saw the loser. It can then outrank the replacement, unless that's the lead's too.
- A priority can be changed on a resolved ticket, but only matters to its deadline if it's reopened.
- Using exactly the promised minutes meets the deadline. A longer promise doesn't undo a miss.
- Lateness is judged after a minute's last action. So a ticket that's raised to a promise that it has
  already used up, and resolved in the same minute, meets its deadline. Nor does a raise in the minute
  of an answer make that wait late.
- `answers` may name a move twice, or one that resolves. It and `answer` are allowed even if no priority
  promises an answer.
- An opening or a reply that comes to a crashed desk waits there, and keeps the time at which it came.
  Any other action there is refused.
- A desk keeps a reply to a ticket that it hasn't heard of yet, and refuses any move, priority or
  answer.
- A desk hasn't heard of an action until it has heard of all that the action had seen, on any ticket.
  If delays vary, it keeps news that comes early until then. Otherwise the news has to be sent again.
- A crash loses the messages that come while the desk is down, and any early news that it was keeping,
  but nothing that it had recorded. A scripted crash lasts until a scripted restart, or the end.
- A message is lost if its link is cut as it's sent or as it arrives, but survives a cut in between.
- The count of messages leaves out polls that couldn't arrive, and includes the exchange after the end.
- All desks share one set of office hours. A minute is a working one if the zone's clocks then show a
  time within them, and a holiday is a whole local date.
- A script can't name a time that the clocks skip. An offset has to be exactly the zone's, so none fits
  an old one that has seconds, and `-00:00` is the same as `+00:00`.
- The report adds the zone's name to a repeated time, or its offset from UTC if both have the same name.
- A script opens each ticket once, before any other line names it, and ends later than its last action.
- A ticket's name may contain #, as `#41` does. A zero-width space isn't a space, and a line or paragraph
  separator is a mistake. ASCII punctuation means all 32 marks and symbols, `_` and `$` among them.
