# Notes

## Open questions about the spec
- **Does an overruled pause count until the action that overruled it?** One desk pauses at 10:00, and
  another, which hasn't heard, logs a reply at 11:00. The spec says that the clock "keeps running",
  so the pause counts for nothing and that hour is charged. The same goes for a resolution. So a
  ticket that's resolved in five minutes misses its deadline if the customer writes, a fortnight
  later, to a desk that was down all along. The alternative is to charge only from the reply.
- **Which actions disagree about pausing?** Here, any action that stops the clock (a pause or a
  resolution) disagrees with a reply, and with any action that leads to a running state. A priority
  change says nothing about pausing, and a pause doesn't disagree with a resolution. So if the workflow
  can't resolve a paused ticket, an earlier concurrent pause wins, and the ticket stays paused.
- **Should an overruled action still count against others?** Here it does. A move to a running state
  overrules a concurrent pause or resolution even if it's overruled itself. An outranked priority comes
  into force if the higher one is taken back by a desk that never saw it, and can then miss a deadline,
  though it's still listed as overruled. The alternative is to ignore such actions altogether.
- **Is the time between a resolution and a reopening part of the ticket's life?** Here it is, and it
  counts as paused. A life ends at the resolution that lasts.
- **What ends the "response time"?** The spec has no first-response action, so the resolution does.
- **Does a new priority restart the clock?** Here it doesn't. Its promise covers the minutes that
  are already charged, so raising a priority can make a ticket late at once.

## Rules that must always hold
1. Every working minute of a ticket's life is counted exactly once, as running or paused.
2. A ticket is never left resolved by someone who hadn't seen all of the customer's replies.
3. Where concurrent actions disagree about pausing, the clock keeps running.
4. Once the network is back, every desk shows the same history and the same minutes.
5. Nothing that a desk recorded or a customer sent is lost or counted twice, whatever is delayed,
   repeated or crashes.
6. An action that was made knowing all that came before it, and is known to all that came after it,
   is never overruled.
7. A deadline is reported as missed exactly when an unresolved ticket was charged more than it was
   promised.

## Other rules
- Every action is dated by one shared clock, to the minute. A desk never dates an action before one
  that it saw on the same ticket.
- Within a minute, a ticket's opening comes first, then actions whose desks had seen fewer of its
  events, and then those of desks that were declared earlier.
- If several actions overrule a pause or a resolution, the report names the earliest.
- A lower priority holds until a concurrent higher one is chosen, and isn't listed as overruled.
- Of concurrent priorities with equal promises, the earlier wins.
- A priority can be changed on a resolved ticket, but only matters to its deadline if it's reopened.
- Using exactly the promised minutes meets the deadline. A longer promise doesn't undo a miss.
- Lateness is judged after a minute's last action. So a ticket that's raised to a promise that it has
  already used up, and resolved in the same minute, meets its deadline.
- An opening or a reply that comes to a crashed desk waits there, and keeps the time at which it came.
  Any other action there is refused.
- A desk keeps a reply to a ticket that it hasn't heard of yet, and refuses any move or priority.
- A crash loses the messages that come while the desk is down, and nothing that the desk had recorded.
  A scripted crash lasts until a scripted restart, or the end.
- A message is lost if its link is cut as it's sent or as it arrives, but survives a cut in between.
- The count of messages leaves out polls that couldn't arrive, and includes the exchange after the end.
- All desks share one set of office hours. A minute is a working one if the zone's clocks then show a
  time within them, and a holiday is a whole local date.
- A script can't name a time that the clocks skip. One that they show twice means the first.
- The report adds the zone's name to a repeated time, or its offset from UTC if both have the same name.
- A script opens each ticket once, before any other line names it, and ends later than its last action.
- A comment begins with a # that starts a line or stands alone, so `#41` can name a ticket.
  A desk's name can't begin with #.
