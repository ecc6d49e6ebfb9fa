# Notes

## Open questions about the spec
- **Does an overruled pause count until the action that overruled it?** One desk pauses at 10:00, and
  another, which hasn't heard, logs a reply at 11:00. The spec says that the clock "keeps running",
  so the pause counts for nothing and that hour is charged. The same goes for a resolution.
- **Which actions disagree about pausing?** Here, any action that stops the clock (a pause or a
  resolution) disagrees with a reply, and with any action that leads to a running state. A priority
  change says nothing about pausing, and a pause doesn't disagree with a resolution.
- **Is the time between a resolution and a reopening part of the ticket's life?** Here it is, and it
  counts as paused. A life ends at the resolution that lasts.
- **What ends the "response time"?** The spec has no first-response action, so the resolution does.
- **Does a new priority restart the clock?** Here it doesn't. Its promise covers the minutes that
  are already charged, so raising a priority can make a ticket late at once.

## Rules that must always hold
1. Every working minute of a ticket's life is counted exactly once, as running or paused.
2. A ticket is never left resolved by someone who hadn't seen all of the customer's replies.
3. Where concurrent actions disagree about pausing, the clock keeps running.
4. Once the network is back, every desk shows the same history and the same minutes.
5. Nothing that a desk recorded or a customer sent is lost or counted twice, whatever is delayed,
   repeated or crashes.
6. An action that was made knowing all that came before it, and is known to all that came after it,
   is never overruled.
7. A deadline is reported as missed exactly when an unresolved ticket was charged more than it was
   promised.
