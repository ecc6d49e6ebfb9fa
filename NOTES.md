# Notes

## Open questions about the spec
None.

## Rules that must always hold
1. Every working minute of a ticket's life is counted exactly once, as running or paused.
2. A ticket is never left resolved by someone who hadn't seen all of the customer's replies, or with a
   message unanswered.
3. Where concurrent actions disagree about pausing, the clock keeps running.
4. Once the network is back, every desk shows the same history, minutes and waits, whichever desk leads.
5. Nothing that a desk recorded or a customer sent is lost or counted twice, whatever is delayed,
   repeated or crashes.
6. An action that was made knowing all that came before it, and is known to all that came after it,
   is never overruled.
7. A deadline or a wait is reported as missed exactly when one of its minutes left it over the promise
   then in force. A deadline counts the minutes charged, and only while the ticket is unresolved.
8. Every message from a customer belongs to exactly one wait, and is never counted as answered by
   someone who hadn't seen it.
9. A priority chosen at the lead desk is never overruled, and repeating it while it's in force never
   changes a ticket's priority.
10. Where nothing is lost and no desk crashes, news never takes longer than the longest delay.

## Other rules
These are the ones that neither SPEC.md nor README.md gives.

### Merging
- Every action is dated by one shared clock, to the minute. A desk never dates an action before one
  that it saw on the same ticket.
- Within a minute, a ticket's opening comes first, then actions whose desks had seen fewer of its
  events, and then those of desks that were declared earlier. Answers count among those events, so one
  can change which of two concurrent actions is overruled.
- A pause and a resolution don't disagree with each other. So if the workflow can't resolve a paused
  ticket, an earlier concurrent pause beats a resolution, unless that's the lead desk's.
- A desk's own view of a ticket is the merge of all that it has heard of, so the lead prevails there too.

### Minutes
- The time between a resolution and a reopening counts as paused.
- A new priority restarts nothing. Its promises cover the minutes that have already been counted, so
  raising a priority can make a ticket or a wait late at once.
- A priority can be changed on a resolved ticket, but only matters to its deadline if it's reopened.
- Lateness is judged after a minute's last action. So a raise doesn't make a ticket late that's resolved
  in the same minute, or a wait that's answered in it.
- All desks share one set of office hours. A holiday is a whole local date.

### Crashes and the network
- An opening or a reply that comes to a crashed desk waits there, and keeps the time at which it came.
  Any other action there is refused.
- A desk keeps a reply to a ticket that it hasn't heard of yet, and refuses any move, priority or
  answer.
- A desk hasn't heard of an action until it has heard of all that the action had seen, on any ticket.
  If delays vary, it keeps news that comes early until then. Otherwise the news has to be sent again.
- A crash loses the messages that come while the desk is down, and any early news that it was keeping.
  A scripted crash lasts until a scripted restart, or the end.
- A message is lost if its link is cut as it's sent or as it arrives, but survives a cut in between.

### Reading a scenario
- `answers` may name a move twice, or one that resolves. It and `answer` are allowed even if no priority
  promises an answer.
- A script opens each ticket once, before any other line names it, and ends later than its last action.
- A script can't name a time that the clocks skip. An offset has to be exactly the zone's, so none fits
  an old one that has seconds, and `-00:00` is the same as `+00:00`.
- A ticket's name may contain #, as `#41` does. A zero-width space isn't a space, and a line or paragraph
  separator is a mistake. ASCII punctuation means all 32 marks and symbols, `_` and `$` among them.

### The report
- If several actions overrule a pause or a resolution, the report names the earliest.
- It adds the zone's name to a repeated time, or its offset from UTC if both have the same name.
- The count of messages leaves out polls that couldn't arrive, and includes the exchange after the end.
