# ticket-clocks

Service desks sometimes act on the same ticket while they can't hear each other. This program shows what
they agree on afterward: one history for each ticket, the working minutes that count against its promised
deadline, and how long the customer waited for each answer. You describe the desks and what they do in a
*scenario*, and it plays that over a simulated network, which can delay, lose and repeat messages and
crash desks.

## An example

In examples/missed-reply.txt, a ticket is promised a resolution within 120 working minutes. The customer
replies to the south desk while that's cut off, and north resolves the ticket without knowing.

    desks north south
    hours mon-fri 09:00-17:00
    priority normal 120
    state active running
    state done resolved
    move resolve from active to done

    2027-01-11 09:00 north open T-1 normal
    2027-01-11 09:10 south disconnect
    2027-01-11 09:30 south reply T-1
    2027-01-11 10:00 north resolve T-1
    2027-01-11 12:00 end

Build the program, and run it on that file:

    stet build
    tmp/main examples/missed-reply.txt

It prints this report:

    Ticket T-1: active, normal
      Timeline
        Mon 2027-01-11 09:00  north  open normal          active  normal  running 30 min
        Mon 2027-01-11 09:30  south  reply                active  normal  running 30 min
        Mon 2027-01-11 10:00  north  resolve (overruled)  active  normal  running 120 min
      Overruled
        Mon 2027-01-11 10:00  north  resolve  hadn't seen 'reply' at south, Mon 2027-01-11 09:30
      Working minutes: 180 running, 0 paused
      Deadline: MISSED at Mon 2027-01-11 11:00 (normal allows 120 min)

    1 ticket, 1 missed deadline. Every desk agrees.
    Network: 17 messages sent, 2 lost, 0 repeated; 0 crashes.

Each line of the timeline has an action, the ticket's state and priority after it, and the working minutes
until the next line or the end. North's resolution is *overruled*, which means that it stays in the history
but doesn't get what it asked for. North hadn't seen the reply, so the ticket stays open, and its clock
runs past the deadline.

## Running it

The command is `tmp/main [FILE] [--seed N]`. With no file it reads standard input. The seed chooses the
network's faults, and is 1 by default. The same scenario and seed always give the same report.

It exits with 0 even if a deadline was missed, with 2 for a mistake in the input, and with 3 if the
report can't be written. A closed pipe, as with `| head`, ends it quietly with 141.

There are more scenarios in examples/, each beside its report. In three-desks.txt, three desks pause, raise
and resolve the same tickets. lead.txt has a lead desk, waits.txt has promises of an answer, and
bad-network.txt has every kind of fault.

## Scenarios

Declarations come first, then a script in time order. `desks`, `hours`, `priority`, `state` and the
last line are required.

    desks north south
    lead north                             # the desk whose decisions prevail; none by default
    zone Europe/London                     # UTC by default
    hours mon-fri 09:00-12:30 13:30-17:00  # a day may close at 24:00
    holiday 2027-01-12
    priority normal 480 answer 60          # working minutes promised for a resolution, and an answer
    priority urgent 60 answer 15           # every priority promises an answer, or none does
    state active running                   # tickets start in the first state
    state waiting paused
    state done resolved
    move pause from active to waiting      # the workflow's own actions
    move resolve from active waiting to done
    answers pause                          # earlier moves that also answer the customer
    reply to active                        # the first state by default
    delay 1-5                              # minutes; by default the network is perfect
    loss 10%
    repeats 10%
    crashes 5% for 10-60                   # after saving an action, and before sending it

    2027-01-11 09:00 north open T-1 normal
    2027-01-11 10:00 south disconnect      # from every desk, or from those that follow
    2027-01-11 10:10 north pause T-1
    2027-01-11 10:20 south priority T-1 urgent
    2027-01-11 10:30 south crash
    2027-01-11 10:40 south reply T-1       # the customer writes to this desk
    2027-01-11 11:00 south restart
    2027-01-11 11:00 south reconnect north
    2027-01-11 11:20 north answer T-1      # this desk writes to the customer
    2027-01-13 17:00 end

`lead` comes at most once, after `desks`, and names one declared desk.

A comment begins with a # that starts a line or stands alone. A no-break space, or any other Unicode
space separator, counts as a plain space. On the `desks` line, **every other word before the comment is a
desk**. A desk's name that contains #, or begins with ASCII punctuation as `//` does, is a mistake.

A script's times are local, and one that the clocks show twice means the first. Any of them, the end's
too, may carry its offset from UTC, as `01:30+00:00` or `01:30-05:00`. So in Europe/London,
`2027-10-31 01:30+00:00` is the second 01:30 of that night. An offset in any other form is a mistake, as
is one at which the zone doesn't show that date and time.

So long as no message has been lost and no desk has crashed, every desk has heard of an action once the
longest delay has passed. At the end the clocks stop, every fault is mended, and the desks finish
exchanging what they know.

## The rules

Two actions are *concurrent* if neither desk had heard of the other's. A desk *refuses* an action that
its own view of the ticket doesn't allow, even if it's the lead desk. The rest are replayed in time order.
One that's overruled doesn't set the state or the priority that it asked for, so an overruled pause stops
no minutes at all. NOTES.md has the finer points.

### States

- A pause or a resolution is overruled by a concurrent reply, or a concurrent move to a running state,
  even one that changed nothing or was itself overruled. **That holds for the lead desk too,** which has
  to make its move again once it has heard. No desk can hide a reply, or stop a clock that another ran.
- Apart from that, a move at the lead desk takes the ticket to its target, whatever the merged state is.
  An earlier action keeps its effect until then, and later moves are judged from where the lead left it.
- Another desk's move is also overruled if the workflow doesn't allow it from the merged state, unless it
  restarts a stopped clock.
- A reply is never refused or overruled. It restarts a stopped clock, and so reopens a resolved ticket.
- An answer is allowed in any state. It changes no state, overrules nothing and is never overruled.

### Priorities

- A choice of priority replaces those that its desk had seen, the lead's included. But another desk that
  chooses the same priority as the lead leaves the lead's choice in place. It still replaces the others
  that it had seen, and counts as a choice of its own.
- Of the choices that are left, the lead's is in force, whatever it promises, so it's never overruled.
  If the lead has none left, the shortest promise of a resolution wins, or the earliest of several.
- A choice is overruled, or *outranked*, if a different priority is in force just after it. One that takes
  effect holds until it's replaced or beaten, keeps any miss that it caused, and isn't listed as overruled.
- A choice that lost competes again if its rival is replaced by a desk that never saw the loser. It can
  then outrank the replacement, or cause a miss, even if it's listed as overruled.
- Once the lead's choice has been replaced, another desk can't bring it back by choosing the same priority.

### Deadlines

A deadline is missed in the first minute that leaves an unresolved ticket charged more than its priority
then promises. Only working minutes in a running state are charged. For a deadline, as for a wait below,
using exactly the promised minutes meets the promise, and a longer promise doesn't undo a miss.

### Waits for an answer

If the priorities promise an answer, each ticket lists its waits, and the report's last lines count them
apart from the deadlines. examples/waits.out shows both.

- The customer's *messages* are a ticket's opening and its replies.
- The *answers* are `answer`, any move to a resolved state, and the moves that `answers` lines list.
  An overruled move still answers, since the customer got it. A refused action doesn't.
- A message is answered by the first answer in the timeline whose desk had seen it. Messages with the
  same answer share one wait, from the first of them. Unanswered ones share one, until the end.
- A wait counts every working minute, even while the ticket is paused, but not the answer's own minute.
- It's missed in the first of its minutes, working or not, that leaves it longer than the priority then
  in force promises.

## What's proved, and what's tested

The proofs cover the parts below, each by itself, and not the whole command. That nothing panics or
hangs is only tested. An *event* is an action that a desk has recorded, and a ticket's *history* is its
events in order.

These are proved of a ticket's timeline (`timeline.merge`), for any history:
- Each working minute of a ticket's life is counted once: as running if the clock ran in it, and
  otherwise as paused. A life goes from the first event to the resolution that lasts, or else to the
  scenario's end.
- A ticket only ends up resolved by a resolution that isn't overruled, and had seen every reply.
- A pause or a resolution is overruled by a concurrent reply, or a concurrent move to a running state,
  and one of those is named as the reason. An overruled move never stops the clock.
- Each event has one line, with the state, priority and overruling that the rules above give, and its
  share of the working minutes. Of concurrent priorities with equal promises, and none the lead's, the
  earlier wins. A priority isn't overruled if its desk had seen every earlier event.
- A priority chosen at the lead desk is never overruled, and takes effect at once. A move there reaches
  its target, unless it's a pause or a resolution that's overruled as above.
- The lead's priority stays in force until the lead chooses again, or a desk that has seen it chooses a
  different one. So repeating it while it's in force doesn't change the ticket's priority.
- A deadline is missed in the first minute that leaves the unresolved ticket over its promise, and isn't
  missed if there's no such minute. The miss records the line and the promise that were then in force.

These are proved of a ticket's waits (`waits.measure`), for any timeline:
- Each message belongs to exactly one wait. That ends at the first answer whose desk had seen the
  message, and is unanswered only if there's none. Waits begin at their first messages, in that order.
- A wait's length is its working minutes. It's missed in the first minute that leaves it longer than the
  priority then in force allows, and isn't missed if there's no such minute. The miss records that
  priority's line and its promise.
- A ticket that ends up resolved has no unanswered wait, so long as every move had seen its opening.
  That every move has is only tested.

This is proved of the calendar (`Office.calendar`), over the period that it's asked for:
- A minute is a working one exactly if its local time is within the office's hours, and not on a
  holiday. The proof takes each minute's offset from UTC, and the library's dates, as given. Those are
  only tested, around ten awkward changes of the clocks.

These are proved of one desk (`Replica`, `Node` and `History`):
- It takes an action exactly if its own view of the ticket allows it, so it never refuses a reply. It
  saves the action as one new event, which counts as seen just the events that the desk held.
- It never loses an event that it holds, even when it restarts from what it saved, and a repeated event
  changes nothing. It learns only events that it's sent, and passes on only ones that it holds.
- If it holds an event, it holds every earlier one from the same desk, and all that the event had seen.
  A ticket's history has each event that the desk holds for it, once. The desk's own event goes after
  all that it saw.
- Two desks that hold the same events have the same histories, whatever order those arrived in.
- An allowed move isn't overruled if it had seen every earlier event, and every later event had seen
  both it and them. That seeing a move means seeing all that it had seen is only tested.

These are checked on every run, with a panic if it's false:
- Another desk's event goes after all that it saw, and ties with none. This is checked as each one is
  accepted, and the proofs about concurrent actions rely on it.
- At the end, each desk works out each timeline itself, and they're all the same, whichever desk leads.
  The waits are worked out once, from that timeline, so they're the same for every desk too.

These are only tested:
- Every action reaches every desk, despite faults. No proof says that a desk sends its news, or takes in
  what a message brings. Nor does one cover the simulated network and crashes, or the openings and
  replies that wait at a crashed desk. So "every reply" and "each message" above mean those that reached
  the history.
- News takes no longer than the longest delay, if nothing is lost and no desk crashes.
- Concurrent actions within a minute are put in the order that NOTES.md gives.
- A scenario is read correctly, with its local times and their offsets, and the proved parts are given the
  right workflow, lead and period.
- The report shows what the proved parts found, with the right local times, verdicts, minutes left and
  totals. test/large.py works out the minutes, deadlines and missed waits of 5,000 printed tickets again,
  with and without a lead.

## Speed

Desks and actions multiply. After an action, every desk polls every other, and each answer has a count
for every desk. So if the actions are minutes apart, **time grows as actions × desks³**. Actions within
one round trip share their polls, and cost less. **Memory grows as actions × desks**, since each action is
stored once and every desk refers to it. If a split lasts while actions pile up, each desk then sends its
backlog to each one across it, and memory grows as **actions × desks²**.

These were measured on a perfect network, with four actions on each ticket, three minutes apart, and the
desks taking tickets in turn. The split is into two halves, until the end.

| Desks | Actions | Whole         | Split         |
|-------|---------|---------------|---------------|
| 5     | 220,000 | 1 s, 200 MB   | 1 s, 200 MB   |
| 50    | 4,000   | 3 s, 25 MB    | 1 s, 35 MB    |
| 50    | 20,000  | 13 s, 115 MB  | 4 s, 160 MB   |
| 100   | 4,000   | 23 s, 55 MB   | 5 s, 110 MB   |
| 100   | 20,000  | 125 s, 240 MB | 28 s, 510 MB  |
| 200   | 1,000   | 58 s, 180 MB  | 14 s, 210 MB  |

A desk replays a ticket before each move, so one ticket's time grows as the square of its length. With
one of three desks pausing and resuming in turn, 5,000 moves take about 0.2 seconds, and 20,000 about 3.5.
Late news has such a cost too: 200,000 replies on one ticket at three desks, each 100,000 minutes late,
take about 30 seconds. Timing the waits adds little, however many of them overlap.

Three more things can take much memory from a small scenario:
- Desks alone, as the cube of their number. 100 take 21 MB, and 400 take 1 GB.
- Many restarts within one round trip, as restarts × actions × desks, since each sends the backlogs again.
  10,000 openings in one minute, spread over five desks, take 1 second and 280 MB under `delay 1-5` and
  `crashes 20% for 0`. 20,000 take 4 seconds and 1.1 GB.
- The calendar, which lists every shift until the end. 24 a day until the year 9999 take 1.3 GB.

## Working on the code

`stet prove` checks the proofs, and `stet test --scripts` runs the tests. In src/, parser.stet reads a
scenario, simulation.stet plays it, assessment.stet judges each ticket and report.stet puts that into
words. A desk's own rules are in node.stet, replica.stet and timeline.stet, and do no input or output.

Each module's tests are beside it, and the files whose names begin with `sample` have their shared helpers.
The whole command is tested in src/main.tests and src/end_to_end/, and the built program in test/.
