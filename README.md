# ticket-clocks

Service desks act on the same tickets while they can't hear each other. Each desk merges everyone's
pauses, priority changes and resolutions into one history, and works out how many working minutes
count against the promised deadline. This command plays a scenario on such desks, over a simulated
network that delays, loses and repeats messages and crashes desks, and prints what they agree on.

    stet build
    tmp/main examples/three-desks.txt
    tmp/main examples/bad-network.txt --seed 7

The first prints, among other things:

    Ticket T-2: active, urgent
      Timeline
        Fri 2027-01-08 15:45  london  open normal          active  normal  running 55 min
        Fri 2027-01-08 16:40  london  pause (overruled)    active  normal  running 40 min
        Mon 2027-01-11 09:20  leeds   priority urgent      active  urgent  running 20 min
        Mon 2027-01-11 09:40  leeds   reply                active  urgent  running 25 min
        Mon 2027-01-11 10:05  dublin  resolve (overruled)  active  urgent  running 115 min
      Overruled
        Fri 2027-01-08 16:40  london  pause    hadn't seen 'reply' at leeds, Mon 2027-01-11 09:40
        Mon 2027-01-11 10:05  dublin  resolve  hadn't seen 'reply' at leeds, Mon 2027-01-11 09:40
      Working minutes: 255 running, 0 paused
      Deadline: MISSED at Mon 2027-01-11 09:45 (urgent allows 120 min)

With no file it reads standard input. The same scenario and seed always give the same report. It
exits with 0 even if a deadline was missed, with 2 for a mistake in the input, and with 3 if output
was lost.

## Scenarios

Declarations come first, then a script in time order. `desks`, `hours`, `priority`, `state` and the
last line are required.

    desks north south
    zone Europe/London                     # UTC by default
    hours mon-fri 09:00-12:30 13:30-17:00  # a day may close at 24:00
    holiday 2027-01-12
    priority normal 480                    # working minutes promised for a resolution
    priority urgent 60
    state active running                   # tickets start in the first state
    state waiting paused
    state done resolved
    move pause from active to waiting      # the workflow's own actions
    move resolve from active waiting to done
    reply to active                        # the first state by default
    delay 1-5                              # minutes; by default the network is perfect
    loss 10%
    repeats 10%
    crashes 5% for 10-60                   # after saving an action, and before sending it

    2027-01-11 09:00 north open T-1 normal
    2027-01-11 10:00 south disconnect      # from every desk, or from those that follow
    2027-01-11 10:10 north pause T-1
    2027-01-11 10:20 south priority T-1 urgent
    2027-01-11 10:30 south crash
    2027-01-11 10:40 south reply T-1       # the customer writes to this desk
    2027-01-11 11:00 south restart
    2027-01-11 11:00 south reconnect north
    2027-01-13 17:00 end

At the end the clocks stop, every fault is mended, and the desks finish exchanging what they know.

## How actions are merged

Two actions are *concurrent* if neither desk had heard of the other's. A desk *refuses* an action that
its own view of the ticket doesn't allow. The rest are replayed in time order, and one that's
*overruled* has no effect.

- A pause or a resolution is overruled by a concurrent reply, or a concurrent move to a running state.
- A move is also overruled if the workflow doesn't allow it from the merged state, unless it restarts
  a stopped clock.
- A reply is never refused or overruled. It restarts a stopped clock, and so reopens a resolved ticket.
- A priority replaces those that its desk had seen. Of concurrent ones, the shortest promise wins.
- A deadline is missed in the first minute that leaves an unresolved ticket charged more than its
  priority then promises.

NOTES.md has the finer points. A desk's rules are in src/node.stet, src/replica.stet and
src/timeline.stet, and do no input or output.

## What's proved, and what's tested

Proved, for every input:
- Given a calendar and a ticket's phases, each working minute from the first phase to the end is
  counted once: as running if the clock ran in it, and otherwise as paused. The missed deadline is
  the first late minute, and there's none only if no minute was late.
- If a history ends up resolved, it has a resolution that had seen every reply.
- The clock is only ever stopped by an action that no concurrent one disagreed with. A move is
  overruled exactly when the rules above say so.
- The priority in force is the most urgent of those that haven't been replaced.
- Histories with the same events are identical, whatever order those arrived in. No desk's log has a
  gap or a repeat.

Only tested:
- That office hours, holidays and clock changes give the right calendar, and that a merged history
  gives the right phases and end. Both are compared with models that go minute by minute.
- That an action's record of what it had seen is true, which the proofs above take as given.
- That every desk ends up with each action once despite faults, and that an action with nothing
  concurrent stands.
- Reading scenarios, and the printed report.

Checked on every run: each desk works out each timeline itself, and the command panics if they differ.

A run of 220,000 actions on 20,000 tickets and five desks takes about 4 seconds and 900 MB. A desk
replays a ticket before each move, so one ticket's time grows as the square of its length. With one of
three desks pausing and resuming in turn, 5,000 moves take about 0.2 seconds, and 20,000 about 3.5.
