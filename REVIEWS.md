# Reviews

## 2027-01-07, after the lead desk was added (2f49d23)

**No bug found.** Some documented cases could still hurt a user, and are listed below for the owner.

### What was tried
- 4,000 random scenarios against a separate model that goes minute by minute. They had random
  workflows, hours and holidays, one to four desks, any lead or none, cut links and crashes, in ten
  zones, mostly around a change of the clocks. Every ticket's timeline, overrulings, refusals, waits,
  minutes and deadline matched.
- The same scripts with many actions in one minute, under delays, and up to 100% loss, repeats and
  crashes. Each action was printed once, each opening came first, and no priority of the lead's was
  overruled.
- Mistaken `lead` lines; names in other scripts, and `#0` and `end` as tickets; tabs, CRLF and a
  byte-order mark; an empty, doubled or cut-short file; a link, a pipe, a folder, a full disk, and the
  report fed back in; the years 0 and 9999; huge delays and seeds.
- 200,000 actions over a faulty network, 100 and 400 desks, 50 desks reconnecting at once, and 100,000
  actions on one ticket. That last was the slowest, at 12 seconds.

### For the owner to decide
The worst is first. Each is as README.md or NOTES.md says. Cases 1 to 4 use these declarations, with
`east` added to the desks in case 2. Their lines are dated 2027-01-11, and they end at 17:00.

    desks north south
    lead north
    hours mon-fri 09:00-17:00
    priority low 960
    priority normal 480
    priority urgent 60
    state active running
    state second running
    state vendor paused
    state done resolved
    move escalate from active to second
    move hold from active second to vendor
    move resume from vendor to active
    move resolve from active second to done

1. **A ticket that the lead resolved can still stay on hold,** which is what `lead` was meant to stop.

       09:00 north open T normal
       09:10 south disconnect
       09:20 south escalate T
       09:30 south hold T
       10:00 north resolve T

   The resolution is overruled, as it "hadn't seen 'escalate'", and T ends in `vendor`. This is the open
   question in NOTES.md, but here no customer replied, and overruling the lead doesn't even keep the
   clock running: T is paused from 09:30 to the end. The same rule can cause a miss. If T is urgent,
   the lead resolves it at 09:20, and south escalates it at 16:00, it's `MISSED` at 10:00. Should a move
   from one running state to another count as disagreeing with the lead?

2. **A desk that repeats the lead's priority can undo it.**

       09:00 north open T normal
       09:10 south disconnect
       09:20 north priority T low
       09:30 south priority T urgent
       11:00 east priority T low

   T turns urgent at 11:00 and is `MISSED` at once, while south's choice is still listed as overruled.
   Without east's line, T stays low, with 480 minutes left. Should choosing the same priority again
   count as replacing the lead's?

3. **A move that changed nothing can undo a resolution that had seen every reply.**

       09:00 north open T normal
       09:10 south disconnect
       09:20 south reply T
       09:30 south resolve T
       09:40 north hold T
       09:50 north resume T

   The hold is overruled, so there's nothing to resume. But the resume overrules the resolution, and T
   runs all day.

4. **A deadline can be met with more minutes than its priority allows.** Open T as normal at 09:00, and
   at 12:00 make it urgent and resolve it. It's `done, urgent`, with 180 minutes of 60, and `met`.
   Resolved at 12:01, it's `MISSED`.

5. **A script can't name the second of two hours when the clocks go back.** In Europe/London on
   2027-10-31, with round-the-clock hours, a ticket that's opened at 00:50 and resolved at the second
   01:30 is charged 40 minutes, and not 100. The report's `BST` is the only sign. A line at the second
   01:10 can't follow one at the first 01:50.

6. **Quick restarts can take more memory than README.md's figure.** 10,000 openings in one minute, under
   `delay 1-5` and `crashes 20% for 0`, took 3.5 GB spread over three desks, and 8 GB over five.

## 2027-01-07, a second look: the network, the zones and many desks (dd769f1)

**Two bugs, neither in how actions are merged or minutes are counted.** One more case is for the owner.

### What was tried
- The network's timing, on thousands of random scenarios. News never arrived sooner than the delays, cuts
  and crashes allow, and it reached every desk that could be reached before the final mending.
- 3,000 scenarios with no lead, against the build from before `lead`: the same bytes, faults or not. On a
  perfect network, neither the seed nor the other tickets changed a ticket's report.
- All 598 zones, over five years from 2024 to 2100, against Python's reading of the same zone data.
  Every count of working minutes matched.
- 40,000 copies of the examples with words or lines changed: no panic, and only exit codes 0 and 2.
- Many desks together with many actions, on a network that's whole, split in two, a star, or very lossy.

The inputs below use these declarations, after their own `desks` line.

    hours mon-fri 09:00-17:00
    priority normal 480
    state active running
    state waiting paused
    state done resolved
    move pause from active to waiting
    move resolve from active waiting to done

### Bugs
1. **With many desks, a small scenario takes gigabytes, and a larger one minutes.**

   *Input:* desks `d0` to `d99`, on a perfect network. Ticket n is opened, paused, replied to and resolved
   at desk n mod 100, one ticket after another. The actions are 3 minutes apart from 2027-01-11 09:00,
   and the end is 3 minutes after the last. To split the network, each of `d0` to `d49` first disconnects
   from `d50` to `d99`, and never reconnects.

   *Right answer:* the report, in seconds and in far less memory. README.md says that 100 desks take
   23 MB, and that 220,000 actions take 2 seconds and 900 MB on five. It names three things that can take
   much memory from a small scenario, and neither a split nor actions at many desks is among them.

   *What it did:* it finished, but at this cost. The slowest took 226 seconds in another run.

   | Desks | Actions | Network | File   | Time  | Memory  |
   |-------|---------|---------|--------|-------|---------|
   | 5     | 20,000  | whole   | 676 KB | 0.2 s | 0.1 GB  |
   | 50    | 20,000  | whole   | 692 KB | 15 s  | 2.7 GB  |
   | 100   | 20,000  | whole   | 694 KB | 95 s  | 8.6 GB  |
   | 100   | 4,000   | whole   | 136 KB | 19 s  | 1.8 GB  |
   | 100   | 4,000   | split   | 147 KB | 15 s  | 11.0 GB |

2. **A no-break space before a comment on the `desks` line changes the report, with no warning.** Text
   that's pasted from a web page often has them.

   *Input:* `desks north south ␣# two offices`, where ␣ is U+00A0, and this script, dated 2027-01-11.

       09:00 north open T normal
       09:10 south disconnect north
       09:20 south reply T
       10:00 north resolve T
       17:00 end

   *Right answer:* what it prints with a plain space, since to anyone who reads the line the # stands
   alone, which NOTES.md says begins a comment. North can't have seen the reply, so its resolution is
   overruled, and T is `active` with 480 running minutes. Refusing the line would do too, as it does when
   the no-break space follows the #.

   *What it did:* it exited with 0, and T is `done` with 60 running minutes and nothing overruled, as if
   there were more desks to carry the reply. `desks north south // two offices` does the same. The report
   doesn't list the desks, so only the count of messages gives it away.

### For the owner to decide
1. **News can take four times the longest delay, though nothing is lost.** Use `desks north south` and
   `delay 1-30`.

       09:00 north open U normal
       09:00 north open T normal
       10:30 south resolve T
       17:00 end

   With the default seed, south's resolution is refused, as "the desk hadn't heard of the ticket", 90
   minutes after the opening. That's so for 79 of the seeds 0 to 199, and for 16 if south waits until
   11:00. Without the unrelated ticket U, no seed refuses it, even at 09:31. Neither README.md nor NOTES.md
   says that news can be later than `delay`. Should it be?
