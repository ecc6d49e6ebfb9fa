Ticket T-1: done, low
  Timeline
    Mon 2027-01-11 09:00  north  open normal                  active  normal  running 20 min
    Mon 2027-01-11 09:20  north  priority low                 active  low     running 10 min
    Mon 2027-01-11 09:30  south  priority urgent (overruled)  active  low     running 10 min
    Mon 2027-01-11 09:40  south  hold                         vendor  low     paused 20 min
    Mon 2027-01-11 10:00  north  resolve                      done    low
  Overruled
    Mon 2027-01-11 09:30  south  priority urgent  outranked by 'priority low' at north, Mon 2027-01-11 09:20
  Working minutes: 40 running, 20 paused
  Deadline: met

Ticket T-2: active, normal
  Timeline
    Mon 2027-01-11 09:00  north  open normal          active  normal  running 50 min
    Mon 2027-01-11 09:50  south  reply                active  normal  running 10 min
    Mon 2027-01-11 10:00  north  resolve (overruled)  active  normal  running 60 min
  Overruled
    Mon 2027-01-11 10:00  north  resolve  hadn't seen 'reply' at south, Mon 2027-01-11 09:50
  Working minutes: 120 running, 0 paused
  Deadline: 360 of 480 min left

2 tickets, 0 missed deadlines. Every desk agrees.
Network: 22 messages sent, 6 lost, 0 repeated; 0 crashes.
