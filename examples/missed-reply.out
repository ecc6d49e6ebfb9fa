Ticket T-1: active, normal
  Timeline
    Mon 2027-01-11 09:00  north  open normal          active  normal  running 30 min
    Mon 2027-01-11 09:30  south  reply                active  normal  running 30 min
    Mon 2027-01-11 10:00  north  resolve (overruled)  active  normal  running 120 min
  Overruled
    Mon 2027-01-11 10:00  north  resolve  hadn't seen 'reply' at south, Mon 2027-01-11 09:30
  Working minutes: 180 running, 0 paused
  Deadline: MISSED at Mon 2027-01-11 11:00 (normal allows 120 min)

1 ticket, 1 missed deadline. Every desk agrees.
Network: 17 messages sent, 2 lost, 0 repeated; 0 crashes.
