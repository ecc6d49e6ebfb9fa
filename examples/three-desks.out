Ticket T-1: resolved, urgent
  Timeline
    Fri 2027-01-08 15:30  london  open normal      active    normal  running 60 min
    Fri 2027-01-08 16:30  london  pause            waiting   normal  paused 45 min
    Mon 2027-01-11 09:15  leeds   priority urgent  waiting   urgent  paused 45 min
    Mon 2027-01-11 10:00  dublin  resolve          resolved  urgent
  Working minutes: 60 running, 90 paused
  Deadline: met

Ticket T-2: active, urgent
  Timeline
    Fri 2027-01-08 15:45  london  open normal          active  normal  running 55 min
    Fri 2027-01-08 16:40  london  pause (overruled)    active  normal  running 40 min
    Mon 2027-01-11 09:20  leeds   priority urgent      active  urgent  running 20 min
    Mon 2027-01-11 09:40  leeds   reply                active  urgent  running 25 min
    Mon 2027-01-11 10:05  dublin  resolve (overruled)  active  urgent  running 115 min
  Overruled
    Fri 2027-01-08 16:40  london  pause    hadn't seen 'reply' at leeds, Mon 2027-01-11 09:40
    Mon 2027-01-11 10:05  dublin  resolve  hadn't seen 'reply' at leeds, Mon 2027-01-11 09:40
  Working minutes: 255 running, 0 paused
  Deadline: MISSED at Mon 2027-01-11 09:45 (urgent allows 120 min)

2 tickets, 1 missed deadline. Every desk agrees.
Network: 82 messages sent, 14 lost, 12 repeated; 0 crashes.
