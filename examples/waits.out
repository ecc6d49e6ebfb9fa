Ticket T-1: active, normal
  Timeline
    Mon 2027-01-11 09:00  north  open normal  active   normal  running 10 min
    Mon 2027-01-11 09:10  north  ask          waiting  normal  paused 50 min
    Mon 2027-01-11 10:00  south  reply        active   normal  running 10 min
    Mon 2027-01-11 10:10  north  reply        active   normal  running 15 min
    Mon 2027-01-11 10:25  north  answer       active   normal  running 55 min
    Mon 2027-01-11 11:20  north  answer       active   normal  running 20 min
    Mon 2027-01-11 11:40  south  reply        active   normal  running 20 min
  Waits
    Mon 2027-01-11 09:00  north  open normal  10 min  until 'ask' at north, Mon 2027-01-11 09:10     met
    Mon 2027-01-11 10:00  south  reply        80 min  until 'answer' at north, Mon 2027-01-11 11:20  MISSED at Mon 2027-01-11 11:00 (normal allows 60 min)
    Mon 2027-01-11 10:10  north  reply        15 min  until 'answer' at north, Mon 2027-01-11 10:25  met
    Mon 2027-01-11 11:40  south  reply        20 min  unanswered                                     40 of 60 min left
  Working minutes: 130 running, 50 paused
  Deadline: 350 of 480 min left

1 ticket, 0 missed deadlines. Every desk agrees.
4 waits, 1 missed, 1 unanswered.
Network: 33 messages sent, 3 lost, 0 repeated; 0 crashes.
