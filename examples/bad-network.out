Ticket #41: solved, normal
  Timeline
    Fri 2027-01-15 08:30  boston  open normal        new          normal  running 150 min
    Fri 2027-01-15 11:00  boston  accept             active       normal  running 240 min
    Fri 2027-01-15 16:00  boston  ask-vendor         with-vendor  normal  paused 1 min
    Fri 2027-01-15 16:01  austin  solve (overruled)  with-vendor  normal  paused 479 min
    Tue 2027-01-19 10:00  boston  resume             active       normal  running 240 min
    Tue 2027-01-19 15:00  boston  solve              solved       normal
  Overruled
    Fri 2027-01-15 16:01  austin  solve  not allowed once the ticket was with-vendor
  Refused
    Fri 2027-01-15 08:31  denver  accept  the desk hadn't heard of the ticket
  Working minutes: 630 running, 480 paused
  Deadline: MISSED at Tue 2027-01-19 11:30 (normal allows 480 min)

Ticket #42: active, urgent
  Timeline
    Fri 2027-01-15 09:00  austin  open low                     new            low     running 240 min
    Fri 2027-01-15 14:00  denver  priority urgent              new            urgent  running 1 min
    Fri 2027-01-15 14:01  austin  priority normal (overruled)  new            urgent  running 59 min
    Fri 2027-01-15 15:00  denver  ask-customer                 with-customer  urgent  paused 240 min
    Sat 2027-01-16 11:00  denver  reply                        active         urgent  running 120 min
    Sat 2027-01-16 13:00  boston  solve (overruled)            active         urgent  running 600 min
  Overruled
    Fri 2027-01-15 14:01  austin  priority normal  outranked by 'priority urgent' at denver, Fri 2027-01-15 14:00
    Sat 2027-01-16 13:00  boston  solve            hadn't seen 'reply' at denver, Sat 2027-01-16 11:00
  Working minutes: 1020 running, 240 paused
  Deadline: MISSED at Fri 2027-01-15 14:00 (urgent allows 90 min)

2 tickets, 2 missed deadlines. Every desk agrees.
Network: 171 messages sent, 38 lost, 37 repeated; 2 crashes.
