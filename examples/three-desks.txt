# One desk pauses a ticket, a second raises its priority and a third resolves it, and none of them
# can hear the others.
desks london leeds dublin
zone Europe/London
hours mon-fri 09:00-17:00

priority normal 480
priority urgent 120

state active running
state waiting paused
state resolved resolved
move pause from active to waiting
move resume from waiting to active
move resolve from active waiting to resolved
move reopen from resolved to active

delay 1-3
repeats 20%

2027-01-08 15:30 london open T-1 normal
2027-01-08 15:45 london open T-2 normal
2027-01-08 16:15 leeds disconnect
2027-01-08 16:15 dublin disconnect
2027-01-08 16:30 london pause T-1
2027-01-08 16:40 london pause T-2
2027-01-11 09:15 leeds priority T-1 urgent
2027-01-11 09:20 leeds priority T-2 urgent
2027-01-11 09:40 leeds reply T-2  # only leeds hears from this customer
2027-01-11 10:00 dublin resolve T-1
2027-01-11 10:05 dublin resolve T-2
2027-01-11 10:30 leeds reconnect
2027-01-11 10:30 dublin reconnect
2027-01-11 12:00 end
