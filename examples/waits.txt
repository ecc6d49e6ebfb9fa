# The customer writes to both desks while they can't hear each other. North's next answer had only
# seen one of those replies, so the other goes on waiting.
desks north south
hours mon-fri 09:00-17:00

priority normal 480 answer 60
priority urgent 120 answer 15

state active running
state waiting paused
state done resolved
move ask from active to waiting
move resolve from active waiting to done
answers ask

2027-01-11 09:00 north open T-1 normal
2027-01-11 09:10 north ask T-1
2027-01-11 09:30 south disconnect
2027-01-11 10:00 south reply T-1
2027-01-11 10:10 north reply T-1
2027-01-11 10:25 north answer T-1
2027-01-11 11:00 south reconnect
2027-01-11 11:20 north answer T-1
2027-01-11 11:40 south reply T-1
2027-01-11 12:00 end
