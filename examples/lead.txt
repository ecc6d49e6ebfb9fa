# The supervisors sit at north, and south is cut off. North's resolution and its priority prevail
# over what south did, but not over a reply that north hadn't seen.
desks north south
lead north
hours mon-fri 09:00-17:00

priority low 960
priority normal 480
priority urgent 60

state active running
state vendor paused
state done resolved
move hold from active to vendor
move resolve from active to done

2027-01-11 09:00 north open T-1 normal
2027-01-11 09:00 north open T-2 normal
2027-01-11 09:10 south disconnect
2027-01-11 09:20 north priority T-1 low
2027-01-11 09:30 south priority T-1 urgent
2027-01-11 09:40 south hold T-1
2027-01-11 09:50 south reply T-2
2027-01-11 10:00 north resolve T-1
2027-01-11 10:00 north resolve T-2
2027-01-11 10:30 south reconnect
2027-01-11 11:00 end
