desks north south
hours mon-fri 09:00-17:00
priority normal 120
state active running
state done resolved
move resolve from active to done

2027-01-11 09:00 north open T-1 normal
2027-01-11 09:10 south disconnect
2027-01-11 09:30 south reply T-1
2027-01-11 10:00 north resolve T-1
2027-01-11 12:00 end
