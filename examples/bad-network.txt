# A slow, lossy network with crashes, and a workflow with more states. Try it with other seeds.
desks boston denver austin
zone America/New_York
hours mon-fri 08:00-12:00 13:00-18:00
hours sat 10:00-14:00
holiday 2027-01-18

priority low 1200
priority normal 480
priority urgent 90

state new running
state active running
state with-customer paused
state with-vendor paused
state solved resolved
reply to active
move accept from new to active
move ask-customer from new active to with-customer
move ask-vendor from active to with-vendor
move resume from with-customer with-vendor to active
move solve from active with-customer to solved

delay 2-25
loss 25%
repeats 25%
crashes 10% for 10-45

2027-01-15 08:30 boston open #41 normal
2027-01-15 08:31 denver accept #41
2027-01-15 09:00 austin open #42 low
2027-01-15 11:00 boston accept #41
2027-01-15 14:00 denver priority #42 urgent
2027-01-15 14:01 austin priority #42 normal
2027-01-15 15:00 denver ask-customer #42
2027-01-15 16:00 boston ask-vendor #41
2027-01-15 16:01 austin solve #41
2027-01-15 17:30 denver crash
2027-01-16 11:00 denver reply #42  # this waits in denver's inbox
2027-01-16 13:00 boston solve #42
2027-01-19 08:30 denver restart
2027-01-19 10:00 boston resume #41
2027-01-19 15:00 boston solve #41
2027-01-19 18:00 end
