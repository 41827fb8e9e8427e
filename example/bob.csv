driver,truck,shift,start,end,status,aboard,motion
Bob,T12,day,2027-01-06T06:00-06:00,2027-01-06T10:00-06:00,sleeper,yes,moving
Bob,T12,day,2027-01-06T10:00-06:00,2027-01-06T12:00-06:00,driving,yes,moving
Bob,T12,day,2027-01-06T12:00-06:00,2027-01-06T12:45-06:00,off_duty,no,stopped
Bob,T12,day,2027-01-06T12:45-06:00,2027-01-06T16:00-06:00,driving,yes,moving
