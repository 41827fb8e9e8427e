driver,truck,shift,start,end,status,aboard,motion
Ann,T12,day,2027-01-06T06:00-06:00,2027-01-06T10:10-06:00,driving,yes,moving
Ann,T12,day,2027-01-06T10:10-06:00,2027-01-06T12:00-06:00,sleeper,yes,moving
Ann,T12,day,2027-01-06T12:00-06:00,2027-01-06T12:45-06:00,sleeper,yes,stopped
Ann,T12,day,2027-01-06T12:45-06:00,2027-01-06T16:00-06:00,sleeper,yes,moving
