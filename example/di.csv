driver,truck,shift,start,end,status,aboard,motion
Di,T7,day,2027-01-06T06:00-06:00,2027-01-06T14:00-06:00,sleeper,yes,moving
Di,T7,day,2027-01-06T14:00-06:00,2027-01-06T14:30-06:00,sleeper,yes,stopped
Di,T7,day,2027-01-06T14:30-06:00,2027-01-06T18:00-06:00,sleeper,yes,moving
