driver,truck,shift,start,end,status,aboard,motion
Cy,T7,day,2027-01-06T06:00-06:00,2027-01-06T14:00-06:00,driving,yes,moving
Cy,T7,day,2027-01-06T14:00-06:00,2027-01-06T14:30-06:00,on_duty,yes,stopped
Cy,T7,day,2027-01-06T14:30-06:00,2027-01-06T18:00-06:00,driving,yes,moving
