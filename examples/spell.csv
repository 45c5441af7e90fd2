day,in,mid,out
Mon,1000,1000,1000
Tue,0,0,0
Wed,1000,1100,1000
Thu,2000,2200,2000
Fri,1500,1650,1500
Sat,0,0,0
Sun,1200,1200,1200
