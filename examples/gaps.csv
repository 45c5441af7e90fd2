day,in,mid,out
Mon,1000,1000,1000
Tue,1200,,1200
Wed,,,
