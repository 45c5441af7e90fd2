day,raw,sludge,filtered,clearwell,supply,sample,rinse
Mon,5310,148,4860,120,4725,6,3
Tue,5620,161,5135,-85,5230,6,4
Wed,5085,139,4668,40,4610,5,3
