parcel,class,value,exemptions,districts
1 Main St,Residential,200000,Homestead;Veteran,Village;North Fire
2 Main St,Residential,90000,Homestead;Senior,Village;North Fire
3 Main St,Residential,241800,,Village;North Fire
4 Ridge Rd,Farm,500000,Veteran,South Fire
5 Ridge Rd,Residential,156300,Homestead,South Fire
6 Pond Rd,Residential,310000,Senior,North Fire
7 Far Ln,Farm,120500,,
