parcel,class,value,exemptions
1 Main St,Commercial,612300,
2 Main St,Commercial,288400,
5 Main St,Commercial,431900,
9 Main St,Commercial,540000,Charitable
3 Elm St,Residential,214700,Homestead
4 Elm St,Residential,187250,Homestead;Veteran
7 Elm St,Residential,263100,Homestead
8 Elm St,Residential,241800,
12 Elm St,Residential,305600,Homestead
1 Pond Rd,Residential,498200,
2 Pond Rd,Residential,376450,Homestead
6 Pond Rd,Residential,352900,Homestead;Veteran
10 Pond Rd,Residential,22500,Homestead
2 Mill Ln,Residential,156300,Homestead
3 Mill Ln,Residential,171900,Homestead
5 Mill Ln,Residential,228350,Homestead
14 Ridge Rd,Residential,419000,Homestead
20 Ridge Rd,Farm,734500,Homestead
31 Ridge Rd,Farm,918700,Homestead;Veteran
40 Ridge Rd,Farm,1265000,
