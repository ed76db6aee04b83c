parcel,class,value,exemptions
1 Oak St,Home,150000,Homestead
2 Oak St,Home,98500,
3 Oak St,Home,240000,Homestead
