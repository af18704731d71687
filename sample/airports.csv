code,city,time_zone,min_connection,max_connection
AKL,Auckland,Pacific/Auckland,55,360
BOS,Boston,America/New_York,40,300
DEN,Denver,America/Denver,35,240
HNL,Honolulu,Pacific/Honolulu,60,360
LHR,London,Europe/London,90,360
ORD,Chicago,America/Chicago,50,300
SFO,San Francisco,America/Los_Angeles,50,360
