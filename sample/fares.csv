fare,from,to,price,weekdays,first_date,last_date,advance_days,max_stops,via,min_nights,max_nights,saturday_night,mixes
SAVER,BOS,ORD,89.00,1234,,,14,0,,3,30,yes,no
VALUE,BOS,ORD,133.50,,,,7,0,,2,90,,
FLEX,BOS,ORD,222.00,,,,,0,,,,,
SAVER,ORD,BOS,89.00,1234,,,14,0,,3,30,yes,no
VALUE,ORD,BOS,133.50,,,,7,0,,2,90,,
FLEX,ORD,BOS,222.00,,,,,0,,,,,
SAVER,BOS,DEN,139.00,1234,,,14,1,ORD,3,30,yes,no
VALUE,BOS,DEN,208.50,,,,7,,ORD,2,90,,
FLEX,BOS,DEN,347.00,,,,,,ORD,,,,
SAVER,DEN,BOS,139.00,1234,,,14,1,ORD,3,30,yes,no
VALUE,DEN,BOS,208.50,,,,7,,ORD,2,90,,
FLEX,DEN,BOS,347.00,,,,,,ORD,,,,
SAVER,BOS,SFO,179.00,1234,,,14,1,ORD DEN,3,30,yes,no
VALUE,BOS,SFO,268.50,,,,7,,ORD DEN,2,90,,
FLEX,BOS,SFO,447.00,,,,,,ORD DEN,,,,
SAVER,SFO,BOS,179.00,1234,,,14,1,ORD DEN,3,30,yes,no
VALUE,SFO,BOS,268.50,,,,7,,ORD DEN,2,90,,
FLEX,SFO,BOS,447.00,,,,,,ORD DEN,,,,
SAVER,BOS,HNL,329.00,1234,,,14,1,ORD DEN SFO,3,30,yes,no
VALUE,BOS,HNL,493.50,,,,7,,ORD DEN SFO,2,90,,
FLEX,BOS,HNL,822.00,,,,,,ORD DEN SFO,,,,
SAVER,HNL,BOS,329.00,1234,,,14,1,ORD DEN SFO,3,30,yes,no
VALUE,HNL,BOS,493.50,,,,7,,ORD DEN SFO,2,90,,
FLEX,HNL,BOS,822.00,,,,,,ORD DEN SFO,,,,
SAVER,BOS,LHR,289.00,1234,,,14,1,ORD,3,30,yes,no
VALUE,BOS,LHR,433.50,,,,7,,ORD,2,90,,
FLEX,BOS,LHR,722.00,,,,,,ORD,,,,
SAVER,LHR,BOS,289.00,1234,,,14,1,ORD,3,30,yes,no
VALUE,LHR,BOS,433.50,,,,7,,ORD,2,90,,
FLEX,LHR,BOS,722.00,,,,,,ORD,,,,
SAVER,BOS,AKL,689.00,1234,,,14,1,ORD SFO HNL,3,30,yes,no
VALUE,BOS,AKL,1033.50,,,,7,,ORD SFO HNL,2,90,,
FLEX,BOS,AKL,1722.00,,,,,,ORD SFO HNL,,,,
SAVER,AKL,BOS,689.00,1234,,,14,1,ORD SFO HNL,3,30,yes,no
VALUE,AKL,BOS,1033.50,,,,7,,ORD SFO HNL,2,90,,
FLEX,AKL,BOS,1722.00,,,,,,ORD SFO HNL,,,,
SAVER,ORD,DEN,79.00,1234,,,14,0,,3,30,yes,no
VALUE,ORD,DEN,118.50,,,,7,0,,2,90,,
FLEX,ORD,DEN,197.00,,,,,0,,,,,
SAVER,DEN,ORD,79.00,1234,,,14,0,,3,30,yes,no
VALUE,DEN,ORD,118.50,,,,7,0,,2,90,,
FLEX,DEN,ORD,197.00,,,,,0,,,,,
SAVER,ORD,SFO,149.00,1234,,,14,1,DEN,3,30,yes,no
VALUE,ORD,SFO,223.50,,,,7,,DEN,2,90,,
FLEX,ORD,SFO,372.00,,,,,,DEN,,,,
SAVER,SFO,ORD,149.00,1234,,,14,1,DEN,3,30,yes,no
VALUE,SFO,ORD,223.50,,,,7,,DEN,2,90,,
FLEX,SFO,ORD,372.00,,,,,,DEN,,,,
SAVER,ORD,HNL,299.00,1234,,,14,1,DEN SFO,3,30,yes,no
VALUE,ORD,HNL,448.50,,,,7,,DEN SFO,2,90,,
FLEX,ORD,HNL,747.00,,,,,,DEN SFO,,,,
SAVER,HNL,ORD,299.00,1234,,,14,1,DEN SFO,3,30,yes,no
VALUE,HNL,ORD,448.50,,,,7,,DEN SFO,2,90,,
FLEX,HNL,ORD,747.00,,,,,,DEN SFO,,,,
SAVER,ORD,LHR,319.00,1234,,,14,1,BOS,3,30,yes,no
VALUE,ORD,LHR,478.50,,,,7,,BOS,2,90,,
FLEX,ORD,LHR,797.00,,,,,,BOS,,,,
SAVER,LHR,ORD,319.00,1234,,,14,1,BOS,3,30,yes,no
VALUE,LHR,ORD,478.50,,,,7,,BOS,2,90,,
FLEX,LHR,ORD,797.00,,,,,,BOS,,,,
SAVER,DEN,SFO,69.00,1234,,,14,0,,3,30,yes,no
VALUE,DEN,SFO,103.50,,,,7,0,,2,90,,
FLEX,DEN,SFO,172.00,,,,,0,,,,,
SAVER,SFO,DEN,69.00,1234,,,14,0,,3,30,yes,no
VALUE,SFO,DEN,103.50,,,,7,0,,2,90,,
FLEX,SFO,DEN,172.00,,,,,0,,,,,
SAVER,DEN,LHR,369.00,1234,,,14,1,ORD BOS,3,30,yes,no
VALUE,DEN,LHR,553.50,,,,7,,ORD BOS,2,90,,
FLEX,DEN,LHR,922.00,,,,,,ORD BOS,,,,
SAVER,LHR,DEN,369.00,1234,,,14,1,ORD BOS,3,30,yes,no
VALUE,LHR,DEN,553.50,,,,7,,ORD BOS,2,90,,
FLEX,LHR,DEN,922.00,,,,,,ORD BOS,,,,
SAVER,SFO,HNL,169.00,1234,,,14,0,,3,30,yes,no
VALUE,SFO,HNL,253.50,,,,7,0,,2,90,,
FLEX,SFO,HNL,422.00,,,,,0,,,,,
SAVER,HNL,SFO,169.00,1234,,,14,0,,3,30,yes,no
VALUE,HNL,SFO,253.50,,,,7,0,,2,90,,
FLEX,HNL,SFO,422.00,,,,,0,,,,,
SAVER,SFO,LHR,399.00,1234,,,14,1,DEN ORD BOS,3,30,yes,no
VALUE,SFO,LHR,598.50,,,,7,,DEN ORD BOS,2,90,,
FLEX,SFO,LHR,997.00,,,,,,DEN ORD BOS,,,,
SAVER,LHR,SFO,399.00,1234,,,14,1,DEN ORD BOS,3,30,yes,no
VALUE,LHR,SFO,598.50,,,,7,,DEN ORD BOS,2,90,,
FLEX,LHR,SFO,997.00,,,,,,DEN ORD BOS,,,,
SAVER,SFO,AKL,549.00,1234,,,14,1,HNL,3,30,yes,no
VALUE,SFO,AKL,823.50,,,,7,,HNL,2,90,,
FLEX,SFO,AKL,1372.00,,,,,,HNL,,,,
SAVER,AKL,SFO,549.00,1234,,,14,1,HNL,3,30,yes,no
VALUE,AKL,SFO,823.50,,,,7,,HNL,2,90,,
FLEX,AKL,SFO,1372.00,,,,,,HNL,,,,
SAVER,HNL,AKL,379.00,1234,,,14,0,,3,30,yes,no
VALUE,HNL,AKL,568.50,,,,7,0,,2,90,,
FLEX,HNL,AKL,947.00,,,,,0,,,,,
SAVER,AKL,HNL,379.00,1234,,,14,0,,3,30,yes,no
VALUE,AKL,HNL,568.50,,,,7,0,,2,90,,
FLEX,AKL,HNL,947.00,,,,,0,,,,,
