flight,from,to,departs,minutes,weekdays,first_date,last_date
KE10,BOS,LHR,21:30,390,,,
KE11,LHR,BOS,11:00,450,,,
KE20,ORD,LHR,18:10,470,1357,,
KE21,LHR,ORD,12:40,525,1246,,
KE30,SFO,AKL,22:15,790,246,,
KE31,AKL,SFO,19:30,735,146,,
KE40,HNL,AKL,23:00,555,37,,
KE41,AKL,HNL,10:10,530,26,,
KE50,SFO,HNL,09:15,330,,,
KE51,HNL,SFO,13:30,305,,,
KE52,SFO,HNL,17:20,330,,,
KE53,HNL,SFO,22:20,305,,,
KE100,BOS,ORD,06:30,165,123456,,
KE101,ORD,BOS,09:00,135,,,
KE102,BOS,ORD,13:10,165,,,
KE103,ORD,BOS,15:45,135,,,
KE104,BOS,ORD,18:00,165,123457,,
KE105,ORD,BOS,19:20,135,123457,,
KE200,ORD,DEN,09:20,160,,,
KE201,DEN,ORD,11:00,145,,,
KE202,ORD,DEN,16:30,160,,,
KE203,DEN,ORD,14:40,145,,,
KE300,DEN,SFO,06:40,165,,,
KE301,SFO,DEN,06:45,150,,,
KE302,DEN,SFO,12:00,165,,,
KE303,SFO,DEN,10:10,150,,,
KE304,DEN,SFO,18:50,165,,,
KE400,BOS,SFO,15:30,395,,,
KE401,SFO,BOS,22:10,335,,,
KE403,SFO,BOS,08:20,335,,,
KE500,ORD,SFO,10:00,280,,,
KE501,SFO,ORD,23:40,255,,,
KE502,ORD,SFO,17:15,280,,,
KE503,SFO,ORD,07:30,255,,,
