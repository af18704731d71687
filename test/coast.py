"""A small airline that flies between Boston and San Francisco, for the scripts."""
import os

AIRPORTS = """code,city,time_zone,min_connection,max_connection
BOS,Boston,America/New_York,45,240
ORD,Chicago,America/Chicago,45,240
SFO,San Francisco,America/Los_Angeles,45,240
"""
FLIGHTS = """flight,from,to,departs,minutes,weekdays,first_date,last_date
K1,BOS,SFO,08:00,390,,,
K3,BOS,SFO,17:00,390,,,
K2,SFO,BOS,08:00,330,,,
K4,SFO,BOS,22:00,330,,,
K6,SFO,ORD,09:00,240,,,
K8,ORD,BOS,16:00,135,,,
"""
FARES = """fare,from,to,price,weekdays,first_date,last_date,advance_days,max_stops,via,\
min_nights,max_nights,saturday_night,mixes
FLEX,BOS,SFO,300,,,,,,,,,,
FLEX,SFO,BOS,300,,,,,,,,,,
SAVER,BOS,SFO,100,,,,,,,3,,yes,
SAVER,SFO,BOS,100,,,,,,,3,,yes,
"""


def write_coast():
    os.makedirs("coast")
    for name, rows in [("airports", AIRPORTS), ("flights", FLIGHTS), ("fares", FARES)]:
        with open(f"coast/{name}.csv", "w") as file:
            file.write(rows)
