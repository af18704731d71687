#!/usr/bin/env python3
"""Checks that a fare's conditions don't make the built program much slower to start, and
that a limit takes about as long as the start at most, however many fares it rules out. Nor do many
fares at one price slow the start much more than they do at different prices.

The airline has 10 flights a day between any two of its 6 airports, so each route has hundreds of
journeys a day. Times are of the processor, and are only compared with each other, so that the
machine's speed and load don't matter.
"""
import itertools, os, random, sys

sys.dont_write_bytecode = True
from terminal import PROGRAM, Terminal

PLACES = [f"A{number}" for number in range(6)]
ROUTES = list(itertools.permutations(PLACES, 2))
CONDITIONS = ["weekdays", "first_date", "last_date", "advance_days", "max_stops", "via",
              "min_nights", "max_nights", "saturday_night", "mixes"]
MOST_TIMES_SLOWER = 4
MOST_NOISE = 1.5  # how much two timings of the same work can differ


def save(name, header, rows):
    with open(f"busy/{name}.csv", "w") as file:
        file.write("\n".join([header, *rows]) + "\n")


def write_timetable():
    os.makedirs("busy", exist_ok=True)
    rng = random.Random(1)
    save("airports", "code,city,time_zone,min_connection,max_connection",
         [f"{code},City {code},America/New_York,45,240" for code in PLACES])
    save("flights", "flight,from,to,departs,minutes,weekdays,first_date,last_date",
         [f"K{start}{end}{hour},{start},{end},{hour:02}:{rng.randrange(60):02},"
          f"{rng.randrange(50, 120)},,," for start, end in ROUTES for hour in range(4, 24, 2)])


def write_fares(*fares, step=20):
    """Gives every route a fare for each set of conditions, each `step` dearer than the last."""
    save("fares", "fare,from,to,price," + ",".join(CONDITIONS),
         [f"F{at},{start},{end},{100 + step * at},"
          + ",".join(str(conditions.get(name, "")) for name in CONDITIONS)
          for start, end in ROUTES for at, conditions in enumerate(fares)])


def seconds_to_start(**conditions):
    write_fares(conditions)
    return seconds_to_run("q", days=42)


def seconds_to_run(keys, days):
    """Types these keys at the first screen. The last of them has to quit."""
    before = os.times().children_user
    with Terminal() as terminal:
        terminal.launch([PROGRAM, "busy", "--now", "2027-03-01T12:00:00Z", "--days", str(days)])
        terminal.wait_until(lambda: b"200.00" in terminal.drawn, "there's no first screen")
        terminal.type(keys)
        assert terminal.wait_for_exit() == 0
    return os.times().children_user - before


write_timetable()
usual = seconds_to_start(min_nights=3)
too_slow = []
for conditions in [
    {},
    {"weekdays": "6"},
    {"first_date": "2027-03-20"},
    {"last_date": "2027-03-20"},
    {"advance_days": 14},
    {"max_stops": 1},
    {"via": "A0 A1 A2"},
    {"min_nights": 21},
    {"max_nights": 0},
    {"saturday_night": "yes"},
    {"saturday_night": "yes", "max_nights": 3},
    {"mixes": "no"},
]:
    seconds = seconds_to_start(**conditions)
    report = f"{conditions}: {seconds:.2f} s, against {usual:.2f} s"
    print(report)
    if seconds > MOST_TIMES_SLOWER * usual:
        too_slow.append(report)

for name, fares in [
    ("20 fares", [{"min_nights": at % 4} for at in range(20)]),
    ("a fare for each day", [{"first_date": f"2027-03-{day:02}", "last_date": f"2027-03-{day:02}"}
                             for day in range(1, 23)]),
]:
    write_fares(*fares)
    apart = seconds_to_run("q", days=21)
    write_fares(*fares, step=0)
    tied = seconds_to_run("q", days=21)
    report = f"{name} at one price: {tied:.2f} s, against {apart:.2f} s"
    print(report)
    if tied > MOST_TIMES_SLOWER * apart:
        too_slow.append(report)

write_fares(*[{"min_nights": max(7 - at, 0), "max_nights": 14 + 3 * at, "saturday_night": "yes"}
              for at in range(9)], {})
for limit in ["nights 0", "nights 2", "nights 17", "home lands by 7 Mar", "home lands by 23:00"]:
    # Noise only adds time, so a slow run is repeated, and the best one counts.
    start = both = float("inf")
    for _ in range(4):
        start = min(start, seconds_to_run("q", days=21))
        both = min(both, seconds_to_run(f"l{limit}\rq", days=21))
        if both - start <= MOST_NOISE * start:
            break
    report = f"{limit}: {both - start:.2f} s, against {start:.2f} s"
    print(report)
    if both - start > MOST_NOISE * start:
        too_slow.append(report)
assert not too_slow, too_slow
