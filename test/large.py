#!/usr/bin/env python3
"""Books a trip on a mid-sized airline, with a year of flights on sale, through the built program.

The airline has 60 airports, 3 hubs, about 400 flights a day and 3 fares between any two airports.
The script first sets a limit on nights, marks a trip, tries to print a flight that has left, and
updates, typing keys that have to be dropped. It goes back to the mark, and undoes that. Then it takes
the last flight home first, and checks that the price that it saw is printed, for a stay within the
limit.
"""
import os, random, re, subprocess, sys, time

sys.dont_write_bytecode = True
from terminal import PROGRAM, Terminal, words

HUBS = ["H0", "H1", "H2"]
SPOKES = [f"S{number}" for number in range(57)]
# Each zone's time at 12:00 UTC on the day of booking.
ZONES = {"America/New_York": "07:00", "America/Chicago": "06:00", "America/Los_Angeles": "04:00",
         "Europe/London": "12:00"}
rng = random.Random(1)


def save(name, header, rows):
    with open(f"large/{name}.csv", "w") as file:
        file.write("\n".join([header, *rows]) + "\n")


def write_airline():
    os.makedirs("large", exist_ok=True)
    places = HUBS + SPOKES
    zones = {code: rng.choice(list(ZONES)) for code in places}
    save("airports", "code,city,time_zone,min_connection,max_connection",
         [f"{code},City {code},{zones[code]},45,240" for code in places])

    hops = [(one, other) for one in HUBS for other in HUBS if one != other] * 10
    for spoke in SPOKES:
        for hub in rng.choices(HUBS, k=3):
            hops += [(spoke, hub), (hub, spoke)]
    save("flights", "flight,from,to,departs,minutes,weekdays,first_date,last_date",
         [f"K{number},{start},{end},{rng.randrange(6, 23):02}:{rng.randrange(60):02},"
          f"{rng.randrange(50, 300)},,," for number, (start, end) in enumerate(hops)]
         + [f"SOON,H0,H1,{ZONES[zones['H0']]},60,,2027-03-01,2027-03-01"])

    fares = []
    for start in places:
        for end in places:
            if start != end:
                price = rng.randrange(80, 400)
                fares += [f"SAVER,{start},{end},{price},1234,,,14,1,,3,30,yes,no",
                          f"VALUE,{start},{end},{price + 90},,,,7,,,2,90,,",
                          f"FLEX,{start},{end},{price * 3},,,,,,,,,,"]
    save("fares", "fare,from,to,price,weekdays,first_date,last_date,advance_days,max_stops,via,"
         "min_nights,max_nights,saturday_night,mixes", fares)


def press(terminal, keys, expected, bottom_line="q quit"):
    """Types the keys, and returns the screen once it shows `expected`."""
    def screen():
        return words(terminal.drawn.decode(errors="ignore"))

    start, terminal.drawn = time.monotonic(), b""
    if keys:
        terminal.type(keys + "\x0c")  # Ctrl-L draws the whole screen again.
    terminal.wait_until(lambda: re.search(f"{expected}.*{bottom_line}$", screen()), f"no {expected}")
    print(f"{keys[:20]!r}: {time.monotonic() - start:.2f} s")
    return screen()


def flights_on_show(screen):
    flights = re.findall(r"K\d+ \w+ \w+ \d+ \w+ \d+", screen.rpartition("Out: ")[2])
    assert len(flights) >= 2, screen
    return flights


write_airline()
with Terminal() as terminal:
    program = terminal.launch([PROGRAM, "large", "--now", "2027-03-01T11:59:59Z"],
                              stdout=subprocess.PIPE)
    press(terminal, "", "Flying from")
    press(terminal, "6\r", "Day home.*Enter let go")
    press(terminal, "u", "Day home.*Enter choose")
    press(terminal, "lnights 5-8\r", "Limits: nights 5-8")
    marked = flights_on_show(press(terminal, "6\x1b[Fm", "Marked: .* 2028, "))
    press(terminal, "5\x1b[H\r", "Flights: SOON.*Enter let go")
    time.sleep(1)
    press(terminal, "p", "Flights out", "Not printed: SOON has left. Press Enter to update.")
    press(terminal, "\rp", "", "Updating…")
    time.sleep(1)  # The program is busy now, and these keys wait in the terminal.
    press(terminal, "p3" * 500, "Flights out", "Updated. Choices let go: 1")
    assert flights_on_show(press(terminal, "b", "Final itinerary")) == marked
    press(terminal, "u", "Cheapest trip")
    screen = press(terminal, "8\x1b[F", "Flights home.* 2028 ")
    price = re.findall(r"total ([\d,.]+)", screen)[-1]
    press(terminal, "\r", "Enter let go")
    for key, title in [("1", "Flying from"), ("3", "Day out"), ("5", "Flights out")]:
        press(terminal, key + "\r", f"{title}.*Enter let go")

    terminal.type("p")
    printed = program.communicate(timeout=120)[0].decode()
    assert program.returncode == 0
    assert printed.startswith("Round trip from") and printed.split()[-2:] == ["Total", price], printed
    assert re.search(", [5-8] nights$", printed.splitlines()[0]), printed
