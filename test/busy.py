#!/usr/bin/env python3
"""Checks that a fare's conditions don't make the built program much slower to start.

The airline has 10 flights a day between any two of its 6 airports, so each route has hundreds of
journeys a day. Times are of the processor, and are only compared with each other, so that the
machine's speed and load don't matter.
"""
import fcntl, itertools, os, pty, random, select, struct, subprocess, termios, time

PLACES = [f"A{number}" for number in range(6)]
ROUTES = list(itertools.permutations(PLACES, 2))
CONDITIONS = ["weekdays", "first_date", "last_date", "advance_days", "max_stops", "via",
              "min_nights", "max_nights", "saturday_night", "mixes"]
MOST_TIMES_SLOWER = 4


def save(name, header, rows):
    with open(f"busy/{name}.csv", "w") as file:
        file.write("\n".join([header, *rows]) + "\n")


def write_timetable():
    os.makedirs("busy", exist_ok=True)
    rng = random.Random(1)
    save("airports", "code,city,time_zone,min_connection,max_connection",
         [f"{code},City {code},America/New_York,45,240" for code in PLACES])
    save("flights", "flight,from,to,departs,minutes,weekdays,first_date,last_date",
         [f"K{start}{end}{hour},{start},{end},{hour:02}:{rng.randrange(60):02},"
          f"{rng.randrange(50, 120)},,," for start, end in ROUTES for hour in range(4, 24, 2)])


def seconds_to_start(**conditions):
    """Gives every route one fare with these conditions, and quits at the first screen."""
    cells = ",".join(str(conditions.get(name, "")) for name in CONDITIONS)
    save("fares", "fare,from,to,price," + ",".join(CONDITIONS),
         [f"Y,{start},{end},100,{cells}" for start, end in ROUTES])

    terminal, other_end = pty.openpty()
    fcntl.ioctl(other_end, termios.TIOCSWINSZ, struct.pack("HHHH", 24, 80, 0, 0))
    before, deadline, drawn = os.times().children_user, time.monotonic() + 120, b""
    program = subprocess.Popen(
        [os.environ["PROGRAM"], "busy", "--now", "2027-03-01T12:00:00Z", "--days", "42"],
        stdin=other_end, stdout=other_end, start_new_session=True,
        preexec_fn=lambda: fcntl.ioctl(0, termios.TIOCSCTTY, 0))
    try:
        while program.poll() is None:
            assert time.monotonic() < deadline, f"{conditions}: it didn't start"
            if select.select([terminal], [], [], 0.05)[0]:
                drawn += os.read(terminal, 1 << 16)
            if b"200.00" in drawn:
                os.write(terminal, b"q")
                drawn = b""
        assert program.returncode == 0
    finally:
        program.kill()
    return os.times().children_user - before


write_timetable()
usual = seconds_to_start(min_nights=3)
too_slow = []
for conditions in [
    {},
    {"weekdays": "6"},
    {"first_date": "2027-03-20"},
    {"last_date": "2027-03-20"},
    {"advance_days": 14},
    {"max_stops": 1},
    {"via": "A0 A1 A2"},
    {"min_nights": 21},
    {"max_nights": 0},
    {"saturday_night": "yes"},
    {"saturday_night": "yes", "max_nights": 3},
    {"mixes": "no"},
]:
    seconds = seconds_to_start(**conditions)
    report = f"{conditions}: {seconds:.2f} s, against {usual:.2f} s"
    print(report)
    if seconds > MOST_TIMES_SLOWER * usual:
        too_slow.append(report)
assert not too_slow, too_slow
