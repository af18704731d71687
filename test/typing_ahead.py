#!/usr/bin/env python3
"""Checks that keys typed during the start do what they'd do after it, on a real terminal, however
often it's stopped and resumed.

airports.csv is a named pipe, so the start lasts until the script has typed its keys.
"""
import os, random, shutil, signal, sys, termios

sys.dont_write_bytecode = True
from shell import Shell
from terminal import PROGRAM, Terminal

SAMPLE = os.path.join(os.path.dirname(os.path.abspath(__file__)), "..", "sample")
FULL_SCREEN, CLEAR, END_OF_FRAME = b"\x1b[?1049h", b"\x1b[2J", b"\x1b[?2026l"
KEYS = ["\r"] * 6 + list("12345678smbur") + [
    "\x1b", "\x1b[A", "\x1b[B", "\x1b[B", "\x1b[C", "\x1b[D", "\x1b[H", "\x1b[F", "\x1b[6~",
    "lnights 5-8\r", "lhome lands by 12 Mar\r", "lnights 2x\r", "l"]

# A terminal in line mode acts on these itself: Backspace, Ctrl-U, -W, -D, -V and -S, and Ctrl-J.
LINE_MODE_KEYS = ["\x7f"] * 4 + ["\x15", "\x17", "\x04", "\x16", "\x13", "\n", "\r\n"]


def start(terminal, days, during_start):
    program = terminal.launch(
        [PROGRAM, "held", "--now", "2027-03-01T00:00:00Z", "--days", str(days)], env={"TERM": "xterm"})
    with open("held/airports.csv", "w") as pipe, open(f"{SAMPLE}/airports.csv") as file:
        terminal.type(during_start)
        pipe.write(file.read())
    return program


def last_screen(terminal, keys=""):
    def last_frame():
        return terminal.drawn.rpartition(CLEAR)[2].partition(END_OF_FRAME)

    terminal.wait_until(lambda: END_OF_FRAME in terminal.drawn)

    # x ends any half of an arrow key, END shows that every key has been handled, and Ctrl-L
    # draws the whole screen again.
    terminal.type(keys + "xlEND\x0c")
    terminal.wait_until(lambda: b"END" in last_frame()[0] and last_frame()[1])
    return last_frame()[0]


def screen_after(before_launch="", during_start="", after_start=""):
    with Terminal(seconds_to_wait=60) as terminal:
        terminal.type(before_launch)
        start(terminal, 21, during_start)
        return last_screen(terminal, after_start)


def screen_after_stops(name, first_keys, stops):
    """The shell checks the terminal's settings after each Ctrl-Z and bg."""
    with Shell(name) as shell, open(f"{SAMPLE}/airports.csv") as airports:
        shell.start("held", "--now 2027-03-01T00:00:00Z --days 21")
        shell.type(first_keys)
        for right_behind_ctrl_z, commands, right_behind_fg, keys in stops:
            shell.ctrl_z(right_behind_ctrl_z)
            for command in commands:
                if command == "bg":
                    shell.bg()
                else:
                    assert "\n8\r\n" in shell.run("echo; echo 8")
            shell.fg(right_behind_fg)
            shell.type(keys)
        shell.go_on(airports.read())
        return last_screen(shell)


def any_keys(most):
    return "".join(rng.choices(KEYS + LINE_MODE_KEYS, k=rng.randrange(most + 1)))


def any_stop():
    """Returns the keys that arrive together with Ctrl-Z, which never count, the shell's commands,
    and the keys before and after fg has resumed the program."""
    dropped = any_keys(2) + rng.choice(["", "", "\x1a", "\x03"])
    commands = rng.choices(["bg", "echo"], k=rng.randrange(3))

    # After bg, the runtime discards what was typed before the program had the terminal back.
    early = "" if "bg" in commands else "".join(rng.choices(KEYS, k=rng.randrange(4)))
    return dropped, commands, early, any_keys(6)


def check_stopping(stop, expected):
    """The start would take many seconds here, and has to stop before it opens the screen."""
    with Terminal(seconds_to_wait=60) as terminal:
        modes = termios.tcgetattr(terminal.device)
        program = start(terminal, 65535, during_start="\r")
        stop(terminal, program)
        assert program.wait(60) == -expected and termios.tcgetattr(terminal.device) == modes
        os.write(terminal.device, b"END")
        terminal.wait_until(lambda: b"END" in terminal.drawn)
        assert FULL_SCREEN not in terminal.drawn


os.makedirs("held")
os.mkfifo("held/airports.csv")
for name in ["flights.csv", "fares.csv"]:
    shutil.copy(f"{SAMPLE}/{name}", "held")

signal.alarm(300)  # Opening the pipe would wait forever if the program never opened it.
rng, differences = random.Random(1), []
for _ in range(30):
    early = "".join(rng.choices(KEYS, k=rng.randrange(8)))
    late = any_keys(19)
    if screen_after(early, late) != screen_after(after_start=early + late):
        differences.append((early, late))
assert not differences, f"{len(differences)} differ, such as {differences[0]}"

for name in ["bash", "dash"] * 20:
    first_keys = any_keys(6)
    stops = [any_stop() for _ in range(rng.randint(1, 6))]
    typed = first_keys + "".join(early + late for _, _, early, late in stops)
    unstopped = screen_after(after_start=typed)
    assert screen_after_stops(name, first_keys, stops) == unstopped, (name, first_keys, stops)

check_stopping(lambda terminal, _: terminal.type("\x03"), signal.SIGINT)
check_stopping(lambda _, program: program.terminate(), signal.SIGTERM)
