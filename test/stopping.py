#!/usr/bin/env python3
"""Stops the program with Ctrl-Z during its start, from real shells.

A race can go either way, so each case runs many times while the start is waiting for a file, and a
few times while it's computing.
"""
import os, re, signal, sys

sys.dont_write_bytecode = True
from coast import AIRPORTS, write_coast
from shell import Shell
from terminal import words

DOWN, BACKSPACE = "\x1b[B", "\x7f"
FROM_SFO, ON_THURSDAY = f"{DOWN}\r", f"3{DOWN * 3}\r"


def screen_and_printout(shell):
    """Lets the start end, and presses p. Ctrl-L draws the whole of the last screen first."""
    if not shell.pipe.closed:
        shell.go_on(AIRPORTS)
    shell.wait_until(lambda: b"\x1b[?2026l" in shell.drawn, "there's no first screen")
    shell.type("\x0c")

    def last_frame():
        return shell.drawn.decode(errors="ignore").split("\x1b[2J")[2:]

    shell.wait_until(lambda: any("\x1b[?2026l" in frame for frame in last_frame()), "no redraw")
    screen = words(last_frame()[-1])
    shell.type("p")
    printed = words(shell.wait_for_prompt().rpartition("\x1b[?1049l")[2])
    shell.check_settings()
    return screen, printed


def check_thursday_from_sfo(shell):
    screen, printed = screen_and_printout(shell)
    assert "From: SFO" in screen and "Day: Thu 04 Mar 2027" in screen, screen
    assert re.search("from SFO .* to BOS .*Out: .* K2 SFO Thu 04 Mar 2027 .*Home: .*Total 200.00",
                     printed), printed


def keys_count_after_fg(shell):
    shell.ctrl_z()
    shell.fg()
    shell.type(FROM_SFO + ON_THURSDAY)
    check_thursday_from_sfo(shell)


def earlier_keys_come_first_and_the_shell_keeps_its_own(shell):
    shell.type(FROM_SFO)
    shell.ctrl_z()
    assert words(shell.run("echo 8")) == "echo 8 8"
    shell.fg()
    shell.type(ON_THURSDAY + "1")
    check_thursday_from_sfo(shell)


def a_limit_is_corrected_after_two_stops(shell):
    for _ in range(2):
        shell.ctrl_z()
        shell.fg()
    shell.type(f"lnights 99{BACKSPACE * 2}7\r")
    screen, printed = screen_and_printout(shell)
    assert "Limits: nights 7 " in screen and "Limit:" not in screen, screen
    assert re.search(", 7 nights .*Total 200.00", printed), printed


def ctrl_c_quits_after_fg(shell):
    shell.ctrl_z()
    shell.fg()
    shell.type("\x03")
    shell.wait_for_prompt()
    shell.check_settings()
    assert words(shell.run("echo $?")) == "echo $? 130"


def keys_count_after_bg_and_fg(shell):
    shell.ctrl_z()
    shell.bg()
    shell.fg()
    shell.type(FROM_SFO + ON_THURSDAY)
    check_thursday_from_sfo(shell)


def keys_count_right_behind_fg(shell):
    shell.ctrl_z()
    shell.fg(FROM_SFO + ON_THURSDAY)
    check_thursday_from_sfo(shell)


def a_command_right_behind_ctrl_z_chooses_nothing(shell):
    shell.ctrl_z("echo 8\r")
    shell.fg()
    shell.type(FROM_SFO + ON_THURSDAY)
    check_thursday_from_sfo(shell)


CASES = [("bash", keys_count_after_fg),
         ("bash", earlier_keys_come_first_and_the_shell_keeps_its_own),
         ("bash", a_limit_is_corrected_after_two_stops),
         ("dash", ctrl_c_quits_after_fg),
         ("dash", keys_count_after_bg_and_fg),
         ("dash", keys_count_right_behind_fg),
         ("bash", a_command_right_behind_ctrl_z_chooses_nothing)]

write_coast()
os.remove("coast/airports.csv")
os.mkfifo("coast/airports.csv")

signal.alarm(300)  # Opening the pipe would wait forever if the program never opened it.
for name, case in CASES:
    for is_computing in [False] * 30 + [True] * 2:
        with Shell(name) as shell:
            shell.start("coast", f"--now 2027-03-01T12:00:00Z --days {65535 if is_computing else 21}")
            if is_computing:
                shell.go_on(AIRPORTS)
            case(shell)
