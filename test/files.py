#!/usr/bin/env python3
"""Checks what the built program does with symbolic links, and with a full disk."""
import os, subprocess, sys

sys.dont_write_bytecode = True
from coast import write_coast
from terminal import PROGRAM, Terminal, words


def launch(terminal, folder, **options):
    return terminal.launch([PROGRAM, folder, "--now", "2027-03-01T12:00:00Z", "--days", "21"],
                           stderr=subprocess.PIPE, text=True, **options)


def first_screen(terminal):
    def screen():
        return words(terminal.drawn.decode(errors="ignore"))

    terminal.wait_until(lambda: "q quit" in screen(), "there's no first screen")
    return screen()


def a_link_to_the_whole_folder_is_followed(terminal):
    os.symlink("coast", "linked")
    launch(terminal, "linked")
    screen = first_screen(terminal)
    assert "BOS Boston 200.00" in screen and "SFO San Francisco 200.00" in screen, screen


def a_full_disk_is_reported(terminal):
    with open("/dev/full", "w") as full:
        program = launch(terminal, "coast", stdout=full)
    first_screen(terminal)
    terminal.type("p")
    assert terminal.wait_for_exit() == 1
    complaint = program.stderr.read()
    assert "the itinerary wasn't printed" in complaint, complaint


def a_link_out_of_the_folder_is_refused(terminal):
    os.rename("coast/airports.csv", "outside.csv")
    os.symlink("../outside.csv", "coast/airports.csv")
    program = launch(terminal, "coast")
    assert terminal.wait_for_exit() == 1
    complaint = program.stderr.read()
    assert "airports.csv" in complaint and "access is denied" in complaint, complaint


write_coast()
for case in [a_link_to_the_whole_folder_is_followed, a_full_disk_is_reported,
             a_link_out_of_the_folder_is_refused]:
    with Terminal() as terminal:
        case(terminal)
