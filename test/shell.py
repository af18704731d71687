"""An interactive shell on a real terminal, for scripts that stop and resume the built program."""
import contextlib, os, signal, termios

from terminal import PROGRAM, Terminal

PROMPT = b"ready> "
COMMANDS = {"bash": ["bash", "--norc", "+o", "history", "-i"], "dash": ["dash", "-i"]}


class Shell(Terminal):
    seconds_between_checks = 0.001  # Much of what it waits for draws nothing.

    def __init__(self, name):
        super().__init__(seconds_to_wait=30)
        self.job, self.pipe = None, None
        self.launch(COMMANDS[name], stderr=self.device, env={
            "PATH": os.environ["PATH"], "PROGRAM": PROGRAM, "TERM": "xterm", "PS1": PROMPT.decode()})
        self.wait_for_prompt()
        self.run("stty -echoctl")  # so that the usual settings won't pass for the agent's own
        self.settings = termios.tcgetattr(self.device)

    def __exit__(self, *_):
        if self.job:
            with contextlib.suppress(ProcessLookupError):
                os.killpg(self.job, signal.SIGKILL)
        if self.pipe:
            self.pipe.close()
        super().__exit__()

    def wait_for_prompt(self):
        """Returns what was written since the last prompt."""
        self.wait_until(lambda: PROMPT in self.drawn, "there's no prompt")
        written, _, self.drawn = self.drawn.partition(PROMPT)
        return written.decode()

    def run(self, command):
        self.type(command + "\r")
        return self.wait_for_prompt()

    def wait_for_program(self):
        """Waits until the program has the terminal, and is waiting for keys."""
        def is_waiting():
            if termios.tcgetattr(self.device)[3] & termios.ISIG:
                return False
            self.job = os.tcgetpgrp(self.keyboard)
            with open(f"/proc/{self.job}/stat") as stat:
                return stat.read().rpartition(")")[2].split()[0] == "S"

        self.wait_until(is_waiting, "the terminal is still in line mode")

    def start(self, folder, options):
        """Runs the program. airports.csv is a named pipe, so the start lasts until `go_on`."""
        self.type(f'"$PROGRAM" {folder} {options}\r')
        self.pipe = open(f"{folder}/airports.csv", "w")
        self.wait_for_program()

    def go_on(self, airports):
        with self.pipe:
            self.pipe.write(airports)

    def check_settings(self):
        assert termios.tcgetattr(self.device) == self.settings, "the terminal was left changed"

    def ctrl_z(self, keys_right_behind=""):
        self.type("\x1a" + keys_right_behind)
        assert "Stopped" in self.wait_for_prompt()
        self.check_settings()

    def bg(self):
        self.run("bg")

        # bash can miss that a job has stopped again so soon, until it waits for another child.
        self.wait_until(lambda: "Stopped" in self.run("env true; jobs"), "it isn't stopped")
        self.check_settings()

    def fg(self, keys_right_behind=""):
        self.type("fg\r" + keys_right_behind)
        self.wait_for_program()
