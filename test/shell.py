"""An interactive shell on a real terminal, for scripts that stop and resume the built program."""
import contextlib, fcntl, os, pty, select, signal, struct, subprocess, termios, time

PROMPT = b"ready> "
COMMANDS = {"bash": ["bash", "--norc", "+o", "history", "-i"], "dash": ["dash", "-i"]}


class Shell(contextlib.AbstractContextManager):
    def __init__(self, name):
        self.keyboard, self.device = pty.openpty()
        fcntl.ioctl(self.device, termios.TIOCSWINSZ, struct.pack("HHHH", 24, 80, 0, 0))
        self.drawn, self.job, self.pipe = b"", None, None
        self.process = subprocess.Popen(
            COMMANDS[name], stdin=self.device, stdout=self.device, stderr=self.device,
            env={"PATH": os.environ["PATH"], "PROGRAM": os.environ["PROGRAM"], "TERM": "xterm",
                 "PS1": PROMPT.decode()},
            start_new_session=True, preexec_fn=lambda: fcntl.ioctl(0, termios.TIOCSCTTY, 0))
        self.wait_for_prompt()
        self.run("stty -echoctl")  # so that the usual settings won't pass for the agent's own
        self.settings = termios.tcgetattr(self.device)

    def __exit__(self, *_):
        if self.job:
            with contextlib.suppress(ProcessLookupError):
                os.killpg(self.job, signal.SIGKILL)
        if self.pipe:
            self.pipe.close()
        self.process.kill()
        self.process.wait()
        os.close(self.keyboard)
        os.close(self.device)

    def type(self, keys):
        os.write(self.keyboard, keys.encode())

    def wait_until(self, is_done, complaint="it never came"):
        deadline = time.monotonic() + 30
        while not is_done():
            assert time.monotonic() < deadline, f"{complaint}: {self.drawn[-300:]}"
            if select.select([self.keyboard], [], [], 0.001)[0]:
                self.drawn += os.read(self.keyboard, 1 << 16)

    def wait_for_prompt(self):
        """Returns what was written since the last prompt."""
        self.wait_until(lambda: PROMPT in self.drawn, "there's no prompt")
        written, _, self.drawn = self.drawn.partition(PROMPT)
        return written.decode()

    def run(self, command):
        self.type(command + "\r")
        return self.wait_for_prompt()

    def wait_for_program(self):
        """Waits until the program has the terminal, and is waiting for keys."""
        def is_waiting():
            if termios.tcgetattr(self.device)[3] & termios.ISIG:
                return False
            self.job = os.tcgetpgrp(self.keyboard)
            with open(f"/proc/{self.job}/stat") as stat:
                return stat.read().rpartition(")")[2].split()[0] == "S"

        self.wait_until(is_waiting, "the terminal is still in line mode")

    def start(self, folder, options):
        """Runs the program. airports.csv is a named pipe, so the start lasts until `go_on`."""
        self.type(f'"$PROGRAM" {folder} {options}\r')
        self.pipe = open(f"{folder}/airports.csv", "w")
        self.wait_for_program()

    def go_on(self, airports):
        with self.pipe:
            self.pipe.write(airports)

    def check_settings(self):
        assert termios.tcgetattr(self.device) == self.settings, "the terminal was left changed"

    def ctrl_z(self, keys_right_behind=""):
        self.type("\x1a" + keys_right_behind)
        assert "Stopped" in self.wait_for_prompt()
        self.check_settings()

    def bg(self):
        self.run("bg")

        # bash can miss that a job has stopped again so soon, until it waits for another child.
        self.wait_until(lambda: "Stopped" in self.run("env true; jobs"), "it isn't stopped")
        self.check_settings()

    def fg(self, keys_right_behind=""):
        self.type("fg\r" + keys_right_behind)
        self.wait_for_program()
