"""A real terminal of 80 by 24, for scripts that type into the built program and read what it draws."""
import contextlib, fcntl, os, pty, re, select, struct, subprocess, termios, time

PROGRAM = os.environ["PROGRAM"]


def words(written):
    """Leaves out the escape sequences, and the spaces that line up columns."""
    return " ".join(re.sub(r"\x1b\[[0-9;?>]*[A-Za-z]", " ", written).split())


class Terminal(contextlib.AbstractContextManager):
    """Leaving its `with` kills what it launched."""
    seconds_between_checks = 0.05

    def __init__(self, seconds_to_wait=120):
        self.keyboard, self.device = pty.openpty()
        fcntl.ioctl(self.device, termios.TIOCSWINSZ, struct.pack("HHHH", 24, 80, 0, 0))
        self.seconds_to_wait, self.drawn, self.process = seconds_to_wait, b"", None

    def __exit__(self, *_):
        if self.process:
            self.process.kill()
            self.process.wait()
        os.close(self.keyboard)
        os.close(self.device)

    def launch(self, command, **options):
        """Starts a command with this as its controlling terminal. `options` are Popen's."""
        self.process = subprocess.Popen(
            command, **{"stdin": self.device, "stdout": self.device, **options},
            start_new_session=True, preexec_fn=lambda: fcntl.ioctl(0, termios.TIOCSCTTY, 0))
        return self.process

    def type(self, keys):
        os.write(self.keyboard, keys.encode())

    def wait_until(self, is_done, complaint="it never came"):
        """Adds to `drawn` meanwhile."""
        deadline = time.monotonic() + self.seconds_to_wait
        while not is_done():
            assert time.monotonic() < deadline, f"{complaint}: {self.drawn[-2000:]}"
            if select.select([self.keyboard], [], [], self.seconds_between_checks)[0]:
                self.drawn += os.read(self.keyboard, 1 << 16)

    def wait_for_exit(self):
        """Returns the exit code."""
        self.wait_until(lambda: self.process.poll() is not None, "it didn't finish")
        return self.process.returncode
