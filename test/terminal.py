"""Runs the built program, PROGRAM, on a terminal of its own."""
import fcntl
import os
import pty
import re
import select
import struct
import subprocess
import termios
import time


class Screen:
    def __init__(self, *arguments):
        self.terminal, child = pty.openpty()
        fcntl.ioctl(child, termios.TIOCSWINSZ, struct.pack("HHHH", 24, 80, 0, 0))
        self.process = subprocess.Popen(
            [os.environ["PROGRAM"], *arguments], stdin=child, stdout=child, stderr=child,
            start_new_session=True, preexec_fn=lambda: fcntl.ioctl(0, termios.TIOCSCTTY, 0))
        os.close(child)

    def __enter__(self):
        return self

    def __exit__(self, *_):
        self.process.kill()
        self.process.wait()
        os.close(self.terminal)

    def type(self, keys):
        os.write(self.terminal, keys.encode())

    def read(self):
        if not select.select([self.terminal], [], [], 0.2)[0]:
            return b""
        try:
            return os.read(self.terminal, 1 << 16)
        except OSError:  # The program has closed its end.
            return b""

    def wait_for(self, pattern, seconds=60):
        """Returns the match. Only changes are drawn, so Ctrl-L asks for the whole screen."""
        deadline, output = time.monotonic() + seconds, b""
        while time.monotonic() < deadline and self.process.poll() is None:
            more = self.read()
            output += more
            text = re.sub(r"\x1b\[[0-9;?]*[a-zA-Z]", " ", output.decode(errors="replace"))
            if found := re.search(pattern, re.sub(" +", " ", text)):
                return found
            if not more:
                self.type("\x0c")
        raise AssertionError(f"it didn't show {pattern}, but {output[-3000:]}")

    def quit(self):
        self.type("q")
        deadline = time.monotonic() + 30
        while self.process.poll() is None and time.monotonic() < deadline:
            self.read()
        assert self.process.poll() == 0, f"it ended with {self.process.poll()}"
