"""Runs the built program, PROGRAM, on a terminal of its own, for the scripts beside this file."""
import fcntl
import os
import pty
import re
import select
import struct
import subprocess
import termios
import time

ESCAPE = re.compile(rb"\x1b\[[0-9;?<>=]*[ -/]*[@-~]")


class Program:
    def __init__(self, *arguments, columns=80, rows=24):
        self.terminal, theirs = pty.openpty()
        fcntl.ioctl(theirs, termios.TIOCSWINSZ, struct.pack("HHHH", rows, columns, 0, 0))
        self.process = subprocess.Popen(
            [os.environ["PROGRAM"], *arguments],
            stdin=theirs,
            stdout=theirs,
            stderr=theirs,
            env={**os.environ, "TERM": "xterm-256color"},
        )
        os.close(theirs)

    def __enter__(self):
        return self

    def __exit__(self, *_):
        self.process.kill()
        self.process.wait()

    def read(self):
        ready, _, _ = select.select([self.terminal], [], [], 60)
        assert ready, "it drew nothing for a minute"
        try:
            return os.read(self.terminal, 65536)
        except OSError:  # The program has closed the terminal.
            return b""

    def press(self, keys, expected):
        """Types the keys, and returns the seconds until the program draws the expected text."""
        start = time.monotonic()
        # Only the cells that change are sent, so Ctrl-L asks for the whole screen.
        os.write(self.terminal, keys.encode() + b"\x0c")
        drawn = b""
        while expected.encode() not in ESCAPE.sub(b"", drawn):
            more = self.read()
            assert more, f"it ended without showing {expected}: {drawn[-500:]}"
            drawn += more
        return time.monotonic() - start

    def quit(self):
        os.write(self.terminal, b"q")
        while self.read():
            pass
        assert self.process.wait() == 0
