"""Runs the built program, $PROGRAM, on a pseudo-terminal, for the scripts beside this file."""
import fcntl
import os
import pty
import select
import struct
import subprocess
import termios
import time


class Program:
    def __init__(self, *arguments):
        self.keyboard, terminal = pty.openpty()
        fcntl.ioctl(terminal, termios.TIOCSWINSZ, struct.pack("4H", 24, 80, 0, 0))
        command = [os.environ["PROGRAM"], *arguments]
        self.process = subprocess.Popen(command, stdin=terminal, stdout=terminal)
        os.close(terminal)
        self.press("", "Episodes")

    def read(self):
        """Returns what the program draws next, or nothing once it has closed the terminal."""
        if not select.select([self.keyboard], [], [], 60)[0]:
            self.process.kill()
            raise TimeoutError("the program drew nothing for a minute")
        try:
            return os.read(self.keyboard, 65536)
        except OSError:
            return b""

    def press(self, keys, expected):
        """Types the keys, and waits for the program to draw the expected text."""
        os.write(self.keyboard, keys.encode())
        drawn = b""
        while expected.encode() not in drawn:
            piece = self.read()
            assert piece, f"it ended without drawing {expected!r}"
            drawn += piece

    def timed(self, name, keys, expected):
        """Presses the keys, and prints how long they took."""
        start = time.monotonic()
        self.press(keys, expected)
        print(f"{name}: {time.monotonic() - start:.2f} s")

    def quit(self):
        os.write(self.keyboard, b"q")
        while self.read():
            pass
        assert self.process.wait() == 0
