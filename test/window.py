"""A terminal window for the scripts: the built program on a real pseudo-terminal."""
import fcntl
import os
import select
import struct
import subprocess
import termios
import threading
import time

from harness import PATIENCE, RUN

SHELL = ("bash", "--norc")

os.environ.update(HISTFILE="", PS1="ready> ", TERM="xterm")


class Window:
    def __init__(self, *command, folder=".", cell=(0, 0), erase=b"\x7f", relayed=True):
        self.cell = cell  # a character's width and height in pixels, which not every terminal gives
        self.master, self.terminal = os.openpty()
        self.resize(24, 80)
        self.first_modes = self.modes()
        self.first_modes[6][termios.VERASE] = erase
        termios.tcsetattr(self.terminal, termios.TCSANOW, self.first_modes)
        self.unread = b""
        self.process = subprocess.Popen(
            [*RUN, *command] if relayed else command,
            cwd=folder,
            stdin=self.terminal,
            stdout=self.terminal,
            stderr=self.terminal,
            start_new_session=True,
            preexec_fn=lambda: fcntl.ioctl(0, termios.TIOCSCTTY, 0),
        )

    def modes(self):
        return termios.tcgetattr(self.terminal)

    def resize(self, rows, columns):
        size = struct.pack("4H", rows, columns, columns * self.cell[0], rows * self.cell[1])
        fcntl.ioctl(self.master, termios.TIOCSWINSZ, size)

    def type(self, keys):
        while keys:
            keys = keys[os.write(self.master, keys):]

    def paste(self, text):
        """Returns at once, with the thread that sends the text as fast as it's taken."""
        sender = threading.Thread(target=self.type, args=(text,), daemon=True)
        sender.start()
        return sender

    def show_until(self, condition):
        """Waits, and meanwhile takes all output, so that none of it holds the program up."""
        deadline = time.monotonic() + PATIENCE
        while not condition():
            assert time.monotonic() < deadline, f"gave up waiting, after {self.unread[-500:]!r}"
            if select.select([self.master], [], [], 0.01)[0]:
                self.unread += os.read(self.master, 1 << 16)

    def show_for(self, seconds):
        end = time.monotonic() + seconds
        self.show_until(lambda: time.monotonic() >= end)

    def expect(self, text):
        """Waits for the text to be shown, and returns what came before it."""
        while text not in self.unread:
            ready, _, _ = select.select([self.master], [], [], PATIENCE)
            assert ready, f"expected {text!r}, but got {self.unread[-500:]!r}"
            self.unread += os.read(self.master, 1 << 16)
        before, _, self.unread = self.unread.partition(text)
        return before

    def enter(self, line):
        """Types a line at the shell's next prompt."""
        self.expect(b"ready> ")
        self.type(line + b"\r")

    def close(self):
        os.close(self.master)

    def exit_code(self):
        """Waits for the window's own process to end."""
        return self.process.wait(PATIENCE)
