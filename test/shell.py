"""Helpers for tests that start a job from her own shell, with the relay and without it."""
import os
import shlex
import sys
from contextlib import suppress
from pathlib import Path

from window import SHELL, Window

CTRL_C, CTRL_D, CTRL_U, CTRL_Z, CTRL_BACKSLASH = b"\x03", b"\x04", b"\x15", b"\x1a", b"\x1c"

# Repeats each line, until an empty one.
ECHO = 'echo started; while read line && [ "$line" ]; do echo got $line; done; exit 7'


def python(code):
    code = f"import os, time; from signal import *\n{code}"
    return f"{shlex.quote(sys.executable)} -c {shlex.quote(code)}"


def open_shell(folder=".", relayed=False):
    """Returns a window with her own shell, which reports a job's stop or end at once."""
    return Window(*SHELL, "-b", folder=folder, relayed=relayed)


def launch(*command, **shell_options):
    """Returns such a window, once its shell has been given the command."""
    window = open_shell(**shell_options)
    window.enter(shlex.join(command).encode())
    return window


def start(run, script):
    """Returns that window once the script has printed `started`."""
    Path("job").write_text(script)
    window = launch(*run, "sh", "job")
    window.expect(b"started")
    return window


def suspend(window):
    window.type(CTRL_Z)
    return window.expect(b"Stopped")


def processes(window):
    """Returns all that are working in this test's folder, apart from her shell."""
    pids = {int(name) for name in os.listdir("/proc") if name.isdigit()}
    return [pid for pid in pids - {os.getpid(), window.process.pid} if is_here(pid)]


def is_here(pid):
    try:
        return os.readlink(f"/proc/{pid}/cwd") == os.getcwd()
    except OSError:
        return False


def is_running(name, window):
    with suppress(OSError):  # One of them has just ended.
        return any(Path(f"/proc/{pid}/comm").read_text() == f"{name}\n" for pid in processes(window))


def exit_shell(window):
    """Types `exit` at the next prompt, and so returns the last command's exit code."""
    window.enter(b"exit")
    return window.exit_code()
