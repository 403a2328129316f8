"""Runs a script's tests: all of them, or those that its arguments name."""
import os
import sys
import tempfile
import time
from unittest import mock

PROGRAM = os.environ["PROGRAM"]
RUN = (PROGRAM, "run", "--")
PATIENCE = 30  # seconds

runs = []  # of a test, the way in which it's run, and its arguments


def test(function):
    runs.append((function, "", []))


def test_both_ways(function):
    """The test is given the words to put before a command: first none, and then the relay's."""
    runs.extend([(function, "bare", [()]), (function, "relayed", [RUN])])


def run_tests():
    """Each test gets an empty folder, with its own data in it."""
    chosen, top = set(sys.argv[1:]), os.getcwd()
    assert chosen <= {function.__name__ for function, _, _ in runs}, f"no such test: {chosen}"
    for function, way, arguments in runs:
        if chosen and function.__name__ not in chosen:
            continue
        print(function.__name__, way, flush=True)
        os.chdir(tempfile.mkdtemp(dir=top))
        with mock.patch.dict(os.environ, XDG_DATA_HOME=os.path.abspath("data")):
            function(*arguments)


def wait_until(condition):
    deadline = time.monotonic() + PATIENCE
    while not condition():
        assert time.monotonic() < deadline, "gave up waiting"
        time.sleep(0.05)
