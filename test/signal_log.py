"""A job that logs the signals that it gets."""
import os
from pathlib import Path

from shell import python, start, suspend

STATES = ["foreground", "stopped", "background"]

# A parent and its child each log every signal and survive it. They end once there's a file `done`.
LOGS_SIGNALS = "exec " + python("""if True:
    caught = {SIGHUP, SIGINT, SIGQUIT, SIGTERM, SIGUSR1, SIGUSR2}
    pthread_sigmask(SIG_BLOCK, caught)
    who = "parent" if os.fork() else "child"
    if who == "child": os.write(1, b"started")
    for _ in range(1200):
        if os.path.exists("done"): break
        for number in sigpending() & caught:
            with open(who, "a") as log: print(Signals(sigwait({number})).name, file=log)
        time.sleep(0.05)
    os._exit(7)
""")


def start_logging(run, state):
    """Returns the window, and the group that her shell knows the job by."""
    Path("done").unlink(missing_ok=True)
    for who in ["parent", "child"]:
        Path(who).write_text("")
    window = start(run, LOGS_SIGNALS)
    group = os.tcgetpgrp(window.master)
    if state != "foreground":
        suspend(window)
    if state == "background":
        window.enter(b"bg; sleep 0.2; echo be''hind")
        window.expect(b"behind")
    return window, group


def logs():
    return [Path(who).read_text().split() for who in ["parent", "child"]]
